import ./cloth { Piece }

fn measured(width: Width, length: Length, skew: Skew) -> Sighting {
  measure(Load.of(Piece { width, length, skew }))
}

test "a width is rounded to the nearest beam" {
  expect measured(504, 987, 0) == :single(Measurement { width: 500, length: 987, skew: 0 })
  expect measured(505, 987, 0) == :single(Measurement { width: 510, length: 987, skew: 0 })
}

test "skew doesn't add to the length" {
  expect measured(50, 50, 1000) == :single(Measurement { width: 50, length: 50, skew: 1000 })
  expect measured(3200, 4000, 7) == :single(Measurement { width: 3200, length: 4000, skew: 7 })
}

test "two pieces that touch are seen as an overlap" (below: Piece, above: Piece) {
  var load = Load.of(below)
  load.lay_on_tail(above, each(1, below.length))
  expect measure(load) == :overlap
}
