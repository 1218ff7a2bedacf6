const towel = Piece { width: 500, length: 1000 }

test "a load takes up the room of all its pieces" {
  var load = Load.of(towel)
  load.lay_on_tail(Piece { width: 900, length: 400, skew: 30 }, 100)
  expect (load.piece_count(), load.width(), load.extent()) == (2, 900, 1330)
}

test "a small piece may lie wholly on a large one" {
  var load = Load.of(towel)
  load.lay_on_tail(Piece { width: 300, length: 300 }, 1000)
  expect (load.width(), load.extent()) == (500, 1000)
}

test "a piece has to start on the one before it" {
  var load = Load.of(towel)
  expect load.lay_on_tail(towel, each(0, 1001)) fails :beyond_the_piece
}

test "a load has eight pieces at most" {
  var load = Load.of(towel)
  for _ in 1..8 { load.lay_on_tail(towel, 1) }

  expect load.lay_on_tail(towel, 1) fails :too_many_pieces
}
