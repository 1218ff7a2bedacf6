import ./cloth { Piece }
import ./sizes { Length, Width }

// Returns when the piece enters.
fn Conveyor.feed(edit self, lane: Lane, width: Width, length: Length = 1000) -> Int {
  @add(@runs.size + 1, Load.of(Piece { width, length }), lane).enters
}

test "narrow pieces run side by side, and follow each other after a gap" {
  var conveyor = Conveyor.new()
  for lane in 1..=4 { expect conveyor.feed(lane, 800) == 0 }

  expect conveyor.feed(2, 500) == 1200
}

test "a wide sheet waits for the slowest of its lanes, and for no other" {
  var conveyor = Conveyor.new()
  expect conveyor.feed(1, 500, 1000) == 0
  expect conveyor.feed(2, 500, 2000) == 0
  expect conveyor.feed(3, 500, 4000) == 0
  expect conveyor.feed(1, 801) == 12_000
}

test "narrow pieces can't keep a waiting sheet out" {
  var conveyor = Conveyor.new()
  expect conveyor.feed(1, 500) == 0
  expect conveyor.feed(1, 2400) == 11_000
  expect conveyor.feed(3, 500) == 12_200
  expect conveyor.feed(4, 500) == 0
}

test "a piece can't hang over the edge" {
  var conveyor = Conveyor.new()
  expect conveyor.feed(3, 1601) fails OffTheBelt {}
  expect conveyor.feed(3, 1600) == 0
}

test "loads come off in the order that they arrive, and not before" {
  var conveyor = Conveyor.new()
  for lane, length in [2000, 1000, 1000] { _ = conveyor.feed(lane + 1, 500, length) }

  conveyor.set_time(10_999)
  expect conveyor.take_arrival() is none
  conveyor.set_time(12_000)
  for piece in [2, 3, 1] { expect conveyor.take_arrival()?.first_piece == piece }

  expect conveyor.feed(1, 3200) == 12_000
}
