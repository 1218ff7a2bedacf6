import ./cloth { Piece }
import ./sizes { Length, Width }

// Returns when the piece enters.
fn Conveyor.feed(edit self, lane: Lane, width: Width, length: Length = 1000) -> Int {
  @add(@journeys.size + 1, Load.of(Piece { width, length }), lane).enters
}

fn Conveyor.next_piece(edit self, now: Int) -> Int? {
  at = try @run_to_arrival(now)
  @take_arrival(at).first_piece
}

test "narrow pieces run side by side, and follow each other after a gap" {
  var conveyor = Conveyor.new()
  for lane in 1..=4 { expect conveyor.feed(lane, 800) == 0 }

  expect conveyor.feed(2, 500) == 1200
}

test "a wide sheet waits for the slowest of its lanes, and for no other" {
  var conveyor = Conveyor.new()
  expect conveyor.feed(1, 500, 1000) == 0
  expect conveyor.feed(2, 500, 2000) == 0
  expect conveyor.feed(3, 500, 4000) == 0
  expect conveyor.feed(1, 801) == 12_000
}

test "narrow pieces can't keep a waiting sheet out" {
  var conveyor = Conveyor.new()
  expect conveyor.feed(1, 500) == 0
  expect conveyor.feed(1, 2400) == 11_000
  expect conveyor.feed(3, 500) == 12_200
  expect conveyor.feed(4, 500) == 0
}

test "a piece can't hang over the edge" {
  var conveyor = Conveyor.new()
  expect conveyor.feed(3, 1601) fails OffTheBelt {}
  expect conveyor.feed(3, 1600) == 0
}

test "loads come off in the order that they arrive, and not before" {
  var conveyor = Conveyor.new()
  for lane, length in [2000, 1000, 1000] { _ = conveyor.feed(lane + 1, 500, length) }

  expect conveyor.next_piece(10_999) is none
  for piece in [2, 3, 1] { expect conveyor.next_piece(12_000) == piece }

  expect conveyor.feed(1, 3200) == 12_000
}

test "nothing comes off during a stop, and the loads keep their spacing" {
  var conveyor = Conveyor.new()
  for _ in 0..2 { _ = conveyor.feed(1, 500) }

  expect conveyor.run_to_arrival(50_000) == 0 and conveyor.clock.now == 11_000
  conveyor.stop()
  expect conveyor.next_piece(50_000) is none
  expect conveyor.resume() == 39_000
  expect conveyor.next_piece(50_000) == 1
  expect conveyor.next_piece(51_199) is none
  expect conveyor.next_piece(51_200) == 2
}
