import ./cloth { Piece }
import ./refusal { Refusal }
import ./requests
import ./samples { Family, catalog_of, linen }

const towel = Piece { width: 500, length: 1000 }

fn loaded_machine() -> Machine {
  var machine = Machine.new()
  _ = machine.load_catalog(catalog_of([linen("towel", 500, 1000), linen("runner", 500, 1900)]))
  machine
}

fn Machine.counts(self) -> (Int, Int, Int, Int) { (@fed, @in_transit(), @stacked, @rejected) }

test "a piece is in transit until its tail reaches the stacker" {
  var machine = loaded_machine()
  expect machine.feed(Load.of(towel), 1).leaves == 11_000
  expect machine.run_until(10_999).is_empty() and machine.counts() == (1, 1, 0, 0)
  expect machine.run_until(50_000).map(report => report.at) == [11_000]
  expect machine.counts() == (1, 0, 1, 0)
}

test "two towels that overlap aren't taken for a runner of the same length" {
  var machine = loaded_machine(), load = Load.of(towel)
  load.lay_on_tail(towel, 100)
  _ = machine.feed(load, 1)
  expect machine.counts() == (2, 2, 0, 0)
  expect machine.run_until(50_000).map(report => report.event)
    == [:reject(1, :overlap), :reject(2, :overlap)]
  expect machine.counts() == (2, 0, 0, 2)
}

test "a new catalog has to wait for an empty belt, and never adds to an old stack" {
  var machine = loaded_machine()
  larger = catalog_of([linen("towel", 700, 1400)])
  _ = machine.feed(Load.of(towel), 1)
  expect machine.load_catalog(larger) fails Refusal { code: :busy, .. }
  _ = machine.run_until(50_000)
  expect machine.load_catalog(larger) is [Report { at: 50_000, event: :stack(_) }]
  expect machine.stackers.open.is_empty()
}

test "a thousand loads can be in transit, and one more when the first has left" {
  var machine = loaded_machine()
  for _ in 0..1000 { _ = machine.feed(Load.of(towel), 1) }

  expect machine.feed(Load.of(towel), 2) fails Refusal { code: :full, .. }
  _ = machine.run_until(11_000)
  expect machine.feed(Load.of(towel), 2).first_piece == 1001
}

test "a piece that shrank as its entry allows is on that entry's stack, or is ambiguous" (
  family: Family,
) {
  linens = family.linens()
  var machine = Machine.new(), fed_as = List<Text>()
  _ = machine.load_catalog(catalog_of(linens))
  for entry in linens {
    for percent in 0..=entry.max_shrinkage {
      request = "FEED 1 {entry.size.width}x{entry.size.length} shrink={percent}"
      :whole(:feed(lane, load)) = requests.parse_opening(request) else panic("it's a FEED")
      _ = machine.feed(load, lane)
      fed_as.push(entry.name)
    }
  }

  var heard = machine.run_until(24h.ms())
  heard.append(machine.flush())
  expect machine.in_transit() == 0
  for report in heard {
    match report.event {
      :folded(folded) => expect folded.linen == fed_as[folded.piece - 1]
      :stack(done) => for packet in done.stack.packets {
        expect done.stack.linen == fed_as[packet.piece - 1]
      }
      :reject(_, reason) => expect reason is :ambiguous(_, _, _)
      :stopped(_) | :resumed(_) => panic("there's no outfeed")
    }
  }
}

// Twelve towels fill the four places. The next two finish no stack, and the fifteenth has to wait.
fn stopped_machine() -> Machine {
  var machine = loaded_machine()
  machine.set_outfeed(4)
  for _ in 0..15 { _ = machine.feed(Load.of(towel), 1) }

  _ = machine.run_until(27_799)
  expect machine.outfeed.waiting.size == 4 and not machine.is_stopped()
  expect machine.run_until(27_800) == [Report { at: 27_800, event: :stopped(15) }]
  machine
}

test "a piece with no room for its stack stays in transit until one is taken" {
  var machine = stopped_machine()
  length = each(0, 5000)
  expect machine.run_until(27_800 + length).is_empty() and machine.counts() == (15, 1, 14, 0)

  happened = machine.take_stack(8)
  expect happened.map(report => report.event) is [:resumed(after), :folded(_), :stack(_)]
    and after == length
  expect happened.all(report => report.at == 27_800 + length)
  expect machine.counts() == (15, 0, 15, 0) and not machine.is_stopped()
}

test "a stop can't be ended by a flush, a catalog or a larger outfeed" {
  var machine = stopped_machine()
  expect machine.flush() fails Refusal { code: :blocked, .. }
  expect machine.load_catalog(Catalog.empty()) fails Refusal { code: :busy, .. }
  expect machine.set_outfeed(100) fails Refusal { code: :busy, .. }
  expect machine.is_stopped()
}

// Two towels are on an open stack, whose height is three.
fn machine_with_two_stacked() -> Machine {
  var machine = loaded_machine()
  for _ in 0..2 { _ = machine.feed(Load.of(towel), 1) }

  _ = machine.run_until(20_000)
  machine
}

test "a new height finishes a stack that has reached it, whole" {
  var machine = machine_with_two_stacked()
  (height, cause) = each((1, "flushed"), (2, "full"))
  expect machine.set_height("towel", height) is [Report { at: 20_000, event: :stack(done) }]
    and done.cause.name == cause
    and done.stack.packets.size == 2
  expect machine.stackers.open.is_empty()
  expect machine.catalog.linens.map(entry => entry.stack_height) == [height, 3]
}

test "a new height leaves a shorter stack open, and another linen's" {
  var machine = machine_with_two_stacked()
  expect machine.set_height("towel", each(3, 100)).is_empty()
  expect machine.set_height("runner", 1).is_empty()
  expect machine.set_height("sheet", 1) fails Refusal { code: :absent, .. }
  expect machine.stackers.open.map(stack => stack.packets.size) == [2]
}

test "a new height is refused if its stack would overflow the outfeed" {
  var machine = stopped_machine()
  expect machine.set_height("towel", each(1, 2)) fails Refusal { code: :blocked, .. }
  expect machine.catalog.linens[0].stack_height == 3 and machine.stackers.open.size == 1
}

test "a new height starts the belt only if the held piece then has room" {
  var machine = stopped_machine()
  expect machine.set_height("towel", 3).is_empty() and machine.set_height("runner", 4).is_empty()
  expect machine.is_stopped()
  expect machine.set_height("towel", 4).map(report => report.event) is [:resumed(0), :folded(_)]
  expect machine.counts() == (15, 0, 15, 0) and not machine.is_stopped()
}
