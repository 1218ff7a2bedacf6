// Works a generated shift on the whole machine, and audits it from the outside. The audit knows
// what each piece really was, and uses only what a client would be told.
import ./cloth { Load, Piece }
import ./conveyor { Lane }
import ./machine { Machine }
import ./reports { Reason, Report }
import ./samples { catalog_of, linen }
import ./sizes

// There are more kinds than stackers. The twins can't be told apart, and the rag isn't listed.
table Kind | width: sizes.Width | length: sizes.Length | lanes: Int | fate: Str {
  cloth    | 303                | 300                  | 1          | "cloth"
  towel    | 507                | 1000                 | 1          | "towel"
  runner   | 507                | 1900                 | 1          | "runner"
  gown     | 1205               | 1300                 | 2          | "gown"
  sheet    | 3200               | 2800                 | 4          | "sheet"
  twin_a   | 700                | 700                  | 1          | "ambiguous"
  twin_b   | 700                | 700                  | 1          | "ambiguous"
  rag      | 400                | 3000                 | 1          | "unknown"
}

type Flaw = straight | slightly_skewed | badly_skewed | under(Kind)
type Shrinkage = Int where 0 <= it <= 10
type Pause = Int where 0 <= it <= 30_000
type Step = feed(Kind, Lane, Shrinkage, Flaw) | wait(Pause) | flush

data Booking { first_lane: Int, lanes: Int, enters: Int, leaves: Int }

type Shift {
  folder: Machine,
  fates: List<Text> = [],  // what should become of each piece
  bookings: List<Booking> = [],
  heard: List<Report> = [],
}

fn Shift.new() -> Shift {
  var folder = Machine.new()
  listed = Kind.all.filter(kind => kind is not :rag)
  _ = folder.load_catalog(catalog_of(listed.map(kind => linen(kind.name, kind.width, kind.length))))
  Shift { folder }
}

fn Shift.feed(edit self, kind: Kind, wanted: Lane, shrinkage: Shrinkage, flaw: Flaw) {
  skew = match flaw {
    :slightly_skewed => kind.width / 30
    :badly_skewed => kind.width / 10
    :straight | :under(_) => 0
  }

  width = kind.width * (100 - shrinkage) / 100
  length = kind.length * (100 - shrinkage) / 100
  var load = Load.of(Piece { width, length, skew }), lanes = kind.lanes
  if flaw is :under(top) {
    load.lay_on_tail(Piece { width: top.width, length: top.length }, 100)
    lanes = max(lanes, top.lanes)
    @fates += ["overlap", "overlap"]
  } else {
    @fates.push(if flaw is :badly_skewed { "skewed" } else { kind.fate })
  }

  first_lane = min(wanted, 5 - lanes)
  journey = @folder.feed(load, first_lane)
  @bookings.push(Booking { first_lane, lanes, enters: journey.enters, leaves: journey.leaves })
}

fn Shift.wait(edit self, ms: Size) { @heard.append(@folder.run_until(@folder.now() + ms)) }

// Each pause is taken in `parts` parts.
fn work(steps: [Step], parts: Int) -> Shift {
  var shift = Shift.new()
  for step in steps {
    match step {
      :feed(kind, lane, shrinkage, flaw) => shift.feed(kind, lane, shrinkage, flaw)
      :wait(ms) => for part in 0..parts { shift.wait((ms + part) / parts) }
      :flush => shift.heard.append(shift.folder.flush())
    }
  }

  shift.wait(24h.ms())
  shift.heard.append(shift.folder.flush())
  shift
}

fn reason_name(reason: Reason) -> Text {
  match reason {
    :overlap => "overlap"
    :skewed(_) => "skewed"
    :unknown(_) => "unknown"
    :ambiguous(_, _, _) => "ambiguous"
  }
}

test "every piece is reported once, on its own kind's stack or with the right reason" (
  steps: List<Step>,
) {
  shift = work(steps, 1)
  var outcomes = List<(Int, Text)>()
  for report in shift.heard {
    match report.event {
      :reject(piece, reason) => outcomes.push((piece, reason_name(reason)))
      :stack(done) => {
        expect (done.cause is :full) == (done.stack.packets.size == 3)
        for packet in done.stack.packets { outcomes.push((packet.piece, done.stack.linen)) }
      }
      :folded(folded) => {
        kind = Kind.from_name(shift.fates[folded.piece - 1]) else panic("it should be a reject")
        expect folded.plan.packet.width == kind.width / 4
        expect folded.plan.packet.length == kind.length / 4
      }
      :stopped(_) | :resumed(_) => panic("there's no outfeed")
    }
  }

  expect outcomes.sorted() == List.filled_by(shift.fates.size, i => (i + 1, shift.fates[i]))
  expect shift.heard.map(report => report.at).is_sorted()
}

test "a wide load never enters a lane that has anything in it" (steps: List<Step>) {
  bookings = work(steps, 1).bookings
  for lane in 1..=4 {
    users = bookings.filter(each => each.first_lane <= lane < each.first_lane + each.lanes)
    for at, booking in users {
      for ahead in users[..at] {
        expect booking.enters > ahead.enters and booking.leaves > ahead.leaves
        if booking.lanes > 1 { expect booking.enters >= ahead.leaves }
      }
    }
  }
}

test "how often the machine is looked at doesn't change what it does" (steps: List<Step>) {
  expect work(steps, 7).heard == work(steps, 1).heard
}
