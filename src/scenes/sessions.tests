// Generated sessions, in which each reply is compared with that of the plain version, model.tests.
import server/scenarios
import ../model { Cloth, Entry, Model }
import ./helpers { expect_reply, run_name, with_server }

// There are more kinds than stackers, and the two towels' sizes run into each other.
table Kind   | width: Int | length: Int | parts: Int | height: Int {
  cloth      | 303        | 300         | 1          | 1
  towel      | 510        | 1020        | 2          | 3
  bath_towel | 560        | 1120        | 3          | 2
  runner     | 800        | 1900        | 8          | 4
  gown       | 1205       | 1300        | 4          | 5
  blanket    | 1680       | 2290        | 5          | 100
  sheet      | 3200       | 4000        | 8          | 3
}

// The second catalog gives the same names to other linens.
type Edition = first | second | empty

fn entries(edition: Edition) -> List<Entry> {
  if edition is :empty { return [] }
  Kind.all.map(kind => Entry {
    name: Kind.all[if edition is :first { Int(kind) } else { Kind.all.size - 1 - Int(kind) }].name,
    width: kind.width,
    length: kind.length,
    shrink: 10,
    packet: (kind.width.ceil_div(kind.parts), kind.length.ceil_div(kind.parts)),
    height: kind.height,
  })
}

type Lane = Int where 1 <= it <= 4
type Percent = Int where 0 <= it <= 14
type Pause = Int where 0 <= it <= 30_000
type Places = Int where 0 <= it <= 7
type Height = Int where 0 <= it <= 6
type Flaw = straight | skewed_to_the_limit | skewed_past_it | under(Kind)

// One name begins with the other.
table Packer | by: Text? {
  nameless   | none
  ann        | "ann"
  anna       | "anna"
}

type Step =
  | load_catalog(Edition)
  | set_height(Kind, Height)
  | feed(Kind, Lane, Percent, Flaw)
  | run_every_kind(Percent)
  | advance(Pause)
  | flush
  | poll(seen: u8)
  | poll_run(seen: u8, is_this_run: Bool)
  | set_outfeed(Places)
  | feed_every_lane(Kind)
  | take_waiting(position: u8, Packer)
  | take_any(number: u8, is_this_run: Bool, Packer)

type Steps = List<Step> where it.size <= 30

fn feed_both(edit plain: Model, kind: Kind, lane: Lane, percent: Percent, flaw: Flaw) {
  width = kind.width * (100 - percent) / 100
  limit = (width + 5) / 10 / 2  // a twentieth of the measured width
  skew = match flaw {
    :skewed_to_the_limit => limit
    :skewed_past_it => limit + 1
    :straight | :under(_) => 0
  }

  var request = "FEED {lane} {kind.width}x{kind.length} shrink={percent} skew={skew}"
  var load: List<Cloth> = [Cloth { width, length: kind.length * (100 - percent) / 100, skew }]
  if flaw is :under(top) {
    request.add(" OVERLAP 250 {top.width}x{top.length} skew=7")
    load.push(Cloth { width: top.width, length: top.length, skew: 7 })
  }

  expect_reply(request, plain.feed(lane, load, 250))
}

fn take_both(edit plain: Model, number: Int, run: Str, packer: Packer) {
  var request = "TAKE {number} run={run}"
  if packer.by is some(name) { request.add(" by={name}") }
  expect_reply(request, plain.take_stack(number, run, packer.by))
}

fn step_both(edit plain: Model, step: Step) {
  match step {
    :load_catalog(edition) => {
      listed = entries(edition)
      lines = listed.map(entry => "\n{entry.line()}").join("")
      expect_reply("CATALOG {listed.size}{lines}", plain.load_catalog(listed))
      expect_reply("LINENS", plain.linens())
    }
    :set_height(kind, height) => {
      expect_reply("HEIGHT {kind.name} {height}", plain.set_height(kind.name, height))
      expect_reply("LINENS", plain.linens())
    }
    :feed(kind, lane, percent, flaw) => feed_both(edit plain, kind, lane, percent, flaw)
    :run_every_kind(percent) => {
      for kind in Kind.all { feed_both(edit plain, kind, 1, percent, :straight) }

      expect_reply("ADVANCE 86400000", plain.advance(86_400_000))
    }
    :advance(ms) => expect_reply("ADVANCE {ms}", plain.advance(ms))
    :flush => expect_reply("FLUSH", plain.flush())
    :poll(seen) => expect_reply("POLL {seen}", plain.poll(seen))
    :poll_run(seen, is_this_run) => {
      run = if is_this_run { plain.run[..] } else { plain.run[1..] }
      expect_reply("POLL {seen} run={run}", plain.poll_run(seen, run))
    }
    :set_outfeed(places) => expect_reply("OUTFEED {places}", plain.set_outfeed(places))
    :feed_every_lane(kind) => for lane in 1..=4 { feed_both(edit plain, kind, lane, 0, :straight) }
    :take_waiting(position, packer) => if not plain.waiting.is_empty() {
      number = plain.waiting[Int(position) % plain.waiting.size]
      take_both(edit plain, number, plain.run, packer)
    }
    :take_any(number, is_this_run, packer) => {
      run: Text = if is_this_run { copy plain.run } else { "other" }
      take_both(edit plain, number, run, packer)
    }
  }
}

fn compare_steps(edit plain: Model, steps: [Step]) {
  for step in steps {
    step_both(edit plain, step)
    expect_reply("STATUS", plain.advance(0))
    expect_reply("REPORTS", plain.reports_status())
    expect_reply("OUTFEED", plain.outfeed())
    expect_reply("WAITING", plain.list_waiting())
  }
}

// Every packer asks for every stack that has gone.
fn compare_second_takes(edit plain: Model) {
  for (number, _) in copy plain.taken {
    for packer in Packer.all { take_both(edit plain, number, plain.run, packer) }
  }
}

fn compare_reports(plain: Model) {
  for seen in 0..plain.reports.size by 100 { expect_reply("POLL {seen}", plain.poll(seen)) }
}

test "every reply is the plain version's" (steps: Steps) with scenarios {
  with_server(() => {
    var plain = Model.new(run_name("a"))
    step_both(edit plain, :load_catalog(:first))
    compare_steps(edit plain, steps)
    compare_steps(edit plain, [:run_every_kind(0), :flush])
    compare_reports(plain)
  })
}

test "every reply is the plain version's when packing has fallen behind" (
  steps: Steps,
  pace: Pause,
  packer: Packer,
) with scenarios {
  with_server(() => {
    var plain = Model.new(run_name("a"))
    compare_steps(edit plain, [:load_catalog(:first), :set_outfeed(4), :feed_every_lane(:cloth)])
    compare_steps(edit plain, steps)

    // These stop the belt again and again, between one another's folds.
    for kind in [Kind.cloth, :towel, :cloth, :bath_towel, :runner] {
      step_both(edit plain, :feed_every_lane(kind))
    }

    step_both(edit plain, :run_every_kind(0))
    while not plain.waiting.is_empty() {
      compare_steps(edit plain, [:take_waiting(0, packer), :advance(pace)])
    }

    compare_second_takes(edit plain)
    compare_reports(plain)
  })
}

data Change { kind: Kind, height: Height, then_take: Packer? }

test "every reply is the plain version's when heights change on a crowded machine" (
  changes: [Change; 16],
) with scenarios {
  with_server(() => {
    var plain = Model.new(run_name("a"))
    compare_steps(edit plain, [:load_catalog(:first), :set_outfeed(4)])
    for _ in 0..2 {
      for kind in Kind.all { step_both(edit plain, :feed_every_lane(kind)) }
    }

    for change in changes {
      compare_steps(edit plain, [:advance(12_000), :set_height(change.kind, change.height)])
      if change.then_take is some(packer) { step_both(edit plain, :take_waiting(0, packer)) }
    }

    compare_second_takes(edit plain)
    compare_reports(plain)
  })
}
