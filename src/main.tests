import tasks
import server/scenarios { checkpoint, send_sigterm, wait, write_bytes }
import ./model { Cloth, Entry, Model }
import ./scenes/helpers {
  advance, expect_latest, expect_reply, feed, field, five_linens, linen_a, linen_b, linen_c,
  linen_d, make_two_stacks, reports_after, run_name, send, stack_reports, stop_at_the_fifth_towel,
  take_request, towel, waiting_numbers, with_clock, with_four_places, with_server,
}

test "a line that isn't a command closes the connection" with scenarios {
  with_server(() => {
    reply = write_bytes("a", "IRON 1\nLINENS\n", 1s)
    expect reply.bytes() == "ERR command that isn't a command\n"
    expect reply.is_closed()
  })
}

test "a line that's too long closes the connection" with scenarios {
  with_server(() => {
    expect send("a", "LINENS".pad_end(1024) + "\n") == "OK 0\n"
    reply = write_bytes("a", "LINENS".pad_end(1025) + "\n", 1s)
    expect reply.bytes() == "ERR too_long a line may have 1024 bytes\n"
    expect reply.is_closed()
  })
}

test "a shutdown doesn't wait for an idle client" with scenarios {
  with_server(() => {
    expect send("a", "LINENS\n") == "OK 0\n"
    since = checkpoint()
    send_sigterm()
    expect since.exit_codes() == [0]
    elapsed_ms = checkpoint().at - since.at
    expect elapsed_ms < 1000
  })
}

// ## The outfeed

test "the server starts with no outfeed, and stacks vanish" with scenarios {
  with_server(() => {
    expect_reply(five_linens, "OK")
    for places in [3, 101] { expect_reply("OUTFEED {places}", "ERR range") }
    feed([towel; 5])
    expect_reply("ADVANCE 20000", "OK time=20000 fed=5 in_transit=0 stacked=5 rejected=0")
    expect_reply("OUTFEED", "OK places=0 waiting=0 belt=running downtime=0")
    expect_reply("WAITING", "OK 0")
    expect_reply(take_request(2), "ERR absent")
    for request in ["TAKE 2", "WAITING 1"] { expect_reply(request, "ERR syntax") }
  })
}

test "stacks wait, and the belt stops for a piece that has no room" with scenarios {
  with_four_places(() => {
    stop_at_the_fifth_towel()
    for number in [1, 99] { expect_reply(take_request(number), "ERR absent") }
    for number in [2, 99] { expect_reply("TAKE {number} run=other", "ERR restarted") }
    expect_reply("OUTFEED 8", "ERR busy")

    expect_reply("POLL 8", "OK 1\n9 STOPPED time=15800 piece=5")
    expect waiting_numbers("a") == [2, 4, 6, 8]
    expect send("a", "WAITING\n")
      .starts_with("OK 4\n2 STACK time=11000 stacker=1 linen=towel cause=full count=1 pieces=1\n")
    expect_reply("OUTFEED", "OK places=4 waiting=4 belt=stopped downtime=4200")
  })
}

test "taking a stack starts the belt, and what was still to happen is delayed" with scenarios {
  with_four_places(() => {
    stop_at_the_fifth_towel()
    expect_reply(take_request(4), "OK")
    expect_latest(9, [
      "10 RESUMED time=20000 after=4200",
      "11 FOLDED time=20000 piece=5",
      "12 STACK time=20000",
    ])
    expect reports_after("a", 10)[0]
      .contains(" length_folds=500@9800,250@11750 cross_folds=250@14050 ")
    expect send("b", "{take_request(4)}\n").starts_with("ERR absent ")
    expect waiting_numbers("b") == [2, 6, 8, 12]

    for number in [2, 6, 8] { expect_reply(take_request(number), "OK") }
    advance(10_000)
    later = reports_after("a", 12)
    expect later[0].starts_with("13 FOLDED time=21200 piece=6 ")
    expect later[2].starts_with("15 FOLDED time=22400 piece=7 ")
    expect later[4].starts_with("17 FOLDED time=23600 piece=8 ")
    expect later[4].contains(" length_folds=500@13400,250@15350 cross_folds=250@21850 ")
    expect_reply("OUTFEED", "OK places=4 waiting=4 belt=running downtime=4200")
  })
}

test "a feed during a stop is given a forecast" with scenarios {
  with_four_places(() => {
    stop_at_the_fifth_towel()
    expect_reply("FEED 4 500x1000", "OK pieces=9 lanes=4-4 enters=20000 leaves=31000")
    expect_reply("FEED 1 1800x2800", "OK pieces=10 lanes=1-3 enters=23600 leaves=36400")
  })
}

test "loads that are due together leave in order, up to the one with no room" with scenarios {
  with_four_places(() => {
    for lane in 1..=4 { _ = send("a", "FEED {lane} 500x1000\n") }
    advance(11_000)
    expect_reply("OUTFEED", "OK places=4 waiting=4 belt=running downtime=0")

    for at, width in [700, 500, 700, 500] { _ = send("a", "FEED {at + 1} {width}x1000\n") }
    expect_reply("ADVANCE 19000", "OK time=30000 fed=8 in_transit=3 stacked=4 rejected=1")
    expect_latest(8, ["9 REJECT time=22000 piece=5", "10 STOPPED time=22000 piece=6"])
    expect_reply(take_request(2), "OK")
    expect_latest(10, [
      "11 RESUMED time=30000 after=8000",
      "12 FOLDED time=30000 piece=6",
      "13 STACK time=30000",
      "14 REJECT time=30000 piece=7",
      "15 STOPPED time=30000 piece=8",
    ])
  })
}

test "a piece that displaces one stack and fills another needs two places" with scenarios {
  with_four_places(() => {
    feed([towel; 4])
    feed([linen_a, linen_b, linen_c, linen_d, towel])
    advance(30_000)
    expect_latest(12, ["13 STOPPED time=20600 piece=9"])
    expect_reply(take_request(2), "OK")
    expect_latest(13, [])
    expect_reply("OUTFEED", "OK places=4 waiting=3 belt=stopped downtime=9400")
    expect_reply(take_request(4), "OK")
    expect_latest(13, [
      "14 RESUMED time=30000 after=9400",
      "15 STACK time=30000 stacker=1 linen=a cause=displaced count=1 pieces=5",
      "16 FOLDED time=30000 piece=9",
      "17 STACK time=30000 stacker=1 linen=towel cause=full count=1 pieces=9",
    ])
  })
}

test "FLUSH and CATALOG need room for all the open stacks" with scenarios {
  with_four_places(() => {
    feed([towel, towel, towel, linen_a, linen_b])
    advance(30_000)
    for request in ["FLUSH", "CATALOG 0"] { expect_reply(request, "ERR blocked") }
    expect_reply("CATALOG 1\ntowel", "ERR syntax")
    expect send("a", "LINENS\n").starts_with("OK 5\n")
    expect_reply("OUTFEED 0", "ERR busy")
    expect waiting_numbers("a") == [2, 4, 6]

    expect_reply(take_request(2), "OK")
    expect_reply("CATALOG 0", "OK")
    expect waiting_numbers("a") == [4, 6, 9, 10]
    expect send("a", "WAITING\n").lines()[3..].all(line => line.contains(" cause=flushed "))
  })
}

test "open stacks and the downtime outlast a change of outfeed" with scenarios {
  with_four_places(() => {
    feed([towel; 5])
    _ = send("a", "FEED 1 100x1000\nADVANCE 20000\n{take_request(2)}\nADVANCE 10000\n")
    for number in waiting_numbers("a") { expect_reply(take_request(number), "OK") }
    expect_reply("OUTFEED 0\nFLUSH", "OK\nOK")
    expect_latest(13, ["14 STACK time=30000 stacker=1 linen=a cause=flushed count=1 pieces=6"])
    expect_reply("OUTFEED", "OK places=0 waiting=0 belt=running downtime=4200")
    expect_reply("FEED 1 500x1000", "OK pieces=7 lanes=1-1 enters=30000 leaves=41000")
  })
}

test "a caller that takes stacks in time keeps the belt running" with scenarios {
  with_four_places(() => {
    feed([towel; 5])
    expect_reply("ADVANCE 13000", "OK time=13000 fed=5 in_transit=3 stacked=2 rejected=0")
    expect waiting_numbers("a") == [2, 4]
    for number in [2, 4] { expect_reply(take_request(number), "OK") }
    expect_reply("ADVANCE 7000", "OK time=20000 fed=5 in_transit=0 stacked=5 rejected=0")
    expect_reply("OUTFEED", "OK places=4 waiting=3 belt=running downtime=0")
  })
}

test "in real time, a stop begins when its piece arrives, though nobody asks" with scenarios {
  with_clock(:real, () => {
    expect_reply("{five_linens}\nOUTFEED 4", "OK\nOK")
    feed([towel; 4])
    due = field(send("a", "FEED 1 500x1000\n"), "leaves")
    wait(50s)
    expect_reply(take_request(1), "ERR absent")  // This makes the stop, and is then undone.

    replies = send("a", "{take_request(2)}\nSTATUS\n")
    now = field(replies, "time")
    expect replies.starts_with("OK\n") and now >= 50_000
    expect_latest(8, [
      "9 STOPPED time={due} piece=5",
      "10 RESUMED time={now} after={now - due}",
      "11 FOLDED time={now} piece=5",
      "12 STACK time={now}",
    ])
    wait(5s)
    expect_reply("OUTFEED", "OK places=4 waiting=4 belt=running downtime={now - due}")
  })
}

// Tries to take every stack that it sees, and returns the numbers of those that it got.
fn pack(connection: Str) -> List<Int> {
  run = run_name(connection)
  var got = List<Int>()
  for _ in 0..3 {
    for number in waiting_numbers(connection) {
      reply = send(connection, "TAKE {number} run={run}\n")
      if reply == "OK\n" { got.push(number) } else { expect reply.starts_with("ERR absent ") }
    }

    advance(60_000, connection)
  }

  got
}

test "packers that work at once get each stack once between them" with scenarios {
  with_four_places(() => {
    stop_at_the_fifth_towel()
    feed([towel; 2])
    got = simulate(only: [], () => tasks.map_index(3, i => pack("c{i}")))
    stacks = stack_reports()
    expect stacks.size == 10
    expect (got[0] + got[1] + got[2]).sorted()
      == stacks.filter_map(line => line.cut(' ').0.to_int())
  })
}

// ## Sending a TAKE again

test "a TAKE that's sent again tells a packer whether it got the stack" with scenarios {
  with_four_places(() => {
    make_two_stacks()
    expect_reply("{take_request(2)} by=p1", "OK")
    expect send("b", "{take_request(2)} by=p1\n").starts_with("ERR yours ")
    for rest in [" by=p2", ""] { expect_reply("{take_request(2)}{rest}", "ERR absent") }
    expect_reply("TAKE 2 run=other by=p1", "ERR restarted")
    for request in ["{take_request(4)} by=", "TAKE 4 run=other by=P1", "TAKE 4 by=p1"] {
      expect_reply(request, "ERR syntax")
    }

    expect_reply(take_request(4), "OK")
    for rest in [" by=p1", ""] { expect_reply("{take_request(4)}{rest}", "ERR absent") }
  })
}

test "a TAKE that's sent again frees no second place" with scenarios {
  with_four_places(() => {
    stop_at_the_fifth_towel()
    expect_reply("{take_request(2)} by=p1", "OK")
    expect_reply("OUTFEED", "OK places=4 waiting=4 belt=running downtime=4200")
    advance(5000)
    expect_reply("{take_request(2)} by=p1", "ERR yours")
    expect_reply("OUTFEED", "OK places=4 waiting=4 belt=stopped downtime=8000")
    expect_latest(12, ["13 STOPPED time=21200 piece=6"])
  })
}

test "the last 1,000 stacks are remembered, through a new outfeed and catalog" with scenarios {
  with_four_places(() => {
    run = run_name("a")
    one_towel = "FEED 1 500x1000\nADVANCE 20000\n"
    expect send("a", "{one_towel}TAKE 2 run={run} by=p1\n").ends_with("\nOK\n")
    expect_reply("OUTFEED 5\n{five_linens}", "OK\nOK")
    for stack in 2..=1000 {
      expect send("a", "{one_towel}TAKE {2 * stack} run={run}\n").ends_with("\nOK\n")
    }

    expect_reply("TAKE 2 run={run} by=p1", "ERR yours")
    expect send("a", "{one_towel}TAKE 2002 run={run}\n").ends_with("\nOK\n")
    expect_reply("TAKE 2 run={run} by=p1", "ERR absent")
  })
}

// Tries for each of the four stacks. Where it loses the reply, it asks again on a new connection,
// and goes by that answer alone. Returns the stacks that it believes are its own.
fn pack_forgetfully(name: Str, loses_reply: [Bool; 4]) -> List<Int> {
  run = run_name(name)
  var got = List<Int>()
  for at, number in [2, 4, 6, 8] {
    request = "TAKE {number} run={run} by={name}\n"
    first = send(name, request)
    expect first == "OK\n" or first.starts_with("ERR absent ")
    is_mine = if loses_reply[at] {
      send("{name}-{number}", request).starts_with("ERR yours ")
    } else {
      first == "OK\n"
    }

    expect is_mine == (first == "OK\n")
    if is_mine { got.push(number) }
  }

  got
}

test "whichever replies are lost, each stack has one packer who knows that it's theirs" (
  losses: [[Bool; 4]; 3],
) with scenarios {
  with_four_places(() => {
    stop_at_the_fifth_towel()
    got = simulate(only: [], () => tasks.map_index(3, i => pack_forgetfully("p{i}", losses[i])))
    expect (got[0] + got[1] + got[2]).sorted() == [2, 4, 6, 8]
  })
}

// ## Changing a height

const all_in_fives = five_linens.replace("stack=1", "stack=5")

fn with_stacks_of_five(scenario: fn()) {
  with_server(() => {
    expect_reply(all_in_fives, "OK")
    scenario()
  })
}

// The rest of the catalog has to be as it was sent.
fn expect_towel_height(height: Int) {
  expect_reply("LINENS", five_linens.replace("CATALOG", "OK").replace("stack=1", "stack={height}"))
}

test "HEIGHT changes one number in the catalog, until the next catalog" with scenarios {
  with_stacks_of_five(() => {
    expect_reply("HEIGHT towel 3", "OK")
    expect_towel_height(3)
    expect send("a", "REPORTS\n").ends_with(" latest=0\n")
    expect_reply(all_in_fives, "OK")
    expect_towel_height(5)
  })
}

test "pieces in transit go by a lowered height" with scenarios {
  with_stacks_of_five(() => {
    feed([towel; 4])
    expect_reply("ADVANCE 11000", "OK time=11000 fed=4 in_transit=3 stacked=1 rejected=0")
    expect_reply("HEIGHT towel 2", "OK")
    advance(9000)
    expect stack_reports() == [
      "3 STACK time=12200 stacker=1 linen=towel cause=full count=2 pieces=1,2",
      "6 STACK time=14600 stacker=1 linen=towel cause=full count=2 pieces=3,4",
    ]
  })
}

test "an open stack fills to a raised height" with scenarios {
  with_stacks_of_five(() => {
    feed([towel; 7])
    expect_reply("ADVANCE 15000", "OK time=15000 fed=7 in_transit=3 stacked=4 rejected=0")
    expect_reply("HEIGHT towel 7", "OK")
    advance(5000)
    expect stack_reports()
      == ["8 STACK time=18200 stacker=1 linen=towel cause=full count=7 pieces=1,2,3,4,5,6,7"]
  })
}

test "a stack that's just the new height is finished as full, once" with scenarios {
  with_stacks_of_five(() => {
    feed([towel, towel, towel, linen_a])
    advance(20_000)
    for _ in 0..2 {
      expect_reply("HEIGHT towel 3", "OK")
      expect_latest(4, ["5 STACK time=20000 stacker=1 linen=towel cause=full count=3 pieces=1,2,3"])
    }

    expect_reply("FLUSH", "OK")
    expect_latest(5, ["6 STACK time=20000 stacker=2 linen=a cause=flushed count=1 pieces=4"])
  })
}

test "a stack that's over the new height is flushed whole" with scenarios {
  with_stacks_of_five(() => {
    feed([towel, towel, towel, linen_a])
    advance(20_000)
    expect_reply("HEIGHT towel 2", "OK")
    expect_latest(4, [
      "5 STACK time=20000 stacker=1 linen=towel cause=flushed count=3 pieces=1,2,3",
    ])
    feed([towel; 2])
    advance(20_000)
    expect_latest(7, ["8 STACK time=32200 stacker=1 linen=towel cause=full count=2 pieces=5,6"])
  })
}

test "HEIGHT doesn't count as adding to a stack" with scenarios {
  with_stacks_of_five(() => {
    feed([towel, linen_a, linen_b, linen_c])
    advance(20_000)
    expect_reply("HEIGHT towel 100", "OK")
    feed([linen_d])
    advance(11_000)
    expect stack_reports()
      == ["5 STACK time=31000 stacker=1 linen=towel cause=displaced count=1 pieces=1"]
  })
}

test "a refused HEIGHT changes nothing, and leaves the connection open" with scenarios {
  with_stacks_of_five(() => {
    for rest in ["", " towel", " towel 3 4", " towel 2.5", " Towel 0"] {
      expect_reply("HEIGHT{rest}", "ERR syntax")
    }

    for rest in ["towel 0", "towel -1", "towel 101", "sheet 0"] {
      expect_reply("HEIGHT {rest}", "ERR range")
    }

    expect_reply("HEIGHT sheet 3", "ERR absent")
    expect_towel_height(5)
  })
}

test "a HEIGHT that would finish a stack needs a place on the outfeed" with scenarios {
  with_four_places(() => {
    feed([towel, towel, towel, towel, linen_a, linen_a])
    advance(20_000)
    expect_reply("HEIGHT a 2", "ERR blocked")
    expect_towel_height(1)
    expect_reply("HEIGHT a 3", "OK")
    expect_reply(take_request(2), "OK")
    expect_latest(10, [])

    expect_reply("HEIGHT a 2", "OK")
    expect_latest(10, ["11 STACK time=20000 stacker=1 linen=a cause=full count=2 pieces=5,6"])
    expect waiting_numbers("a") == [4, 6, 8, 11]
    expect_reply(take_request(11), "OK")
  })
}

test "a raised height starts the belt, and leaves the waiting stacks as they were" with scenarios {
  with_four_places(() => {
    stop_at_the_fifth_towel()
    waiting = send("a", "WAITING\n")
    expect_reply("HEIGHT towel 2", "OK")
    expect_latest(9, ["10 RESUMED time=20000 after=4200", "11 FOLDED time=20000 piece=5"])
    expect send("a", "WAITING\n") == waiting
    advance(5000)
    expect_latest(11, ["12 STOPPED time=21200 piece=6"])
  })
}

test "a stack that HEIGHT finishes during a stop is reported before RESUMED" with scenarios {
  with_four_places(() => {
    feed([towel, towel, towel, linen_a, linen_b, linen_c, linen_d, towel])
    advance(30_000)
    expect_reply("HEIGHT b 1", "OK")
    expect_reply("OUTFEED", "OK places=4 waiting=4 belt=stopped downtime=10600")
    advance(1000)

    // The towel needed two places, but now that a stacker is free, one is enough.
    expect_reply(take_request(2), "OK")
    expect_latest(10, [
      "11 STOPPED time=19400 piece=8",
      "12 STACK time=30000 stacker=2 linen=b cause=full count=1 pieces=5",
      "13 RESUMED time=31000 after=11600",
      "14 FOLDED time=31000 piece=8",
      "15 STACK time=31000 stacker=2 linen=towel cause=full count=1 pieces=8",
    ])
  })
}

test "in real time, pieces that landed before a HEIGHT go by the old height" with scenarios {
  with_clock(:real, () => {
    expect_reply(all_in_fives, "OK")
    feed([towel; 8])
    wait(30s)
    now = field(send("a", "HEIGHT towel 2\nSTATUS\n"), "time")
    stacks = stack_reports()
    expect stacks[0].ends_with(" cause=full count=5 pieces=1,2,3,4,5")
    expect stacks[1..]
      == ["10 STACK time={now} stacker=1 linen=towel cause=flushed count=3 pieces=6,7,8"]
  })
}

test "of callers that lower heights at once, only one gets the last place" with scenarios {
  with_four_places(() => {
    feed([towel, towel, towel, linen_a, linen_b, linen_c])
    advance(20_000)
    names = ["a", "b", "c"]
    answers =
      simulate(only: [], () => tasks.map_index(3, i => send("c{i}", "HEIGHT {names[i]} 1\n")))
    expect answers.count(answer => answer.starts_with("ERR blocked ")) == 2
    winner = answers.find("OK\n") else panic("there was a place")
    expect_latest(9, ["10 STACK time=20000 stacker={winner + 1} linen={names[winner]} cause=full"])
    for at, line in send("a", "LINENS\n").lines()[2..] {
      expect field(line, "stack") == if at == winner { 1 } else { 5 }
    }
  })
}

// ## Against the plain version

// There are more kinds than stackers, and the two towels' sizes run into each other.
table Kind   | width: Int | length: Int | parts: Int | height: Int {
  cloth      | 303        | 300         | 1          | 1
  towel      | 510        | 1020        | 2          | 3
  bath_towel | 560        | 1120        | 3          | 2
  runner     | 800        | 1900        | 8          | 4
  gown       | 1205       | 1300        | 4          | 5
  blanket    | 1680       | 2290        | 5          | 100
  sheet      | 3200       | 4000        | 8          | 3
}

// The second catalog gives the same names to other linens.
type Edition = first | second | empty

fn entries(edition: Edition) -> List<Entry> {
  if edition is :empty { return [] }
  Kind.all.map(kind => Entry {
    name: Kind.all[if edition is :first { Int(kind) } else { Kind.all.size - 1 - Int(kind) }].name,
    width: kind.width,
    length: kind.length,
    shrink: 10,
    packet: (kind.width.ceil_div(kind.parts), kind.length.ceil_div(kind.parts)),
    height: kind.height,
  })
}

type Lane = Int where 1 <= it <= 4
type Percent = Int where 0 <= it <= 14
type Pause = Int where 0 <= it <= 30_000
type Places = Int where 0 <= it <= 7
type Height = Int where 0 <= it <= 6
type Flaw = straight | skewed_to_the_limit | skewed_past_it | under(Kind)

// One name begins with the other.
table Packer | by: Text? {
  nameless   | none
  ann        | "ann"
  anna       | "anna"
}

type Step =
  | load_catalog(Edition)
  | set_height(Kind, Height)
  | feed(Kind, Lane, Percent, Flaw)
  | run_every_kind(Percent)
  | advance(Pause)
  | flush
  | poll(seen: u8)
  | poll_run(seen: u8, is_this_run: Bool)
  | set_outfeed(Places)
  | feed_every_lane(Kind)
  | take_waiting(position: u8, Packer)
  | take_any(number: u8, is_this_run: Bool, Packer)

type Steps = List<Step> where it.size <= 30

fn feed_both(edit plain: Model, kind: Kind, lane: Lane, percent: Percent, flaw: Flaw) {
  width = kind.width * (100 - percent) / 100
  limit = (width + 5) / 10 / 2  // a twentieth of the measured width
  skew = match flaw {
    :skewed_to_the_limit => limit
    :skewed_past_it => limit + 1
    :straight | :under(_) => 0
  }

  var request = "FEED {lane} {kind.width}x{kind.length} shrink={percent} skew={skew}"
  var load: List<Cloth> = [Cloth { width, length: kind.length * (100 - percent) / 100, skew }]
  if flaw is :under(top) {
    request.add(" OVERLAP 250 {top.width}x{top.length} skew=7")
    load.push(Cloth { width: top.width, length: top.length, skew: 7 })
  }

  expect_reply(request, plain.feed(lane, load, 250))
}

fn take_both(edit plain: Model, number: Int, run: Str, packer: Packer) {
  var request = "TAKE {number} run={run}"
  if packer.by is some(name) { request.add(" by={name}") }
  expect_reply(request, plain.take_stack(number, run, packer.by))
}

fn step_both(edit plain: Model, step: Step) {
  match step {
    :load_catalog(edition) => {
      listed = entries(edition)
      lines = listed.map(entry => "\n{entry.line()}").join("")
      expect_reply("CATALOG {listed.size}{lines}", plain.load_catalog(listed))
      expect_reply("LINENS", plain.linens())
    }
    :set_height(kind, height) => {
      expect_reply("HEIGHT {kind.name} {height}", plain.set_height(kind.name, height))
      expect_reply("LINENS", plain.linens())
    }
    :feed(kind, lane, percent, flaw) => feed_both(edit plain, kind, lane, percent, flaw)
    :run_every_kind(percent) => {
      for kind in Kind.all { feed_both(edit plain, kind, 1, percent, :straight) }

      expect_reply("ADVANCE 86400000", plain.advance(86_400_000))
    }
    :advance(ms) => expect_reply("ADVANCE {ms}", plain.advance(ms))
    :flush => expect_reply("FLUSH", plain.flush())
    :poll(seen) => expect_reply("POLL {seen}", plain.poll(seen))
    :poll_run(seen, is_this_run) => {
      run = if is_this_run { plain.run[..] } else { plain.run[1..] }
      expect_reply("POLL {seen} run={run}", plain.poll_run(seen, run))
    }
    :set_outfeed(places) => expect_reply("OUTFEED {places}", plain.set_outfeed(places))
    :feed_every_lane(kind) => for lane in 1..=4 { feed_both(edit plain, kind, lane, 0, :straight) }
    :take_waiting(position, packer) => if not plain.waiting.is_empty() {
      number = plain.waiting[Int(position) % plain.waiting.size]
      take_both(edit plain, number, plain.run, packer)
    }
    :take_any(number, is_this_run, packer) => {
      run: Text = if is_this_run { copy plain.run } else { "other" }
      take_both(edit plain, number, run, packer)
    }
  }
}

fn compare_steps(edit plain: Model, steps: [Step]) {
  for step in steps {
    step_both(edit plain, step)
    expect_reply("STATUS", plain.advance(0))
    expect_reply("REPORTS", plain.extent())
    expect_reply("OUTFEED", plain.outfeed())
    expect_reply("WAITING", plain.list_waiting())
  }
}

// Every packer asks for every stack that has gone.
fn compare_second_takes(edit plain: Model) {
  for (number, _) in copy plain.taken {
    for packer in Packer.all { take_both(edit plain, number, plain.run, packer) }
  }
}

fn compare_reports(plain: Model) {
  for seen in 0..plain.reports.size by 100 { expect_reply("POLL {seen}", plain.poll(seen)) }
}

test "every reply is the plain version's" (steps: Steps) with scenarios {
  with_server(() => {
    var plain = Model.new(run_name("a"))
    step_both(edit plain, :load_catalog(:first))
    compare_steps(edit plain, steps)
    compare_steps(edit plain, [:run_every_kind(0), :flush])
    compare_reports(plain)
  })
}

test "every reply is the plain version's when packing has fallen behind" (
  steps: Steps,
  pace: Pause,
  packer: Packer,
) with scenarios {
  with_server(() => {
    var plain = Model.new(run_name("a"))
    compare_steps(edit plain, [:load_catalog(:first), :set_outfeed(4), :feed_every_lane(:cloth)])
    compare_steps(edit plain, steps)

    // These stop the belt again and again, between one another's folds.
    for kind in [Kind.cloth, :towel, :cloth, :bath_towel, :runner] {
      step_both(edit plain, :feed_every_lane(kind))
    }

    step_both(edit plain, :run_every_kind(0))
    while not plain.waiting.is_empty() {
      compare_steps(edit plain, [:take_waiting(0, packer), :advance(pace)])
    }

    compare_second_takes(edit plain)
    compare_reports(plain)
  })
}

data Change { kind: Kind, height: Height, then_take: Packer? }

test "every reply is the plain version's when heights change on a crowded machine" (
  changes: [Change; 16],
) with scenarios {
  with_server(() => {
    var plain = Model.new(run_name("a"))
    compare_steps(edit plain, [:load_catalog(:first), :set_outfeed(4)])
    for _ in 0..2 {
      for kind in Kind.all { step_both(edit plain, :feed_every_lane(kind)) }
    }

    for change in changes {
      compare_steps(edit plain, [:advance(12_000), :set_height(change.kind, change.height)])
      if change.then_take is some(packer) { step_both(edit plain, :take_waiting(0, packer)) }
    }

    compare_second_takes(edit plain)
    compare_reports(plain)
  })
}
