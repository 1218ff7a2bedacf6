// Changing a linen's stack height.
import tasks
import server/scenarios { wait }
import ./helpers {
  advance, expect_latest, expect_reply, feed, field, five_linens, linen_a, linen_b, linen_c,
  linen_d, send, stack_reports, stop_at_the_fifth_towel, take_request, towel, waiting_numbers,
  with_clock, with_four_places, with_server,
}

const all_in_fives = five_linens.replace("stack=1", "stack=5")

fn with_stacks_of_five(scene: fn()) {
  with_server(() => {
    expect_reply(all_in_fives, "OK")
    scene()
  })
}

// The rest of the catalog has to be as it was sent.
fn expect_towel_height(height: Int) {
  expect_reply("LINENS", five_linens.replace("CATALOG", "OK").replace("stack=1", "stack={height}"))
}

test "HEIGHT changes one number in the catalog, until the next catalog" with scenarios {
  with_stacks_of_five(() => {
    expect_reply("HEIGHT towel 3", "OK")
    expect_towel_height(3)
    expect send("a", "REPORTS\n").ends_with(" latest=0\n")
    expect_reply(all_in_fives, "OK")
    expect_towel_height(5)
  })
}

test "pieces in transit go by a lowered height" with scenarios {
  with_stacks_of_five(() => {
    feed([towel; 4])
    expect_reply("ADVANCE 11000", "OK time=11000 fed=4 in_transit=3 stacked=1 rejected=0")
    expect_reply("HEIGHT towel 2", "OK")
    advance(9000)
    expect stack_reports() == [
      "3 STACK time=12200 stacker=1 linen=towel cause=full count=2 pieces=1,2",
      "6 STACK time=14600 stacker=1 linen=towel cause=full count=2 pieces=3,4",
    ]
  })
}

test "an open stack fills to a raised height" with scenarios {
  with_stacks_of_five(() => {
    feed([towel; 7])
    expect_reply("ADVANCE 15000", "OK time=15000 fed=7 in_transit=3 stacked=4 rejected=0")
    expect_reply("HEIGHT towel 7", "OK")
    advance(5000)
    expect stack_reports()
      == ["8 STACK time=18200 stacker=1 linen=towel cause=full count=7 pieces=1,2,3,4,5,6,7"]
  })
}

test "a stack that's just the new height is finished as full, once" with scenarios {
  with_stacks_of_five(() => {
    feed([towel, towel, towel, linen_a])
    advance(20_000)
    for _ in 0..2 {
      expect_reply("HEIGHT towel 3", "OK")
      expect_latest(4, ["5 STACK time=20000 stacker=1 linen=towel cause=full count=3 pieces=1,2,3"])
    }

    expect_reply("FLUSH", "OK")
    expect_latest(5, ["6 STACK time=20000 stacker=2 linen=a cause=flushed count=1 pieces=4"])
  })
}

test "a stack that's over the new height is flushed whole" with scenarios {
  with_stacks_of_five(() => {
    feed([towel, towel, towel, linen_a])
    advance(20_000)
    expect_reply("HEIGHT towel 2", "OK")
    expect_latest(4, [
      "5 STACK time=20000 stacker=1 linen=towel cause=flushed count=3 pieces=1,2,3",
    ])
    feed([towel; 2])
    advance(20_000)
    expect_latest(7, ["8 STACK time=32200 stacker=1 linen=towel cause=full count=2 pieces=5,6"])
  })
}

test "HEIGHT doesn't count as adding to a stack" with scenarios {
  with_stacks_of_five(() => {
    feed([towel, linen_a, linen_b, linen_c])
    advance(20_000)
    expect_reply("HEIGHT towel 100", "OK")
    feed([linen_d])
    advance(11_000)
    expect stack_reports()
      == ["5 STACK time=31000 stacker=1 linen=towel cause=displaced count=1 pieces=1"]
  })
}

test "a refused HEIGHT changes nothing, and leaves the connection open" with scenarios {
  with_stacks_of_five(() => {
    for rest in ["", " towel", " towel 3 4", " towel 2.5", " Towel 0"] {
      expect_reply("HEIGHT{rest}", "ERR syntax")
    }

    for rest in ["towel 0", "towel -1", "towel 101", "sheet 0"] {
      expect_reply("HEIGHT {rest}", "ERR range")
    }

    expect_reply("HEIGHT sheet 3", "ERR absent")
    expect_towel_height(5)
  })
}

test "a HEIGHT that would finish a stack needs a place on the outfeed" with scenarios {
  with_four_places(() => {
    feed([towel, towel, towel, towel, linen_a, linen_a])
    advance(20_000)
    expect_reply("HEIGHT a 2", "ERR blocked")
    expect_towel_height(1)
    expect_reply("HEIGHT a 3", "OK")
    expect_reply(take_request(2), "OK")
    expect_latest(10, [])

    expect_reply("HEIGHT a 2", "OK")
    expect_latest(10, ["11 STACK time=20000 stacker=1 linen=a cause=full count=2 pieces=5,6"])
    expect waiting_numbers("a") == [4, 6, 8, 11]
    expect_reply(take_request(11), "OK")
  })
}

test "after a blocked HEIGHT, a TAKE may land the held piece at the old height" with scenarios {
  with_four_places(() => {
    feed([towel; 4])
    feed([linen_a; 4])
    advance(20_000)
    expect_reply("HEIGHT a 2", "ERR blocked")
    feed([linen_a])
    advance(20_000)
    expect_reply(take_request(2), "OK")
    expect_latest(12, [
      "13 STOPPED time=31000 piece=9",
      "14 RESUMED time=40000 after=9000",
      "15 FOLDED time=40000 piece=9",
      "16 STACK time=40000 stacker=1 linen=a cause=full count=5 pieces=5,6,7,8,9",
    ])
  })
}

test "a raised height starts the belt, and leaves the waiting stacks as they were" with scenarios {
  with_four_places(() => {
    stop_at_the_fifth_towel()
    waiting = send("a", "WAITING\n")
    expect_reply("HEIGHT towel 2", "OK")
    expect_latest(9, ["10 RESUMED time=20000 after=4200", "11 FOLDED time=20000 piece=5"])
    expect send("a", "WAITING\n") == waiting
    advance(5000)
    expect_latest(11, ["12 STOPPED time=21200 piece=6"])
  })
}

test "a stack that HEIGHT finishes during a stop is reported before RESUMED" with scenarios {
  with_four_places(() => {
    feed([towel, towel, towel, linen_a, linen_b, linen_c, linen_d, towel])
    advance(30_000)
    expect_reply("HEIGHT b 1", "OK")
    expect_reply("OUTFEED", "OK places=4 waiting=4 belt=stopped downtime=10600")
    advance(1000)

    // The towel needed two places, but now that a stacker is free, one is enough.
    expect_reply(take_request(2), "OK")
    expect_latest(10, [
      "11 STOPPED time=19400 piece=8",
      "12 STACK time=30000 stacker=2 linen=b cause=full count=1 pieces=5",
      "13 RESUMED time=31000 after=11600",
      "14 FOLDED time=31000 piece=8",
      "15 STACK time=31000 stacker=2 linen=towel cause=full count=1 pieces=8",
    ])
  })
}

test "in real time, pieces that landed before a HEIGHT go by the old height" with scenarios {
  with_clock(:real, () => {
    expect_reply(all_in_fives, "OK")
    feed([towel; 8])
    wait(30s)
    now = field(send("a", "HEIGHT towel 2\nSTATUS\n"), "time")
    stacks = stack_reports()
    expect stacks[0].ends_with(" cause=full count=5 pieces=1,2,3,4,5")
    expect stacks[1..]
      == ["10 STACK time={now} stacker=1 linen=towel cause=flushed count=3 pieces=6,7,8"]
  })
}

test "of callers that lower heights at once, only one gets the last place" with scenarios {
  with_four_places(() => {
    feed([towel, towel, towel, linen_a, linen_b, linen_c])
    advance(20_000)
    names = ["a", "b", "c"]
    answers =
      simulate(only: [], () => tasks.map_index(3, i => send("c{i}", "HEIGHT {names[i]} 1\n")))
    expect answers.count(answer => answer.starts_with("ERR blocked ")) == 2
    winner = answers.find("OK\n") else panic("there was a place")
    expect_latest(9, ["10 STACK time=20000 stacker={winner + 1} linen={names[winner]} cause=full"])
    for at, line in send("a", "LINENS\n").lines()[2..] {
      expect field(line, "stack") == if at == winner { 1 } else { 5 }
    }
  })
}
