// Stacks that wait on the outfeed, and the stops that a full one causes.
import server/scenarios { wait }
import ./helpers {
  advance, expect_latest, expect_reply, feed, field, five_linens, linen_a, linen_b, linen_c,
  linen_d, reports_after, send, stop_at_the_fifth_towel, take_request, towel, waiting_numbers,
  with_clock, with_four_places, with_server,
}

test "the server starts with no outfeed, and stacks vanish" with scenarios {
  with_server(() => {
    expect_reply(five_linens, "OK")
    for places in [3, 101] { expect_reply("OUTFEED {places}", "ERR range") }
    feed([towel; 5])
    expect_reply("ADVANCE 20000", "OK time=20000 fed=5 in_transit=0 stacked=5 rejected=0")
    expect_reply("OUTFEED", "OK places=0 waiting=0 belt=running downtime=0")
    expect_reply("WAITING", "OK 0")
    expect_reply(take_request(2), "ERR absent")
    for request in ["TAKE 2", "WAITING 1"] { expect_reply(request, "ERR syntax") }
  })
}

test "stacks wait, and the belt stops for a piece that has no room" with scenarios {
  with_four_places(() => {
    stop_at_the_fifth_towel()
    for number in [1, 99] { expect_reply(take_request(number), "ERR absent") }
    for number in [2, 99] { expect_reply("TAKE {number} run=other", "ERR restarted") }
    expect_reply("OUTFEED 8", "ERR busy")

    expect_reply("POLL 8", "OK 1\n9 STOPPED time=15800 piece=5")
    expect waiting_numbers("a") == [2, 4, 6, 8]
    expect send("a", "WAITING\n")
      .starts_with("OK 4\n2 STACK time=11000 stacker=1 linen=towel cause=full count=1 pieces=1\n")
    expect_reply("OUTFEED", "OK places=4 waiting=4 belt=stopped downtime=4200")
  })
}

test "taking a stack starts the belt, and what was still to happen is delayed" with scenarios {
  with_four_places(() => {
    stop_at_the_fifth_towel()
    expect_reply(take_request(4), "OK")
    expect_latest(9, [
      "10 RESUMED time=20000 after=4200",
      "11 FOLDED time=20000 piece=5",
      "12 STACK time=20000",
    ])
    expect reports_after("a", 10)[0]
      .contains(" length_folds=500@9800,250@11750 cross_folds=250@14050 ")
    expect send("b", "{take_request(4)}\n").starts_with("ERR absent ")
    expect waiting_numbers("b") == [2, 6, 8, 12]

    for number in [2, 6, 8] { expect_reply(take_request(number), "OK") }
    advance(10_000)
    later = reports_after("a", 12)
    expect later[0].starts_with("13 FOLDED time=21200 piece=6 ")
    expect later[2].starts_with("15 FOLDED time=22400 piece=7 ")
    expect later[4].starts_with("17 FOLDED time=23600 piece=8 ")
    expect later[4].contains(" length_folds=500@13400,250@15350 cross_folds=250@21850 ")
    expect_reply("OUTFEED", "OK places=4 waiting=4 belt=running downtime=4200")
  })
}

test "a feed during a stop is given a forecast" with scenarios {
  with_four_places(() => {
    stop_at_the_fifth_towel()
    expect_reply("FEED 4 500x1000", "OK pieces=9 lanes=4-4 enters=20000 leaves=31000")
    expect_reply("FEED 1 1800x2800", "OK pieces=10 lanes=1-3 enters=23600 leaves=36400")
  })
}

test "loads that are due together leave in order, up to the one with no room" with scenarios {
  with_four_places(() => {
    for lane in 1..=4 { _ = send("a", "FEED {lane} 500x1000\n") }
    advance(11_000)
    expect_reply("OUTFEED", "OK places=4 waiting=4 belt=running downtime=0")

    for at, width in [700, 500, 700, 500] { _ = send("a", "FEED {at + 1} {width}x1000\n") }
    expect_reply("ADVANCE 19000", "OK time=30000 fed=8 in_transit=3 stacked=4 rejected=1")
    expect_latest(8, ["9 REJECT time=22000 piece=5", "10 STOPPED time=22000 piece=6"])
    expect_reply(take_request(2), "OK")
    expect_latest(10, [
      "11 RESUMED time=30000 after=8000",
      "12 FOLDED time=30000 piece=6",
      "13 STACK time=30000",
      "14 REJECT time=30000 piece=7",
      "15 STOPPED time=30000 piece=8",
    ])
  })
}

test "a piece that displaces one stack and fills another needs two places" with scenarios {
  with_four_places(() => {
    feed([towel; 4])
    feed([linen_a, linen_b, linen_c, linen_d, towel])
    advance(30_000)
    expect_latest(12, ["13 STOPPED time=20600 piece=9"])
    expect_reply(take_request(2), "OK")
    expect_latest(13, [])
    expect_reply("OUTFEED", "OK places=4 waiting=3 belt=stopped downtime=9400")
    expect_reply(take_request(4), "OK")
    expect_latest(13, [
      "14 RESUMED time=30000 after=9400",
      "15 STACK time=30000 stacker=1 linen=a cause=displaced count=1 pieces=5",
      "16 FOLDED time=30000 piece=9",
      "17 STACK time=30000 stacker=1 linen=towel cause=full count=1 pieces=9",
    ])
  })
}

test "FLUSH and CATALOG need room for all the open stacks" with scenarios {
  with_four_places(() => {
    feed([towel, towel, towel, linen_a, linen_b])
    advance(30_000)
    for request in ["FLUSH", "CATALOG 0"] { expect_reply(request, "ERR blocked") }
    expect_reply("CATALOG 1\ntowel", "ERR syntax")
    expect send("a", "LINENS\n").starts_with("OK 5\n")
    expect_reply("OUTFEED 0", "ERR busy")
    expect waiting_numbers("a") == [2, 4, 6]

    expect_reply(take_request(2), "OK")
    expect_reply("CATALOG 0", "OK")
    expect waiting_numbers("a") == [4, 6, 9, 10]
    expect send("a", "WAITING\n").lines()[3..].all(line => line.contains(" cause=flushed "))
  })
}

test "open stacks and the downtime outlast a change of outfeed" with scenarios {
  with_four_places(() => {
    feed([towel; 5])
    _ = send("a", "FEED 1 100x1000\nADVANCE 20000\n{take_request(2)}\nADVANCE 10000\n")
    for number in waiting_numbers("a") { expect_reply(take_request(number), "OK") }
    expect_reply("OUTFEED 0\nFLUSH", "OK\nOK")
    expect_latest(13, ["14 STACK time=30000 stacker=1 linen=a cause=flushed count=1 pieces=6"])
    expect_reply("OUTFEED", "OK places=0 waiting=0 belt=running downtime=4200")
    expect_reply("FEED 1 500x1000", "OK pieces=7 lanes=1-1 enters=30000 leaves=41000")
  })
}

test "a caller that takes stacks in time keeps the belt running" with scenarios {
  with_four_places(() => {
    feed([towel; 5])
    expect_reply("ADVANCE 13000", "OK time=13000 fed=5 in_transit=3 stacked=2 rejected=0")
    expect waiting_numbers("a") == [2, 4]
    for number in [2, 4] { expect_reply(take_request(number), "OK") }
    expect_reply("ADVANCE 7000", "OK time=20000 fed=5 in_transit=0 stacked=5 rejected=0")
    expect_reply("OUTFEED", "OK places=4 waiting=3 belt=running downtime=0")
  })
}

test "in real time, a stop begins when its piece arrives, though nobody asks" with scenarios {
  with_clock(:real, () => {
    expect_reply("{five_linens}\nOUTFEED 4", "OK\nOK")
    feed([towel; 4])
    due = field(send("a", "FEED 1 500x1000\n"), "leaves")
    wait(50s)
    expect_reply(take_request(1), "ERR absent")  // This makes the stop, and is then undone.

    replies = send("a", "{take_request(2)}\nSTATUS\n")
    now = field(replies, "time")
    expect replies.starts_with("OK\n") and now >= 50_000
    expect_latest(8, [
      "9 STOPPED time={due} piece=5",
      "10 RESUMED time={now} after={now - due}",
      "11 FOLDED time={now} piece=5",
      "12 STACK time={now}",
    ])
    wait(5s)
    expect_reply("OUTFEED", "OK places=4 waiting=4 belt=running downtime={now - due}")
  })
}
