// Packers that compete for stacks, and that send a TAKE again.
import tasks
import server/scenarios
import ./helpers {
  advance, expect_latest, expect_reply, feed, five_linens, make_two_stacks, run_name, send,
  stack_reports, stop_at_the_fifth_towel, take_request, towel, waiting_numbers, with_four_places,
}

// Tries to take every stack that it sees, and returns the numbers of those that it got.
fn pack(connection: Str) -> List<Int> {
  run = run_name(connection)
  var got = List<Int>()
  for _ in 0..3 {
    for number in waiting_numbers(connection) {
      reply = send(connection, "TAKE {number} run={run}\n")
      if reply == "OK\n" { got.push(number) } else { expect reply.starts_with("ERR absent ") }
    }

    advance(60_000, connection)
  }

  got
}

test "packers that work at once get each stack once between them" with scenarios {
  with_four_places(() => {
    stop_at_the_fifth_towel()
    feed([towel; 2])
    got = simulate(only: [], () => tasks.map_index(3, i => pack("c{i}")))
    stacks = stack_reports()
    expect stacks.size == 10
    expect (got[0] + got[1] + got[2]).sorted()
      == stacks.filter_map(line => line.cut(' ').0.to_int())
  })
}

test "a TAKE that's sent again tells a packer whether it got the stack" with scenarios {
  with_four_places(() => {
    make_two_stacks()
    expect_reply("{take_request(2)} by=p1", "OK")
    expect send("b", "{take_request(2)} by=p1\n").starts_with("ERR yours ")
    for rest in [" by=p2", ""] { expect_reply("{take_request(2)}{rest}", "ERR absent") }
    expect_reply("TAKE 2 run=other by=p1", "ERR restarted")
    for request in ["{take_request(4)} by=", "TAKE 4 run=other by=P1", "TAKE 4 by=p1"] {
      expect_reply(request, "ERR syntax")
    }

    expect_reply(take_request(4), "OK")
    for rest in [" by=p1", ""] { expect_reply("{take_request(4)}{rest}", "ERR absent") }
  })
}

test "a TAKE that's sent again frees no second place" with scenarios {
  with_four_places(() => {
    stop_at_the_fifth_towel()
    expect_reply("{take_request(2)} by=p1", "OK")
    expect_reply("OUTFEED", "OK places=4 waiting=4 belt=running downtime=4200")
    advance(5000)
    expect_reply("{take_request(2)} by=p1", "ERR yours")
    expect_reply("OUTFEED", "OK places=4 waiting=4 belt=stopped downtime=8000")
    expect_latest(12, ["13 STOPPED time=21200 piece=6"])
  })
}

test "the last 1,000 stacks are remembered, through a new outfeed and catalog" with scenarios {
  with_four_places(() => {
    run = run_name("a")
    one_towel = "FEED 1 500x1000\nADVANCE 20000\n"
    expect send("a", "{one_towel}TAKE 2 run={run} by=p1\n").ends_with("\nOK\n")
    expect_reply("OUTFEED 5\n{five_linens}", "OK\nOK")
    for stack in 2..=1000 {
      expect send("a", "{one_towel}TAKE {2 * stack} run={run}\n").ends_with("\nOK\n")
    }

    expect_reply("TAKE 2 run={run} by=p1", "ERR yours")
    expect send("a", "{one_towel}TAKE 2002 run={run}\n").ends_with("\nOK\n")
    expect_reply("TAKE 2 run={run} by=p1", "ERR absent")
  })
}

// Tries for each of the four stacks. Where it loses the reply, it asks again on a new connection,
// and goes by that answer alone. Returns the stacks that it believes are its own.
fn pack_forgetfully(name: Str, loses_reply: [Bool; 4]) -> List<Int> {
  run = run_name(name)
  var got = List<Int>()
  for at, number in [2, 4, 6, 8] {
    request = "TAKE {number} run={run} by={name}\n"
    first = send(name, request)
    expect first == "OK\n" or first.starts_with("ERR absent ")
    is_mine = if loses_reply[at] {
      send("{name}-{number}", request).starts_with("ERR yours ")
    } else {
      first == "OK\n"
    }

    expect is_mine == (first == "OK\n")
    if is_mine { got.push(number) }
  }

  got
}

test "whichever replies are lost, each stack has one packer who knows that it's theirs" (
  losses: [[Bool; 4]; 3],
) with scenarios {
  with_four_places(() => {
    stop_at_the_fifth_towel()
    got = simulate(only: [], () => tasks.map_index(3, i => pack_forgetfully("p{i}", losses[i])))
    expect (got[0] + got[1] + got[2]).sorted() == [2, 4, 6, 8]
  })
}
