// A run's name, and what a caller that gives it is told after a restart.
import server/scenarios { kill, start }
import ./helpers {
  ClockKind, advance, expect_reply, feed, five_linens, make_two_stacks, reports_after, run_name,
  send, towel, waiting_numbers, with_clock, with_four_places, with_server,
}

type Batch = Int where 1 <= it <= 5

test "every caller is told the same run, even after a new catalog" with scenarios {
  with_server(() => {
    run = run_name("a")
    expect send("a", "REPORTS\n") == "OK run={run} gone=0 latest=0\n"
    feed([towel; 3])
    advance(60_000)
    expect send("b", "REPORTS\n") == "OK run={run} gone=0 latest=3\n"
    expect send("b", "CATALOG 0\nREPORTS\n") == "OK\nOK run={run} gone=0 latest=3\n"
  })
}

// ## Polling

test "a poll that names this run is answered as a plain one is" with scenarios {
  with_server(() => {
    run = run_name("a")
    feed([towel; 3])
    advance(60_000)
    expect send("b", "POLL 0 run={run}\n") == "OK 3\n{reports_after("b", 0).join("\n")}\n"
    expect send("b", "POLL 4 run={run}\n") == "ERR range the latest report is 3\n"
    for request in ["POLL 0 run=", "POLL 0 run=a-b", "REPORTS 1"] {
      expect send("b", "{request}\n").starts_with("ERR syntax ")
    }
  })
}

test "a caller that polls on after a restart is told of it" with scenarios {
  with_server(() => {
    feed([towel; 3])
    advance(60_000)
    first = run_name("a")
    start([])
    feed([towel; 5], "b")
    advance(60_000, "b")
    for seen in [3, 9] {
      expect send("b", "POLL {seen} run={first}\n").starts_with("ERR restarted ")
    }

    second = run_name("b")
    expect second != first
    expect send("b", "REPORTS\n") == "OK run={second} gone=0 latest=5\n"
    all = reports_after("b", 0)
    expect send("b", "POLL 0 run={second}\n") == "OK 5\n{all.join("\n")}\n"
    expect reports_after("b", 3) == all[3..]  // A plain poll can't tell.
  })
}

type Incident = rejects(Batch) | restart | crash | poll
type Incidents = List<Incident> where it.size <= 12

// `starts` is how often the server had started when the caller joined. Only the test knows that.
data Follower { run: Text, starts: Int, seen: Size = 0 }

// `made` has the end of each report of the current run. A caller that's refused joins again.
fn Follower.poll(edit self, starts: Int, made: [Text]) {
  reply = send("c{starts}", "POLL {@seen} run={@run}\n").lines()
  if @starts != starts {
    expect reply.size == 1 and reply[0].starts_with("ERR restarted ")
    self = Follower { run: run_name("c{starts}"), starts }
    return
  }

  expect reply[0] == "OK {made.size - @seen}" and reply.size == 1 + made.size - @seen
  for line in reply[1..] {
    expect line.starts_with("{@seen + 1} REJECT ") and line.ends_with(made[@seen])
    @seen += 1
  }
}

test "a caller that names its run gets that run's next reports, or is told of a restart" (
  incidents: Incidents,
  clock: ClockKind,
) with scenarios {
  with_clock(clock, () => {
    var starts = 1, made = List<Text>()
    var follower = Follower { run: run_name("c{starts}"), starts }
    for incident in incidents {
      match incident {
        :rejects(count) => {
          size = "500x{1000 + starts}"  // So no two runs have the same reports.
          feed(List.filled(count, size[..]), "c{starts}")
          advance(60_000, "c{starts}")
          for _ in 0..count {
            made.push("piece={made.size + 1} reason=unknown measured={size} skew=0")
          }
        }
        :restart | :crash => {
          if incident is :crash { kill() }
          start([])
          starts += 1
          made.clear()
        }
        :poll => follower.poll(starts, made)
      }
    }

    for _ in 0..2 { follower.poll(starts, made) }
    expect follower.seen == made.size
  })
}

// ## Watching for stacks

test "a WAITING that names this run is answered as a plain one is" with scenarios {
  with_four_places(() => {
    make_two_stacks()
    run = run_name("a")
    expect waiting_numbers("a") == [2, 4]
    expect send("a", "WAITING run={run}\n") == send("a", "WAITING\n")
    for rest in ["run=", "run=a-b", "1", "run={run} x"] {
      expect_reply("WAITING {rest}", "ERR syntax")
    }
  })
}

test "a packer that watches by WAITING alone is told of a restart" with scenarios {
  with_four_places(() => {
    make_two_stacks()
    first = run_name("a")
    start([])
    _ = send("b", "{five_linens}\nFEED 1 500x1000\nADVANCE 20000\n")
    expect send("b", "WAITING run={first}\n").starts_with("ERR restarted ")
    expect send("b", "WAITING\n") == "OK 0\n"  // A plain one can't tell.
    expect send("b", "WAITING run={run_name("b")}\n") == "OK 0\n"
  })
}

type Happening = stacks(Batch) | restart(is_crash: Bool, has_outfeed: Bool) | take_oldest
type Happenings = List<Happening> where it.size <= 10

// `runs` has every name that the server has had, and `waiting` is what the last has to offer.
fn expect_only_this_run(runs: [Text], waiting: [Int]) {
  connection = "c{runs.size}"
  for earlier in runs[..runs.size - 1] {
    for request in ["WAITING", "POLL 0", "TAKE {waiting.first() else 2}"] {
      expect send(connection, "{request} run={earlier}\n").starts_with("ERR restarted ")
    }
  }

  reports = reports_after(connection, 0)
  expect send(connection, "WAITING run={runs[runs.size - 1]}\n")
    == "OK {waiting.size}\n" + waiting.map(number => "{reports[number - 1]}\n").join("")
}

test "a packer that names its run gets that run's waiting stacks, or is told of a restart" (
  happenings: Happenings,
) with scenarios {
  with_server(() => {
    var runs: List<Text> = [run_name("c1")], waiting = List<Int>(), made = 0, keeps_stacks = true
    expect send("c1", "{five_linens}\nOUTFEED 100\n") == "OK\nOK\n"
    for happening in happenings {
      connection = "c{runs.size}"
      match happening {
        :stacks(count) => {
          feed(List.filled(count, towel), connection)
          advance(60_000, connection)
          if keeps_stacks {
            waiting.append(List.filled_by(count, i => 2 * (made + i + 1)))
          }

          made += count
        }
        :restart(is_crash, has_outfeed) => {
          if is_crash { kill() }
          start([])
          next = "c{runs.size + 1}"
          _ = send(next, "{five_linens}\n" + if has_outfeed { "OUTFEED 100\n" } else { "" })
          runs.push(run_name(next))
          waiting.clear()
          made = 0
          keeps_stacks = has_outfeed
        }
        :take_oldest => if not waiting.is_empty() {
          expect send(connection, "TAKE {waiting.remove(0)} run={runs[runs.size - 1]}\n") == "OK\n"
        }
      }

      expect_only_this_run(runs, waiting)
    }
  })
}

// ## Taking stacks

test "a restart forgets who took a stack" with scenarios {
  make_stack_2 = "{five_linens}\nOUTFEED 4\nFEED 1 {towel}\nADVANCE 20000\n"
  with_server(() => {
    first = run_name("a")
    _ = send("a", make_stack_2)
    expect_reply("TAKE 2 run={first} by=p1", "OK")

    start([])
    second = run_name("b")
    expect send("b", "TAKE 2 run={first} by=p1\n").starts_with("ERR restarted ")
    expect send("b", "TAKE 2 run={second} by=p1\n").starts_with("ERR absent ")
    _ = send("b", make_stack_2)
    expect send("b", "TAKE 2 run={second} by=p1\n") == "OK\n"
  })
}
