// Following the reports within one run.
import tasks
import server/scenarios { wait }
import ./helpers { advance, feed, reports_after, send, towel, towel_entry, with_clock, with_server }

// Feeds two towels and two rags, and polls after each. Returns the lines that it was told.
fn feed_and_follow(connection: Str) -> List<Text> {
  var heard = List<Text>()
  for size in ["500x1000", "300x300", "500x1000", "300x300"] {
    feed([size], connection)
    advance(60_000, connection)
    heard.append(reports_after(connection, heard.size))
  }

  heard
}

test "clients that feed and poll at once each hear every report, once" with scenarios {
  with_server(() => {
    _ = send("a", "CATALOG 1\n{towel_entry}")
    heard = simulate(only: [], () => tasks.map_index(3, i => feed_and_follow("c{i}")))
    all = reports_after("a", 0)
    expect ["FOLDED", "STACK", "REJECT"].map(kind => all.count(line => line.contains(kind)))
      == [6, 2, 6]
    for piece in 1..=12 {
      expect all.count(line => line.contains(" piece={piece} ")) == 1
    }

    for lines in heard {
      expect lines.size >= 4 and lines + reports_after("a", lines.size) == all
    }
  })
}

// Each of these first brings the machine up to date, and then that's undone with the rest.
test "a report that falls due during a refused request is made once" with scenarios {
  with_clock(:real, () => {
    feed([towel, "3200x4000"])
    wait(12s)
    expect send("a", each("FEED 4 900x1000\n", "CATALOG 0\n", "POLL 2\n")).starts_with("ERR")
    reports = reports_after("a", 0)
    expect reports.size == 1 and reports[0].contains(" piece=1 reason=unknown ")
    expect send("a", "STATUS\n").ends_with(" fed=2 in_transit=1 stacked=0 rejected=1\n")
  })
}

test "REPORTS counts a report that has fallen due in real time" with scenarios {
  with_clock(:real, () => {
    feed([towel])
    wait(10s)
    expect send("a", "REPORTS\n").ends_with(" gone=0 latest=0\n")
    wait(1s)
    expect send("a", "REPORTS\n").ends_with(" gone=0 latest=1\n")
  })
}
