// Feeding pieces, and counting them as time passes.
import tasks
import server/scenarios { wait }
import ./helpers { feed, send, sheet_entry, towel, towel_entry, with_clock, with_server }

test "pieces are fed, and counted at every stage" with scenarios {
  with_server(() => {
    expect send("a", "CATALOG 2\n{towel_entry}{sheet_entry}") == "OK\n"
    expect send("a", "FEED 1 500x1000 shrink=4\n")
      == "OK pieces=1 lanes=1-1 enters=0 leaves=10960\n"
    expect send("b", "FEED 2 500x1000 OVERLAP 100 500x1000\n")
      == "OK pieces=2,3 lanes=2-2 enters=0 leaves=11900\n"
    expect send("a", "FEED 2 1800x2800 skew=40\n")
      == "OK pieces=4 lanes=2-4 enters=11900 leaves=24740\n"
    expect send("a", "FEED 3 1800x2800\n") == "ERR range that's too wide to start at lane 3\n"
    expect send("a", "CATALOG 0\n") == "ERR busy pieces are in transit\n"

    expect send("b", "STATUS\n") == "OK time=0 fed=4 in_transit=4 stacked=0 rejected=0\n"
    expect send("b", "ADVANCE 11900\n") == "OK time=11900 fed=4 in_transit=1 stacked=1 rejected=2\n"
    expect send("b", "ADVANCE 12840\n") == "OK time=24740 fed=4 in_transit=0 stacked=2 rejected=2\n"
  })
}

test "by default the belt runs in real time, and ADVANCE skips ahead" with scenarios {
  with_clock(:real, () => {
    _ = send("a", "CATALOG 1\n{towel_entry}FEED 1 500x1000\n")
    wait(10s)
    expect send("a", "FEED 4 900x1000\n").starts_with("ERR range")
    expect send("a", "STATUS\n").ends_with(" fed=1 in_transit=1 stacked=0 rejected=0\n")
    wait(1s)
    expect send("a", "STATUS\n").ends_with(" fed=1 in_transit=0 stacked=1 rejected=0\n")

    feed([towel])
    expect send("a", "ADVANCE 10000\n").ends_with(" fed=2 in_transit=1 stacked=1 rejected=0\n")
    wait(1s)
    expect send("a", "STATUS\n").ends_with(" fed=2 in_transit=0 stacked=2 rejected=0\n")
  })
}

// With `only: []` there are no faults, and just the order of the server's tasks changes.
test "sheets that are fed at once each get their own number and turn" with scenarios {
  with_server(() => {
    answers = simulate(only: [], () => tasks.map_index(3, i => send("c{i}", "FEED 1 3200x2000\n")))
    expect answers.sorted() == [
      "OK pieces=1 lanes=1-4 enters=0 leaves=12000\n",
      "OK pieces=2 lanes=1-4 enters=12000 leaves=24000\n",
      "OK pieces=3 lanes=1-4 enters=24000 leaves=36000\n",
    ]
  })
}
