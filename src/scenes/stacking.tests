// Finishing stacks by flushing or displacing them. heights.tests has those that HEIGHT finishes.
import tasks
import server/scenarios
import ./helpers {
  advance, expect_reply, feed, linen_a, linen_b, linen_c, linen_d, send, stack_reports, towel_entry,
  with_server,
}

test "a stack is reported once, when clients flush and load a catalog at once" with scenarios {
  with_server(() => {
    _ = send("a", "CATALOG 1\n{towel_entry}FEED 1 500x1000\nADVANCE 11000\n")
    sent: List<Text> = ["FLUSH\n", "CATALOG 0\n", "FLUSH\n"]
    answers = simulate(only: [], () => tasks.map_index(3, i => send("c{i}", sent[i])))
    expect answers == ["OK\n", "OK\n", "OK\n"]
    expect send("a", "POLL 1\n")
      == "OK 1\n2 STACK time=11000 stacker=1 linen=towel cause=flushed count=1 pieces=1\n"
  })
}

test "five linens that are fed in turn make only stacks of one" with scenarios {
  linen_e = "500x1000"
  with_server(() => {
    entries = ["a {linen_a}", "b {linen_b}", "c {linen_c}", "d {linen_d}", "e {linen_e}"].map(
      linen => "\n{linen} shrink=0 packet=100x250 stack=5"
    )
    expect_reply("CATALOG 5{entries.join("")}", "OK")
    feed([linen_a, linen_b, linen_c, linen_d, linen_e, linen_a, linen_b])
    advance(20_000)
    expect stack_reports() == [
      "5 STACK time=15800 stacker=1 linen=a cause=displaced count=1 pieces=1",
      "7 STACK time=17000 stacker=2 linen=b cause=displaced count=1 pieces=2",
      "9 STACK time=18200 stacker=3 linen=c cause=displaced count=1 pieces=3",
    ]
  })
}
