// Finishing stacks by flushing or displacing them. heights.tests has those that HEIGHT finishes.
import tasks
import server/scenarios
import ./helpers { send, towel_entry, with_server }

test "a stack is reported once, when clients flush and load a catalog at once" with scenarios {
  with_server(() => {
    _ = send("a", "CATALOG 1\n{towel_entry}FEED 1 500x1000\nADVANCE 11000\n")
    sent: List<Text> = ["FLUSH\n", "CATALOG 0\n", "FLUSH\n"]
    answers = simulate(only: [], () => tasks.map_index(3, i => send("c{i}", sent[i])))
    expect answers == ["OK\n", "OK\n", "OK\n"]
    expect send("a", "POLL 1\n")
      == "OK 1\n2 STACK time=11000 stacker=1 linen=towel cause=flushed count=1 pieces=1\n"
  })
}
