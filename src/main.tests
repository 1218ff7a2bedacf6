// These tests run the real main on a simulated network and clock, so a wait takes no time and a
// race can be repeated.
import tasks
import server/scenarios { checkpoint, close, send_sigterm, wait, write_bytes }

const towel = "towel 500x1000 shrink=5 packet=250x300 stack=3\n"
const sheet = "sheet 1800x2800 shrink=8 packet=300x400 stack=2\n"

fn with_server(scenario: fn()) {
  scenarios.run(main, settings: ["--listen", "127.0.0.1:8090", "--manual-clock"], scenario)
}

// Sends text on the named connection, which stays open, and returns what arrives within a second.
fn send(connection: Str, text: Str) -> Text {
  write_bytes(connection, text, 1s).bytes().utf8_lossy()
}

test "clients share the catalog, and a new one replaces it" with scenarios {
  with_server(() => {
    expect send("a", "LINENS\n") == "OK 0\n"
    expect send("a", "CATALOG 2\n{towel}{sheet}") == "OK\n"
    expect send("b", "LINENS\r\n") == "OK 2\n{towel}{sheet}"
    expect send("b", "CATALOG 1\n{sheet}LINENS\n") == "OK\nOK 1\n{sheet}"
  })
}

test "a catalog that's refused or cut off leaves the old one in place" with scenarios {
  with_server(() => {
    expect send("a", "CATALOG 1\n{towel}") == "OK\n"
    expect send("a", "CATALOG 3\n{sheet}{sheet}{towel}")
      == "ERR duplicate entry 2: sheet is listed twice\n"
    expect send("b", "CATALOG 2\n{sheet}") == ""
    close("b")
    expect send("a", "LINENS\n") == "OK 1\n{towel}"
  })
}

test "pieces are fed, and counted at every stage" with scenarios {
  with_server(() => {
    expect send("a", "CATALOG 2\n{towel}{sheet}") == "OK\n"
    expect send("a", "FEED 1 500x1000 shrink=4\n")
      == "OK pieces=1 lanes=1-1 enters=0 leaves=10960\n"
    expect send("b", "FEED 2 500x1000 OVERLAP 100 500x1000\n")
      == "OK pieces=2,3 lanes=2-2 enters=0 leaves=11900\n"
    expect send("a", "FEED 2 1800x2800 skew=40\n")
      == "OK pieces=4 lanes=2-4 enters=11900 leaves=24740\n"
    expect send("a", "FEED 3 1800x2800\n") == "ERR range that's too wide to start at lane 3\n"
    expect send("a", "CATALOG 0\n") == "ERR busy pieces are in transit\n"

    expect send("b", "STATUS\n") == "OK time=0 fed=4 in_transit=4 stacked=0 rejected=0\n"
    expect send("b", "ADVANCE 11900\n") == "OK time=11900 fed=4 in_transit=1 stacked=1 rejected=2\n"
    expect send("b", "ADVANCE 12840\n") == "OK time=24740 fed=4 in_transit=0 stacked=2 rejected=2\n"
  })
}

test "by default the belt runs in real time, and ADVANCE skips ahead" with scenarios {
  scenarios.run(main, settings: ["--listen", "127.0.0.1:8090"], () => {
    _ = send("a", "CATALOG 1\n{towel}FEED 1 500x1000\n")
    wait(10s)
    expect send("a", "FEED 4 900x1000\n").starts_with("ERR range")
    expect send("a", "STATUS\n").ends_with(" fed=1 in_transit=1 stacked=0 rejected=0\n")
    wait(1s)
    expect send("a", "STATUS\n").ends_with(" fed=1 in_transit=0 stacked=1 rejected=0\n")

    _ = send("a", "FEED 1 500x1000\n")
    expect send("a", "ADVANCE 10000\n").ends_with(" fed=2 in_transit=1 stacked=1 rejected=0\n")
    wait(1s)
    expect send("a", "STATUS\n").ends_with(" fed=2 in_transit=0 stacked=2 rejected=0\n")
  })
}

// With `only: []` there are no faults, and just the order of the server's tasks changes.
test "sheets that are fed at once each get their own number and turn" with scenarios {
  with_server(() => {
    answers = simulate(only: [], () => tasks.map_index(3, i => send("c{i}", "FEED 1 3200x2000\n")))
    expect answers.sorted() == [
      "OK pieces=1 lanes=1-4 enters=0 leaves=12000\n",
      "OK pieces=2 lanes=1-4 enters=12000 leaves=24000\n",
      "OK pieces=3 lanes=1-4 enters=24000 leaves=36000\n",
    ]
  })
}

test "a line that isn't a command closes the connection" with scenarios {
  with_server(() => {
    reply = write_bytes("a", "IRON 1\nLINENS\n", 1s)
    expect reply.bytes() == "ERR command that isn't a command\n"
    expect reply.is_closed()
  })
}

test "a line that's too long closes the connection" with scenarios {
  with_server(() => {
    expect send("a", "LINENS".pad_end(1024) + "\n") == "OK 0\n"
    reply = write_bytes("a", "LINENS".pad_end(1025) + "\n", 1s)
    expect reply.bytes() == "ERR too_long a line may have 1024 bytes\n"
    expect reply.is_closed()
  })
}

test "a shutdown doesn't wait for an idle client" with scenarios {
  with_server(() => {
    expect send("a", "LINENS\n") == "OK 0\n"
    since = checkpoint()
    send_sigterm()
    expect since.exit_codes() == [0]
    elapsed_ms = checkpoint().at - since.at
    expect elapsed_ms < 1000
  })
}
