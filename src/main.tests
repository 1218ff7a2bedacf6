// These tests run the real main on a simulated network and clock, so a wait takes no time and a
// race can be repeated.
import server/scenarios { checkpoint, close, send_sigterm, write_bytes }

const towel = "towel 500x1000 shrink=5 packet=250x300 stack=3\n"
const sheet = "sheet 1800x2800 shrink=8 packet=300x400 stack=2\n"

fn with_server(scenario: fn()) {
  scenarios.run(main, settings: ["--listen", "127.0.0.1:8090"], scenario)
}

// Sends text on the named connection, which stays open, and returns what arrives within a second.
fn send(connection: Str, text: Str) -> Text {
  write_bytes(connection, text, 1s).bytes().utf8_lossy()
}

test "clients share the catalog, and a new one replaces it" with scenarios {
  with_server(() => {
    expect send("a", "LINENS\n") == "OK 0\n"
    expect send("a", "CATALOG 2\n{towel}{sheet}") == "OK\n"
    expect send("b", "LINENS\r\n") == "OK 2\n{towel}{sheet}"
    expect send("b", "CATALOG 1\n{sheet}LINENS\n") == "OK\nOK 1\n{sheet}"
  })
}

test "a catalog that's refused or cut off leaves the old one in place" with scenarios {
  with_server(() => {
    expect send("a", "CATALOG 1\n{towel}") == "OK\n"
    expect send("a", "CATALOG 3\n{sheet}{sheet}{towel}")
      == "ERR duplicate entry 2: sheet is listed twice\n"
    expect send("b", "CATALOG 2\n{sheet}") == ""
    close("b")
    expect send("a", "LINENS\n") == "OK 1\n{towel}"
  })
}

test "a line that isn't a command closes the connection" with scenarios {
  with_server(() => {
    reply = write_bytes("a", "IRON 1\nLINENS\n", 1s)
    expect reply.bytes() == "ERR command that isn't a command\n"
    expect reply.is_closed()
  })
}

test "a line that's too long closes the connection" with scenarios {
  with_server(() => {
    expect send("a", "LINENS".pad_end(1024) + "\n") == "OK 0\n"
    reply = write_bytes("a", "LINENS".pad_end(1025) + "\n", 1s)
    expect reply.bytes() == "ERR too_long a line may have 1024 bytes\n"
    expect reply.is_closed()
  })
}

test "a shutdown doesn't wait for an idle client" with scenarios {
  with_server(() => {
    expect send("a", "LINENS\n") == "OK 0\n"
    since = checkpoint()
    send_sigterm()
    expect since.exit_codes() == [0]
    elapsed_ms = checkpoint().at - since.at
    expect elapsed_ms < 1000
  })
}
