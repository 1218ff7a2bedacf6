// What closes a connection, and what leaves it open. The other scenes are in scenes/, by topic.
import server/scenarios { checkpoint, send_sigterm, write_bytes }
import ./scenes/helpers { expect_reply, run_name, send, with_server }

test "a line that isn't a command closes the connection" with scenarios {
  with_server(() => {
    reply = write_bytes("a", "IRON 1\nLINENS\n", 1s)
    expect reply.bytes() == "ERR command that isn't a command\n"
    expect reply.is_closed()
  })
}

test "a malformed POLL, WAITING or TAKE is told its form" with scenarios {
  with_server(() => {
    for request in ["POLL 0 x", "POLL -1 x"] {
      expect send("a", "{request}\n") == "ERR syntax expected POLL number\n"
    }

    expect send("a", "WAITING x\n") == "ERR syntax expected WAITING, or WAITING run=name\n"
    run = run_name("a")
    for request in ["TAKE 2", "TAKE 2 by=p1 run={run}", "TAKE -1 run={run} x"] {
      expect send("a", "{request}\n") == "ERR syntax expected TAKE number run=name\n"
    }

    // Once the form is right, the number is read before the names.
    for request in ["POLL -1 run=", "TAKE -1 run= by="] { expect_reply(request, "ERR range") }
  })
}

// Puts the byte 255, which is never UTF-8, in place of each question mark.
fn garble(text: Str) -> List<u8> {
  text.bytes.map(byte => if byte == '?' { 255 } else { byte })
}

test "a run's name that isn't UTF-8 closes the connection" with scenarios {
  with_server(() => {
    reply = write_bytes("a", garble("{each("POLL 0", "WAITING", "TAKE 2")} run=?\n"), 1s)
    expect reply.bytes() == "ERR command that isn't a command\n"
    expect reply.is_closed()
  })
}

test "bytes that aren't UTF-8 leave it open in a HEIGHT, a named TAKE or an entry" with scenarios {
  (request, message) = each(
    ("TAKE 2 run=? by=p1", "a run's name is 1 to 32 of a-z and 0-9"),
    ("HEIGHT towel ?", "expected HEIGHT name count"),
    (
      "CATALOG 1\ntowel? 500x1000 shrink=0 packet=250x250 stack=1",
      "entry 1: a name is 1 to 32 of a-z, 0-9, - and _",
    ),
  )
  with_server(() => {
    reply = write_bytes("a", garble("{request}\n"), 1s)
    expect reply.bytes().utf8_lossy() == "ERR syntax {message}\n"
    expect not reply.is_closed()
    expect_reply("LINENS", "OK 0")
  })
}

test "a line that's too long closes the connection" with scenarios {
  with_server(() => {
    expect send("a", "LINENS".pad_end(1024) + "\n") == "OK 0\n"
    reply = write_bytes("a", "LINENS".pad_end(1025) + "\n", 1s)
    expect reply.bytes() == "ERR too_long a line may have 1024 bytes\n"
    expect reply.is_closed()
  })
}

test "a shutdown doesn't wait for an idle client" with scenarios {
  with_server(() => {
    expect send("a", "LINENS\n") == "OK 0\n"
    since = checkpoint()
    send_sigterm()
    expect since.exit_codes() == [0]
    elapsed_ms = checkpoint().at - since.at
    expect elapsed_ms < 1000
  })
}
