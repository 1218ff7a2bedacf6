// What closes a connection, and what leaves it open. The other scenes are in scenes/, by topic.
import server/scenarios { checkpoint, send_sigterm, write_bytes }
import ./scenes/helpers { send, with_server }

test "a line that isn't a command closes the connection" with scenarios {
  with_server(() => {
    reply = write_bytes("a", "IRON 1\nLINENS\n", 1s)
    expect reply.bytes() == "ERR command that isn't a command\n"
    expect reply.is_closed()
  })
}

test "a line that's too long closes the connection" with scenarios {
  with_server(() => {
    expect send("a", "LINENS".pad_end(1024) + "\n") == "OK 0\n"
    reply = write_bytes("a", "LINENS".pad_end(1025) + "\n", 1s)
    expect reply.bytes() == "ERR too_long a line may have 1024 bytes\n"
    expect reply.is_closed()
  })
}

test "a shutdown doesn't wait for an idle client" with scenarios {
  with_server(() => {
    expect send("a", "LINENS\n") == "OK 0\n"
    since = checkpoint()
    send_sigterm()
    expect since.exit_codes() == [0]
    elapsed_ms = checkpoint().at - since.at
    expect elapsed_ms < 1000
  })
}
