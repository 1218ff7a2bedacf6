// Loading and listing a catalog.
import server/scenarios { close, write_bytes }
import ./helpers { send, sheet_entry, towel_entry, with_server }

test "clients share the catalog, and a new one replaces it" with scenarios {
  with_server(() => {
    expect send("a", "LINENS\n") == "OK 0\n"
    expect send("a", "CATALOG 2\n{towel_entry}{sheet_entry}") == "OK\n"
    expect send("b", "LINENS\r\n") == "OK 2\n{towel_entry}{sheet_entry}"
    expect send("b", "CATALOG 1\n{sheet_entry}LINENS\n") == "OK\nOK 1\n{sheet_entry}"
  })
}

test "a catalog that's refused or cut off leaves the old one in place" with scenarios {
  with_server(() => {
    expect send("a", "CATALOG 1\n{towel_entry}") == "OK\n"
    expect send("a", "CATALOG 3\n{sheet_entry}{sheet_entry}{towel_entry}")
      == "ERR duplicate entry 2: sheet is listed twice\n"
    expect send("b", "CATALOG 2\n{sheet_entry}") == ""
    close("b")
    expect send("a", "LINENS\n") == "OK 1\n{towel_entry}"
  })
}

test "a catalog whose count is too low is loaded short, for every caller" with scenarios {
  first = "towel 500x1000 shrink=0 packet=250x250 stack=1\n"
  second = "a 100x1000 shrink=0 packet=100x250 stack=5\n"
  with_server(() => {
    reply = write_bytes("a", "CATALOG 1\n{first}{second}", 1s)
    expect reply.bytes() == "OK\nERR command that isn't a command\n"
    expect reply.is_closed()
    expect send("b", "LINENS\n") == "OK 1\n{first}"
  })
}

fn numbered_towels(count: Size) -> List<Text> {
  List.filled_by(count, i => towel_entry.replace("towel", "towel-{i}"))
}

test "a catalog of 501 entries is refused once, and the connection carries on" with scenarios {
  with_server(() => {
    expect send("a", "CATALOG 1\n{towel_entry}") == "OK\n"
    reply = send("a", "CATALOG 501\n{numbered_towels(501).join("")}")
    expect reply.starts_with("ERR range ") and reply.count("\n") == 1
    expect send("a", "LINENS\n") == "OK 1\n{towel_entry}"
  })
}

// What may stand in place of one of a catalog's entries.
table Intruder | line: Str {
  entry        | towel_entry
  repeat       | "towel-0 500x1000 shrink=5 packet=250x300 stack=3\n"
  too_wide     | "tarp 3201x1000 shrink=5 packet=500x300 stack=3\n"
  blank        | "\n"
  feed         | "FEED 1 500x1000\n"
  advance      | "ADVANCE 60000\n"
  catalog      | "CATALOG 2\n"
}

type Intruders = List<(u16, Intruder)> where it.size <= 3

test "CATALOG n and any n lines get one reply, and none of the lines is run" (intruders: Intruders)
    with scenarios {
  var lines = numbered_towels(each(1, 3, 500, 501, 1200))
  for (at, intruder) in intruders { lines[Int(at) % lines.size] = intruder.line }

  with_server(() => {
    expect send("a", "CATALOG 1\n{sheet_entry}") == "OK\n"
    reply = send("a", "CATALOG {lines.size}\n{lines.join("")}")
    if reply == "OK\n" {
      expect send("a", "LINENS\n") == "OK {lines.size}\n{lines.join("")}"
    } else {
      expect reply.starts_with("ERR ") and reply.count("\n") == 1
      expect send("a", "LINENS\n") == "OK 1\n{sheet_entry}"
    }

    expect send("a", "STATUS\n") == "OK time=0 fed=0 in_transit=0 stacked=0 rejected=0\n"
  })
}
