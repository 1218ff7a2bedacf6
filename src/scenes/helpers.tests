// What the scenes share. A scene runs the real main on a simulated network and clock, so a wait
// takes no time and a race can be repeated. Helpers use the connection "a", unless given another.
import server/scenarios { write_bytes }
import ../main

// ## Linens

pub const towel_entry = "towel 500x1000 shrink=5 packet=250x300 stack=3\n"
pub const sheet_entry = "sheet 1800x2800 shrink=8 packet=300x400 stack=2\n"

// Each towel fills a stack by itself.
pub const five_linens = """
  CATALOG 5
  towel 500x1000 shrink=0 packet=250x250 stack=1
  a 100x1000 shrink=0 packet=100x250 stack=5
  b 200x1000 shrink=0 packet=100x250 stack=5
  c 300x1000 shrink=0 packet=100x250 stack=5
  d 400x1000 shrink=0 packet=100x250 stack=5
  """

// A piece of each of those.
pub const towel = "500x1000"
pub const linen_a = "100x1000"
pub const linen_b = "200x1000"
pub const linen_c = "300x1000"
pub const linen_d = "400x1000"

// ## Starting a server

pub type ClockKind = manual | real

pub fn with_clock(kind: ClockKind, scene: fn()) {
  var settings: List<Str> = ["--listen", "127.0.0.1:8090"]
  if kind is :manual { settings.push("--manual-clock") }
  scenarios.run(main.main, settings: settings, scene)
}

pub fn with_server(scene: fn()) { with_clock(:manual, scene) }

pub fn with_four_places(scene: fn()) {
  with_server(() => {
    expect_reply("{five_linens}\nOUTFEED 4", "OK\nOK")
    scene()
  })
}

// ## Sending requests

// Sends text on the named connection, which stays open, and returns what arrives within a second.
pub fn send(connection: Str, text: Str) -> Text {
  write_bytes(connection, text, 1s).bytes().utf8_lossy()
}

// Of a refusal, only the code is compared.
pub fn expect_reply(request: Str, expected: Str) {
  reply = send("a", "{request}\n")
  if expected.starts_with("ERR") {
    expect reply.starts_with("{expected} ")
  } else {
    expect reply == "{expected}\n"
  }
}

// Feeds each piece into lane 1.
pub fn feed(pieces: [Str], connection: Str = "a") {
  replies = send(connection, pieces.map(piece => "FEED 1 {piece}\n").join(""))
  expect replies.count("OK pieces=") == pieces.size
}

pub fn advance(ms: Size, connection: Str = "a") {
  expect send(connection, "ADVANCE {ms}\n").starts_with("OK ")
}

pub fn take_request(number: Int) -> Text { "TAKE {number} run={run_name("a")}" }

// ## Reading what has happened

pub fn run_name(connection: Str) -> Text {
  reply = send(connection, "REPORTS\n")
  expect reply.starts_with("OK run=")
  reply.trim_prefix("OK run=").cut(' ').0
}

pub fn reports_after(connection: Str, seen: Int) -> List<Text> {
  send(connection, "POLL {seen}\n").lines()[1..].map(line => "{line}")
}

pub fn stack_reports() -> List<Text> {
  reports_after("a", 0).filter(line => line.contains(" STACK "))
}

// These have to be all the reports after `seen`, though each may leave off its last fields.
pub fn expect_latest(seen: Int, starts: [Str]) {
  reports = reports_after("a", seen)
  expect reports.size == starts.size
  for at, report in reports { expect "{report} ".starts_with("{starts[at]} ") }
}

pub fn waiting_numbers(connection: Str) -> List<Int> {
  send(connection, "WAITING\n").lines()[1..].map(line => {
    line.cut(' ').0.to_int() else panic("a report starts with its number")
  })
}

pub fn field(line: Str, key: Str) -> Int {
  line.words().filter_map(word => word.strip_prefix("{key}=")?.to_int())[0]
}

// ## Common openings

// All that a fresh server with these entries reports of these pieces, once it has been flushed.
pub fn reports_for(entries: Str, pieces: [Str]) -> List<Text> {
  var reports = List<Text>()
  with_server(() => {
    expect_reply("CATALOG {entries.lines().size}\n{entries}", "OK")
    feed(pieces)
    advance(60_000)
    expect_reply("FLUSH", "OK")
    reports = reports_after("a", 0)
  })

  reports
}

// With five_linens, the towels' stacks are reports 2 and 4.
pub fn make_two_stacks() {
  feed([towel; 2])
  expect_reply("ADVANCE 20000", "OK time=20000 fed=2 in_transit=0 stacked=2 rejected=0")
}

// Inside with_four_places, stacks 2, 4, 6 and 8 then wait.
pub fn stop_at_the_fifth_towel() {
  feed([towel; 8])
  expect_reply("ADVANCE 20000", "OK time=20000 fed=8 in_transit=4 stacked=4 rejected=0")
}
