// Runs the built server on real sockets, with many clients and with the largest input that each
// command allows. Tests of behavior and races are in src/scenes/.
import error
import exec
import net
import settings
import unix

const loads_in_transit = 1000
const catalog_size = 500

// Sends requests, and returns the next `count` lines of the replies.
fn ask(client: net.Conn, requests: Str, count: Int) -> List<Text> {
  client.add(requests.bytes)
  var received = List<u8>(), lines = 0
  while lines < count {
    chunk = client.next() else panic("the server closed the connection")
    lines += chunk.count(byte => byte == '\n')
    received.extend(chunk)
  }

  received.utf8_lossy().lines().map(line => "{line}")
}

fn expect_reply(client: net.Conn, request: Str, ending: Str) {
  reply = ask(client, "{request}\n", 1)[0]
  if not reply.ends_with(ending) { panic("expected {ending}, but got {reply}") }
}

// Only the first entry fits the largest piece.
fn load_largest_catalog(client: net.Conn) {
  entries = List.filled_by(catalog_size, i => {
    length = if i == 0 { 4000 } else { 3900 - i }
    "{i.zero_pad(32)} 3200x{length} shrink=50 packet=400x500 stack=100"
  })

  expect_reply(client, "CATALOG {catalog_size}\n{entries.join("\n")}", "OK")
  if ask(client, "LINENS\n", catalog_size + 1)[1..] != entries { panic("the catalog changed") }
}

// A hundred clients fill the machine at once, and then it runs until it's empty.
fn fill_and_run(clients: [net.Conn], load: Str) {
  loads_each = loads_in_transit / clients.size
  for client in clients { client.add("FEED 1 {load}\n".repeat(loads_each).bytes) }
  for client in clients {
    if not ask(client, "", loads_each).all(line => line.starts_with("OK")) { panic("not fed") }
  }

  expect_reply(clients[0], "FEED 1 {load}", "1000 loads are in transit")
  if not ask(clients[0], "ADVANCE 86400000\n", 1)[0].contains(" in_transit=0 ") {
    panic("the machine didn't empty")
  }
}

// Reads the reports after `seen`, which have to fill whole pages.
fn poll_pages(client: net.Conn, seen: Int, pages: Int) -> List<Text> {
  var reports = List<Text>()
  for page in 0..pages {
    reports.extend(ask(client, "POLL {seen + 100 * page}\n", 101)[1..])
  }

  for at, report in reports {
    if not report.starts_with("{seen + at + 1} ") { panic("out of order: {report}") }
  }

  reports
}

fn run_name(client: net.Conn) -> Text {
  reply = ask(client, "REPORTS\n", 1)[0]
  rest = reply.strip_prefix("OK run=") else panic("expected a run's name, but got {reply}")
  rest.cut(' ').0
}

// Starts the server, gives `work` a hundred connections to it, and stops it.
fn with_server(work: fn([net.Conn]) fails error.Error) {
  program = Env.get("PROGRAM") else panic("PROGRAM isn't set")
  port = settings.port("PORT") else panic("PORT isn't set")
  command = exec.any_program(program, ["--listen", "127.0.0.1:{port}", "--manual-clock"])
  :started(server) = exec.start(command, exec.Start { output: :pipe, error: :inherit })
    else panic("the server didn't start")
  if Exec.stream(server, :output)?.next() is none { panic("the server didn't start") }

  var clients = List<net.Conn>()
  for _ in 0..100 { clients.push(net.connect("127.0.0.1", port)) }
  work(clients)

  // On Windows, :term is a kill.
  stopped = exec.stop(server, :term, 10s)
  if stopped is not :exited(0) and Process.system() is not :windows {
    panic("the server didn't stop cleanly")
  }
}

fn work_at_the_limits(clients: [net.Conn]) {
  load_largest_catalog(clients[0])

  // Each of these rounds makes 1,000 FOLDED reports and 10 STACK reports.
  for _ in 0..10 { fill_and_run(clients, "3200x4000 skew=160") }
  if poll_pages(clients[0], 0, 101).count(report => report.contains(" count=100 ")) != 100 {
    panic("there should be 100 full stacks")
  }

  // Each of these makes 8,000 REJECT reports, so the oldest reports are dropped.
  for _ in 0..12 {
    fill_and_run(clients, "3200x4000" + " OVERLAP 1 3200x4000 skew=1000".repeat(7))
  }

  expect_reply(clients[0], "STATUS", "fed=106000 in_transit=0 stacked=10000 rejected=96000")
  expect_reply(clients[0], "POLL 6099", "6100 and earlier reports are gone")
  _ = poll_pages(clients[0], 6100, 1000)

  // Fully shrunken, the largest piece fits every entry, and is compared with all of their sizes.
  fill_and_run(clients, "3200x4000 shrink=50")
  expect_reply(clients[0], "STATUS", "fed=107000 in_transit=0 stacked=11000 rejected=96000")
  first_linen = " linen={"0".repeat(32)} "
  if not poll_pages(clients[0], 106_100, 10).all(report => report.contains(first_linen)) {
    panic("a shrunken piece was taken for another linen")
  }
}

fn join_late(clients: [net.Conn], earlier_run: Str) {
  for _ in 0..13 {
    fill_and_run(clients, "500x1000" + " OVERLAP 100 500x1000".repeat(7))
  }

  run = run_name(clients[0])
  expect_reply(clients[1], "REPORTS", "OK run={run} gone=4000 latest=104000")
  if ask(clients[0], "POLL 4000 run={run}\n", 101)[1..] != poll_pages(clients[0], 4000, 1) {
    panic("naming the run changed a poll's answer")
  }

  expect_reply(clients[0], "POLL 3999 run={run}", "ERR expired 4000 and earlier reports are gone")
  for seen in [3999, 4000] {
    request = "POLL {seen} run={earlier_run}"
    expect_reply(clients[0], request, "ERR restarted that isn't this run's name")
  }
}

// A hundred stacks of a hundred wait, and a thousand loads are held up behind them.
fn fill_the_largest_outfeed(clients: [net.Conn]) {
  client = clients[0]
  load_largest_catalog(client)
  expect_reply(client, "OUTFEED 100", "OK")
  for _ in 0..10 { fill_and_run(clients, "3200x4000") }
  for count in [loads_in_transit, 99] {
    _ = ask(client, "FEED 1 3200x4000\n".repeat(count) + "ADVANCE 86400000\n", count + 1)
  }

  expect_reply(client, "STATUS", "fed=11099 in_transit=1000 stacked=10099 rejected=0")
  stacks = poll_pages(client, 0, 101).filter(report => report.contains(" count=100 "))
  if ask(client, "WAITING\n", 101)[1..] != stacks { panic("WAITING and POLL disagree") }

  run = run_name(client)
  if ask(client, "WAITING run={run}\n", 101)[1..] != stacks { panic("naming the run changed it") }
  for at, stack in stacks {
    expect_reply(clients[at], "TAKE {stack.cut(' ').0} run={run}", "OK")
  }

  expect_reply(client, "ADVANCE 86400000", "fed=11099 in_transit=0 stacked=11099 rejected=0")
}

// The last of 500 entries has 99 packets on its stack, and a thousand loads are in transit.
fn change_heights(clients: [net.Conn]) {
  client = clients[0]
  name = (catalog_size - 1).zero_pad(32)
  others = List.filled_by(catalog_size - 1, i => {
    "{i.zero_pad(32)} 3200x4000 shrink=50 packet=400x500 stack=100\n"
  })

  towel = "{name} 500x1000 shrink=0 packet=250x250 stack=100"
  expect_reply(client, "CATALOG {catalog_size}\n{others.join("")}{towel}", "OK")
  _ = ask(client, "OUTFEED 100\n" + "FEED 1 500x1000\n".repeat(99) + "ADVANCE 86400000\n", 101)
  _ = ask(client, "FEED 1 500x1000\n".repeat(loads_in_transit), loads_in_transit)

  for each in clients { each.add("HEIGHT {name} 1\n".repeat(100).bytes) }
  for each in clients {
    if not ask(each, "", 100).all(line => line == "OK") { panic("a HEIGHT was refused") }
  }

  expect_reply(client, "REPORTS", "latest=100")
  if not ask(client, "WAITING\n", 2)[1].contains(" cause=flushed count=99 ") {
    panic("the stack wasn't flushed whole")
  }

  expect_reply(client, "ADVANCE 86400000", "in_transit=901 stacked=198 rejected=0")
  expect_reply(client, "HEIGHT {name} 100", "OK")
  expect_reply(client, "ADVANCE 86400000", "in_transit=802 stacked=297 rejected=0")
}

fn outlast_a_report(clients: [net.Conn]) {
  client = clients[0]
  expect_reply(client, "CATALOG 1\ntowel 500x1000 shrink=0 packet=250x250 stack=1", "OK")
  _ = ask(client, "OUTFEED 4\nFEED 1 500x1000\nADVANCE 11000\n", 3)
  for _ in 0..13 {
    fill_and_run(clients, "500x1000" + " OVERLAP 100 500x1000".repeat(7))
  }

  expect_reply(client, "POLL 1", "ERR expired 4002 and earlier reports are gone")
  stack = "2 STACK time=11000 stacker=1 linen=towel cause=full count=1 pieces=1"
  if ask(client, "WAITING\n", 2) != ["OK 1", stack] { panic("the stack went with its report") }
  expect_reply(client, "TAKE 2 run={run_name(client)}", "OK")
}

// A hundred packers with the longest names take 1,100 stacks, and then send each TAKE again.
fn take_everything_twice(clients: [net.Conn]) {
  client = clients[0]
  run = run_name(client)
  expect_reply(client, "CATALOG 1\ntowel 500x1000 shrink=0 packet=250x250 stack=1", "OK")
  expect_reply(client, "OUTFEED 100", "OK")
  var sent = List<Text>()
  for _ in 0..11 {
    _ = ask(client, "FEED 1 500x1000\n".repeat(100) + "ADVANCE 86400000\n", 101)
    for at, packer in clients {
      request = "TAKE {2 * (sent.size + 1)} run={run} by={at.zero_pad(32)}"
      expect_reply(packer, request, "OK")
      sent.push(request)
    }
  }

  for at, request in sent {
    ending = if at < 100 { "isn't waiting" } else { "was taken by {(at % 100).zero_pad(32)}" }
    expect_reply(client, request, ending)
  }
}

fn main() {
  var first_run = ""
  with_server(clients => {
    first_run = run_name(clients[0])
    work_at_the_limits(clients)
  })

  with_server(clients => join_late(clients, first_run))
  with_server(clients => fill_the_largest_outfeed(clients))
  with_server(clients => change_heights(clients))
  with_server(clients => outlast_a_report(clients))
  with_server(clients => take_everything_twice(clients))
}
