import ./refusal { Refusal }

// Each report's time is the number that it should get.
fn Journal.add_numbered(edit self, count: Int) {
  first = @reports.latest + 1
  @record(List.filled_by(count, i => Report { at: first + i, event: :reject(1, :overlap) }))
}

test "a poll gets the very next reports, or is told that it can't" {
  var journal = Journal { run_name: "a", reports: History(3) }
  total = each(0..8)
  journal.add_numbered(total / 2)
  journal.add_numbered(total - total / 2)

  seen = each(0..9)
  run: RunName? = each(none, "a", "ab")
  if run == "ab" {
    expect journal.page_after(seen, run) fails Refusal { code: :restarted, .. }
  } else if seen > total {
    expect journal.page_after(seen, run) fails Refusal { code: :range, .. }
  } else if total - seen > 3 {
    expect journal.page_after(seen, run) fails Refusal { code: :expired, .. }
  } else {
    expect journal.page_after(seen, run).map(numbered => (numbered.number, numbered.report.at))
      == List.filled_by(total - seen, i => (seen + i + 1, seen + i + 1))
  }
}

test "a long backlog comes a hundred at a time" {
  var journal = Journal.new("a")
  journal.add_numbered(250)
  expect journal.page_after(0, none).last()?.report.at == 100
  expect journal.page_after(200, none).size == 50
}
