import ./refusal { Refusal }

// Each report's time is the number that it should get.
fn Journal.add_numbered(edit self, count: Int) {
  first = @reports.latest + 1
  @record(List.filled_by(count, i => Report { at: first + i, event: :reject(1, :overlap) }))
}

// It has been given `total` reports, and keeps three.
pub fn small_journal(total: Int) -> Journal {
  var journal = Journal { reports: History(3) }
  journal.add_numbered(total / 2)
  journal.add_numbered(total - total / 2)
  journal
}

test "a poll gets the very next reports, or is told that it can't" {
  total = each(0..8)
  journal = small_journal(total)
  seen = each(0..9)
  if seen > total {
    expect journal.page_after(seen) fails Refusal { code: :range, .. }
  } else if total - seen > 3 {
    expect journal.page_after(seen) fails Refusal { code: :expired, .. }
  } else {
    expect journal.page_after(seen).map(numbered => (numbered.number, numbered.report.at))
      == List.filled_by(total - seen, i => (seen + i + 1, seen + i + 1))
  }
}

test "a long backlog comes a hundred at a time" {
  var journal = Journal.new()
  journal.add_numbered(250)
  expect journal.page_after(0).last()?.report.at == 100
  expect journal.page_after(200).size == 50
}
