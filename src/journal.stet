// The latest reports, numbered from 1. A poll doesn't remove any, so a client that loses a reply
// can ask again, and several clients can each follow along.
import shared_state { Visitor }
import ./history { History }
import ./refusal { Refusal, refuse }
import ./reports { NumberedReport, Report }

const page_size = 100

pub type Journal { pub readonly reports: History<Report> = History(100_000) }

pub fn Journal.new() -> Journal {
  claim result.reports.capacity == 100_000 and result.reports.all.is_empty()

  Journal {}
}

pub fn Journal.visit_tables(edit self, edit visitor: Visitor) {
  @reports.visit_tables(edit visitor)
}

pub fn Journal.record(edit self, take happened: List<Report>) {
  claim @reports.all == old @reports.all + old happened
  claim @reports.capacity == old @reports.capacity

  for report in take happened { @reports.add(report) }
}

// Returns the reports that come next after number `seen`. If any of those is gone, it refuses, so
// that a client never skips one without knowing.
pub fn Journal.page_after(self, seen: Int) -> List<NumberedReport> {
  claim if succeeds { is_page_after(seen, result, @reports.all) }
  claim if seen > @reports.all.size {
    fails Refusal { code: :range, .. }
  } else if seen < 0 or @reports.all.size - seen > @reports.capacity {
    fails Refusal { code: :expired, .. }
  } else {
    succeeds
  }

  if seen < @reports.gone {
    refuse(:expired, "{@reports.gone} and earlier reports are gone")
  }

  if seen > @reports.latest { refuse(:range, "the latest report is {@reports.latest}") }
  List.filled_by(min(@reports.latest - seen, page_size), i => {
    number = seen + i + 1
    NumberedReport { number, report: @reports.at(number) }
  })
}

// Whether a page has the very next reports, with their numbers. It's short only if there are no
// more.
pub spec fn is_page_after(seen: Int, page: [NumberedReport], all: [Report]) -> Bool {
  seen >= 0 and page.size == min(all.size - seen, 100) and every i, numbered in page {
    numbered.number == seen + i + 1 and numbered.report == all[seen + i]
  }
}
