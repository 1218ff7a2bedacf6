// The latest reports, numbered from 1. A poll doesn't remove any, so a client that loses a reply
// can ask again, and several clients can each follow along.
import shared_state { Table, Visitor }
import ./names { RunName }
import ./refusal { Refusal, refuse }
import ./reports { NumberedReport, Report }

const page_size = 100

pub type Journal {
  pub readonly run_name: RunName,
  pub readonly capacity: Size = 100_000,
  kept: Table<Int, Report> = Table(),  // by number
  pub readonly dropped: Int = 0,
  pub readonly latest: Int = 0,  // This is 0 until there has been a report.
  pub readonly recorded: ProofOnly<List<Report>> = proof_only([]),  // even those that are gone
}
  // It keeps as many of the latest reports as it has room for, and nothing else.
  claim @latest == @recorded.size and @dropped == max(@latest - @capacity, 0)
  claim every number in @dropped + 1..=@latest { @kept.get(number) == @recorded[number - 1] }
  claim @kept.size() == @latest - @dropped
  claim every number: Int {
    if @kept.has(number) { @dropped < number <= @latest }
  }

pub fn Journal.new(run_name: RunName) -> Journal {
  claim result.run_name == run_name and result.capacity == 100_000 and result.recorded.is_empty()

  Journal { run_name }
}

pub fn Journal.visit_tables(edit self, edit visitor: Visitor) { @kept.visit(edit visitor) }

pub fn Journal.record(edit self, take happened: List<Report>) {
  claim @recorded == old @recorded + old happened and @capacity == old @capacity

  for report in take happened { @add(report) }
}

fn Journal.add(edit self, take report: Report) {
  claim @recorded == old @recorded + [old report]

  @recorded = proof_only(@recorded + [report])
  @latest += 1
  @kept.put(@latest, report)
  if @latest - @dropped > @capacity {
    @dropped += 1
    @kept.remove(@dropped)
  }
}

pub fn Journal.check_run(self, name: RunName) {
  if name != @run_name { refuse(:restarted, "that isn't this run's name") }
}

// Returns the reports that come next after number `seen`. If any of those is gone, or `run` says
// that the number is another run's, it refuses, so that a client never skips one without knowing.
pub fn Journal.page_after(self, seen: Int, run: RunName?) -> List<NumberedReport> {
  claim if succeeds { is_page_after(seen, result, @recorded) }
  claim if run is some(name) and name != @run_name {
    fails Refusal { code: :restarted, .. }
  } else if seen > @recorded.size {
    fails Refusal { code: :range, .. }
  } else if seen < 0 or @recorded.size - seen > @capacity {
    fails Refusal { code: :expired, .. }
  } else {
    succeeds
  }

  if run is some(name) { @check_run(name) }
  if seen < @dropped { refuse(:expired, "{@dropped} and earlier reports are gone") }
  if seen > @latest { refuse(:range, "the latest report is {@latest}") }
  List.filled_by(min(@latest - seen, page_size), i => {
    number = seen + i + 1
    NumberedReport { number, report: @kept.at(number) }
  })
}

// Whether a page has the very next reports, with their numbers. It's short only if there are no
// more.
pub spec fn is_page_after(seen: Int, page: [NumberedReport], all: [Report]) -> Bool {
  seen >= 0 and page.size == min(all.size - seen, 100) and every i, numbered in page {
    numbered.number == seen + i + 1 and numbered.report == all[seen + i]
  }
}
