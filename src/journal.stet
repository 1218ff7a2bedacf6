// The latest reports, numbered from 1. A poll doesn't remove any, so a client that loses a reply
// can ask again, and several clients can each follow along.
import shared_state { Queue, Visitor }
import ./refusal { refuse }
import ./reports { Report }

const page_size = 100

pub type Journal { capacity: Size = 100_000, kept: Queue<Report> = Queue(), dropped: Int = 0 }

pub data Entry { number: Int, report: Report }

pub fn Journal.new() -> Journal { Journal {} }

pub fn Journal.visit_tables(edit self, edit visitor: Visitor) { @kept.visit(edit visitor) }

// The number of the latest report, or 0 if there hasn't been one.
pub fn Journal.latest(self) -> Int { @dropped + @kept.size() }

pub fn Journal.record(edit self, take happened: List<Report>) {
  for report in take happened { @kept.push_back(report) }

  while @kept.size() > @capacity {
    @kept.pop_front()
    @dropped += 1
  }
}

// Returns the reports that come next after number `seen`. If any of those is gone, it refuses, so
// that a client never skips one without knowing.
pub fn Journal.page_after(self, seen: Int) -> List<Entry> {
  if seen < @dropped { refuse(:expired, "{@dropped} and earlier reports are gone") }
  if seen > @latest() { refuse(:range, "the latest report is {@latest()}") }
  List.filled_by(min(@latest() - seen, page_size), i => {
    report = @kept.get(seen - @dropped + i) else panic("it's between the oldest and the latest")
    Entry { number: seen + i + 1, report }
  })
}
