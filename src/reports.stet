// What the machine tells those who poll it.
import ./beams { Measurement }
import ./folds { Plan }
import ./names { LinenName }
import ./stackers { Finished, PieceId }

pub type Reason =
  | overlap
  | skewed(Measurement)
  | unknown(Measurement)
  | ambiguous(Measurement, closer: LinenName, further: LinenName)

pub data Folded {
  piece: PieceId,
  linen: LinenName,
  measured: Measurement,
  plan: Plan,
  stacker: Int,
}

pub type Event =
  | folded(Folded)
  | stack(Finished)
  | reject(PieceId, Reason)
  | stopped(PieceId)
  | resumed(after: Int)

pub data Report { at: Int, event: Event }

// Callers know a report by its number, and a waiting stack by that of its STACK report.
pub data NumberedReport { number: Int, report: Report }

pub spec fn rejects_in(reports: [Report]) -> Int {
  reports.count(report => report.event is :reject(_, _))
}

pub spec fn stacks_in(reports: [Report]) -> Int {
  reports.count(report => report.event is :stack(_))
}

// How many packets are in the reported stacks.
pub spec fn packets_in(reports: [Report]) -> Int {
  reports.sum(report => if report.event is :stack(done) { done.stack.packets.size } else { 0 })
}

// ## What the reports say about one piece

pub spec fn times_folded(reports: [Report], piece: Int) -> Int {
  reports.count(report => report.event is :folded(folded) and folded.piece == piece)
}

// How often it's listed in a finished stack.
pub spec fn times_delivered(reports: [Report], piece: Int) -> Int {
  reports.sum(report => if report.event is :stack(done) { done.stack.times_held(piece) } else { 0 })
}

pub spec fn times_rejected(reports: [Report], piece: Int) -> Int {
  reports.count(report => report.event is :reject(rejected, _) and rejected == piece)
}
