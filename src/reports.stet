// What the machine tells those who poll it.
import ./beams { Measurement }
import ./catalog { Name }
import ./folds { Plan }
import ./stackers { Finished, PieceId }

pub type Reason =
  | overlap
  | skewed(Measurement)
  | unknown(Measurement)
  | ambiguous(Measurement, closest: Name, rival: Name)

pub data Folded { piece: PieceId, linen: Name, measured: Measurement, plan: Plan, stacker: Int }

pub type Event = folded(Folded) | stack(Finished) | reject(PieceId, Reason)

pub data Report { at: Int, event: Event }

pub spec fn rejects_in(reports: [Report]) -> Int {
  reports.count(report => report.event is :reject(_, _))
}

// How many packets are in the reported stacks.
pub spec fn packets_in(reports: [Report]) -> Int {
  reports.sum(report => if report.event is :stack(done) { done.stack.packets.size } else { 0 })
}
