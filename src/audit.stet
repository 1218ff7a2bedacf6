// What makes a report true, going by what was really fed. Only claims use this.
import ./beams { Measurement }
import ./catalog { Catalog, are_all_alike }
import ./conveyor { Journey }
import ./folds
import ./identify
import ./names { LinenName }
import ./reports { Folded, Report }
import ./stackers { Finished, Stack }
import ./timeline { Stop }
import ./verdict { could_be, is_first_reason, is_measured, is_skewed }

// How a piece was fed, and the catalog at the time. In a list of these, piece 1's comes first.
pub spec data Origin { journey: Journey, catalog: Catalog }

// This leaves its times to are_on_time, and a stack's height to has_right_cause.
pub spec fn is_true(report: Report, origins: [Origin]) -> Bool {
  match report.event {
    :folded(folded) => {
      origins.get(folded.piece - 1) is some(origin) and is_folded_right(folded, origin)
    }
    :stack(done) => is_of_one_kind(done.stack, origins)
    :reject(piece, reason) => {
      origins.get(piece - 1) is some(origin)
        and is_first_reason(reason, origin.catalog.linens, origin.journey.load)
    }
    :stopped(_) | :resumed(_) => true
  }
}

// Every piece on the stack really is the stack's linen, as far as size can tell.
pub spec fn is_of_one_kind(stack: Stack, origins: [Origin]) -> Bool {
  every packet in stack.packets {
    origins.get(packet.piece - 1) is some(origin) and deserves_name(origin, stack.linen)
  }
}

// A stack is called full exactly when it's as tall as its entry says.
pub spec fn has_right_cause(report: Report, in_force: Catalog) -> Bool {
  :stack(done) = report.event else return true
  every linen in in_force.linens {
    if linen.name == done.stack.linen {
      (done.cause is :full) == (done.stack.packets.size == linen.stack_height)
    }
  }
}

// Nor is it any taller. Only a HEIGHT can finish one that is.
pub spec fn has_right_height(report: Report, in_force: Catalog) -> Bool {
  :stack(done) = report.event else return true
  has_right_cause(report, in_force) and every linen in in_force.linens {
    if linen.name == done.stack.linen { done.stack.packets.size <= linen.stack_height }
  }
}

// A stack is open only while it has room, and while the catalog that named it is in use.
pub spec fn may_stay_open(stack: Stack, origins: [Origin], in_use: Catalog) -> Bool {
  (every linen in in_use.linens {
    if linen.name == stack.linen { stack.packets.size < linen.stack_height }
  })
    and every packet in stack.packets {
      origins.get(packet.piece - 1) is some(origin)
        and are_all_alike(origin.catalog.linens, in_use.linens)
    }
}

// The name is that of the entry that won. The piece's true size isn't possible for any other, and
// doesn't fit any other as well.
pub spec fn deserves_name(origin: Origin, name: LinenName) -> Bool {
  piece = origin.journey.load.layers[0].piece
  (any measured: Measurement { is_won_by(name, origin, measured) })
    and every entry, linen in origin.catalog.linens {
      if linen.name == name {
        identify.is_truly_closest(origin.catalog.linens, entry, piece)
      } else {
        not could_be(piece, linen)
      }
    }
}

pub spec fn is_won_by(name: LinenName, origin: Origin, measured: Measurement) -> Bool {
  is_measured(origin.journey.load, measured)
    and not is_skewed(measured)
    and any entry, linen in origin.catalog.linens {
      linen.name == name and identify.wins(origin.catalog.linens, entry, measured)
    }
}

pub spec fn is_folded_right(folded: Folded, origin: Origin) -> Bool {
  is_won_by(folded.linen, origin, folded.measured)
    and deserves_name(origin, folded.linen)
    and folds.suits_the_cloth(folded.plan, origin.journey.load.layers[0].piece.width)
    and every linen in origin.catalog.linens {
      if linen.name == folded.linen { folds.suits_the_shelf(folded.plan, linen, folded.measured) }
    }
}

// ## Times

// Only a STACK can come between a STOPPED and its RESUMED, which has the time between the two.
pub spec fn are_on_time(all: [Report], origins: [Origin]) -> Bool {
  every i, report in all {
    is_on_time(report, origins, stops_in(all[..i]))
      and if report.event is :resumed(length) {
        stopped_at(all[..i]) is some(began) and report.at == began + length
      } else {
        report.event is :stack(_) or stopped_at(all[..i]) is none
      }
  }
}

// `stops` are those that had ended before the report was made.
pub spec fn is_on_time(report: Report, origins: [Origin], stops: [Stop]) -> Bool {
  downtime = stops.sum(stop => stop.length)
  match report.event {
    :folded(folded) => {
      origins.get(folded.piece - 1) is some(origin)
        and report.at == origin.journey.leaves + downtime
        and folds.meets_the_blades(folded.plan, origin.journey.enters, stops)
        and folds.strikes_in_turn(folded.plan, folded.measured, origin.journey.enters, stops)
    }
    :reject(piece, _) | :stopped(piece) => {
      origins.get(piece - 1) is some(origin) and report.at == origin.journey.leaves + downtime
    }
    :stack(_) | :resumed(_) => true
  }
}

// The stops that these reports say have ended.
pub spec fn stops_in(all: [Report]) -> [Stop] {
  last = all.last() else return []
  earlier = all[..all.size - 1]
  if last.event is :resumed(length) and stopped_at(earlier) is some(began) {
    stops_in(earlier) + [Stop { began, length }]
  } else {
    stops_in(earlier)
  }
}

proof fn ends_no_stop(earlier: [Report], more: [Report]) {
  require every report in more { report.event is not :resumed(_) }
  claim stops_in(earlier + more) == stops_in(earlier)
  claim every i in earlier.size..earlier.size + more.size {
    stops_in((earlier + more)[..i]) == stops_in(earlier)
  }

  if not more.is_empty() { ends_no_stop(earlier, more[..more.size - 1]) }
}

// When they say that the present stop began, if there is one.
pub spec fn stopped_at(all: [Report]) -> Int? { present_stop(all)?.at }

// The STOPPED report that's yet to be followed by its RESUMED.
pub spec fn present_stop(all: [Report]) -> Report? {
  claim if result is some(report) { report.event is :stopped(_) }

  last = try all.last()
  match last.event {
    :stopped(_) => last
    :stack(_) => present_stop(all[..all.size - 1])
    :folded(_) | :reject(_, _) | :resumed(_) => none
  }
}

// Whether, from this position on, no report comes between a STOPPED and its RESUMED.
pub spec fn are_quiet_in_stops(all: [Report], from: Int) -> Bool {
  every i, report in all {
    if i >= from and report.event is not :resumed(_) { present_stop(all[..i]) is none }
  }
}

// The reports that a running belt makes as a load arrives keep the whole record on time, if each is
// on time itself. They end no stop, and only the last of them can begin one.
pub proof fn stays_on_time(earlier: [Report], more: [Report], origins: [Origin]) {
  spec all = earlier + more

  require are_on_time(earlier, origins) and present_stop(earlier) is none
  require every report in more { is_on_time(report, origins, stops_in(earlier)) }
  require every report in more { report.event is not :resumed(_) }
  require every i in 0..more.size - 1 { more[i].event is not :stopped(_) }

  claim are_on_time(all, origins) and are_quiet_in_stops(all, earlier.size)
  claim stops_in(all) == stops_in(earlier)
  claim present_stop(all)
    == if more.last()?.event is some(:stopped(_)) { more.last() } else { none }

  ends_no_stop(earlier, more)
  keeps_running(earlier, more)
}

// A belt that's running goes on doing so through new reports, until one is a STOPPED.
proof fn keeps_running(earlier: [Report], more: [Report]) {
  spec all = earlier + more

  require every i in 0..more.size - 1 { more[i].event is not :stopped(_) }

  claim if present_stop(earlier) is none {
    every i in earlier.size..all.size { present_stop(all[..i]) is none }
  }

  claim if present_stop(earlier) is none {
    present_stop(all) == if more.last()?.event is some(:stopped(_)) { more.last() } else { none }
  }

  if not more.is_empty() { keeps_running(earlier, more[..more.size - 1]) }
}
