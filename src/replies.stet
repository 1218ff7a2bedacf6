// Words the replies. None includes its last newline.
import ./beams { Measurement }
import ./catalog { Catalog, Linen }
import ./conveyor { Journey }
import ./folds { Fold }
import ./journal { Journal }
import ./machine { Machine }
import ./names { RunName }
import ./outfeed { Outfeed }
import ./refusal { Refusal }
import ./reports { Folded, NumberedReport, Reason }
import ./sizes { Rectangle }
import ./stackers { Finished }
import ./timeline { Timeline }

pub fn refused(refusal: Refusal) -> Text { "ERR {refusal.code.name} {refusal.message}" }

pub fn linens(known: Catalog) -> Text { listing(known.linens.map(linen => linen_line(linen))) }

pub fn fed(journey: Journey, clock: Timeline) -> Text {
  pieces =
    List.filled_by(journey.load.piece_count(), layer => "{journey.first_piece + layer}").join(",")
  "OK pieces={pieces} lanes={journey.first_lane}-{journey.last_lane}"
    + " enters={clock.forecast(journey.enters)} leaves={clock.forecast(journey.leaves)}"
}

pub fn status(folder: Machine) -> Text {
  "OK time={folder.now()} fed={folder.fed} in_transit={folder.in_transit()}"
    + " stacked={folder.stacked} rejected={folder.rejected}"
}

pub fn outfeed_status(folder: Machine) -> Text {
  belt = if folder.is_stopped() { "stopped" } else { "running" }
  "OK places={folder.outfeed.places} waiting={folder.outfeed.waiting.size} belt={belt}"
    + " downtime={folder.conveyor.clock.downtime()}"
}

pub fn waiting(stacks: Outfeed) -> Text {
  listing(stacks.waiting.map(stack => report_line(stack.value)))
}

pub fn reports_status(run: RunName, log: Journal) -> Text {
  "OK run={run} gone={log.reports.gone} latest={log.reports.latest}"
}

pub fn page(polled: [NumberedReport]) -> Text {
  listing(polled.map(numbered => report_line(numbered)))
}

fn listing(lines: [Text]) -> Text {
  var reply = "OK {lines.size}"
  for line in lines { reply.add("\n{line}") }

  reply
}

fn linen_line(linen: Linen) -> Text {
  "{linen.name} {dimensions(linen.size)} shrink={linen.max_shrinkage}"
    + " packet={dimensions(linen.packet)} stack={linen.stack_height}"
}

fn report_line(numbered: NumberedReport) -> Text {
  (kind, fields) = match numbered.report.event {
    :folded(folded) => ("FOLDED", folded_fields(folded))
    :stack(finished) => ("STACK", stack_fields(finished))
    :reject(piece, reason) => ("REJECT", "piece={piece} {reason_fields(reason)}")
    :stopped(piece) => ("STOPPED", "piece={piece}")
    :resumed(length) => ("RESUMED", "after={length}")
  }

  "{numbered.number} {kind} time={numbered.report.at} {fields}"
}

fn folded_fields(folded: Folded) -> Text {
  "piece={folded.piece} linen={folded.linen} {measurement_fields(folded.measured)}"
    + " length_folds={fold_list(folded.plan.length_folds)}"
    + " cross_folds={fold_list(folded.plan.cross_folds)}"
    + " packet={dimensions(folded.plan.packet)} stacker={folded.stacker}"
}

fn fold_list(list: [Fold]) -> Text {
  if list.is_empty() { "none" } else { list.map(fold => "{fold.position}@{fold.at}").join(",") }
}

fn stack_fields(finished: Finished) -> Text {
  stack = finished.stack
  "stacker={stack.stacker} linen={stack.linen} cause={finished.cause.name}"
    + " count={stack.packets.size} pieces={stack.packets.map(each => "{each.piece}").join(",")}"
}

fn reason_fields(reason: Reason) -> Text {
  match reason {
    :overlap => "reason=overlap"
    :skewed(measured) => "reason=skewed {measurement_fields(measured)}"
    :unknown(measured) => "reason=unknown {measurement_fields(measured)}"
    :ambiguous(measured, closer, further) => {
      "reason=ambiguous {measurement_fields(measured)} between={closer},{further}"
    }
  }
}

fn measurement_fields(measured: Measurement) -> Text {
  "measured={measured.width}x{measured.length} skew={measured.skew}"
}

fn dimensions(size: Rectangle) -> Text { "{size.width}x{size.length}" }
