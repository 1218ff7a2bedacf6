// Words the replies. None includes its last newline.
import ./catalog { Catalog, Linen }
import ./conveyor { Run }
import ./machine { Machine }
import ./refusal { Refusal }
import ./sizes { Rectangle }

pub fn refused(refusal: Refusal) -> Text { "ERR {refusal.code.name} {refusal.message}" }

pub fn linens(known: Catalog) -> Text { listing(known.linens.map(linen => linen_line(linen))) }

pub fn fed(run: Run) -> Text {
  pieces = List.filled_by(run.load.piece_count(), layer => "{run.first_piece + layer}").join(",")
  "OK pieces={pieces} lanes={run.first_lane}-{run.last_lane}"
    + " enters={run.enters} leaves={run.leaves}"
}

pub fn status(folder: Machine) -> Text {
  "OK time={folder.conveyor.now} fed={folder.fed} in_transit={folder.in_transit()}"
    + " stacked={folder.stacked} rejected={folder.rejected}"
}

fn listing(lines: [Text]) -> Text {
  var reply = "OK {lines.size}"
  for line in lines { reply.add("\n{line}") }

  reply
}

fn linen_line(linen: Linen) -> Text {
  "{linen.name} {dimensions(linen.size)} shrink={linen.max_shrinkage}"
    + " packet={dimensions(linen.packet)} stack={linen.stack_height}"
}

fn dimensions(size: Rectangle) -> Text { "{size.width}x{size.length}" }
