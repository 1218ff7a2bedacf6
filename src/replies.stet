// Words the replies. None includes its last newline.
import ./catalog { Catalog, Linen }
import ./refusal { Refusal }
import ./sizes { Rectangle }

pub fn refused(refusal: Refusal) -> Text { "ERR {refusal.code.name} {refusal.message}" }

pub fn linens(known: Catalog) -> Text { listing(known.linens.map(linen => linen_line(linen))) }

fn listing(lines: [Text]) -> Text {
  var reply = "OK {lines.size}"
  for line in lines { reply.add("\n{line}") }

  reply
}

fn linen_line(linen: Linen) -> Text {
  "{linen.name} {dimensions(linen.size)} shrink={linen.max_shrinkage}"
    + " packet={dimensions(linen.packet)} stack={linen.stack_height}"
}

fn dimensions(size: Rectangle) -> Text { "{size.width}x{size.length}" }
