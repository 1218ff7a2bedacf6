// Linens for other tests to use.
import ./catalog { Catalog, Linen }
import ./names { LinenName }
import ./sizes { Length, Rectangle, Shrinkage, Width }

// It may shrink by a tenth, is folded to a quarter of each side, and is stacked in threes.
pub fn linen(name: LinenName, width: Width, length: Length) -> Linen {
  Linen {
    name,
    size: Rectangle { width, length },
    max_shrinkage: 10,
    packet: Rectangle { width: width / 4, length: length / 4 },
    stack_height: 3,
  }
}

pub fn catalog_of(linens: [Linen]) -> Catalog {
  var all = Catalog.empty()
  for each in linens {
    all.add(each) catch _ { panic("the names differ") }
  }

  all
}

// For generating linens that are easily confused. Each is within a few centimeters of a size that
// one pattern shrinks to.
pub data Family { pattern: Pattern, members: [Member; 4] }
data Pattern { width: PatternWidth, length: PatternLength }
data Member { smaller_by: Percent, wider_by: Nudge, longer_by: Nudge, max_shrinkage: Shrinkage }

// These keep each member, new or fully shrunken, to a size that can be fed.
type PatternWidth = Int where 125 <= it <= 3160
type PatternLength = Int where 125 <= it <= 3960
type Percent = Int where 0 <= it <= 20
type Nudge = Int where 0 <= it <= 40

pub fn Family.linens(self) -> List<Linen> {
  List.filled_by(@members.size, at => {
    member = @members[at]
    width = @pattern.width * (100 - member.smaller_by) / 100 + member.wider_by
    length = @pattern.length * (100 - member.smaller_by) / 100 + member.longer_by
    size = Rectangle { width, length }
    max_shrinkage = member.max_shrinkage
    Linen { name: "linen-{at}", size, max_shrinkage, packet: size, stack_height: 3 }
  })
}
