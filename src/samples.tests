// Linens for other tests to use.
import ./catalog { Catalog, Linen, Name }
import ./sizes { Length, Rectangle, Width }

// It may shrink by a tenth, is folded to a quarter of each side, and is stacked in threes.
pub fn linen(name: Name, width: Width, length: Length) -> Linen {
  Linen {
    name,
    size: Rectangle { width, length },
    max_shrinkage: 10,
    packet: Rectangle { width: width / 4, length: length / 4 },
    stack_height: 3,
  }
}

pub fn catalog_of(linens: [Linen]) -> Catalog {
  var all = Catalog.empty()
  for each in linens {
    all.add(each) catch _ { panic("the names differ") }
  }

  all
}
