// Linens for other tests to use.
import ./catalog { Linen, Name }
import ./sizes { Length, Rectangle, Width }

// It may shrink by a tenth, is folded to a quarter of each side, and is stacked in threes.
pub fn linen(name: Name, width: Width, length: Length) -> Linen {
  Linen {
    name,
    size: Rectangle { width, length },
    max_shrinkage: 10,
    packet: Rectangle { width: width / 4, length: length / 4 },
    stack_height: 3,
  }
}
