// The kinds of linen that the machine knows.
import ./names { LinenName }
import ./sizes { Rectangle, Shrinkage }

pub const max_linens = 500
pub const max_stack_height = 100

pub type StackHeight = Int where 1 <= it <= max_stack_height

pub data Linen {
  name: LinenName,
  size: Rectangle,  // when new
  max_shrinkage: Shrinkage,
  packet: Rectangle,          // the size to fold it to
  stack_height: StackHeight,  // how many packets make a full stack
} where can_fold_to(size, packet)

// Each side of a packet has to be between an eighth of the linen's side and all of it.
pub fn can_fold_to(size: Rectangle, packet: Rectangle) -> Bool {
  packet.width <= size.width <= 8 * packet.width
    and packet.length <= size.length <= 8 * packet.length
}

pub spec fn are_alike(one: Linen, other: Linen) -> Bool {
  one == Linen { ..other, stack_height: one.stack_height }
}

// Whether these are the same entries in the same order, apart from their stack heights.
pub spec fn are_all_alike(ones: [Linen], others: [Linen]) -> Bool {
  ones.size == others.size and every at in 0..ones.size { are_alike(ones[at], others[at]) }
}

pub type Catalog { pub readonly linens: List<Linen> = [] }
  // A stack is known by its linen's name, so no two entries share one. They may share a size.
  claim every later in 0..@linens.size {
    every earlier in 0..later { @linens[earlier].name != @linens[later].name }
  }

pub data DuplicateName { name: LinenName }

pub fn Catalog.empty() -> Catalog { Catalog {} }

pub spec fn Catalog.lists(self, name: LinenName) -> Bool {
  any linen in @linens { linen.name == name }
}

// Whether this is `before` with that one linen's height set, and nothing else changed.
pub spec fn Catalog.is_with_height(self, before: Catalog, name: LinenName, height: Int) -> Bool {
  are_all_alike(before.linens, @linens) and every at, linen in @linens {
    linen.stack_height == if linen.name == name { height } else { before.linens[at].stack_height }
  }
}

pub fn Catalog.add(edit self, take linen: Linen) {
  claim fails == any other in old @linens { other.name == (old linen).name }
  claim @linens == if succeeds { old @linens + [old linen] } else { old @linens }

  if @linens.any(other => other.name == linen.name) { fail DuplicateName { name: linen.name } }
  @linens.push(linen)
}

pub fn Catalog.set_height(edit self, entry: Size, height: StackHeight) {
  @linens[entry].stack_height = height
}
