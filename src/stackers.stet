// The stackers, which pile up packets. Each works on one stack at a time.
import ./catalog { Name, StackHeight }

pub const stacker_count = 4

pub type PieceId = Int

pub data Packet { piece: PieceId, linen: Name }

pub type Stack {
  pub readonly linen: Name,
  pub readonly stacker: Int,           // from 1
  pub readonly packets: List<Packet>,  // from the bottom up
}
  // A stack holds only one kind of linen.
  claim every packet in @packets { packet.linen == @linen }
  claim @packets.size > 0

pub type Cause =
  | full
  | displaced  // Another linen needed its stacker.
  | flushed

pub data Finished { stack: Stack, cause: Cause }

// The stack that was added to longest ago comes first.
pub type Stackers { pub readonly open: List<Stack> = [] }

pub fn Stackers.new() -> Stackers { Stackers {} }

pub spec fn Stackers.held(self) -> Int { @open.sum(stack => stack.packets.size) }

// Where a packet went. Making room for it may finish one stack, and it may fill another.
pub data Placement { stacker: Int, displaced: Finished?, filled: Finished? }

pub spec fn size_of(finished: Finished?) -> Int { finished?.stack.packets.size else 0 }

pub fn Stackers.place(edit self, take packet: Packet, height: StackHeight) -> Placement {
  claim @held() + size_of(result.displaced) + size_of(result.filled) == old @held() + 1

  var displaced: Finished? = none
  stack = if @open.find_where(each => each.linen == packet.linen) is some(at) {
    found = @open.remove(at)
    Stack { ..found, packets: found.packets + [packet] }
  } else {
    if @open.size == stacker_count {
      displaced = Finished { stack: @open.remove(0), cause: :displaced }
    }

    Stack { linen: packet.linen, stacker: @free_stacker(), packets: [packet] }
  }

  stacker = stack.stacker
  if stack.packets.size >= height {
    return Placement { stacker, displaced, filled: Finished { stack, cause: :full } }
  }

  @open.push(stack)
  Placement { stacker, displaced, filled: none }
}

fn Stackers.free_stacker(self) -> Int {
  for stacker in 1..=stacker_count {
    if not @open.any(stack => stack.stacker == stacker) { return stacker }
  }

  panic("a stacker is free when fewer stacks than that are open")
}

// Finishes every open stack.
pub fn Stackers.flush(edit self) -> List<Stack> {
  claim result == old @open and @open.is_empty()

  replace(edit @open, [])
}
