// The stackers, which pile up packets. Each works on one stack at a time.
import ./catalog { StackHeight }
import ./names { LinenName }

pub const stacker_count = 4

pub type PieceId = Int

pub data Packet { piece: PieceId, linen: LinenName }

pub type Stack {
  pub readonly linen: LinenName,
  pub readonly stacker: Int,           // from 1
  pub readonly packets: List<Packet>,  // from the bottom up
}
  // A stack holds only one kind of linen.
  claim every packet in @packets { packet.linen == @linen }
  claim @packets.size > 0
  claim 1 <= @stacker <= 4

pub spec fn Stack.times_held(self, piece: Int) -> Int {
  @packets.count(packet => packet.piece == piece)
}

pub type Cause =
  | full
  | displaced  // Another linen needed its stacker.
  | flushed

pub data Finished { stack: Stack, cause: Cause }

// The stack that was added to longest ago comes first.
pub type Stackers { pub readonly open: List<Stack> = [] }
  claim @open.size <= 4

  // No two open stacks are on one stacker, and no linen has two.
  claim every later in 0..@open.size {
    every earlier in 0..later {
      @open[earlier].stacker != @open[later].stacker and @open[earlier].linen != @open[later].linen
    }
  }

pub fn Stackers.new() -> Stackers { Stackers {} }

pub spec fn Stackers.held(self) -> Int { @open.sum(stack => stack.packets.size) }

pub spec fn Stackers.times_held(self, piece: Int) -> Int {
  @open.sum(stack => stack.times_held(piece))
}

// Where a packet went. Making room for it may finish one stack, and it may fill another.
pub data Placement { stacker: Int, displaced: Finished?, filled: Finished? }

pub spec fn size_of(finished: Finished?) -> Int { finished?.stack.packets.size else 0 }

spec fn times_in(finished: Finished?, piece: Int) -> Int {
  finished?.stack.times_held(piece) else 0
}

// The stack that a packet has just been put on.
spec fn Stackers.topped(self, placement: Placement) -> Stack {
  if placement.filled is some(done) { done.stack } else { @open[@open.size - 1] }
}

spec fn Stackers.stack_of(self, linen: LinenName) -> Stack? {
  @open.first_where(stack => stack.linen == linen)
}

spec fn Stackers.is_busy(self, stacker: Int) -> Bool {
  any stack in @open { stack.stacker == stacker }
}

// How many stacks a packet of this linen would finish, by displacing one and by filling its own.
pub fn Stackers.would_finish(self, linen: LinenName, height: StackHeight) -> Int {
  if @open.first_where(stack => stack.linen == linen) is some(own) {
    return Int(own.packets.size + 1 >= height)
  }

  Int(@open.size == stacker_count) + Int(height == 1)
}

pub fn Stackers.place(edit self, take packet: Packet, height: StackHeight) -> Placement {
  claim @held() + size_of(result.displaced) + size_of(result.filled) == old @held() + 1
  claim every piece: Int {
    @times_held(piece) + times_in(result.displaced, piece) + times_in(result.filled, piece)
      == old @times_held(piece) + Int(piece == (old packet).piece)
  }

  // A packet goes on top of its linen's open stack. If there's none, it starts one on the free
  // stacker with the lowest number.
  claim @topped(result).stacker == result.stacker and @topped(result).linen == (old packet).linen
  claim if (old self).stack_of((old packet).linen) is some(stack) {
    result.stacker == stack.stacker and @topped(result).packets == stack.packets + [old packet]
  } else {
    @topped(result).packets == [old packet] and every lower in 1..result.stacker { @is_busy(lower) }
  }

  // That stack is finished as soon as it's high enough, and otherwise goes last.
  claim (result.filled is not none) == (@topped(result).packets.size >= height)
  claim if result.filled is some(done) { done.cause is :full }

  // Only a fifth linen displaces a stack, and it's the one that was added to longest ago.
  claim (result.displaced is not none)
    == ((old @open).size == 4 and (old self).stack_of((old packet).linen) is none)
  claim if result.displaced is some(done) {
    done.cause is :displaced and done.stack == (old @open)[0]
  }

  claim Int(result.displaced is not none) + Int(result.filled is not none)
    == (old self).would_finish((old packet).linen, height)

  // The other stacks stay as they were, in their order.
  claim {
    staying = if result.displaced is none { old @open } else { (old @open).without(0) }
    others = staying.filter(stack => stack.linen != (old packet).linen)
    @open == if result.filled is none { others + [@topped(result)] } else { others }
  }

  var displaced: Finished? = none
  stack = if @open.find_where(each => each.linen == packet.linen) is some(at) {
    found = @open.remove(at)
    Stack { ..found, packets: found.packets + [packet] }
  } else {
    if @open.size == stacker_count {
      displaced = Finished { stack: @open.remove(0), cause: :displaced }
    }

    Stack { linen: packet.linen, stacker: @free_stacker(), packets: [packet] }
  }

  stacker = stack.stacker
  if stack.packets.size >= height {
    return Placement { stacker, displaced, filled: Finished { stack, cause: :full } }
  }

  @open.push(stack)
  Placement { stacker, displaced, filled: none }
}

fn Stackers.free_stacker(self) -> Int {
  proved require @open.size < 4
  claim never panics
  claim 1 <= result <= 4 and not @is_busy(result)
  claim every lower in 1..result { @is_busy(lower) }

  for stacker in 1..=stacker_count {
    if not @open.any(stack => stack.stacker == stacker) { return stacker }
  }

  panic("a stacker is free when fewer stacks than that are open")
}

// The position of this linen's open stack, if that's at least this high.
pub fn Stackers.find_as_high_as(self, linen: LinenName, height: StackHeight) -> Size? {
  @open.find_where(stack => stack.linen == linen and stack.packets.size >= height)
}

// Finishes, whole, a stack that has already reached its linen's new height.
pub fn Stackers.finish(edit self, at: Size, height: StackHeight) -> Finished {
  stack = @open.remove(at)
  cause: Cause = if stack.packets.size == height { :full } else { :flushed }
  Finished { stack, cause }
}

// Finishes every open stack.
pub fn Stackers.flush(edit self) -> List<Stack> {
  claim result == old @open and @open.is_empty()

  replace(edit @open, [])
}
