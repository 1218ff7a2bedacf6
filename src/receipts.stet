// Who took the latest stacks, so that a packer that lost TAKE's reply can ask again.
import shared_state { Table, Visitor }
import ./names { PackerName }

// `packer` is none if the TAKE gave no name.
pub data Receipt { stack: Int, packer: PackerName? }

pub type Receipts {
  pub readonly capacity: Size = 1000,
  kept: Table<Int, Receipt> = Table(),  // by turn, from 0
  count: Int = 0,
  pub readonly given: ProofOnly<List<Receipt>> = proof_only([]),  // even those that are forgotten
}
  // It keeps as many of the latest as it has room for, and nothing else.
  claim @count == @given.size
  claim every turn in max(@count - @capacity, 0)..@count { @kept.get(turn) == @given[turn] }
  claim every turn: Int {
    if @kept.has(turn) { max(@count - @capacity, 0) <= turn < @count }
  }

pub fn Receipts.new() -> Receipts {
  claim result.capacity == 1000 and result.given.is_empty()

  Receipts {}
}

pub fn Receipts.visit_tables(edit self, edit visitor: Visitor) { @kept.visit(edit visitor) }

pub fn Receipts.add(edit self, take receipt: Receipt) {
  claim @given == old @given + [old receipt] and @capacity == old @capacity

  @given = proof_only(@given + [receipt])
  @kept.put(@count, receipt)
  if @count >= @capacity { @kept.remove(@count - @capacity) }
  @count += 1
}

pub fn Receipts.was_taken_by(self, stack: Int, packer: PackerName) -> Bool {
  claim result == @has_lately_given(stack, packer)

  for turn in max(@count - @capacity, 0)..@count {
    receipt = @kept.at(turn)
    if receipt.stack == stack and receipt.packer == packer { return true }
  }

  false
}

pub spec fn Receipts.has_lately_given(self, stack: Int, packer: PackerName) -> Bool {
  any turn, receipt in @given {
    turn >= @given.size - @capacity and receipt.stack == stack and receipt.packer == packer
  }
}
