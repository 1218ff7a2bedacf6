// Who took the latest stacks, so that a packer that lost TAKE's reply can ask again.
import shared_state { Visitor }
import ./history { History }
import ./names { PackerName }

// `packer` is none if the TAKE gave no name.
pub data Receipt { stack: Int, packer: PackerName? }

pub type Receipts { pub readonly given: History<Receipt> = History(1000) }

pub fn Receipts.new() -> Receipts {
  claim result.given.capacity == 1000 and result.given.all.is_empty()

  Receipts {}
}

pub fn Receipts.visit_tables(edit self, edit visitor: Visitor) { @given.visit_tables(edit visitor) }

pub fn Receipts.add(edit self, take receipt: Receipt) {
  claim @given.all == old @given.all + [old receipt] and @given.capacity == old @given.capacity

  @given.add(receipt)
}

pub fn Receipts.was_taken_by(self, stack: Int, packer: PackerName) -> Bool {
  claim result == @has_lately_given(stack, packer)

  for number in @given.gone + 1..=@given.latest {
    receipt = @given.at(number)
    if receipt.stack == stack and receipt.packer == packer { return true }
  }

  false
}

pub spec fn Receipts.has_lately_given(self, stack: Int, packer: PackerName) -> Bool {
  any turn, receipt in @given.all {
    turn >= @given.all.size - @given.capacity
      and receipt.stack == stack
      and receipt.packer == packer
  }
}
