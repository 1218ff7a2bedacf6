// A series of items, numbered from 1, of which only the latest so many are kept. They're in a
// table, so that no command has to copy them.
import shared_state { Table, Visitor }

pub type History<T: Copy + Owned> {
  pub readonly capacity: Size,
  kept: Table<Int, T> = Table(),                          // by number
  pub readonly gone: Int = 0,                             // how many are no longer kept
  pub readonly latest: Int = 0,                           // This is 0 until there has been an item.
  pub readonly all: ProofOnly<List<T>> = proof_only([]),  // even those that are gone
}
  // It keeps as many of the latest items as it has room for, and nothing else.
  claim @latest == @all.size and @gone == max(@latest - @capacity, 0)
  claim every number in @gone + 1..=@latest {
    @kept.get(number) is some(item) and identical(item, @all[number - 1])
  }

  claim @kept.size() == @latest - @gone
  claim every number: Int {
    if @kept.has(number) { @gone < number <= @latest }
  }

pub fn History.new<T: Copy + Owned>(capacity: Size) -> History<T> {
  claim result.capacity == capacity and result.all.is_empty()

  History { capacity }
}

pub fn History.visit_tables(edit self, edit visitor: Visitor) { @kept.visit(edit visitor) }

pub fn History.add(edit self, take item: T) {
  claim identical(@all, old @all + [old item]) and @capacity == old @capacity

  @all = proof_only(@all + [item])
  @latest += 1
  @kept.put(@latest, item)
  if @latest - @gone > @capacity {
    @gone += 1
    @kept.remove(@gone)
  }
}

// The number has to be that of an item that's still kept. This is inline for the sake of Receipts'
// search, which calls it a thousand times.
pub inline fn History.at(self, number: Int) -> read T {
  claim @gone < number <= @latest and identical(result, @all[number - 1])

  @kept.at(number)
}
