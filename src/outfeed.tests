import ./stackers { Packet, Stackers }

// Each stack's report follows one that isn't a stack's.
fn Outfeed.add_stacks(edit self, count: Int) {
  var piles = Stackers.new()
  for piece in 0..count {
    done = piles.place(Packet { piece, linen: "towel" }, 1).filled else panic("it's full")
    @receive([Report { at: 0, event: :reject(1, :overlap) }, Report { at: 0, event: :stack(done) }])
  }
}

test "with no places, stacks vanish and there's always room" {
  var outfeed = Outfeed.new()
  outfeed.add_stacks(5)
  expect outfeed.waiting.is_empty() and outfeed.has_room_for(4)
  expect outfeed.take_stack(2) fails Refusal { code: :absent, .. }
}

test "a stack fills a place until it's taken, by its report's number" {
  var outfeed = Outfeed.new()
  outfeed.add_stacks(1)
  outfeed.set_places(4)
  outfeed.add_stacks(4)
  expect outfeed.has_room_for(0) and not outfeed.has_room_for(1)

  outfeed.take_stack(6)
  expect outfeed.take_stack(each(0, 2, 3, 6, 11)) fails Refusal { code: :absent, .. }
  expect outfeed.waiting.map(stack => stack.number) == [4, 8, 10]
  expect outfeed.has_room_for(1) and not outfeed.has_room_for(2)
}
