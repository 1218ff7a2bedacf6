fn pieces(stack: Stack) -> List<Int> { stack.packets.map(packet => packet.piece) }

test "each linen gets its own stack, which is finished when it's full" {
  var stackers = Stackers.new()
  expect stackers.place(Packet { piece: 1, linen: "towel" }, 2).stacker == 1
  expect stackers.place(Packet { piece: 2, linen: "sheet" }, 2).stacker == 2

  full = stackers.place(Packet { piece: 3, linen: "towel" }, 2).filled else panic("it's full")
  expect full.cause is :full and pieces(full.stack) == [1, 3]
  expect stackers.place(Packet { piece: 4, linen: "gown" }, 2).stacker == 1
  expect stackers.flush().map(stack => pieces(stack)) == [[2], [4]]
  expect stackers.flush().is_empty()
}

test "a fifth linen displaces the stack that was added to longest ago" {
  var stackers = Stackers.new()
  for piece, linen in ["a", "b", "c", "d", "a"] {
    expect stackers.place(Packet { piece, linen }, 9).displaced is none
  }

  placement = stackers.place(Packet { piece: 5, linen: "e" }, 1)
  expect placement.stacker == 2
  expect placement.displaced?.stack.linen == "b" and placement.filled?.stack.linen == "e"
}

type Kind = a | b | c | d | e | f

test "every packet ends in one stack of its own kind, no taller than allowed" (kinds: List<Kind>) {
  var stackers = Stackers.new(), stacks = List<Stack>()
  for piece, kind in kinds {
    placement = stackers.place(Packet { piece, linen: kind.name }, Int(kind) + 1)
    if placement.displaced is some(finished) { stacks.push(finished.stack) }
    if placement.filled is some(finished) { stacks.push(finished.stack) }
    expect Set.of(stackers.open.map(stack => stack.stacker)).size == stackers.open.size
  }

  stacks.append(stackers.flush())
  expect stacks.flat_map(stack => pieces(stack)).sorted() == List.filled_by(kinds.size, i => i)
  for stack in stacks {
    for piece in pieces(stack) {
      expect kinds[piece].name == stack.linen and stack.packets.size <= Int(kinds[piece]) + 1
    }
  }
}
