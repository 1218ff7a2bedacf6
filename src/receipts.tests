test "the stacks that were taken last are remembered, whatever their numbers" {
  var receipts = Receipts { given: History(3) }
  receipts.add(Receipt { stack: 8, packer: "ann" })
  receipts.add(Receipt { stack: 2, packer: "ann" })
  receipts.add(Receipt { stack: 6, packer: none })
  expect [2, 4, 6, 8].filter(stack => receipts.was_taken_by(stack, "ann")) == [2, 8]

  receipts.add(Receipt { stack: 4, packer: "bob" })
  expect [2, 4, 6, 8].filter(stack => receipts.was_taken_by(stack, "ann")) == [2]
  expect receipts.was_taken_by(4, "bob") and receipts.given.gone == 1
}
