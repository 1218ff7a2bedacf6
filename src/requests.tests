test "a catalog entry's numbers may be at their limits" {
  expect parse_linen("a 3200x4000 shrink=50 packet=400x500 stack=100").stack_height == 100
  expect parse_linen("bed-pad_2 50x50 shrink=0 packet=50x50 stack=1").name == "bed-pad_2"
}

test "a catalog entry in the wrong form is refused" {
  line = each(
    "",
    "towel 500x1000 shrink=5 packet=250x300",
    "towel 500x1000 packet=250x300 shrink=5 stack=3",
    "Towel 500x1000 shrink=5 packet=250x300 stack=3",
    "towel 500 shrink=5 packet=250x300 stack=3",
    "towel 500x shrink=5 packet=250x300 stack=3",
    "towel 500x1000 shrink=2.5 packet=250x300 stack=3",
  )
  expect parse_linen(line) fails Refusal { code: :syntax, .. }
}

test "a catalog entry that the machine couldn't handle is refused" {
  line = each(
    "towel 3201x1000 shrink=5 packet=500x300 stack=3",
    "towel 500x4001 shrink=5 packet=250x600 stack=3",
    "towel 500x1000 shrink=51 packet=250x300 stack=3",
    "towel 500x1000 shrink=-1 packet=250x300 stack=3",
    "towel 500x1000 shrink=5 packet=501x300 stack=3",
    "towel 500x1000 shrink=5 packet=250x124 stack=3",
    "towel 500x1000 shrink=5 packet=250x300 stack=0",
    "towel 500x1000 shrink=5 packet=250x300 stack=99999999999999999999",
  )
  expect parse_linen(line) fails Refusal { code: :range, .. }
}

expect parse_opening("CATALOG 500") is :catalog(500)
expect parse_opening("CATALOG 501") fails Refusal { code: :range, .. }
expect parse_opening("LINENS please") fails Refusal { code: :syntax, .. }
expect parse_opening([255]) is :not_a_command
