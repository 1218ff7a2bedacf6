test "a catalog entry's numbers may be at their limits" {
  expect parse_linen("a 3200x4000 shrink=50 packet=400x500 stack=100").stack_height == 100
  expect parse_linen("bed-pad_2 50x50 shrink=0 packet=50x50 stack=1").name == "bed-pad_2"
  expect parse_linen("{"a".repeat(32)} 50x50 shrink=0 packet=50x50 stack=1").name.size == 32
}

test "a catalog entry in the wrong form is refused" {
  line = each(
    "",
    "towel 500x1000 shrink=5 packet=250x300",
    "towel 500x1000 packet=250x300 shrink=5 stack=3",
    "Towel 500x1000 shrink=5 packet=250x300 stack=3",
    "a".repeat(33) + " 500x1000 shrink=5 packet=250x300 stack=3",
    "towel 500x1000 shrink=+5 packet=250x300 stack=3",
    "towel 500 shrink=5 packet=250x300 stack=3",
    "towel 500x shrink=5 packet=250x300 stack=3",
    "towel 500x1000 shrink=2.5 packet=250x300 stack=3",
  )
  expect parse_linen(line) fails Refusal { code: :syntax, .. }
}

test "a catalog entry that the machine couldn't handle is refused" {
  line = each(
    "towel 3201x1000 shrink=5 packet=500x300 stack=3",
    "towel 500x4001 shrink=5 packet=250x600 stack=3",
    "towel 500x1000 shrink=51 packet=250x300 stack=3",
    "towel 500x1000 shrink=-1 packet=250x300 stack=3",
    "towel 500x1000 shrink=5 packet=501x300 stack=3",
    "towel 500x1000 shrink=5 packet=250x1001 stack=3",
    "towel 500x1000 shrink=5 packet=62x300 stack=3",
    "towel 500x1000 shrink=5 packet=250x124 stack=3",
    "towel 500x1000 shrink=5 packet=250x300 stack=0",
    "towel 500x1000 shrink=5 packet=250x300 stack=101",
    "towel 500x1000 shrink=5 packet=250x300 stack=99999999999999999999",
  )
  expect parse_linen(line) fails Refusal { code: :range, .. }
}

test "a command with too few or too many words is refused" {
  line = each(
    "CATALOG",
    "CATALOG 1 2",
    "ADVANCE",
    "ADVANCE 1 2",
    "POLL",
    "POLL 1 2",
    "FLUSH 1",
    "REPORTS 1",
    "STATUS 1",
    "OUTFEED 4 4",
    "WAITING 1",
    "TAKE",
    "TAKE 2",
    "TAKE run=a",
  )
  expect parse_opening(line) fails Refusal { code: :syntax, .. }
}

test "a poll may name its run" {
  name = each("0", "z", "a9".repeat(16))
  expect parse_opening("POLL 7 run={name}") is :whole(:poll(7, some(run))) and run == name
}

test "a POLL, a TAKE or a WAITING with a malformed run is refused" {
  rest = each("run=", "run=a-b", "run=a_b", "run=A", "run=" + "a".repeat(33), "a", "run=a run=a")
  command = each("POLL 0", "TAKE 0", "WAITING")
  expect parse_opening("{command} {rest}") fails Refusal { code: :syntax, .. }
}

test "a TAKE may name its packer" {
  name = each("0", "bay-2_left", "a9".repeat(16))
  expect parse_opening("TAKE 7 run=a by={name}") is :whole(:take_stack(7, _, some(packer)))
    and packer == name
}

test "a TAKE with a malformed packer is refused" {
  rest = each("by=", "by=P1", "by=é", "by=a=b", "by=" + "a".repeat(33), "a", "by=a by=a", "by=a b")
  expect parse_opening("TAKE 7 run=a {rest}") fails Refusal { code: :syntax, .. }
}

test "a TAKE whose packer isn't UTF-8 is refused like any other bad name" {
  latin: List<u8> = ['z', 'o', 0xeb]
  expect parse_opening(concat(["TAKE 7 run=a by=", latin])) fails Refusal { code: :syntax, .. }
  expect parse_opening(concat(["TAKE -1 run=a by=", latin])) fails Refusal { code: :range, .. }
  expect parse_opening(concat(["TAKE 7 run=", latin])) is :not_a_command
}

expect parse_opening("TAKE 7 by=a run=a") fails Refusal { code: :syntax, .. }
expect parse_opening("TAKE -1 run=a by=A") fails Refusal { code: :range, .. }

test "an outfeed has no places, or from 4 to 100" {
  places = each(-1..=101)
  if places is -1 | 1 | 2 | 3 | 101 {
    expect parse_opening("OUTFEED {places}") fails Refusal { code: :range, .. }
  } else {
    expect parse_opening("OUTFEED {places}") is :whole(:set_outfeed(given)) and given == places
  }
}

test "a HEIGHT may give any height that a catalog may" {
  height = each(1..=100)
  expect parse_opening("HEIGHT bed-pad_2 {height}") is :whole(:set_height(name, given))
    and name == "bed-pad_2"
    and given == height
}

test "a HEIGHT whose name isn't UTF-8 is refused like any other bad name" {
  latin: List<u8> = ['c', 'a', 'f', 0xe9]
  expect parse_opening(concat(["HEIGHT ", latin, " 3"])) fails Refusal { code: :syntax, .. }
}

expect parse_opening("HEIGHT {"a".repeat(33)} 3") fails Refusal { code: :syntax, .. }
expect parse_opening("HEIGHT a 99999999999999999999") fails Refusal { code: :range, .. }
expect parse_opening("OUTFEED four") fails Refusal { code: :syntax, .. }
expect parse_opening("TAKE -1 run=A") fails Refusal { code: :range, .. }
expect parse_opening("TAKE 9223372036854775808 run=a") fails Refusal { code: :range, .. }
expect parse_opening("POLL -1") fails Refusal { code: :range, .. }
expect parse_opening("CATALOG 500") is :catalog(500)
expect parse_opening("CATALOG 501") is :catalog(501)
expect parse_opening("CATALOG -1") fails Refusal { code: :range, .. }
expect parse_opening("LINENS please") fails Refusal { code: :syntax, .. }
expect parse_opening([255]) is :not_a_command

test "a piece is shrunk before it's laid on the one before" {
  :whole(:feed(lane, load)) = parse_opening(
    "FEED 2 500x1000 skew=9 shrink=10 OVERLAP 900 300x300 OVERLAP 1 50x50 skew=1000"
  ) else panic("it's a feed")
  expect lane == 2
  expect load.layers.map(layer => (layer.offset, layer.piece)) == [
    (0, Piece { width: 450, length: 900, skew: 9 }),
    (0, Piece { width: 300, length: 300 }),
    (299, Piece { width: 50, length: 50, skew: 1000 }),
  ]
}

test "a feed in the wrong form is refused" {
  rest = each(
    "",
    "1",
    "one 500x1000",
    "1 OVERLAP 5 500x1000",
    "1 500x1000 OVERLAP",
    "1 500x1000 OVERLAP 5",
    "1 500x1000 OVERLAP 5 OVERLAP 5 500x1000",
    "1 500x1000 500x1000",
    "1 500x1000 skew=1 skew=2",
    "1 500x1000 shrink=1 shrink=2",
    "1 500x1000 skew",
  )
  expect parse_opening("FEED {rest}") fails Refusal { code: :syntax, .. }
}

test "a feed that couldn't happen is refused" {
  rest = each(
    "0 500x1000",
    "5 500x1000",
    "1 49x1000",
    "1 500x50 shrink=1",
    "1 50x500 shrink=1",
    "1 500x1000 skew=1001",
    "1 500x1000 OVERLAP 0 500x1000",
    "1 500x1000 shrink=10 OVERLAP 901 500x1000",
    "1 50x50" + " OVERLAP 1 50x50".repeat(8),
  )
  expect parse_opening("FEED {rest}") fails Refusal { code: :range, .. }
}

expect parse_opening("ADVANCE 86400000") is :whole(:advance(86_400_000))
expect parse_opening("ADVANCE 86400001") fails Refusal { code: :range, .. }
expect parse_opening("ADVANCE -1") fails Refusal { code: :range, .. }

type FeedWord = size | least | overlap | number | shrink | skew | junk

table spelling(word: FeedWord) -> Str {
  :size    => "3200x4000"
  :least   => "50x50"
  :overlap => "OVERLAP"
  :number  => "50"
  :shrink  => "shrink=50"
  :skew    => "skew=1000"
  :junk    => "é=x-"
}

test "any order of a feed's words is read or refused, and never panics" (words: List<FeedWord>) {
  _ = parse_opening("FEED 1 3200x4000 " + words.map(word => spelling(word)).join(" ")) catch _ {}
}
