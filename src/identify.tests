import ./cloth { Load }
import ./samples { linen }
import ./sizes { Length, Width }

fn identity(linens: [Linen], width: Width, length: Length) -> Identity {
  identify(linens, Measurement { width, length, skew: 0 })
}

expect identity([], 500, 1000) == :unknown

test "a piece may be anywhere from fully shrunken to new, with a little slack" {
  towels = [linen("towel", 500, 1000)]
  expect identity(towels, each(440, 510), each(890, 1010)) == :known(0)
}

test "a piece that's too large, too small or turned sideways is unknown" {
  (width, length) = each((520, 1000), (430, 1000), (500, 1011), (500, 889), (1000, 500))
  expect identity([linen("towel", 500, 1000)], width, length) == :unknown
}

test "of two entries that fit, the closer wins unless it's nearly a tie" {
  linens = [linen("long", 500, 1000), linen("short", 500, 940)]
  expect identity(linens, 500, 920) == :known(1)
  expect identity(linens, 500, 960) == :known(0)  // It's too long to be the short one.

  similar = [linen("long", 500, 1000), linen("wide", 540, 950)]
  expect identity(similar, 500, 961) == :known(0)
  expect identity(similar, 500, 960) == :known(0)         // It's 20 mm and 50 mm from them.
  expect identity(similar, 500, 950) == :known(0)         // 25 and 40
  expect identity(similar, 500, 946) == :known(0)         // 29 and 40
  expect identity(similar, 510, 960) == :ambiguous(0, 1)  // 30 and 40
  expect identity(similar, 500, 936) == :ambiguous(0, 1)  // 34 and 34
  expect identity(similar, 510, 950) == :ambiguous(1, 0)  // 35 and 30
  expect identity(similar, 490, 907) == :ambiguous(1, 0)  // 38 and 28
  expect identity(similar, 500, 926) == :known(1)         // 39 and 28
}

test "a size that's past an entry's shrinkage isn't one of its possible sizes" {
  stiff = Linen { ..linen("stiff", 500, 1000), max_shrinkage: 0 }
  expect identity([stiff, linen("soft", 500, 1000)], 490, 990) == :known(1)
  expect identity([stiff, linen("soft", 500, 1000)], 500, 1000) == :ambiguous(0, 1)
}

test "a piece that has shrunk unevenly to another linen's size is taken for that one" {
  linens = [linen("blanket", 1680, 2290), linen("bath-blanket", 1780, 2290)]
  expect identity(linens, 1780 - 100, 2290) == :known(0)
}

test "entries of the same size can't be told apart" {
  linens = [linen("sheet", 1800, 2800), linen("blue", 500, 1000), linen("green", 500, 1000)]
  expect identity(linens, 500, 1000) == :ambiguous(1, 2)
}

test "a tie between two entries doesn't matter when a third is clearly closer" {
  linens = [linen("blue", 500, 1000), linen("green", 500, 1000), linen("short", 500, 940)]
  expect identity(linens, 500, 940) == :known(2)
}

test "a true tie is rejected even though the beams round the width toward one entry" {
  :single(measured) =
    beams.measure(Load.of(Piece { width: 505, length: 1000 })) else panic("it's one piece")
  expect identify([linen("a", 500, 1000), linen("b", 510, 1000)], measured) == :ambiguous(1, 0)
}

test "an entry is still a rival when the beams' error takes a piece out of its fit" {
  // It's 8 mm from each, but measures 510, which is past the narrow one's slack.
  :single(measured) =
    beams.measure(Load.of(Piece { width: 505, length: 1000 })) else panic("it's one piece")
  expect identify([linen("narrow", 497, 1000), linen("wide", 513, 1000)], measured)
    == :ambiguous(1, 0)
}

// What a 510x1000 piece is taken for, among entries of these sizes that don't shrink.
fn identity_among(entries: [(Width, Length)]) -> Identity {
  linens = entries.map(((width, length)) => Linen { ..linen("a", width, length), max_shrinkage: 0 })
  identity(linens, 510, 1000)
}

test "a rival may be 15 mm off in width, but only 10 mm in length" {
  rival: (Width, Length) = each((495, 1000), (525, 1000), (495, 990), (525, 1010))
  expect identity_among([(520, 1010), rival]) is :ambiguous(_, _)
  outsider: (Width, Length) = each((494, 1000), (526, 1000), (510, 989), (510, 1011))
  expect identity_among([(520, 1010), outsider]) == :known(0)
}

test "catalog order settles equal distances, even for a rival that doesn't fit" {
  expect identity_among([(495, 1000), (520, 1005)]) == :ambiguous(0, 1)
  expect identity_among([(520, 1005), (495, 1000)]) == :ambiguous(0, 1)
  expect identity_among([(495, 1000), (525, 1000), (520, 1005), (500, 995)]) == :ambiguous(0, 2)
}

test "a tie names the entry that fits, even if two rivals are closer" {
  expect identity_among([(520, 1010), (495, 1000), (522, 1000)]) == :ambiguous(2, 0)
}
