// What a piece is taken for, and why it's rejected.
import server/scenarios
import ./helpers { reports_for, send, towel_entry, with_server }

test "a poll gives the reason for each reject" with scenarios {
  with_server(() => {
    _ = send("a", "CATALOG 2\n{towel_entry}{towel_entry.replace("towel", "wrap")}")
    _ = send("a", "FEED 1 500x1000\nFEED 2 300x1100\nFEED 3 500x1200 skew=26\n")
    _ = send("a", "FEED 4 500x1000 OVERLAP 1 500x1000\nADVANCE 60000\n")
    expect send("b", "POLL 0\n").lines() == [
      "OK 5",
      "1 REJECT time=11000 piece=1 reason=ambiguous measured=500x1000 skew=0 between=towel,wrap",
      "2 REJECT time=11100 piece=2 reason=unknown measured=300x1100 skew=0",
      "3 REJECT time=11226 piece=3 reason=skewed measured=500x1200 skew=26",
      "4 REJECT time=11999 piece=4 reason=overlap",
      "5 REJECT time=11999 piece=5 reason=overlap",
    ]
    expect send("c", "POLL 4\n") == "OK 1\n5 REJECT time=11999 piece=5 reason=overlap\n"
    expect send("c", "POLL 5\n") == "OK 0\n"
    expect send("c", "POLL 6\n") == "ERR range the latest report is 5\n"
  })
}

test "the limit on skew goes by the measured width" with scenarios {
  entry = "towel 500x1000 shrink=0 packet=250x250 stack=1"
  reports = reports_for(entry, ["495x1000 skew=25", "494x1000 skew=25"])
  expect reports[0].starts_with(
    "1 FOLDED time=11025 piece=1 linen=towel measured=500x1000 skew=25 "
  )
  expect reports[2..] == ["3 REJECT time=12250 piece=2 reason=skewed measured=490x1000 skew=25"]
}

// ## Linens that shrink to one another's size

// In each pair, the larger linen shrinks to about the size of the smaller.
const lookalikes = """
  blanket 1680x2290 shrink=10 packet=420x380 stack=2
  bath-blanket 1780x2290 shrink=10 packet=445x380 stack=2
  bath-towel 560x1120 shrink=10 packet=280x280 stack=2
  small-towel 510x1020 shrink=10 packet=255x255 stack=2
  """

// The reports without their times, skews and folds.
fn outline(reports: [Text]) -> List<Text> {
  reports.map(line => {
    line.words()
      .filter(word => word.cut('=').0 is not "time" | "skew" | "length_folds" | "cross_folds")
      .join(" ")
  })
}

test "a shrunken bath blanket doesn't land on the blankets' stack" with scenarios {
  expect outline(reports_for(lookalikes, ["1680x2290", "1780x2290 shrink=6"])) == [
    "1 FOLDED piece=1 linen=blanket measured=1680x2290 packet=420x380 stacker=1",
    "2 FOLDED piece=2 linen=bath-blanket measured=1670x2152 packet=445x380 stacker=2",
    "3 STACK stacker=1 linen=blanket cause=flushed count=1 pieces=1",
    "4 STACK stacker=2 linen=bath-blanket cause=flushed count=1 pieces=2",
  ]
}

test "a bath blanket that has shrunk narrower than a blanket is told from it" with scenarios {
  expect outline(reports_for(lookalikes, ["1780x2290 shrink=10", "1680x2290 shrink=4"])) == [
    "1 FOLDED piece=1 linen=bath-blanket measured=1600x2061 packet=445x380 stacker=1",
    "2 FOLDED piece=2 linen=blanket measured=1610x2198 packet=420x380 stacker=2",
    "3 STACK stacker=1 linen=bath-blanket cause=flushed count=1 pieces=1",
    "4 STACK stacker=2 linen=blanket cause=flushed count=1 pieces=2",
  ]
}

test "where one linen shrinks to another's size, even a new piece is rejected" with scenarios {
  expect outline(reports_for(lookalikes, ["560x1120 shrink=9", "510x1020"])) == [
    "1 REJECT piece=1 reason=ambiguous measured=510x1019 between=bath-towel,small-towel",
    "2 REJECT piece=2 reason=ambiguous measured=510x1020 between=small-towel,bath-towel",
  ]
}

test "towels that haven't shrunk to each other's size are stacked" with scenarios {
  expect outline(reports_for(lookalikes, ["560x1120 shrink=5", "510x1020 shrink=5"])) == [
    "1 FOLDED piece=1 linen=bath-towel measured=530x1064 packet=280x280 stacker=1",
    "2 FOLDED piece=2 linen=small-towel measured=480x969 packet=255x255 stacker=2",
    "3 STACK stacker=1 linen=bath-towel cause=flushed count=1 pieces=1",
    "4 STACK stacker=2 linen=small-towel cause=flushed count=1 pieces=2",
  ]
}

test "a towel that fits both entries is the one that shrinks closer to it" with scenarios {
  expect outline(reports_for(lookalikes, ["510x1020 shrink=2"])) == [
    "1 FOLDED piece=1 linen=small-towel measured=500x999 packet=255x255 stacker=1",
    "2 STACK stacker=1 linen=small-towel cause=flushed count=1 pieces=1",
  ]
}

test "a lead of 11 mm wins" with scenarios {
  expect outline(reports_for(lookalikes, ["1630x2148"])) == [
    "1 FOLDED piece=1 linen=bath-blanket measured=1630x2148 packet=445x380 stacker=1",
    "2 STACK stacker=1 linen=bath-blanket cause=flushed count=1 pieces=1",
  ]
}

test "a lead of 9 mm is a tie" with scenarios {
  expect outline(reports_for(lookalikes, ["1630x2149"]))
    == ["1 REJECT piece=1 reason=ambiguous measured=1630x2149 between=bath-blanket,blanket"]
}

test "a piece that has shrunk in length alone is the one entry that it fits" with scenarios {
  expect outline(reports_for(lookalikes, ["1780x2061"])) == [
    "1 FOLDED piece=1 linen=bath-blanket measured=1780x2061 packet=445x380 stacker=1",
    "2 STACK stacker=1 linen=bath-blanket cause=flushed count=1 pieces=1",
  ]
}

// ## Rivals

// What a piece is taken for, or why it's rejected, among entries that don't shrink.
fn fate(linens: [Str], piece: Str) -> Text {
  entries = linens.map(linen => "{linen} shrink=0 packet=250x250 stack=2").join("\n")
  reports_for(entries, [piece])
    .filter(line => not line.contains(" cause=flushed "))
    .join(" ")
    .words()
    .filter(word => word.cut('=').0 is "linen" | "reason" | "measured" | "between")
    .join(" ")
}

test "a piece that's halfway between two entries is rejected" with scenarios {
  linens: List<Str> = ["narrow 495x1000", "wide 515x1000"]
  expect fate(linens, "505x1000") == "reason=ambiguous measured=510x1000 between=wide,narrow"
}

test "a piece of an entry's own size has to lead a rival that it doesn't fit" with scenarios {
  (piece, expected) = each(
    ("495x1000", "reason=ambiguous measured=500x1000 between=narrow,wide"),
    ("515x1000", "linen=wide measured=520x1000"),
  )
  expect fate(["narrow 495x1000", "wide 515x1000"], piece) == expected
}

test "an entry that's 16 mm too narrow is no rival" with scenarios {
  expect fate(["narrow 494x1000", "wide 516x1000"], "510x1000") == "linen=wide measured=510x1000"
}

test "a piece that only nearly fits is unknown" with scenarios {
  expect fate(["narrow 495x1000"], "505x1000") == "reason=unknown measured=510x1000"
}

test "a tie names the closer of the entry and its rival first" with scenarios {
  (wide, piece, names) =
    each(("wide 520x1010", "510x1000", "narrow,wide"), ("wide 520x1020", "510x1010", "wide,narrow"))
  expect fate(["narrow 495x1000", wide], piece)
    == "reason=ambiguous measured={piece} between={names}"
}

test "an entry that's 11 mm too short is no rival" with scenarios {
  expect fate(["narrow 495x1000", "wide 520x1020"], "510x1011") == "linen=wide measured=510x1011"
}
