// Where and when a piece is folded.
import server/scenarios
import ./helpers { reports_for, send, with_server }

test "a poll gives each piece's folds, and each finished stack" with scenarios {
  with_server(() => {
    _ = send("a", "CATALOG 1\ncloth 400x600 shrink=5 packet=400x200 stack=2\n")
    _ = send("a", "FEED 1 400x600 shrink=3 skew=10\n".repeat(3) + "ADVANCE 60000\nFLUSH\n")
    reports = send("b", "POLL 0\n").lines().map(line => "{line}")
    expect reports[0] == "OK 5"
    expect reports[1]
      == "1 FOLDED time=10592 piece=1 linen=cloth measured=390x582 skew=10"
        + " length_folds=400@4900,200@6900 cross_folds=none packet=390x200 stacker=1"
    expect reports[3] == "3 STACK time=11384 stacker=1 linen=cloth cause=full count=2 pieces=1,2"
    expect reports[5] == "5 STACK time=60000 stacker=1 linen=cloth cause=flushed count=1 pieces=3"
  })
}

test "a piece that may be no wider than its packet has no cross fold" with scenarios {
  (size, packet, piece, measured) = each(
    ("497x1000", "497x250", "495x1000", "500x1000"),
    ("305x1000", "305x250", "305x1000", "310x1000"),
    ("305x1000", "305x250", "314x1000", "310x1000"),
  )
  folded = reports_for("towel {size} shrink=0 packet={packet} stack=1", [piece])[0]
  expect folded.contains(" measured={measured} ")
  expect folded.contains(" cross_folds=none packet={packet} ")
}

test "when a cross fold is left out, the next one is made by the first blade" with scenarios {
  folded = reports_for("towel 915x1500 shrink=0 packet=229x375 stack=1", ["915x1500"])[0]
  expect folded.contains(" measured=920x1500 skew=0 length_folds=750@5250,375@7075 ")
  expect folded.contains(" cross_folds=458@9375,229@9675 packet=229x375 ")
}

test "a cross fold that's 6 mm below the measured width is made" with scenarios {
  folded = reports_for("towel 310x1000 shrink=0 packet=304x250 stack=1", ["310x1000"])[0]
  expect folded.contains(" cross_folds=304@9250 ")
}

test "a length fold that's 1 mm from the end is made" with scenarios {
  folded = reports_for("towel 500x1000 shrink=0 packet=250x250 stack=1", ["500x1001"])[0]
  expect folded.contains(" length_folds=1000@5500,500@7200,250@8050 ")
}
