import ./samples { linen }
import ./sizes { Length, Width }

fn positions(folds: [Fold]) -> List<Int> { folds.map(fold => fold.position) }

test "a new piece is folded in halves, as each line reaches its blade" {
  measured = Measurement { width: 600, length: 1000, skew: 0 }
  expect plan(linen("towel", 600, 1000), measured, 100, Timeline.new()) == Plan {
    length_folds: [Fold { position: 500, at: 5100 }, Fold { position: 250, at: 7050 }],
    cross_folds: [Fold { position: 300, at: 9350 }, Fold { position: 150, at: 9650 }],
    packet: Rectangle { width: 150, length: 250 },
  }
}

test "a shrunken piece makes the same packet" {
  folding = plan(
    linen("towel", 600, 1000),
    Measurement { width: 540, length: 900, skew: 0 },
    0,
    Timeline.new(),
  )
  expect folding.packet == Rectangle { width: 150, length: 250 }
}

test "a skewed corner that would stick out is folded in" {
  folding = plan(
    linen("towel", 600, 1000),
    Measurement { width: 600, length: 1000, skew: 30 },
    0,
    Timeline.new(),
  )
  expect positions(folding.length_folds) == [1000, 500, 250]
}

test "a side that has shrunk below the packet's isn't folded" {
  cloth = Linen { ..linen("cloth", 400, 400), packet: Rectangle { width: 400, length: 200 } }
  folding = plan(cloth, Measurement { width: 380, length: 380, skew: 0 }, 0, Timeline.new())
  expect folding.cross_folds.is_empty() and positions(folding.length_folds) == [200]
  expect folding.packet == Rectangle { width: 380, length: 200 }
}

test "a cross fold is made only if it's more than 5 mm below the measured width" {
  width = each(390..=400)
  cloth = Linen { ..linen("cloth", 400, 400), packet: Rectangle { width, length: 400 } }
  folding = plan(cloth, Measurement { width: 400, length: 400, skew: 0 }, 0, Timeline.new())
  expect positions(folding.cross_folds) == if width <= 394 { [width] } else { [] }
  expect folding.packet.width == width
}

test "a long packet's two folds don't strike together" {
  cloth = Linen { ..linen("runner", 200, 1199), packet: Rectangle { width: 200, length: 600 } }
  folding = plan(cloth, Measurement { width: 200, length: 1199, skew: 2 }, 0, Timeline.new())
  expect folding.length_folds.map(fold => fold.at) == [5700, 7300]
}

expect is_straight_enough(Measurement { width: 600, length: 1000, skew: 30 })
expect not is_straight_enough(Measurement { width: 600, length: 1000, skew: 31 })

test "blades strike in order, after the piece is measured and before it leaves" (
  width: Width,
  length: Length,
) {
  parts = each(1, 2, 3, 7, 8)
  packet = Rectangle {
    width: max(width.ceil_div(parts), 50),
    length: max(length.ceil_div(parts), 50),
  }

  kind = Linen { ..linen("any", 400, 400), size: Rectangle { width, length }, packet }
  measured = Measurement { width, length, skew: each(0, width / 20) }
  folding = plan(kind, measured, 0, Timeline.new())

  outline = length + measured.skew
  var times: List<Int> = [travel_time(outline)]
  times.append((folding.length_folds + folding.cross_folds).map(fold => fold.at))
  times.push(travel_time(sizes.belt_length + outline))
  for i in 1..times.size { expect times[i - 1] < times[i] }
}
