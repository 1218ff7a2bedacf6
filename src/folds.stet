// Chooses where to fold a piece, and when each blade strikes.
//
// The first fold on a side takes up whatever is uneven about it, such as shrinkage, and each later
// one halves it. So pieces of different sizes all end as the same packet.
import ./beams { Measurement }
import ./catalog { Linen }
import ./identify
import ./sizes { Rectangle, travel_time }
import ./timeline { Stop, Timeline, delayed }

// How far each blade is from the beams. The first is further than the longest piece reaches, so a
// piece has been measured before it's folded. A side's first fold is made by the first blade, and
// so on, which lets the blades get closer together as the piece gets shorter.
const length_blades = [4500, 6700, 7800, 8400]
const cross_blades = [9000, 9300, 9600, 9900]

// A length fold's position is measured from the first corner, and a cross fold's from the left
// edge. What's beyond it is laid back over the rest. `at` is when the blade strikes.
pub data Fold { position: Int, at: Int }

pub data Plan { length_folds: List<Fold>, cross_folds: List<Fold>, packet: Rectangle }

// A piece can be folded if its skew is at most a twentieth of its width.
pub fn is_straight_enough(measured: Measurement) -> Bool {
  claim result == (measured.skew <= measured.width / 20)

  20 * measured.skew <= measured.width
}

// `entered` is the belt time when the piece's first corner reached the beams.
pub fn plan(linen: Linen, measured: Measurement, entered: Int, clock: Timeline) -> Plan {
  proved require identify.accepts(linen, measured) and is_straight_enough(measured)
  proved require not clock.is_stopped()
  proved require clock.belt_time <= entered + 10_000 + measured.length + measured.skew
  claim suits_the_shelf(result, linen, measured)
  claim every width in measured.width - 5..measured.width + 5 { suits_the_cloth(result, width) }
  claim meets_the_blades(result, entered, clock.stops)
  claim strikes_in_turn(result, measured, entered, clock.stops) by {
    timeline.keeps_order(clock.stops)
  }

  outline = measured.length + measured.skew
  packet = Rectangle {
    width: min(measured.width, linen.packet.width),
    length: min(outline, linen.packet.length),
  }

  // A length blade strikes as the fold's line passes it, and a cross blade once the whole packet
  // has reached it.
  length_folds = fold_side(outline, packet.length, (blade, position) => {
    clock.time_of(entered + travel_time(length_blades[blade] + position))
  })

  // The piece may be narrower than it measured, and a fold beyond this could miss it.
  least_width = measured.width - beams.width_error
  cross_folds = fold_side(least_width, packet.width, (blade, _) => {
    clock.time_of(entered + travel_time(cross_blades[blade] + packet.length))
  })

  Plan { length_folds, cross_folds, packet }
}

// A catalog's packet is at least an eighth of its linen, which takes three blades. The fourth is
// for a piece that skew or slack makes a little longer.
fn fold_side(side: Int, target: Int, strike_time: fn(Size, Int) -> Int) -> List<Fold> {
  proved require 0 < side <= 16 * target
  claim folded(side, result) == min(side, target)
  claim result.size <= 4
  claim every blade, fold in result {
    target <= fold.position < side and fold.at == strike_time(blade, fold.position)
  }

  // Each fold after the first halves the piece.
  claim every blade in 1..result.size { result[blade - 1].position == 2 * result[blade].position }

  var folds = List<Fold>()
  for step, multiple in [8, 4, 2, 1] {
    // Each step halves the most that the side can be.
    invariant folded(side, folds) == min(side, target * (16 >> step))

    position = multiple * target
    if position < side {
      folds.push(Fold { position, at: strike_time(folds.size, position) })
    }
  }

  folds
}

// ## The rules for a plan

// The folds really give the packet that's reported, with the skewed corner inside it. That's the
// catalog's packet, except on a side that's too short to need folding. Cross folds leave the last
// 5 mm of the measured width out of account.
pub spec fn suits_the_shelf(folding: Plan, linen: Linen, measured: Measurement) -> Bool {
  folded(measured.length + measured.skew, folding.length_folds) == folding.packet.length
    and folded(measured.width - 5, folding.cross_folds)
      == min(measured.width - 5, folding.packet.width)
    and folding.packet.length == min(linen.packet.length, measured.length + measured.skew)
    and folding.packet.width == min(linen.packet.width, measured.width)
}

// On a piece that's really this wide, each cross fold falls on the cloth, and the packet is from
// 5 mm narrower to 9 mm wider than is reported. A piece that's narrow enough isn't folded.
pub spec fn suits_the_cloth(folding: Plan, true_width: Int) -> Bool {
  folded(true_width, folding.cross_folds) is some(width)
    and -5 <= width - folding.packet.width <= 9
    and (true_width > folding.packet.width or folding.cross_folds.is_empty())
}

// At a millimeter a millisecond, a length fold's line is under its blade when that strikes, and the
// packet's tail is under a cross blade. The places are README.md's.
pub spec fn meets_the_blades(folding: Plan, entered: Int, stops: [Stop]) -> Bool {
  folding.length_folds.size <= 4
    and folding.cross_folds.size <= 4
    and every blade, fold in folding.length_folds {
      fold.at == delayed(entered + [4500, 6700, 7800, 8400][blade] + fold.position, stops)
    }
    and every blade, fold in folding.cross_folds {
      fold.at == delayed(entered + [9000, 9300, 9600, 9900][blade] + folding.packet.length, stops)
    }
}

// Wherever the blades stand, they strike one at a time in the order that's reported, after the
// whole piece has passed the beams and before it has left the belt.
pub spec fn strikes_in_turn(
  folding: Plan,
  measured: Measurement,
  entered: Int,
  stops: [Stop],
) -> Bool {
  strikes = folding.length_folds + folding.cross_folds
  passed_beams = entered + measured.length + measured.skew
  every i, fold in strikes {
    delayed(passed_beams, stops) < fold.at < delayed(passed_beams + 10_000, stops)
      and (i == 0 or strikes[i - 1].at < fold.at)
  }
}

// How long a side is after these folds, or none if one of them misses the cloth. A flap that's
// longer than the part it's laid on sticks out.
pub spec fn folded(side: Int, folds: [Fold]) -> Int? {
  last = folds.last() else return side
  before = try folded(side, folds[..folds.size - 1])
  if 0 < last.position < before { max(last.position, before - last.position) } else { none }
}
