// Works out which catalog entry a measured piece is.
import ./beams { Measurement }
import ./catalog { Linen }
import ./cloth { Piece }
import ./sizes { Rectangle, shrunk }

// How far a side may measure outside an entry's range, for uneven hems and the beams' error.
pub const slack = 10

// The beams' error can take a piece out of an entry's fit, and that entry still has to be beaten.
const rival_width_slack = slack + beams.width_error

// An error in the width can favor one entry by as much as it harms another, so a true tie can look
// like a lead of twice the error.
const tie_margin = 2 * beams.width_error

// The numbers are positions in the catalog.
pub type Identity = known(Size) | ambiguous(closer: Size, further: Size) | unknown

pub fn identify(linens: [Linen], measured: Measurement) -> Identity {
  // A piece is given an entry exactly when that one is the clear winner.
  claim if result is :known(winner) { wins(linens, winner, measured) }
  claim every at in 0..linens.size {
    if wins(linens, at, measured) { result == :known(at) }
  }

  claim (result is :unknown) == every linen in linens { not accepts(linen, measured) }

  claim if result is :ambiguous(closer, further) {
    are_contenders(closer, further, linens, measured)
  }

  distances = linens.map(linen => distance_if_rival(linen, measured))
  fitting = List.filled_by(linens.size, at => {
    if fits(linens[at], measured, width_slack: slack) { distances[at] } else { none }
  })

  closest = find_closest(fitting, skip: none) else return :unknown
  rival = find_closest(distances, skip: closest.at) else return :known(closest.at)
  lead = rival.distance - closest.distance
  if lead > tie_margin { return :known(closest.at) }

  // A rival that doesn't quite fit can be the closer of the two.
  is_ahead = lead > 0 or (lead == 0 and closest.at < rival.at)
  if is_ahead { :ambiguous(closest.at, rival.at) } else { :ambiguous(rival.at, closest.at) }
}

data Candidate { at: Size, distance: Int }

// Of the entries that have a distance, apart from `skip`, finds the first with the least.
fn find_closest(distances: [Int?], skip: Size?) -> Candidate? {
  claim is_first_least(result, distances, skip)

  var closest: Candidate? = none
  for at, each in distances {
    // `closest` is the answer for the entries so far.
    invariant is_first_least(closest, distances[..at], skip)

    amount = each else continue
    if skip == at or (closest is some(best) and best.distance <= amount) { continue }
    closest = Candidate { at, distance: amount }
  }

  closest
}

spec fn is_first_least(found: Candidate?, distances: [Int?], skip: Size?) -> Bool {
  best = found else return every at, each in distances { skip == at or each is none }
  best.at < distances.size
    and skip != best.at
    and distances[best.at] == best.distance
    and every at, each in distances {
      if skip != at and each is some(amount) {
        amount > best.distance or (amount == best.distance and at >= best.at)
      }
    }
}

fn fits(linen: Linen, measured: Measurement, width_slack: Int) -> Bool {
  side_fits(measured.width, linen.size.width, linen.max_shrinkage, width_slack)
    and side_fits(measured.length, linen.size.length, linen.max_shrinkage, slack)
}

fn side_fits(
  side: sizes.Length,
  when_new: sizes.Length,
  max_shrinkage: sizes.Shrinkage,
  margin: Int,
) -> Bool {
  shrunk(when_new, max_shrinkage) - margin <= side <= when_new + margin
}

// How far a piece is from the nearest size that the linen can have, or none if the linen
// can't even be a rival.
fn distance_if_rival(linen: Linen, measured: Measurement) -> Int? {
  claim (result is not none) == can_rival(linen, measured)
  claim if result is some(amount) { amount == distance(linen, measured.width, measured.length) }

  if not fits(linen, measured, width_slack: rival_width_slack) { return none }
  var least = distance_after(linen, 0, measured)
  for percent in 1..linen.max_shrinkage + 1 {
    least = min(least, distance_after(linen, percent, measured))
  }

  least
}

fn distance_after(linen: Linen, shrinkage: sizes.Shrinkage, measured: Measurement) -> Int {
  (measured.width - shrunk(linen.size.width, shrinkage)).abs()
    + (measured.length - shrunk(linen.size.length, shrinkage)).abs()
}

// ## The rules, as README.md words them

// Whether a size is between the linen's most shrunken size and its new one, give or take `margin`
// in width and 10 mm in length.
spec fn is_in_range(linen: Linen, width: Int, length: Int, margin: Int) -> Bool {
  kept = 100 - linen.max_shrinkage
  linen.size.width * kept / 100 - margin <= width <= linen.size.width + margin
    and linen.size.length * kept / 100 - 10 <= length <= linen.size.length + 10
}

// The difference in width plus the difference in length, to the nearest of the possible sizes.
spec fn distance(linen: Linen, width: Int, length: Int) -> Int {
  distance_up_to(linen.size, linen.max_shrinkage, width, length)
}

spec fn distance_up_to(when_new: Rectangle, most: Int, width: Int, length: Int) -> Int {
  claim result >= 0
  claim every percent in 0..=most { result <= distance_at(when_new, percent, width, length) }

  last = distance_at(when_new, most, width, length)
  if most <= 0 { last } else { min(distance_up_to(when_new, most - 1, width, length), last) }
}

spec fn distance_at(when_new: Rectangle, percent: Int, width: Int, length: Int) -> Int {
  kept = 100 - percent
  (when_new.width * kept / 100 - width).abs() + (when_new.length * kept / 100 - length).abs()
}

pub spec fn accepts(linen: Linen, measured: Measurement) -> Bool {
  is_in_range(linen, measured.width, measured.length, 10)
}

spec fn can_rival(linen: Linen, measured: Measurement) -> Bool {
  is_in_range(linen, measured.width, measured.length, 15)
}

pub spec fn wins(linens: [Linen], winner: Int, measured: Measurement) -> Bool {
  0 <= winner < linens.size and accepts(linens[winner], measured) and every at, other in linens {
    if at != winner and can_rival(other, measured) {
      distance(other, measured.width, measured.length)
        > distance(linens[winner], measured.width, measured.length) + 10
    }
  }
}

// Whether these are the closest entry that fits and its closest rival, with the closer first.
pub spec fn are_contenders(
  first: Int,
  second: Int,
  linens: [Linen],
  measured: Measurement,
) -> Bool {
  is_no_further(first, second, linens, measured)
    and (is_closest_with_rival(first, second, linens, measured)
      or is_closest_with_rival(second, first, linens, measured))
}

spec fn is_closest_with_rival(
  closest: Int,
  rival: Int,
  linens: [Linen],
  measured: Measurement,
) -> Bool {
  closest_linen = linens.get(closest) else return false
  rival_linen = linens.get(rival) else return false
  closest != rival
    and accepts(closest_linen, measured)
    and can_rival(rival_linen, measured)
    and every at, other in linens {
      if accepts(other, measured) { is_no_further(closest, at, linens, measured) }
    }
    and every at, other in linens {
      if at != closest and can_rival(other, measured) { is_no_further(rival, at, linens, measured) }
    }
}

// Catalog order settles equal distances.
spec fn is_no_further(one: Int, other: Int, linens: [Linen], measured: Measurement) -> Bool {
  if not (0 <= one < linens.size and 0 <= other < linens.size) { return false }
  lead = distance(linens[other], measured.width, measured.length)
    - distance(linens[one], measured.width, measured.length)
  lead > 0 or (lead == 0 and one <= other)
}

// Going by a piece's true size, and not by what the beams make of it: any other entry that it fits
// is further away than the chosen one.
pub spec fn is_truly_closest(linens: [Linen], chosen: Int, piece: Piece) -> Bool {
  0 <= chosen < linens.size and every at, other in linens {
    if at != chosen and is_in_range(other, piece.width, piece.length, 10) {
      distance(other, piece.width, piece.length)
        > distance(linens[chosen], piece.width, piece.length)
    }
  }
}

pub proof fn ignores_heights(ones: [Linen], others: [Linen], measured: Measurement) {
  require catalog.are_all_alike(ones, others)
  claim every at: Int { wins(ones, at, measured) == wins(others, at, measured) }
  claim every first: Int {
    every second: Int {
      if are_contenders(first, second, others, measured) {
        are_contenders(first, second, ones, measured)
      }
    }
  }
}

// However the beams err, they never make a winner of an entry that only ties.
pub proof fn never_guesses(linens: [Linen], winner: Int, piece: Piece, measured: Measurement) {
  require (measured.width - piece.width).abs() <= 5, measured.length == piece.length
  require wins(linens, winner, measured)
  claim is_truly_closest(linens, winner, piece)

  prove every linen in linens {
    (
      distance(linen, measured.width, piece.length) - distance(linen, piece.width, piece.length)
    ).abs() <= 5
  } by {
    error_is_not_magnified(linen.size, linen.max_shrinkage, piece, measured.width)
  }
}

// Misreading a width changes a distance by no more than the error, even if another of the linen's
// sizes becomes the nearest.
proof fn error_is_not_magnified(when_new: Rectangle, most: Int, piece: Piece, seen_width: Int) {
  claim (
    distance_up_to(when_new, most, seen_width, piece.length)
      - distance_up_to(when_new, most, piece.width, piece.length)
  ).abs() <= (seen_width - piece.width).abs()

  if most > 0 {
    error_is_not_magnified(when_new, most - 1, piece, seen_width)
  }
}
