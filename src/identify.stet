// Works out which catalog entry a measured piece is.
import ./beams { Measurement }
import ./catalog { Linen }
import ./cloth { Piece }
import ./sizes { shrunk }

// How far a side may measure outside an entry's range, for uneven hems and the beams' error.
pub const slack = 10

// An error in the width can favor one entry by as much as it harms another, so a true tie can look
// like a lead of twice the error.
const tie_margin = 2 * beams.width_error

// The numbers are positions in the catalog.
pub type Identity = known(Size) | ambiguous(closest: Size, rival: Size) | unknown

pub fn identify(linens: [Linen], measured: Measurement) -> Identity {
  // A piece is given an entry exactly when that one is the clear winner.
  claim if result is :known(winner) { wins(linens, winner, measured) }
  claim every at in 0..linens.size {
    if wins(linens, at, measured) { result == :known(at) }
  }

  claim (result is :unknown) == every linen in linens { not accepts(linen, measured) }

  // A near tie names the closest two, closer first, and in catalog order where they're equal.
  claim if result is :ambiguous(closest, rival) {
    is_closest(closest, linens, measured, skip: none)
      and is_closest(rival, linens, measured, skip: closest)
  }

  misfits = linens.map(linen => misfit(linen, measured))
  closest = find_closest(misfits, skip: none) else return :unknown
  rival = find_closest(misfits, skip: closest.at) else return :known(closest.at)
  lead = rival.misfit - closest.misfit
  if lead > tie_margin { :known(closest.at) } else { :ambiguous(closest.at, rival.at) }
}

data Candidate { at: Size, misfit: Int }

// Of the entries that fit, apart from `skip`, finds the first with the least misfit.
fn find_closest(misfits: [Int?], skip: Size?) -> Candidate? {
  claim is_first_least(result, misfits, skip)

  var closest: Candidate? = none
  for at, each in misfits {
    // `closest` is the answer for the entries so far.
    invariant is_first_least(closest, misfits[..at], skip)

    amount = each else continue
    if skip == at or (closest is some(best) and best.misfit <= amount) { continue }
    closest = Candidate { at, misfit: amount }
  }

  closest
}

spec fn is_first_least(found: Candidate?, misfits: [Int?], skip: Size?) -> Bool {
  best = found else return every at, each in misfits { skip == at or each is none }
  best.at < misfits.size
    and skip != best.at
    and misfits[best.at] == best.misfit
    and every at, each in misfits {
      if skip != at and each is some(amount) {
        amount > best.misfit or (amount == best.misfit and at >= best.at)
      }
    }
}

fn fits(linen: Linen, measured: Measurement) -> Bool {
  side_fits(measured.width, linen.size.width, linen.max_shrinkage)
    and side_fits(measured.length, linen.size.length, linen.max_shrinkage)
}

fn side_fits(side: sizes.Length, when_new: sizes.Length, max_shrinkage: sizes.Shrinkage) -> Bool {
  shrunk(when_new, max_shrinkage) - slack <= side <= when_new + slack
}

// How far a piece is from the nearest size that the linen can have, or none if it doesn't fit.
fn misfit(linen: Linen, measured: Measurement) -> Int? {
  claim (result is not none) == accepts(linen, measured)
  claim if result is some(amount) { amount == distance(linen, measured.width, measured.length) }

  if not fits(linen, measured) { return none }
  var least = misfit_after(linen, 0, measured)
  for percent in 1..linen.max_shrinkage + 1 {
    least = min(least, misfit_after(linen, percent, measured))
  }

  least
}

fn misfit_after(linen: Linen, shrinkage: sizes.Shrinkage, measured: Measurement) -> Int {
  (measured.width - shrunk(linen.size.width, shrinkage)).abs()
    + (measured.length - shrunk(linen.size.length, shrinkage)).abs()
}

// ## The rules, as README.md words them

// Whether a size is between the linen's most shrunken size and its new one, give or take `margin`.
spec fn is_in_range(linen: Linen, width: Int, length: Int, margin: Int) -> Bool {
  kept = 100 - linen.max_shrinkage
  linen.size.width * kept / 100 - margin <= width <= linen.size.width + margin
    and linen.size.length * kept / 100 - margin <= length <= linen.size.length + margin
}

// The difference in width plus the difference in length, to the nearest of the possible sizes.
spec fn distance(linen: Linen, width: Int, length: Int) -> Int {
  distance_up_to(linen, linen.max_shrinkage, width, length)
}

spec fn distance_up_to(linen: Linen, most: Int, width: Int, length: Int) -> Int {
  claim result >= 0
  claim every percent in 0..=most { result <= distance_at(linen, percent, width, length) }

  last = distance_at(linen, most, width, length)
  if most <= 0 { last } else { min(distance_up_to(linen, most - 1, width, length), last) }
}

spec fn distance_at(linen: Linen, percent: Int, width: Int, length: Int) -> Int {
  kept = 100 - percent
  (linen.size.width * kept / 100 - width).abs() + (linen.size.length * kept / 100 - length).abs()
}

pub spec fn accepts(linen: Linen, measured: Measurement) -> Bool {
  is_in_range(linen, measured.width, measured.length, 10)
}

pub spec fn wins(linens: [Linen], winner: Int, measured: Measurement) -> Bool {
  0 <= winner < linens.size and accepts(linens[winner], measured) and every at, other in linens {
    if at != winner and accepts(other, measured) {
      distance(other, measured.width, measured.length)
        > distance(linens[winner], measured.width, measured.length) + 10
    }
  }
}

pub spec fn is_closest(closest: Size, linens: [Linen], measured: Measurement, skip: Size?) -> Bool {
  closest < linens.size
    and skip != closest
    and accepts(linens[closest], measured)
    and every at, other in linens {
      lead = distance(other, measured.width, measured.length)
        - distance(linens[closest], measured.width, measured.length)
      if skip != at and accepts(other, measured) { lead > 0 or (lead == 0 and closest <= at) }
    }
}

// Going by a piece's true size, and not by what the beams make of it: any other entry that it fits
// is further away than the chosen one.
pub spec fn is_truly_closest(linens: [Linen], chosen: Int, piece: Piece) -> Bool {
  0 <= chosen < linens.size and every at, other in linens {
    if at != chosen and is_in_range(other, piece.width, piece.length, 10) {
      distance(other, piece.width, piece.length)
        > distance(linens[chosen], piece.width, piece.length)
    }
  }
}

// However the beams err, they never make a winner of an entry that only ties.
pub proof fn never_guesses(linens: [Linen], winner: Int, piece: Piece, measured: Measurement) {
  require (measured.width - piece.width).abs() <= 5, measured.length == piece.length
  require wins(linens, winner, measured)
  claim is_truly_closest(linens, winner, piece)

  prove every linen in linens {
    (
      distance(linen, measured.width, piece.length) - distance(linen, piece.width, piece.length)
    ).abs() <= 5
  } by {
    error_is_not_magnified(linen, linen.max_shrinkage, piece, measured.width)
  }
}

// Misreading a width changes a distance by no more than the error, even if another of the linen's
// sizes becomes the nearest.
proof fn error_is_not_magnified(linen: Linen, most: Int, piece: Piece, seen_width: Int) {
  claim (
    distance_up_to(linen, most, seen_width, piece.length)
      - distance_up_to(linen, most, piece.width, piece.length)
  ).abs() <= (seen_width - piece.width).abs()

  if most > 0 { error_is_not_magnified(linen, most - 1, piece, seen_width) }
}
