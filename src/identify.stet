// Works out which catalog entry a measured piece is.
import ./beams { Measurement }
import ./catalog { Linen }
import ./cloth { Load, Piece }
import ./sizes { shrunk }

// How far a side may measure outside an entry's range, for uneven hems and the beams' error.
pub const slack = 10

// An error in the width can favor one entry by as much as it harms another, so a true tie can look
// like a lead of twice the error.
const tie_margin = 2 * beams.width_error

// The numbers are positions in the catalog.
pub type Identity = known(Size) | ambiguous(closest: Size, rival: Size) | unknown

pub fn identify(linens: [Linen], measured: Measurement) -> Identity {
  // A piece is given an entry exactly when that one is the clear winner.
  claim if result is :known(winner) { wins(linens, winner, measured) }
  claim every at in 0..linens.size {
    if wins(linens, at, measured) { result == :known(at) }
  }

  claim (result is :unknown) == every linen in linens { not accepts(linen, measured) }
  claim if result is :ambiguous(closest, rival) {
    closest != rival and closest < linens.size and rival < linens.size
  }

  closest = find_closest(linens, measured, skip: none) else return :unknown
  rival = find_closest(linens, measured, skip: closest) else return :known(closest)
  lead = misfit(linens[rival], measured) - misfit(linens[closest], measured)
  if lead > tie_margin { :known(closest) } else { :ambiguous(closest, rival) }
}

// Of the entries that fit, apart from `skip`, finds the first with the least misfit.
fn find_closest(linens: [Linen], measured: Measurement, skip: Size?) -> Size? {
  claim is_closest(result, linens, measured, skip)

  var closest: Size? = none
  for at, linen in linens {
    // `closest` is the answer for the entries so far.
    invariant is_closest(closest, linens[..at], measured, skip)

    if skip == at or not fits(linen, measured) { continue }
    if closest is some(best) and misfit(linens[best], measured) <= misfit(linen, measured) {
      continue
    }

    closest = at
  }

  closest
}

fn fits(linen: Linen, measured: Measurement) -> Bool {
  side_fits(measured.width, linen.size.width, linen.max_shrinkage)
    and side_fits(measured.length, linen.size.length, linen.max_shrinkage)
}

fn side_fits(side: sizes.Length, when_new: sizes.Length, max_shrinkage: sizes.Shrinkage) -> Bool {
  shrunk(when_new, max_shrinkage) - slack <= side <= when_new + slack
}

fn misfit(linen: Linen, measured: Measurement) -> Int {
  (measured.width - linen.size.width).abs() + (measured.length - linen.size.length).abs()
}

// ## The rules, as README.md words them

// Whether a size is between the linen's most shrunken size and its new one, give or take `margin`.
spec fn is_in_range(linen: Linen, width: Int, length: Int, margin: Int) -> Bool {
  kept = 100 - linen.max_shrinkage
  linen.size.width * kept / 100 - margin <= width <= linen.size.width + margin
    and linen.size.length * kept / 100 - margin <= length <= linen.size.length + margin
}

spec fn distance(linen: Linen, width: Int, length: Int) -> Int {
  (linen.size.width - width).abs() + (linen.size.length - length).abs()
}

pub spec fn accepts(linen: Linen, measured: Measurement) -> Bool {
  is_in_range(linen, measured.width, measured.length, 10)
}

pub spec fn wins(linens: [Linen], winner: Int, measured: Measurement) -> Bool {
  0 <= winner < linens.size and accepts(linens[winner], measured) and every at, other in linens {
    if at != winner and accepts(other, measured) {
      distance(other, measured.width, measured.length)
        > distance(linens[winner], measured.width, measured.length) + 10
    }
  }
}

spec fn is_closest(found: Size?, linens: [Linen], measured: Measurement, skip: Size?) -> Bool {
  closest = found
    else return every at, linen in linens { skip == at or not accepts(linen, measured) }
  closest < linens.size
    and skip != closest
    and accepts(linens[closest], measured)
    and every at, other in linens {
      if skip != at and accepts(other, measured) {
        distance(other, measured.width, measured.length)
          >= distance(linens[closest], measured.width, measured.length)
      }
    }
}

// Going by a piece's true size, and not by what the beams make of it: it's never taken for one
// entry when it fits another as well or better.
pub proof fn never_guesses(linens: [Linen], piece: Piece, chosen: Size, other: Size) {
  require chosen < linens.size, other < linens.size, chosen != other
  require is_in_range(linens[other], piece.width, piece.length, 0)
  require distance(linens[other], piece.width, piece.length)
    <= distance(linens[chosen], piece.width, piece.length)
  claim if beams.measure(Load.of(piece)) is :single(measured) {
    identify(linens, measured) != :known(chosen)
  }
}
