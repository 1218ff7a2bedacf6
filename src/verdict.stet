// Decides whether a load is folded or rejected, and why.
import ./beams { Measurement }
import ./catalog { Linen }
import ./cloth { Load, Piece }
import ./folds
import ./identify
import ./names { LinenName }
import ./reports { Reason }

pub type Verdict = accept(entry: Size, Measurement) | reject(Reason)

pub fn judge(linens: [Linen], load: Load) -> Verdict {
  // Only a piece by itself is accepted, and only as the entry that clearly fits it best.
  claim if result is :accept(entry, measured) {
    load.layers.size == 1
      and beams.measure(load) == :single(measured)
      and folds.is_straight_enough(measured)
      and identify.wins(linens, entry, measured)
  }

  // No such piece is rejected.
  claim if beams.measure(load) is :single(measured) and folds.is_straight_enough(measured) {
    every entry in 0..linens.size {
      if identify.wins(linens, entry, measured) { result is :accept(_, _) }
    }
  }

  // Whatever the catalog, a piece that could really be one linen is never accepted as another.
  claim if result is :accept(entry, _) {
    every at, linen in linens {
      if could_be(load.layers[0].piece, linen) { entry == at }
    }
  }

  // Nor is a piece accepted as one entry when its true size fits another as well or better.
  claim if result is :accept(entry, _) {
    identify.is_truly_closest(linens, entry, load.layers[0].piece)
  }

  claim if result is :reject(reason) { is_first_reason(reason, linens, load) }

  // Nobody is told that a linen is missing from the catalog when it's there.
  claim if result is :reject(:unknown(_)) {
    every linen in linens { not could_be(load.layers[0].piece, linen) }
  }

  :single(measured) = beams.measure(load) else return :reject(:overlap)
  if not folds.is_straight_enough(measured) { return :reject(:skewed(measured)) }
  match identify.identify(linens, measured) {
    :known(entry) => {
      proof identify.never_guesses(linens, entry, load.layers[0].piece, measured)
      :accept(entry, measured)
    }
    :unknown => :reject(:unknown(measured))
    :ambiguous(closer, further) => {
      :reject(:ambiguous(measured, linens[closer].name, linens[further].name))
    }
  }
}

// ## The rules, as README.md words them

// Whether this is the first of the four reasons that applies to the load, with the right details.
pub spec fn is_first_reason(reason: Reason, linens: [Linen], load: Load) -> Bool {
  match reason {
    :overlap => load.layers.size > 1
    :skewed(measured) => is_measured(load, measured) and is_skewed(measured)
    :unknown(measured) => {
      is_measured(load, measured)
        and not is_skewed(measured)
        and every linen in linens { not identify.accepts(linen, measured) }
    }
    :ambiguous(measured, closer, further) => {
      is_measured(load, measured)
        and not is_skewed(measured)
        and is_tie_between(closer, further, linens, measured)
    }
  }
}

// Whether the load is a piece by itself, and was measured as well as the beams allow.
pub spec fn is_measured(load: Load, measured: Measurement) -> Bool {
  piece = load.layers[0].piece
  load.layers.size == 1
    and measured.length == piece.length
    and measured.skew == piece.skew
    and -4 <= measured.width - piece.width <= 5
}

pub spec fn is_skewed(measured: Measurement) -> Bool { measured.skew > measured.width / 20 }

spec fn is_tie_between(
  closer: LinenName,
  further: LinenName,
  linens: [Linen],
  measured: Measurement,
) -> Bool {
  (every entry in 0..linens.size { not identify.wins(linens, entry, measured) })
    and any first in 0..linens.size {
      linens[first].name == closer and any second in 0..linens.size {
        linens[second].name == further and identify.are_contenders(first, second, linens, measured)
      }
    }
}

// Whether a piece's true size is that of the linen after some shrinkage that the catalog allows.
pub spec fn could_be(piece: Piece, linen: Linen) -> Bool {
  any percent in 0..=linen.max_shrinkage {
    piece.width == linen.size.width * (100 - percent) / 100
      and piece.length == linen.size.length * (100 - percent) / 100
  }
}

// A reason for a reject is just as true whatever the stack heights are.
pub proof fn ignores_heights(when_fed: [Linen], now: [Linen], load: Load) {
  require catalog.are_all_alike(when_fed, now)
  claim every reason: Reason {
    if is_first_reason(reason, now, load) { is_first_reason(reason, when_fed, load) }
  } by {
    if reason is :ambiguous(measured, _, _) { identify.ignores_heights(when_fed, now, measured) }
  }
}
