// A row of light beams crosses the belt. `scan` simulates what they see of a load, and
// `interpret` works out its size from that alone.
import ./cloth { Layer, Load, Skew }
import ./sizes { Length, Width }

// The distance between beams. The first is half of that from a lane's left edge.
const pitch = 10

// How far a measured width can be from the true one. Lengths come from the belt, and are exact.
pub const width_error = pitch / 2

// A stretch of belt, measured back from the load's first corner.
data Shadow { from: Int, to: Int }

// What one beam saw. Two layers of cloth dim it more than one does.
data Reading { shadow: Shadow, saw_two_layers: Bool = false }

pub data Measurement { width: Width, length: Length, skew: Skew }

pub type Sighting = single(Measurement) | overlap

pub fn measure(load: Load) -> Sighting {
  // Overlapping pieces are always noticed, and a piece by itself is never taken for them.
  claim (result is :overlap) == (load.layers.size > 1)

  // A piece's length and skew are found exactly, and its width from 4 mm under to 5 mm over.
  claim if result is :single(measured) {
    piece = load.layers[0].piece
    measured.length == piece.length
      and measured.skew == piece.skew
      and -4 <= measured.width - piece.width <= 5
  }

  interpret(scan(load))
}

// Returns a reading for each beam that the load dims, from left to right.
fn scan(load: Load) -> List<Reading> {
  claim result.size == beams_under(load.width())
  claim every beam, reading in result { is_faithful(reading, load, beam) }

  var readings = List<Reading>()
  for beam in 0..beams_under(load.width()) { readings.push(read_beam(load, beam)) }

  readings
}

// All that `interpret` relies on in a reading.
spec fn is_faithful(reading: Reading, load: Load, beam: Int) -> Bool {
  piece = load.layers[0].piece
  if load.layers.size > 1 { return beam != 0 or reading.saw_two_layers }
  not reading.saw_two_layers
    and reading.shadow.to - reading.shadow.from == piece.length
    and (beam != 0 or reading.shadow.from == 0)
    and (beam != beams_under(piece.width) - 1 or reading.shadow.from == piece.skew)
}

fn beams_under(width: Width) -> Int { (width + pitch / 2) / pitch }

fn read_beam(load: Load, beam: Size) -> Reading {
  claim is_faithful(result, load, beam)

  var reading: Reading? = none
  for at, layer in load.layers {
    // The first beam is under every layer, so it's the one that notices an overlap.
    invariant if reading is some(seen) and (beam == 0 or at == 1) {
      seen.saw_two_layers == (at > 1)
    }

    shadow = shadow_on(layer, beam) else continue
    reading = if reading is some(seen) { seen.with_layer(shadow) } else { Reading { shadow } }
  }

  reading else panic("the widest piece dims each beam that's read")
}

fn Reading.with_layer(self, layer: Shadow) -> Reading {
  Reading {
    shadow: Shadow { from: min(@shadow.from, layer.from), to: max(@shadow.to, layer.to) },
    saw_two_layers: @saw_two_layers or (layer.from < @shadow.to and @shadow.from < layer.to),
  }
}

fn shadow_on(layer: Layer, beam: Size) -> Shadow? {
  beams = beams_under(layer.piece.width)
  if beam >= beams { return none }
  from = layer.offset + layer.piece.skew * beam / (beams - 1)
  Shadow { from, to: from + layer.piece.length }
}

// One beam gives the length. From the first dimming of any beam to the last clearing would be too
// long by the skew.
fn interpret(readings: [Reading]) -> Sighting {
  if readings.any(reading => reading.saw_two_layers) { return :overlap }
  left = readings[0].shadow
  right = readings[readings.size - 1].shadow
  :single(Measurement {
    width: readings.size * pitch,
    length: left.to - left.from,
    skew: right.from - left.from,
  })
}
