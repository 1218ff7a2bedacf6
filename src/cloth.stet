// The linen as it really lies on the belt. The machine only learns of it through its beams.
import ./sizes { Length, Width }

pub const max_skew = 1000
pub const max_load_size = 8

// How far the right corner trails the left. The sides stay parallel to the belt.
pub type Skew = Int where 0 <= it <= max_skew

pub data Piece { width: Width, length: Length, skew: Skew = 0 }

// `offset` is how far a piece's left corner is behind that of its load's first piece.
pub data Layer { piece: Piece, offset: Offset }
type Offset = Int where 0 <= it <= max_load_size * sizes.max_length

// What's fed in one go: a piece by itself, or several that each lie on the tail of the one before.
// Their left edges all run along the left edge of a lane.
pub type Load { pub readonly layers: List<Layer> } where 1 <= layers.size <= max_load_size
  claim @layers[0].offset == 0
  claim every i in 1..@layers.size {
    @layers[i - 1].offset <= @layers[i].offset < @layers[i - 1].offset + @layers[i - 1].piece.length
  }

pub fn Load.of(piece: Piece) -> Load { Load { layers: [Layer { piece, offset: 0 }] } }

pub type CannotOverlap = too_many_pieces | beyond_the_piece

// Lays a piece on the last `overlap` millimeters of the load's last piece.
pub fn Load.lay_on_tail(edit self, piece: Piece, overlap: Int) {
  claim if succeeds {
    @layers.size == (old @layers).size + 1
      and @layers[..@layers.size - 1] == old @layers
      and @layers[..] is [.., under, top]
      and top.piece == piece
      and under.offset + under.piece.length - top.offset == overlap
  }

  if @layers.size == max_load_size { fail CannotOverlap.too_many_pieces }
  below = @layers[@layers.size - 1]
  if not (1 <= overlap <= below.piece.length) { fail CannotOverlap.beyond_the_piece }
  @layers.push(Layer { piece, offset: below.offset + below.piece.length - overlap })
}

pub fn Load.piece_count(self) -> Int { @layers.size }

pub fn Load.width(self) -> Width {
  claim every layer in @layers { layer.piece.width <= result }
  claim any layer in @layers { layer.piece.width == result }

  @layers.map(layer => layer.piece.width).max() else panic("a load has a piece")
}

// The length of belt that the load takes up, from its first corner to its last.
pub fn Load.extent(self) -> Int {
  claim every layer in @layers {
    layer.offset + layer.piece.length + layer.piece.skew <= result
  }

  claim any layer in @layers {
    layer.offset + layer.piece.length + layer.piece.skew == result
  }

  @layers.map(layer => layer.offset + layer.piece.length + layer.piece.skew).max()
    else panic("a load has a piece")
}
