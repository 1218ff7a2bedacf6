// The machine's dimensions, and the sizes of linen that it takes. All are in millimeters. A width
// is across the belt, and a length is along it.

pub const lane_count = 4
pub const lane_width = 800

pub const min_side = 50
pub const max_width = lane_count * lane_width
pub const max_length = 4000
pub const max_shrinkage = 50

pub type Width = Int where min_side <= it <= max_width
pub type Length = Int where min_side <= it <= max_length

pub data Rectangle { width: Width, length: Length }

// A percentage, which is lost from both the width and the length.
pub type Shrinkage = Int where 0 <= it <= max_shrinkage

// What's left of a side after it shrinks, rounded down.
pub fn shrunk(side: Length, shrinkage: Shrinkage) -> Int { side * (100 - shrinkage) / 100 }

// From the beams, where a load enters, to the stackers.
pub const belt_length = 10_000

// The belt runs at a meter a second. Times are milliseconds on the machine's own clock.
pub fn travel_time(millimeters: Int) -> Int { millimeters }

expect shrunk(1000, 0) == 1000
expect shrunk(510, 3) == 494
