// Small vector loops that the searches share.

// The number of candidates in a tile. Every row of lanes is padded to a whole number of tiles.
pub const tile = 16

pub fn padded(size: Size) -> Size { size.round_up(tile) }
