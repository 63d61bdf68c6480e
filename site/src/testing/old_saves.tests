// Games at Sweetwater Flats that earlier versions of the page saved, and that must still open.

// Patience is deserted, and eight of the twenty loads are in standing cane.
pub const day_11_before_ruins: Str = embed "old_saves/day_11_before_ruins.json"

// The track has been left alone for ten days.
pub const day_11_before_markets: Str = embed "old_saves/day_11_before_markets.json"

// Both have the long line, with its last piece at the ford.
pub const day_27_before_floods: Str = embed "old_saves/day_27_before_floods.json"
pub const day_28_before_floods: Str = embed "old_saves/day_28_before_floods.json"
