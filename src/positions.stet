// Members and poems are identified by their positions, so many answers are lists of those.

// Returns every position in a list of this size, in order.
pub fn below(size: Size) -> List<Size> { List.filled_by(size, position => Size(position)) }
