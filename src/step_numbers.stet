// Numbers every step that a garage could need, for use as an index or a bit. Each thing has two.
// One clears it, by lifting or fetching it, and the other opens it.
import ./garage { Garage, Position }

pub fn clearing(at: Position) -> Size { 2 * at }
pub fn opening(at: Position) -> Size { 2 * at + 1 }

// The thing that a step clears or opens.
pub fn position_for(step: Size) -> Position { step / 2 }

pub fn count_in(garage: Garage) -> Size { 2 * garage.spots.size }
