// The flat triangular lattice that covers each face. Every point is the middle of a cell.

// x counts steps to the southeast, and y counts steps to the southwest.
pub data Point { x: Int, y: Int }
