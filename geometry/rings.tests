// A helper for the tests that work on the grid.
import ./grid { Dot, Ring }

pub fn ring_of(corners: [(Int, Int)]) -> Ring { corners.map(((x, y)) => Dot { x, y }) }
