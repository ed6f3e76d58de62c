// The moves that the tests share. Heights are in mm above the hooks or the floor.

import /src/lifter { Move }

pub const still: List<Move> = [:hold(1000)]
