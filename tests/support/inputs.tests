// The ranges that several files draw their inputs from.

// What a sensor reads in the air.
pub type Zero = Int where -200 <= it <= 200

// A zero that's subtracted exactly, since a fainter one counts as 0.
pub type ExactZero = Zero where it == 0 or it.abs() >= 5

// These are in samples, at 100 a second.
pub type TimeInWater = Int where 40 <= it <= 90
pub type TimeInAir = Int where 25 <= it <= 90
pub type KnockLength = Int where 1 <= it <= 2
pub type Lag = Int where -6 <= it <= 6
