// The units that people enter. Each is an exact decimal, so its `.units` counts hundredths.

pub type Cm = Decimal(2)
pub type Length = Cm where it > 0, "must be more than 0"

pub type Count = Int where it >= 1, "must be at least 1"

// How many threads or rows there are in a centimeter of finished cloth.
pub type PerCm = Decimal(2)
pub type Density = PerCm where it > 0, "must be more than 0"
