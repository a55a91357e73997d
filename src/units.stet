// The units that people enter. Each is an exact decimal, so its `.units` counts hundredths.

pub type Cm = Decimal(2)
pub type Length = Cm where it > 0, "must be more than 0"
pub type Allowance = Cm where it >= 0, "can't be negative"

pub type Count = Int where it >= 1, "must be at least 1"

// How many threads or rows there are in a centimeter of finished cloth.
pub type PerCm = Decimal(2)
pub type Density = PerCm where it > 0, "must be more than 0"

pub type Percent = Decimal(2)
pub type Surcharge = Percent where it >= 0, "can't be negative"
pub type Share = Percent where 0 <= it < 100, "must be at least 0 and less than 100"
pub type Discount = Percent where 0 <= it <= 100, "must be from 0 to 100"
pub type Coverage = Percent where 0 < it <= 100, "must be more than 0 and at most 100"

// 100%, in a Percent's units.
pub const whole = 10_000

pub type Minutes = Int where it >= 0, "can't be negative"

// An amount of work in an hour. The field that holds it says in what unit.
pub type PerHour = Decimal(2)
pub type Speed = PerHour where it > 0, "must be more than 0"

// Quetzales and centavos, or any other currency that has hundredths.
pub type Money = Decimal(2)
pub type Amount = Money where it >= 0, "can't be negative"
pub type Rate = Money where it > 0, "must be more than 0"
