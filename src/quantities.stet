// The ranges of the numbers in a job. Units are SI, except that temperatures are in Celsius.

pub const absolute_zero = -273.15

pub type Positive = F64 where it > 0.0 and it.is_finite(), "must be above 0"
pub type NonNegative = F64 where it >= 0.0 and it.is_finite(), "must be 0 or more"
pub type Fraction = F64 where 0.0 <= it <= 1.0, "must be from 0 to 1"
pub type ProperFraction = F64 where 0.0 <= it < 1.0, "must be 0 or more, and below 1"
pub type Celsius = F64 where it >= absolute_zero and it.is_finite(), "must be -273.15 or more"
