// Lengths and angles. They're exact decimals, so that marks add up with no rounding.

pub type Tenths = Decimal(1)
pub type Millimeters = Tenths
pub type Degrees = Tenths

// 100 m is beyond any shop, and keeps the geometry's rounding far below a tenth of a millimeter.
pub type Length = Millimeters where 0.1 <= it <= 100_000
pub type Offset = Millimeters where -100_000 <= it <= 100_000

// A post of 0 is a point.
pub type PostDiameter = Millimeters where 0 <= it <= 100_000

// How far a bend turns away from straight. At 180 degrees the bar would lie inside itself.
pub type Angle = Degrees where 0.1 <= it <= 179.9

// How much further than its angle a bend has to be pulled.
pub type Springback = Degrees where 0 <= it <= 15

pub const max_pull: Degrees = 179.9

// Writes 90 for 90.0.
pub fn short(value: Tenths) -> Text { value.text().without_trailing_zeros() }

pub fn to_float(value: Tenths) -> F64 { F64(value.units) / 10 }

expect short(100) == "100" and short(22.5) == "22.5" and short(0) == "0"
expect to_float(-22.5) == -22.5
