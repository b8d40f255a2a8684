// The quantities that a plan is made of. All are exact, so no verdict hangs on a float's rounding.
pub module

// These bounds are far beyond any truck or simple span. They keep the bending arithmetic, which
// squares a weight times a length, within 128 bits.
pub const max_kg = 1_000_000_000
pub const max_mm = 1_000_000

pub type Kilograms = Int where 1 <= it <= max_kg
pub type Percent = Int where 0 <= it <= 100

// Its `units` are millimetres.
pub type Metres = Decimal(3)
pub type Length = Metres where 0.001 <= it <= 1000
pub type Position = Metres where -1000 <= it <= 1000

// Its `units` are newton metres.
pub type KilonewtonMetres = Decimal(3)
