// The names and amounts that callers send. Their limits are far beyond any farm's.

pub type Name = Text where 1 <= it.char_count() <= 100

pub type Kg = Decimal(3)
pub type PositiveKg = Kg where 0 < it <= 1_000_000
