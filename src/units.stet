// The names and amounts that callers send. Their limits are far beyond any farm's.

pub type Name = Text
  where not it.is_blank() and it.char_count() <= 100, "must have 1 to 100 characters"

pub type Kg = Decimal(3)
pub type PositiveKg = Kg where 0 < it <= 1_000_000
pub type CountedKg = Kg where 0 <= it <= 1_000_000

pub type Grams = Decimal(3)
pub type Percent = Decimal(2)

pub const max_fish = 10_000_000
pub type PositiveFish = Int where 1 <= it <= max_fish
pub type CountedFish = Int where 0 <= it <= max_fish

// Estimates are kept in milligrams, so that rounding doesn't show in the weight of fry.
pub fn to_mg(kg: CountedKg) -> Size { kg.units * 1000 }

// Rounds up, so that a pen that's over its limit is never shown as within it.
pub fn to_kg(mg: Int) -> Kg { Kg.units(mg.ceil_div(1000)) }

// A mean weight outside 10 mg to 50 kg is a slip, such as grams that were entered as kilograms.
pub fn could_be_trout(fish: CountedFish, kg: CountedKg) -> Bool {
  fish * 10 <= to_mg(kg) <= fish * 50_000_000
}

expect could_be_trout(100, 25) and could_be_trout(0, 0)
expect not could_be_trout(100, 25_000) and not could_be_trout(100, 0) and not could_be_trout(0, 1)
