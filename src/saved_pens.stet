// How a pen is saved, and how those that earlier builds saved are read.
part of stock

pub Stock is Json {
  is_saved = true
  version = 2
  fn upgrade(take old: StockV1) -> Stock {
    Stock { lots: old.lots, growth: old.growth(), phase: old.phase }
  }
}

// A replay goes on from a pen's saved state, so saving it mustn't lose anything.
pub proof fn reads_back(stock: Stock) { claim json.try_decode<Stock>(json.encode(stock)) == stock }

// Earlier builds saved an emptied pen with the rates of its last fish.
pub fn Stock.without_stale_rates(take self) -> Stock {
  if @is_empty() { Stock { phase: @phase } } else { self }
}

// ## Version 1
// It had a pace for at most two sides.

data StockV1 {
  lots: List<Lot> = [],
  pace: PaceV1 = PaceV1 {},
  other_pace: PaceV1? = none,
  floor: FloorV1 = FloorV1 {},
  phase: Phase = 0,
} where pace.is_in_range(), other_pace.map(other => other.is_in_range()) else true

pub StockV1 is Json

data GainV1 { day: Int, millionths: Int }
data PaceV1 { stocked_on: Int = 0, gains: List<GainV1> = [] }
data FloorV1 { day: Int = 0, rate: Rate = 0 }

// Those builds kept each day's gain within these bounds.
fn PaceV1.is_in_range(self) -> Bool { @gains.all(gain => 0 <= gain.millionths <= max_gain) }

// It has the rate that was saved, and goes on from the same feedings. It doesn't say when an
// estimate ran out, so fish that have none are taken to have had none since their last feeding.
fn StockV1.growth(self) -> Growth {
  var growth = @pace.growth(@floor)
  if @other_pace is some(other) { growth = growth.joined(other.growth(@floor)) }
  if has_estimate(@lots) { growth } else { growth.run_out_overnight() }
}

fn PaceV1.growth(self, floor: FloorV1) -> Growth {
  require @is_in_range()

  Growth.from_gains(@stocked_on, @gains.map(gain => (gain.day, Gain(gain.millionths))), floor.rate)
}
