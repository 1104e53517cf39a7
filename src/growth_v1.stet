// Growth as earlier builds saved it, with a pace for at most two sides.
part of growth

pub data GainV1 { day: Int, millionths: Int }
pub data PaceV1 { stocked_on: Int = 0, gains: List<GainV1> = [] }
pub data FloorV1 { day: Int = 0, rate: Rate = 0 }

// Those builds kept each day's gain within these bounds.
pub fn PaceV1.is_in_range(self) -> Bool { @gains.all(gain => 0 <= gain.millionths <= max_gain) }

// It has the rate that was saved, and goes on from the same feedings. It doesn't say when an
// estimate ran out, so fish that have none are taken to have had none since their last feeding.
pub fn Growth.from_v1(
  pace: PaceV1,
  other_pace: PaceV1?,
  floor: FloorV1,
  has_estimate: Bool,
) -> Growth {
  var growth = pace.growth(floor)
  if other_pace is some(other) { growth = growth.joined(other.growth(floor)) }
  Growth { ..growth, has_estimate }
}

fn PaceV1.growth(self, floor: FloorV1) -> Growth {
  require @is_in_range()

  var growth = Growth.starting_on(@stocked_on)
  for gain in @gains { growth.add_gain(gain.day, gain.millionths) }
  Growth { ..growth, floor: floor.rate }
}
