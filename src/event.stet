// What people on the farm record. Events are stored as they were sent, and every estimate is
// worked out from them.
import json { Json }
import ./units { CountedFish, CountedKg, PositiveFish, PositiveKg, could_be_trout }

pub type Event =
  | stocking(Stocking)
  | feed(Feed)
  | deaths(Deaths)
  | sample(Sample)
  | harvest(Harvest)

pub Event is Json {
  tag = :member("kind")
  is_saved = true
}

// Each stocking starts a group.
pub data Stocking { pen_id: Int, hatchery_id: Int, fish: PositiveFish, kg: PositiveKg }
  where could_be_trout(fish, kg), "must average 10 mg to 50 kg a fish"

pub data Feed { pen_id: Int, kg: PositiveKg }

pub data Deaths { pen_id: Int, fish: PositiveFish }

// Some fish that were weighed together and put back.
pub data Sample { pen_id: Int, fish: PositiveFish, kg: PositiveKg }
  where could_be_trout(fish, kg), "must average 10 mg to 50 kg a fish"

// A pen that's found empty is a harvest of no fish that empties it.
pub data Harvest { pen_id: Int, fish: CountedFish, kg: CountedKg, empties_pen: Bool }
  where could_be_trout(fish, kg), "must average 10 mg to 50 kg a fish"

// The pens that it's about, each listed once.
pub fn Event.pen_ids(self) -> List<Int> {
  match self {
    :stocking(stocking) => [stocking.pen_id]
    :feed(feed) => [feed.pen_id]
    :deaths(deaths) => [deaths.pen_id]
    :sample(sample) => [sample.pen_id]
    :harvest(harvest) => [harvest.pen_id]
  }
}
