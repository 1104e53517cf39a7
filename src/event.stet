// What people on the farm record. Events are stored as they were sent, and every estimate is
// worked out from them.
import json { Json }
import ./units { CountedFish, CountedKg, PositiveFish, PositiveKg, could_be_trout }

pub type Event =
  | stocking(Stocking)
  | feed(Feed)
  | deaths(Deaths)
  | sample(Sample)
  | sorting(Sorting)
  | harvest(Harvest)

pub Event is Json {
  tag = :member("kind")
  is_saved = true
}

// Each stocking starts a group.
pub data Stocking { pen_id: Int, hatchery_id: Int, fish: PositiveFish, kg: PositiveKg }
  where could_be_trout(fish, kg), "must average 10 mg to 50 kg a fish"

pub data Feed { pen_id: Int, kg: PositiveKg }

pub data Deaths { pen_id: Int, fish: PositiveFish }

// Some fish that were weighed together and put back.
pub data Sample { pen_id: Int, fish: PositiveFish, kg: PositiveKg }
  where could_be_trout(fish, kg), "must average 10 mg to 50 kg a fish"

// `fish` is the crew's estimate, unless the sorting is counted. `kg` is the weight of that many.
pub data Move { from_pen_id: Int, to_pen_id: Int, fish: PositiveFish, kg: PositiveKg? = none }
  where kg.map(weight => could_be_trout(fish, weight)) else true,
    "must average 10 mg to 50 kg a fish"

pub const max_moves = 100
pub type Moves = List<Move> where 1 <= it.size <= max_moves

// The moves happen together: all the fish come out before any go in. A pen in `empties` gives up
// all of its fish, so unless they're counted, its moves' numbers only say in what proportion.
// `counted` is optional so that an older entry is written back just as it's stored, which the
// database insists on when it's amended.
pub data Sorting { moves: Moves, empties: List<Int> = [], counted: Bool? = none }
  where empties.all(pen_id => moves.any(move => move.from_pen_id == pen_id)),
    "can only empty a pen that fish are moved from",
    counted != some(true) or moves.all(move => move.kg is not none),
    "needs kg for each move if it's counted"

pub fn Sorting.is_counted(self) -> Bool { @counted == some(true) }

// A pen that's found empty is a harvest of no fish that empties it.
pub data Harvest { pen_id: Int, fish: CountedFish, kg: CountedKg, empties_pen: Bool }
  where could_be_trout(fish, kg), "must average 10 mg to 50 kg a fish"

pub spec fn Event.names(self, pen_id: Int) -> Bool {
  match self {
    :stocking(Stocking { pen_id: own, .. })
      | :feed(Feed { pen_id: own, .. })
      | :deaths(Deaths { pen_id: own, .. })
      | :sample(Sample { pen_id: own, .. })
      | :harvest(Harvest { pen_id: own, .. }) => own == pen_id
    :sorting(sorting) =>
      sorting.moves.any(move => move.from_pen_id == pen_id or move.to_pen_id == pen_id)
  }
}

// The pens that it's about, each listed once.
pub fn Event.pen_ids(self) -> List<Int> {
  claim every pen_id: Int { result.has(pen_id) == @names(pen_id) }

  match self {
    :stocking(stocking) => [stocking.pen_id]
    :feed(feed) => [feed.pen_id]
    :deaths(deaths) => [deaths.pen_id]
    :sample(sample) => [sample.pen_id]
    :sorting(sorting) =>
      Set.of(sorting.moves.flat_map(move => [move.from_pen_id, move.to_pen_id])).keys()
    :harvest(harvest) => [harvest.pen_id]
  }
}

pub fn Event.brings_fish_to(self, pen_id: Int) -> Bool {
  match self {
    :stocking(stocking) => stocking.pen_id == pen_id
    :sorting(sorting) => sorting.moves.any(move => move.to_pen_id == pen_id)
    :feed(_) | :deaths(_) | :sample(_) | :harvest(_) => false
  }
}
