// Short ways to write events in tests.
import ../event { Deaths, Event, Feed, Harvest, Move, Sample, Sorting, Stocking }
import ../units { CountedFish, CountedKg, PositiveFish, PositiveKg }

pub fn stocking(pen_id: Int, fish: PositiveFish, kg: PositiveKg, hatchery_id: Int = 1) -> Event {
  :stocking(Stocking { pen_id, hatchery_id, fish, kg })
}

pub fn feed(pen_id: Int, kg: PositiveKg) -> Event { :feed(Feed { pen_id, kg }) }

pub fn sample(pen_id: Int, fish: PositiveFish, kg: PositiveKg) -> Event {
  :sample(Sample { pen_id, fish, kg })
}

pub fn deaths(pen_id: Int, fish: PositiveFish) -> Event { :deaths(Deaths { pen_id, fish }) }

// Each move is (from, to, fish).
pub fn sorting(moves: [(Int, Int, PositiveFish)], empties: List<Int> = []) -> Event {
  :sorting(Sorting {
    moves: moves.map(((from_pen_id, to_pen_id, fish)) => Move { from_pen_id, to_pen_id, fish }),
    empties,
  })
}

pub fn haul(from_pen_id: Int, to_pen_id: Int, fish: PositiveFish, kg: PositiveKg? = none) -> Move {
  Move { from_pen_id, to_pen_id, fish, kg }
}

pub fn grading(moves: List<Move>, empties: List<Int> = []) -> Event {
  :sorting(Sorting { moves, empties })
}

// Each move is (from, to, fish, kg).
pub fn counting(moves: [(Int, Int, PositiveFish, PositiveKg)], empties: List<Int> = []) -> Event {
  hauls = moves.map(((from, to, fish, kg)) => haul(from, to, fish, kg))
  :sorting(Sorting { moves: hauls, empties, counted: true })
}

pub fn part_harvest(pen_id: Int, fish: CountedFish, kg: CountedKg) -> Event {
  :harvest(Harvest { pen_id, fish, kg, empties_pen: false })
}

pub fn last_harvest(pen_id: Int, fish: CountedFish, kg: CountedKg) -> Event {
  :harvest(Harvest { pen_id, fish, kg, empties_pen: true })
}

// The fish that a sorting counts out of a pen, which are none unless it's counted.
pub fn counted_from(pen_id: Int, sorted: Sorting) -> Int {
  sorted.moves
    .filter(move => sorted.is_counted() and move.from_pen_id == pen_id)
    .sum(move => Int(move.fish))
}
