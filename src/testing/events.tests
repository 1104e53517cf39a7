// Short ways to write events in tests.
import ../event { Deaths, Event, Feed, Harvest, Move, Sample, Sorting, Stocking }
import ../farm { Farm }
import ../history { Origin, Stay, Step }
import ../units { CountedFish, CountedKg, PositiveFish, PositiveKg }
import ./times { day }

pub fn stocking(pen_id: Int, fish: PositiveFish, kg: PositiveKg, hatchery_id: Int = 1) -> Event {
  :stocking(Stocking { pen_id, hatchery_id, fish, kg })
}

pub fn feed(pen_id: Int, kg: PositiveKg) -> Event { :feed(Feed { pen_id, kg }) }

pub fn sample(pen_id: Int, fish: PositiveFish, kg: PositiveKg) -> Event {
  :sample(Sample { pen_id, fish, kg })
}

pub fn deaths(pen_id: Int, fish: PositiveFish) -> Event { :deaths(Deaths { pen_id, fish }) }

// Each move is (from, to, fish).
pub fn sorting(moves: [(Int, Int, PositiveFish)], empties: List<Int> = []) -> Event {
  :sorting(Sorting {
    moves: moves.map(((from_pen_id, to_pen_id, fish)) => Move { from_pen_id, to_pen_id, fish }),
    empties,
  })
}

pub fn haul(from_pen_id: Int, to_pen_id: Int, fish: PositiveFish, kg: PositiveKg? = none) -> Move {
  Move { from_pen_id, to_pen_id, fish, kg }
}

pub fn grading(moves: List<Move>, empties: List<Int> = []) -> Event {
  :sorting(Sorting { moves, empties })
}

// Each move is (from, to, fish, kg).
pub fn counting(moves: [(Int, Int, PositiveFish, PositiveKg)], empties: List<Int> = []) -> Event {
  hauls = moves.map(((from, to, fish, kg)) => haul(from, to, fish, kg))
  :sorting(Sorting { moves: hauls, empties, counted: true })
}

pub fn part_harvest(pen_id: Int, fish: CountedFish, kg: CountedKg) -> Event {
  :harvest(Harvest { pen_id, fish, kg, empties_pen: false })
}

pub fn last_harvest(pen_id: Int, fish: CountedFish, kg: CountedKg) -> Event {
  :harvest(Harvest { pen_id, fish, kg, empties_pen: true })
}

// A group's id is the position of its stocking, from 1.
pub fn farm_after(events: [Event]) -> Farm {
  var farm = Farm {}
  for at, event in events { _ = farm.apply(event, day(0), at + 1) }
  farm
}

// Each event comes with the number of its day. There are no stays if that id isn't a stocking's.
pub fn stays_after(group_id: Int, events: [(Int, Event)]) -> List<Stay> {
  (first_day, first) = events[group_id - 1]
  :stocking(Stocking { pen_id, fish, .. }) = first else return []
  var farm = Farm {}, steps = List<Step>()
  for index, (number, event) in events {
    at = day(number)
    postings = farm.apply(event, at, index + 1).filter(posting => posting.group_id == group_id)
    steps.push(Step { at, postings })
  }

  history.trace_stays(Origin { pen_id, at: day(first_day), fish }, steps)
}
