// Work on a small farm, for tests to draw. There are few pens and few fish, so that groups mix,
// estimates run out and many jobs are refused.
import ../event { Event, Move, Sorting }
import ./events {
  deaths, feed, grading, haul, last_harvest, part_harvest, sample, sorting, stocking,
}
import ../farm { Farm }
import ../units
import ./farms { tried }
import ./times { day }

pub type PenId = Int where 1 <= it <= 3
pub type Few = Int where 1 <= it <= 40
pub type Haul = (PenId, PenId, Few)

pub type Job =
  | stock(PenId, Few)
  | feed(PenId)
  | weigh(PenId, Few)
  | bury(PenId, Few)
  | harvest(PenId, Few, Bool)
  | sort(PenId, PenId, PenId, Few, Few, Bool)
  | trade(PenId, PenId, Few, Bool)
  | grade(Haul, List<Haul>, List<PenId>)
  | weigh_moves(Weighed, List<(Haul, Few?)>, List<PenId>)
  | count(Weighed, List<Weighed>, List<PenId>)

// The fish weigh this many grams each.
pub type Weighed = (Haul, Few)

fn to_move(drawn: Haul, grams: Few?) -> Move {
  (from, to, fish) = drawn
  haul(from, to, fish, grams.map(each => units.PositiveKg(units.Kg.units(fish * each))))
}

fn moved_from(pen_ids: [PenId], moves: [Move]) -> List<Int> {
  pen_ids.map(pen => Int(pen)).filter(pen => moves.any(move => move.from_pen_id == pen))
}

pub fn Job.event(self) -> Event {
  match self {
    :stock(pen, fish) => stocking(pen, fish * 3, 1, hatchery_id: 1 + fish % 2)
    :feed(pen) => feed(pen, 1)
    :weigh(pen, fish) => sample(pen, fish, 1)
    :bury(pen, fish) => deaths(pen, fish)
    :harvest(pen, fish, is_last) => if is_last {
      last_harvest(pen, fish, 1)
    } else {
      part_harvest(pen, fish, 1)
    }
    :sort(from, left, right, few, more, empties) =>
      sorting([(from, left, few), (from, right, more)], if empties { [from] } else { [] })
    :trade(one, other, fish, empties) =>
      sorting([(one, other, fish), (other, one, 1)], if empties { [one] } else { [] })
    :grade(first, more, empties) => {
      moves = ([first] + copy more.first_items(4)).map(drawn => to_move(drawn, none))
      grading(moves, moved_from(empties, moves))
    }
    :weigh_moves(first, more, empties) => {
      moves = [to_move(first.0, first.1)]
        + more.first_items(4).map(((drawn, grams)) => to_move(drawn, grams))
      grading(moves, moved_from(empties, moves))
    }
    :count(first, more, empties) => {
      moves = ([first] + copy more.first_items(4)).map(((drawn, grams)) => to_move(drawn, grams))
      :sorting(Sorting { moves, empties: moved_from(empties, moves), counted: true })
    }
  }
}

// Two pens are stocked first, so that most jobs have fish to work on.
pub fn planned(jobs: [Job]) -> List<Event> {
  [stocking(1, 100, 1), stocking(2, 60, 1, hatchery_id: 2)] + jobs.map(job => job.event())
}

// Leaves out the events that the farm refuses.
pub fn accepted(wanted: [Event]) -> List<Event> {
  var farm = Farm {}, kept = List<Event>()
  for event in wanted {
    (after, _) = tried(farm, event, day(0), kept.size + 1) catch _ { continue }
    farm = after
    kept.push(event)
  }

  kept
}

// The jobs that the farm accepts, a day apart, and then a last harvest of each pen that has fish.
pub fn season(jobs: [Job]) -> List<(Int, Event)> {
  done = accepted(planned(jobs) + [1, 2, 3].map(pen => last_harvest(pen, 25, 1)))
  List.filled_by(done.size, day => (day, done[day]))
}

// How much a pen may hold, as a percentage of its weight, or of 1 kg if it has none.
pub type Headroom = Int where 30 <= it <= 400

pub fn limit_mg(mg: Size, headroom: Headroom) -> Size {
  ((if mg == 0 { 1_000_000 } else { mg }) * headroom / 100).round_up(1000)
}

// These pens have few fish, so most of a larger tank's moves would come to none.
pub type SmallLoad = Int where 2 <= it <= 60

// A pen only receives fish of about its own size, so this samples some pens at nearly one weight.
// Their groups keep their different sizes.
pub fn evened(pen_ids: [PenId]) -> List<Event> {
  pen_ids.map(pen_id => sample(pen_id, 50 + pen_id, 1))
}
