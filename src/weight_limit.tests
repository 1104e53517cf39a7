// No entry makes a pen heavier than the service can hold.
import keys
import server/scenarios
import ./event { Event }
import ./farm { Farm }
import ./planner
import ./testing/events {
  counting, deaths, feed, grading, haul, part_harvest, sample, sorting, stocking,
}
import ./testing/farms { tried }
import ./testing/head_count { expected_mg }
import ./testing/replies { shown_pen }
import ./testing/scenes { manager, record, send, with_farm }
import ./testing/seasons { PenId }
import ./testing/times { day, on }
import ./units { to_mg }

with Keys, keys.KeyChecks = scenes.fake_keys()

// README.md's limit, in mg.
const heaviest_pen = 1 << 56

type Hauls = Int where 1 <= it <= 100
type Kilos = Int where 1 <= it <= 50

// Each is as large as an entry can be. `fill` is a sample that takes a pen to just under the limit.
type Feat =
  | stock(PenId)
  | feed(PenId)
  | sample(PenId, Kilos)
  | fill(PenId)
  | bury(PenId)
  | harvest(PenId)
  | count(PenId, PenId, Hauls)
  | pour(PenId, PenId)
  | weigh_out(PenId, (PenId, Kilos), (PenId, Kilos?))

type Feats = List<Feat> where it.size <= 16

fn Feat.event(self, farm: Farm) -> Event {
  (fish, kg) = (units.PositiveFish(10_000_000), units.PositiveKg(1_000_000))
  match self {
    :stock(pen) => stocking(pen, fish, kg)
    :feed(pen) => feed(pen, kg)
    :sample(pen, kilos) => sample(pen, 1, units.Kg.units(kilos * 1000))
    :fill(pen) => {
      grams = 20 * heaviest_pen / max(farm.stock_of(pen).fish(), 1)
      sample(pen, 20_000, units.Kg.units(min(grams, kg.units)))
    }
    :bury(pen) => deaths(pen, fish)
    :harvest(pen) => part_harvest(pen, fish, kg)
    :count(from, to, hauls) => counting(List.filled(hauls, (Int(from), Int(to), fish, kg)))
    :pour(from, to) => sorting([(from, to, 1)], [from])
    :weigh_out(from, (left, kilos), (right, other)) => {
      other_kg = other.map(each => units.PositiveKg(units.Kg.units(each * 1000)))
      grading(
        [haul(from, left, 1, units.Kg.units(kilos * 1000)), haul(from, right, 1, other_kg)],
        [from],
      )
    }
  }
}

// The most that any of the event's pens would weigh after it, if it adds weight.
fn heaviest_after(farm: Farm, event: Event) -> F64 {
  stock = farm.stock_of(event.pen_ids()[0])
  match event {
    :stocking(new) => F64(stock.mg() + to_mg(new.kg))
    :feed(fed) => F64(stock.mg()) + F64(to_mg(fed.kg)) / 1.1
    :sample(weighed) => F64(stock.fish()) * F64(to_mg(weighed.kg)) / F64(weighed.fish)
    :deaths(_) | :harvest(_) => 0.0
    :sorting(sorted) => {
      var most = 0.0
      for _, mg in expected_mg(farm, sorted) { most = max(most, mg) }
      most
    }
  }
}

fn expect_to_hold(feats: [Feat]) {
  first: List<Feat> = [:stock(3), :count(3, 1, 100), :count(3, 1, 100), :count(3, 2, 100)]
  var farm = Farm {}
  for at, feat in first + feats {
    event = feat.event(farm)
    (after, _) = tried(farm, event, day(0), at) catch refusal {
      if refusal is :pen_is_empty(_) { continue }
      expect refusal is :too_heavy(_) and heaviest_after(farm, event) > F64(heaviest_pen - 1000)
      continue
    }

    farm = after
    for pen_id in 1..=3 {
      expect farm.stock_of(pen_id).lots.sum(lot => Int(lot.mg)) <= heaviest_pen
    }

    _ = planner.plan(farm, Map.of([1, 2, 3, 4], id => (id, to_mg(1_000_000))), 30, 1)
  }
}

test "the largest entries never crash, and are refused just when a pen would be too heavy" (
  feats: Feats,
) {
  expect_to_hold(feats)
}

test "nothing more fits in a pen that's at the limit" {
  expect_to_hold([:fill(1), each(Feat.stock(1), :feed(1), :count(2, 1, 1), :pour(2, 1))])
}

test "a sorting may move more weight in all than one pen can hold" {
  expect_to_hold([:weigh_out(1, (1, 50), (3, 50))])
}

test "uncounted fish may have had more weight in all than one pen can hold" {
  run_out: List<Feat> = [:sample(2, 50), :count(2, 3, 100)]
  expect_to_hold(
    run_out + [:count(1, 2, 100)] + run_out + [each(Feat.feed(2), :bury(2), :harvest(2))]
  )
}

// ## Through the routes

// The most fish that one sorting can bring, from pen 1 to pen 2.
fn largest_count() -> Event {
  counting(List.filled(100, (1, 2, units.PositiveFish(10_000_000), units.PositiveKg(1_000_000))))
}

test "a sample that would make its pen too heavy to hold is refused, and changes nothing"
    with scenarios {
  with_farm(() => {
    _ = record(stocking(1, 1000, 100))
    for _ in 0..2 { _ = record(largest_count()) }
    expect shown_pen(2).fish_and_kg() == (2_000_000_000, 200_000_000)

    refused = send(sample(2, 1, 50))
    expect refused.status() == 409 and refused.text_at("code") == "too_heavy"
    expect shown_pen(2).fish_and_kg() == (2_000_000_000, 200_000_000)
    expect manager().get("/entries").int_at("items.size") == 3
  })
}

test "a late sorting is refused if a later sample would then make its pen too heavy"
    with scenarios {
  with_farm(() => {
    _ = record(stocking(1, 1000, 100), on("2026-03-01"))
    _ = record(largest_count(), on("2026-03-02"))
    sample_id = record(sample(2, 1, 50), on("2026-03-04"))
    expect shown_pen(2).fish_and_kg() == (1_000_000_000, 50_000_000_000)

    before = manager().get("/pens/2").body
    refused = send(largest_count(), on("2026-03-03"))
    expect refused.status() == 409 and refused.text_at("code") == "breaks_entry"
    expect refused.text_at("error").starts_with("That would break entry {sample_id}.")
    expect manager().get("/pens/2").body == before
  })
}
