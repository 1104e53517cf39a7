// The comparison adds up its own counts in SQL, so this checks it against the groups' histories and
// against the entries.
import keys
import server/scenarios
import ./event { Event }
import ./farm { Farm, Posting }
import ./testing/events { deaths, feed, last_harvest, sorting, stocking }
import ./testing/farms { tried }
import ./testing/replies { ShownGroup, shown_comparison, shown_group, shown_pen, shown_survivals }
import ./testing/scenes { add_hand, amend, manager, record, void, with_farm }
import ./testing/seasons { Job }
import ./testing/times { day, on }
import ./units { to_mg }

with scenarios, Keys, KeyChecks = scenes.fake_keys()

// What the farm's own rules made of the entries, with no database.
data Books { farm: Farm = Farm {}, entries: List<Event> = [], postings: List<Posting> = [] }

// Records the event, unless the farm would refuse it.
fn Books.record(edit self, event: Event) {
  _ = tried(@farm, event, day(0), 0) catch _ { return }
  @postings += @farm.apply(event, day(0), record(event))
  @entries.push(event)
}

fn Books.mg(self, kind: farm.PostingKind, group_ids: [Int]) -> Int {
  @postings.filter(part => part.kind == kind and group_ids.has(part.group_id)).sum(part => part.mg)
}

fn histories() -> List<ShownGroup> {
  listed = manager().get("/groups")
  List.filled_by(listed.int_at("items.size"), at => shown_group(listed.int_at("items.{at}.id")))
}

fn Books.expect_comparison(self) {
  finished = histories().filter(group => group.is_fully_harvested)
  outcomes = shown_comparison()
  expect outcomes.map(item => item.hatchery_id).sorted()
    == Set.of(finished.map(group => group.hatchery_id)).keys().sorted()
  expect outcomes.map(item => -item.survival_percent.units).is_sorted()

  for item in outcomes {
    own = finished.filter(group => group.hatchery_id == item.hatchery_id)
    stays = own.flat_map(group => group.history)
    expect (item.groups, item.stocked) == (own.size, own.sum(group => group.stocked))
    expect item.died == stays.sum(stay => stay.died)
    expect item.harvested == stays.sum(stay => stay.harvested)
    expect item.difference == own.sum(group => group.corrections().sum())
    expect 2 * (item.survival_percent.units * item.stocked - item.harvested * 10_000).abs()
      <= item.stocked

    ids = own.map(group => group.id)
    expect item.mixed_groups
      == ids.count(id => @postings.any(part => part.group_id == id and part.is_shared))
    expect item.feed_kg == to_kg(@mg(:fed, ids))
    expect item.gain_kg == to_kg(@mg(:harvested, ids) - @mg(:stocked, ids))
  }
}

// Once every pen is empty, the hatcheries have all that was recorded between them.
fn expect_everything_once(entries: [Event]) {
  var stocked = 0, died = 0, harvested = 0, feed_mg = 0, gain_mg = 0
  for event in entries {
    match event {
      :stocking(new) => {
        stocked += new.fish
        gain_mg -= to_mg(new.kg)
      }
      :harvest(taken) => {
        harvested += taken.fish
        gain_mg += to_mg(taken.kg)
      }
      :deaths(dead) => died += dead.fish
      :feed(given) => feed_mg += to_mg(given.kg)
      :sample(_) | :sorting(_) => {}
    }
  }

  outcomes = shown_comparison()
  expect outcomes.sum(item => item.stocked) == stocked
  expect outcomes.sum(item => item.died) == died
  expect outcomes.sum(item => item.harvested) == harvested

  // Each of the two hatcheries' weights is rounded up to a gram.
  expect outcomes.sum(item => item.feed_kg.units) * 1000 - feed_mg is 0 | 1000
  expect outcomes.sum(item => item.gain_kg.units) * 1000 - gain_mg is 0 | 1000
}

type SomeJobs = List<Job> where it.size <= 14

test "after any jobs, the comparison agrees with the histories, and counts everything once" (
  jobs: SomeJobs,
) {
  with_farm(() => {
    var books = Books {}
    for event in seasons.planned(jobs) + [1, 2, 3].map(pen_id => feed(pen_id, 0.7)) {
      books.record(event)
    }

    // Entries that were voided count for nothing.
    slips = [record(stocking(3, 10, 1)), record(feed(3, 5))]
    for id in slips.reversed() { expect void(id).status() == 200 }

    // Groups join the comparison as their last pens are harvested.
    for pen_id in 1..=3 {
      books.expect_comparison()
      books.record(last_harvest(pen_id, 25, 3))
    }

    books.expect_comparison()
    expect_everything_once(books.entries)
  })
}

test "groups count as mixed even if a sorting has parted them again" {
  with_farm(() => {
    split = each(sorting([(1, 2, 1)]), sorting([(1, 2, 1), (1, 1, 1)], empties: [1]))
    parted = [stocking(1, 1, 1), stocking(1, 1, 1), split]
    for event in parted[..] + [last_harvest(1, 1, 2), last_harvest(2, 1, 2)] { _ = record(event) }
    expect shown_comparison().map(item => item.mixed_groups) == [2]
  })
}

test "hatcheries are compared by their fully harvested groups, even after mixing" {
  with_farm(() => {
    for event in [
      stocking(1, 1000, 100),
      stocking(2, 1000, 100, hatchery_id: 2),
      feed(1, 110),
      feed(2, 110),
      deaths(1, 200),
      sorting([(2, 1, 1000)], [2]),
      feed(1, 360),
    ] {
      _ = record(event)
    }

    expect manager().get("/hatcheries/comparison").int_at("items.size") == 0

    // The mixed pen had 800 and 1,000 fish of one size, and a tenth of them have gone missing.
    _ = record(last_harvest(1, 1620, 720))
    _ = record(stocking(1, 5000, 100))
    compared = add_hand("ann").get("/hatcheries/comparison")
    expect compared.json_at("items.0")
      == `{"hatchery_id":2,"name":"Millbrook","groups":1,`
        + `"mixed_groups":1,"stocked":1000,"died":0,"harvested":900,"difference":-100,`
        + `"survival_percent":90.00,"feed_kg":310.000,"gain_kg":300.000,"feed_conversion":1.03}`
    expect compared.json_at("items.1")
      == `{"hatchery_id":1,"name":"Clearwater","groups":1,`
        + `"mixed_groups":1,"stocked":1000,"died":200,"harvested":720,"difference":-80,`
        + `"survival_percent":72.00,"feed_kg":270.000,"gain_kg":220.000,"feed_conversion":1.23}`
  })
}

test "a group that's lost whole counts against its hatchery, with no feed conversion" {
  with_farm(() => {
    for event in [stocking(1, 1000, 100), feed(1, 5), last_harvest(1, 0, 0)] { _ = record(event) }
    compared = manager().get("/hatcheries/comparison")
    expect compared.json_at("items.0.survival_percent") == "0.00"
    expect compared.int_at("items.0.mixed_groups") == 0 and not compared.contains("feed_conversion")
  })
}

test "a hatchery with no recorded feed has no feed conversion, and not a perfect one" {
  with_farm(() => {
    for event in [stocking(1, 1000, 100), last_harvest(1, 900, 400)] { _ = record(event) }
    compared = manager().get("/hatcheries/comparison")
    expect compared.json_at("items.0.gain_kg") == "300.000"
      and not compared.contains("feed_conversion")
  })
}

test "the comparison follows a harvest that's voided and brought back, and an amended hatchery" {
  with_farm(() => {
    group_id = record(stocking(1, 1000, 100), on("2026-03-01"))
    harvest_id = record(last_harvest(1, 900, 450), on("2026-06-08"))
    expect void(harvest_id).status() == 200
    expect shown_pen(1).fish_and_kg() == (1000, 100)
    expect not shown_group(group_id).is_fully_harvested and shown_group(group_id).difference is none
    expect shown_comparison().is_empty()

    expect amend(harvest_id, last_harvest(1, 900, 450)).status() == 200
    expect shown_group(group_id).difference == -100 and shown_survivals() == [(1, 90)]

    expect amend(group_id, stocking(1, 1000, 100, hatchery_id: 2)).status() == 200
    expect shown_survivals() == [(2, 90)]
  })
}
