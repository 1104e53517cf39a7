// Pens that earlier builds saved.
import keys
import server/db
import server/scenarios
import server/test_db
import ./farm { Farm, Posting }
import ./testing/events { counting, deaths, feed, last_harvest, sample, sorting, stocking }
import ./testing/replies { shown_pen }
import ./testing/scenes { record, with_farm }
import ./testing/times { day }

with Keys, keys.KeyChecks = scenes.fake_keys()

test "a pen that an earlier build saved keeps its figures, and goes on from them" {
  saved = json.decode<Stock>(
    `{"lots":[{"group_id":1,"fish":10000,"mg":1012500000}],"phase":0,"pace":{"stocked_on":0,`
      + `"gains":[{"day":0,"millionths":10000},{"day":1,"millionths":2475}]}}`
  )
  expect (saved.fish(), saved.rate(), saved.has_uncounted_fish()) == (10_000, 6237, false)

  var farm = Farm { pens: Map.of_pairs([(1, saved)]) }
  _ = farm.apply(feed(1, 1), day(2), 4)
  expect farm.stock_of(1).rate() == 6237
}

test "both paces and the floor that an earlier build saved still count" {
  saved = json.decode<Stock>(
    `{"lots":[{"group_id":1,"fish":10000,"mg":1000000000}],"phase":0,`
      + `"pace":{"stocked_on":0,"gains":[{"day":9,"millionths":20000},{"day":20,"millionths":8000}]},`
      + `"other_pace":{"stocked_on":18,"gains":[{"day":19,"millionths":30000}]},`
      + `"floor":{"day":20,"rate":17000}}`
  )
  expect saved.rate() == 17_000

  // Without the latest day's 1%, the other side has 3% in two days, and then 4% in four.
  var farm = Farm { pens: Map.of_pairs([(1, saved)]) }
  for (number, rate) in [(21, 15_000), (22, 10_000)] {
    _ = farm.apply(feed(1, 11), day(number), number)
    expect farm.stock_of(1).rate() == rate
  }
}

test "a pen that an earlier build saved with no estimate keeps its rate for its own fish alone" {
  saved = json.decode<Stock>(
    `{"lots":[{"group_id":1,"fish":0,"mg":0}],"phase":0,`
      + `"pace":{"stocked_on":0,"gains":[{"day":0,"millionths":40000}]}}`
  )
  expect saved.rate() == 40_000

  var farm = Farm { pens: Map.of_pairs([(1, saved)]) }
  _ = farm.apply(counting([(1, 2, 100, 100)]), day(30), 3)
  for number in 31..=32 { _ = farm.apply(feed(2, 1.1), day(number), number) }

  expect farm.stock_of(2).rate() == (40_000 + 10_000) / 2

  _ = farm.apply(stocking(1, 4000, 1000), day(33), 33)
  expect farm.stock_of(1).rate() == 10_000
}

test "a saved pen that ran out on its stocking's day has that day left out by any entry on it" {
  saved = json.decode<Stock>(
    `{"lots":[{"group_id":1,"fish":0,"mg":0}],"phase":0,"pace":{"stocked_on":5,"gains":[]}}`
  )
  var farm = Farm { pens: Map.of_pairs([(1, saved)]) }
  same_day = each(feed(1, 1), sample(1, 1, 1), deaths(1, 1), sorting([(1, 1, 1)], [1]))
  _ = farm.apply(same_day, day(5), 3)
  _ = farm.apply(counting([(1, 2, 100, 100)]), day(30), 4)
  _ = farm.apply(feed(2, 4.4), day(30), 5)
  expect farm.stock_of(2).rate() == 40_000
}

test "an emptied pen that was saved with its last fish's rates gives none to the next"
    with scenarios {
  with_farm(() => {
    for event in [stocking(1, 100, 10), last_harvest(1, 100, 10)] { _ = record(event, day(0)) }
    saved = `{"stet_version":2,"lots":[],"growth":{"fastest":40000},`
      + `"uncounted_growth":{"fastest":50000,"has_estimate":false},"phase":0}`
    with db.Db = test_db.of_scene() {
      expect db.execute("update pen_state set stock = {saved}::text::jsonb where entry_id = 2") == 1
    }

    for event in [stocking(1, 100, 10), deaths(1, 100)] {
      _ = record(event, day(1))
      expect shown_pen(1).daily_growth_percent == 1
    }
  })
}
