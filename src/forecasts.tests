// What the routes show of growth rates and warnings, once fish have been brought together.
import keys
import server/scenarios
import ./event { Event }
import ./testing/events { counting, deaths, feed, part_harvest, sorting, stocking }
import ./testing/replies { shown_pen, shown_warnings }
import ./testing/scenes { manager, record, with_farm }
import ./testing/times { on }
import ./units { Percent, PositiveKg }

with scenarios, Keys, keys.KeyChecks = scenes.fake_keys()

fn feed_daily(pen_id: Int, kg: PositiveKg, first: Moment, last: Moment) {
  var at = first
  while at <= last {
    _ = record(feed(pen_id, kg), at)
    at += 24h
  }
}

// The pen's growth in percent, and the days left in its warning.
fn forecast(pen_id: Int) -> (Percent?, Int?) {
  (shown_pen(pen_id).daily_growth_percent, Map.of_pairs(shown_warnings()).get(pen_id))
}

test "a pen keeps its warning, however many tank loads brought its fish" {
  sortings: List<Event> = each(
    [sorting([(1, 2, 10_000)], [1])],
    [sorting(List.filled(5, (1, 2, units.PositiveFish(2000))), [1])],
    List.filled(4, sorting([(1, 2, 2000)])) + [sorting([(1, 2, 2000)], [1])],
  )

  with_farm([5000, 5000], () => {
    _ = record(stocking(1, 10_000, 2500), on("2026-03-01"))
    _ = record(stocking(2, 3000, 800), on("2026-03-01"))
    feed_daily(2, 10, on("2026-03-01"), on("2026-03-20"))
    feed_daily(1, 28, on("2026-03-01"), on("2026-03-30"))
    for event in sortings { _ = record(event, on("2026-03-30")) }

    feed_daily(2, 40, on("2026-03-31"), on("2026-04-01"))
    expect forecast(2) == (0.82, 19)
    feed_daily(2, 40, on("2026-04-02"), on("2026-04-06"))
    expect forecast(2) == (0.82, 14)
  })
}

test "new fish don't take the rate of fry whose estimate ran out long ago" {
  run_out = each(part_harvest(1, 10_000, 72), deaths(1, 10_000))
  is_moved_in = each(false, true)
  with_farm([1500, 1500], () => {
    _ = record(stocking(1, 10_000, 50), on("2026-03-01"))
    feed_daily(1, 2.5, on("2026-03-01"), on("2026-03-10"))
    _ = record(run_out, on("2026-03-11"))
    expect forecast(1) == (3.88, none)

    _ = record(stocking(if is_moved_in { 2 } else { 1 }, 4000, 1000), on("2026-09-17"))
    if is_moved_in { _ = record(sorting([(2, 1, 4000)], [2]), on("2026-09-17")) }
    expect forecast(1) == (1.00, none)
    expect manager().get("/proposal").body == `{"moves":[],"still_crowded":[]}`
    expect manager().get("/pens/1").json_at("has_uncounted_fish") == "{is_moved_in}"
  })
}

test "uncounted fish give no rate to the pen that they join, until a count finds them" {
  with_farm([1500, 1500], () => {
    _ = record(stocking(1, 10_000, 50), on("2026-03-01"))
    feed_daily(1, 2.5, on("2026-03-01"), on("2026-03-10"))
    _ = record(deaths(1, 10_000), on("2026-03-11"))
    _ = record(stocking(2, 4000, 20), on("2026-03-11"))
    _ = record(sorting([(1, 2, 500)], [1]), on("2026-03-11"))
    expect forecast(2) == (1.00, none)

    (fish, rate) = each((units.PositiveFish(4000), Percent(1.00)), (4500, 3.88))
    _ = record(counting([(2, 2, fish, 24)], [2]), on("2026-03-11"))
    expect forecast(2) == (rate, none)
  })
}

test "fish that outlasted their estimate keep their rate and their warning once they're counted" {
  to = each(2, 1)
  with_farm([5000, 300], () => {
    _ = record(stocking(1, 10_000, 2000), on("2026-03-01"))
    feed_daily(1, 24, on("2026-03-01"), on("2026-03-20"))
    _ = record(part_harvest(1, 10_000, 2400), on("2026-03-20"))
    feed_daily(1, 2.8, on("2026-03-21"), on("2026-04-09"))
    _ = record(counting([(1, to, 900, 260)], [1]), on("2026-04-09"))

    for (first, last, rate, days_left) in [
      (on("2026-04-10"), on("2026-04-10"), Percent(0.96), 15),
      (on("2026-04-11"), on("2026-04-11"), Percent(0.95), 14),
      (on("2026-04-12"), on("2026-04-14"), Percent(0.94), 11),
    ] {
      feed_daily(to, 2.8, first, last)
      expect forecast(to) == (rate, if to == 2 { days_left } else { none })
    }
  })
}
