// How fast fish grow, and how much room that will take.

// The weight that fish put on from this much feed. It takes 1.1 kg of feed to grow 1 kg of trout.
pub fn gain_from(feed_mg: Size) -> Size { feed_mg * 10 / 11 }

const million = 1_000_000
const window_days = 14

// Growth in a day, in millionths of the fish's weight. No trout grows by more than a tenth.
pub type Rate = Int where 0 <= it <= max_rate
const max_rate = 100_000
const rate_until_fed = 10_000

pub type Days = Int where 0 <= it <= 365

// What a day's feed added to the weight, in millionths. Days are numbered in UTC.
pub data Gain { day: Int, millionths: Int }

// The recent growth of a pen's fish. It's relative to their weight, so it still holds for any
// number of them that are moved.
pub data Pace { stocked_on: Int = 0, gains: List<Gain> = [] }

fn day_of(at: Moment) -> Int { at.seconds().floor_div(86_400) }

pub fn Pace.starting(at: Moment) -> Pace { Pace { stocked_on: day_of(at) } }

// Feedings have to be added in order of time.
pub fn Pace.add_feeding(edit self, at: Moment, feed_mg: Size, fish_mg: Size) {
  require fish_mg > 0

  day = day_of(at)
  millionths = Int(i128(gain_from(feed_mg)) * million / fish_mg)
  @gains.retain(gain => gain.day > day - window_days)
  if @gains.find_where(gain => gain.day == day) is some(today) {
    // More than this couldn't raise the rate any further.
    @gains[today].millionths = min(@gains[today].millionths + millionths, max_rate * window_days)
  } else {
    @gains.push(Gain { day, millionths: min(millionths, max_rate * window_days) })
  }
}

// The average over the two weeks up to the last feeding, or since the stocking if that's later.
pub fn Pace.rate(self) -> Rate {
  last = @gains.last() else return rate_until_fed
  days = min(last.day - @stocked_on + 1, window_days)
  min(@gains.sum(gain => gain.millionths) / days, max_rate)
}

pub fn Pace.or_faster(self, other: Pace?) -> Pace {
  if other is some(pace) and pace.rate() > @rate() { pace } else { self }
}

// Any two are alike once they've had the same feedings for two weeks.
pub fn Pace.is_like(self, other: Pace) -> Bool {
  if self == other { return true }
  last = @gains.last() else return false
  @gains == other.gains and max(@stocked_on, other.stocked_on) <= last.day - window_days
}

// The rate that fish had without the feedings of `day`, their latest fed day. That day may be only
// partly fed, so their forecast doesn't go below this.
pub data Floor { day: Int = 0, rate: Rate = 0 }

// Call this before a feeding is added to `pace`.
pub fn Floor.hold(edit self, pace: Pace, fed_at: Moment) {
  day = day_of(fed_at)
  if day != @day { self = Floor { day } }
  if not pace.gains.any(gain => gain.day == day) { @rate = max(@rate, pace.rate()) }
}

pub fn Floor.combined(self, other: Floor) -> Floor {
  Floor { day: max(@day, other.day), rate: max(@rate, other.rate) }
}

// The most that fish may weigh today, and still be within `limit_mg` after `days`. A trout gains
// the same length each day, and its weight goes by the cube of that.
pub fn room_today(limit_mg: Size, rate: Rate, days: Days) -> Size {
  claim result <= limit_mg
  claim if days == 0 { result == limit_mg }

  start = i128(3 * million)
  length = start + rate * days
  Size(start * start * start * limit_mg / (length * length * length))
}

// In how many days fish of this weight will be over the limit, if that's within `horizon`.
pub fn days_until_over(mg: Size, limit_mg: Size, rate: Rate, horizon: Days) -> Days? {
  // A pen that's already over its limit always gets a warning.
  claim if mg > limit_mg { result == some(0) }

  for days in 0..=horizon {
    if mg > room_today(limit_mg, rate, days) { return days }
  }

  none
}
