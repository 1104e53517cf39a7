// What the server shows, with one reader for each route. These types are the tests' own, so that a
// change to a reply's fields is noticed.
import json { Json }
import ../event { Move }
import ../units { Kg, Percent }
import ./scenes { manager }

pub data ShownPen is Json {
  fish: Int,
  kg: Kg,
  daily_growth_percent: Percent?,
  has_uncounted_fish: Bool,
}

pub fn ShownPen.fish_and_kg(self) -> (Int, Kg) { (@fish, @kg) }

pub fn shown_pen(pen_id: Int) -> ShownPen {
  json.decode<ShownPen>(manager().get("/pens/{pen_id}").body)
}

data ShownWarning is Json { pen_id: Int, days_left: Int }

// Each warning is (pen, days left).
pub fn shown_warnings(days: Int? = none) -> List<(Int, Int)> {
  reply = manager().get(if days is some(asked) { "/warnings?days={asked}" } else { "/warnings" })
  json.decode<List<ShownWarning>>(reply.json_at("items")).map(item => (item.pen_id, item.days_left))
}

data ShownProposal is Json { moves: List<Move>, still_crowded: List<Int> }

// The moves as (from, to, fish), and the pens that are still crowded.
pub fn shown_proposal(query: Str) -> (List<(Int, Int, Int)>, List<Int>) {
  made = json.decode_strict<ShownProposal>(manager().get("/proposal?{query}").body)
  (made.moves.map(move => (move.from_pen_id, move.to_pen_id, Int(move.fish))), made.still_crowded)
}

pub data ShownStay { died: Int, harvested: Int, correction: Int? }

pub data ShownGroup is Json {
  id: Int,
  hatchery_id: Int,
  stocked: Int,
  is_fully_harvested: Bool,
  difference: Int?,
  history: List<ShownStay>,
}

pub fn ShownGroup.corrections(self) -> List<Int> {
  @history.map(stay => stay.correction else panic("the group should have been corrected"))
}

pub fn shown_group(group_id: Int) -> ShownGroup {
  json.decode<ShownGroup>(manager().get("/groups/{group_id}").body)
}

pub data ShownOutcome is Json {
  hatchery_id: Int,
  groups: Int,
  mixed_groups: Int,
  stocked: Int,
  died: Int,
  harvested: Int,
  difference: Int,
  survival_percent: Percent,
  feed_kg: Kg,
  gain_kg: Kg,
}

pub fn shown_comparison() -> List<ShownOutcome> {
  json.decode<List<ShownOutcome>>(manager().get("/hatcheries/comparison").json_at("items"))
}

// Each hatchery's id and survival, in the comparison's order.
pub fn shown_survivals() -> List<(Int, Percent)> {
  shown_comparison().map(item => (item.hatchery_id, item.survival_percent))
}
