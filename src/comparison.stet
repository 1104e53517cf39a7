// Compares hatcheries by how their fully harvested groups did.
import format { Flat }
import json { Json }
import sql { Row }
import server/db { Tx }
import server/http { SignedIn }
import server/verbs { Verbs }
import ./access
import ./estimates
import ./groups
import ./units { Kg, Percent, to_kg }

pub fn add_routes(edit router: http.Router<Text>) {
  router.query("GET /hatcheries/comparison", compare)
}

data Counts is Json, Row {
  hatchery_id: Int,
  name: Text,
  groups: Int,
  // These shared a pen with another group, so their counts are partly estimates.
  mixed_groups: Int,
  stocked: Int,
  died: Int,
  harvested: Int,
}

data Totals is Row { counts: Counts, stocked_mg: Int, harvested_mg: Int, feed_mg: Int }

type Ratio = Decimal(2)

data Outcome is Json {
  counts: Flat<Counts>,
  difference: Int,
  survival_percent: Percent,
  feed_kg: Kg,
  gain_kg: Kg,
  feed_conversion: Ratio?,  // Feed for each kg gained. It's none unless there was some of both.
}

fn outcome(totals: Totals) -> Outcome {
  Totals { counts, stocked_mg, harvested_mg, feed_mg } = totals
  gain_mg = harvested_mg - stocked_mg
  Outcome {
    counts: Flat(counts),
    difference: counts.harvested + counts.died - counts.stocked,
    survival_percent: Percent.from_ratio(counts.harvested * 100, counts.stocked, :half_even)
      else panic("a stocking has fish"),
    feed_kg: to_kg(feed_mg),
    gain_kg: to_kg(gain_mg),
    feed_conversion: if feed_mg > 0 and gain_mg > 0 {
      Ratio.from_ratio(feed_mg, gain_mg, :half_even)
    } else {
      none
    },
  }
}

data Comparison is Json { items: List<Outcome> }

// The best survival comes first.
fn compare(_: SignedIn<Text>, edit tx: Tx) -> Comparison {
  pen_ids = tx.all<Int>("select id from {access.pens()}")
  growing = estimates.load(edit tx, pen_ids).group_ids()
  totals = tx.all<Totals>("""
    select hatchery.id as hatchery_id, hatchery.name,
      count(*) as groups,
      count(*) filter (where done.is_mixed) as mixed_groups,
      sum(done.stocked)::bigint as stocked,
      sum(done.died)::bigint as died,
      sum(done.harvested)::bigint as harvested,
      sum(done.stocked_mg)::bigint as stocked_mg,
      sum(done.harvested_mg)::bigint as harvested_mg,
      sum(done.feed_mg)::bigint as feed_mg
    from (
      select group_id, bool_or(is_shared) as is_mixed,
        coalesce(sum(fish) filter (where kind = 'stocked'), 0) as stocked,
        coalesce(sum(fish) filter (where kind = 'died'), 0) as died,
        coalesce(sum(fish) filter (where kind = 'harvested'), 0) as harvested,
        coalesce(sum(mg) filter (where kind = 'stocked'), 0) as stocked_mg,
        coalesce(sum(mg) filter (where kind = 'harvested'), 0) as harvested_mg,
        coalesce(sum(mg) filter (where kind = 'fed'), 0) as feed_mg
      from {access.postings()} where group_id <> all({growing}) group by group_id) done
    join {groups.all()} stocking on stocking.id = done.group_id
    join {access.hatcheries()} on hatchery.id = stocking.hatchery_id
    group by hatchery.id, hatchery.name order by hatchery.id
    """)
  Comparison {
    items: totals
      .map(hatchery => outcome(hatchery))
      .sorted_by(item => -item.survival_percent.units),
  }
}
