// Works a group's harvest counts backward through its sortings.
import ./history { Source, Stay, is_traced }
import ./shares { is_share }

// A stay's counts, once they agree with the stocking and the harvests.
pub data Corrected {
  correction: Int,  // It's negative for fish that went missing.
  sources: List<Source>,
  opening: Int,
  closing: Int,
}

// The fish that were counted out, dead or harvested, less those that were stocked.
pub fn difference(stays: [Stay]) -> Int {
  stays.sum(stay => stay.died + stay.harvested) - stays[0].opening
}

spec fn taken_from(stay: Int, sources: [Source]) -> Int {
  sources.sum(source => if source.stay == stay { source.fish } else { 0 })
}

// A surplus is all in the first stay. Each stay gets its share of a loss, to within one fish, by
// the fish that it held times how long it held them, or equally if no time passed at all. But one
// whose share is over its opening number loses just that number, and the first stay gets the rest.
spec fn is_spread_fairly(stays: [Stay], corrections: [Int]) -> Bool {
  lost = stays[0].opening - stays.sum(stay => stay.harvested + stay.died)
  at_risk = stays.sum(stay => stay.fish_seconds)
  whole = if at_risk == 0 { stays.size } else { at_risk }
  corrections.size == stays.size and every at, correction in corrections {
    if lost < 0 {
      correction == if at == 0 { -lost } else { 0 }
    } else if at > 0 and lost * risk(stays[at], at_risk) > stays[at].opening * whole {
      -correction == stays[at].opening
    } else {
      is_share(-correction, lost, risk(stays[at], at_risk), whole)
        or (at == 0 and stays.any(stay => lost * risk(stay, at_risk) > stay.opening * whole))
    }
  }
}

spec fn risk(stay: Stay, at_risk: Int) -> Int {
  if at_risk == 0 { 1 } else { stay.fish_seconds }
}

spec fn is_rescaled(estimated: [Source], corrected: [Source], fish: Int) -> Bool {
  corrected.size == estimated.size and every at, source in corrected {
    source.stay == estimated[at].stay
      and is_share(source.fish, fish, estimated[at].fish, estimated.sum(other => other.fish))
  }
}

// Corrects each stay of a group that's fully harvested. The estimates only decide proportions, so a
// sorting that was misjudged is put right by the harvests that came after it.
pub fn correct(stays: [Stay]) -> List<Corrected> {
  proved require is_traced(stays)
  claim result.size == stays.size

  // The corrections add up to the harvest difference.
  claim result.sum(stay => stay.correction)
    == stays.sum(stay => stay.harvested + stay.died) - stays[0].opening

  // No stay loses more than it was estimated to start with.
  claim every at, stay in result { -stay.correction <= stays[at].opening }

  // The history starts from the count at stocking, and has every death and harvest as it was
  // counted.
  claim result[0].opening == stays[0].opening
  claim every at, stay in result {
    stay.opening - stays[at].died - stays[at].harvested + stay.correction == stay.closing
  }

  // Each sorting puts in just the fish that it takes out, and none are left at the end.
  claim every at, stay in result {
    stay.closing == result.sum(later => taken_from(at, later.sources))
  }

  claim every at in 1..result.size {
    result[at].opening == result[at].sources.sum(source => source.fish)
  }

  claim every stay in result { stay.opening >= 0 and stay.closing >= 0 }

  // No fish appear along the way, so no stay ever holds fewer than were later counted out of it.
  claim every at in 1..result.size {
    result[at].opening >= stays[at].died + stays[at].harvested + result[at].closing
  }

  claim is_spread_fairly(stays, result.map(stay => stay.correction))

  // A stay's fish still come from the same stays, in the proportions that were estimated.
  claim every at in 1..result.size {
    is_rescaled(stays[at].sources, result[at].sources, result[at].opening)
  }

  fixes = spread(stays)

  // `done` has the stays from `at` on, last first, and `closings` has what they took from each
  // stay.
  var done = List<Corrected>(), closings = List.filled(stays.size, Size(0))
  for at in reverse 1..stays.size {
    invariant closings.size == stays.size and done.size == stays.size - at
    invariant done.sum(stay => stay.correction) == fixes[at..].sum()
    invariant closings[..at].sum()
      == stays[at..].sum(stay => stay.died + stay.harvested) - fixes[at..].sum()
    invariant every i in 0..stays.size {
      closings[i] == done.sum(later => taken_from(i, later.sources))
    }

    invariant every back, stay in done {
      i = stays.size - 1 - back
      stay.closing == closings[i]
        and stay.opening - stays[i].died - stays[i].harvested + stay.correction == stay.closing
        and stay.opening == stay.sources.sum(source => source.fish)
        and stay.opening >= 0
        and stay.correction == fixes[i]
        and is_rescaled(stays[i].sources, stay.sources, stay.opening)
    }

    closing = closings[at]
    opening = closing + stays[at].died + stays[at].harvested - fixes[at]
    sources = rescale(stays[at].sources, opening)
    hand_back(edit closings, sources, at)
    done.push(Corrected { correction: fixes[at], sources, opening, closing })
  }

  [Corrected { correction: fixes[0], sources: [], opening: stays[0].opening, closing: closings[0] }]
    + done.reversed()
}

// Adds each source's fish to the closing count of its stay, which is before the stay `at`.
fn hand_back(edit closings: List<Size>, sources: [Source], at: Size) {
  require at <= closings.size, sources.all(source => source.stay < at)
  claim closings.size == (old closings).size
  claim closings[..at].sum() == (old closings)[..at].sum() + sources.sum(source => source.fish)
  claim every i in 0..closings.size { closings[i] == (old closings)[i] + taken_from(i, sources) }
  claim every i in at..closings.size { closings[i] == (old closings)[i] }

  for source in sources { closings[source.stay] += source.fish }
}

// Missing fish are charged to each stay by how many it held, and for how long, up to the number
// that it began with. The first stay held them all, so it takes the rest. Fish can't appear along
// the way, so a surplus has to have been there from the first stay too.
fn spread(stays: [Stay]) -> List<Int> {
  require stays.size > 0
  claim result.size == stays.size and result.sum() == difference(stays)
  claim every at in 1..result.size { result[at] <= 0 }
  claim every at, correction in result { -correction <= stays[at].opening }
  claim is_spread_fairly(stays, result)

  surplus = difference(stays)
  if surplus > 0 { return [surplus] + List.filled(stays.size - 1, 0) }
  due = shares.split(-surplus, stays.map(stay => stay.fish_seconds))

  // Rounding never takes a share across a whole number.
  spec at_risk = stays.sum(stay => stay.fish_seconds)
  spec whole = if at_risk == 0 { stays.size } else { at_risk }
  prove every at, stay in stays { is_share(due[at], -surplus, risk(stay, at_risk), whole) }
  prove every at, stay in stays {
    if -surplus * risk(stay, at_risk) > stay.opening * whole {
      due[at] >= stay.opening
    } else {
      due[at] <= stay.opening
    }
  }

  var fixes = List.filled_by(stays.size, at => -min(due[at], stays[at].opening))
  prove if (every at, stay in stays { due[at] <= stay.opening }) { fixes.sum() == -due.sum() }
  fixes[0] += surplus - fixes.sum()
  fixes
}

// The same sources in the same proportions, but adding up to `fish`.
fn rescale(sources: [Source], fish: Size) -> List<Source> {
  require sources.size > 0
  claim result.size == sources.size and result.sum(source => source.fish) == fish
  claim is_rescaled(sources, result, fish)

  parts = shares.split(fish, sources.map(source => source.fish))
  List.filled_by(sources.size, at => Source { ..sources[at], fish: parts[at] })
}
