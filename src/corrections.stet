// Works a group's harvest counts backward through its sortings.
import ./history { Source, Stay, is_traced }
import ./shares { Weight, is_share }
import ./stretches { counted_fish }

// A stay's counts, once they agree with the stocking and the harvests.
pub data Corrected {
  correction: Int,  // It's negative for fish that went missing.
  sources: List<Source>,
  opening: Int,
  closing: Int,
}

// The fish that were counted out, dead or harvested, less those that were stocked.
pub fn difference(stays: [Stay]) -> Int {
  stays.sum(stay => stay.died + stay.harvested) - stays[0].opening
}

spec fn taken_from(stay: Int, sources: [Source]) -> Int {
  sources.sum(source => if source.stay == stay { source.fish } else { 0 })
}

spec fn estimated_fish(sources: [Source]) -> Int {
  sources.sum(source => if source.is_counted { 0 } else { source.fish })
}

// The nearest to `fish` that the sources can add up to, if only the estimated ones may change.
spec fn rescaled_total(sources: [Source], fish: Int) -> Int {
  if sources.all(source => source.is_counted) {
    counted_fish(sources)
  } else {
    max(fish, counted_fish(sources))
  }
}

// Counted moves are as they were, and the others keep their proportions.
spec fn is_rescaled(traced: [Source], corrected: [Source]) -> Bool {
  corrected.size == traced.size and every at, source in corrected {
    source.stay == traced[at].stay
      and source.is_counted == traced[at].is_counted
      and if source.is_counted {
        source.fish == traced[at].fish
      } else {
        is_share(source.fish, estimated_fish(corrected), traced[at].fish, estimated_fish(traced))
      }
  }
}

// Corrects each stay of a group that's fully harvested. The estimates only decide proportions, so a
// sorting that was misjudged is put right by the harvests that came after it.
pub fn correct(stays: [Stay]) -> List<Corrected> {
  proved require is_traced(stays)
  claim result.size == stays.size

  // The corrections add up to the harvest difference.
  claim result.sum(stay => stay.correction)
    == stays.sum(stay => stay.harvested + stay.died) - stays[0].opening

  // No stay loses more than it was estimated to start with.
  claim every at, stay in result { -stay.correction <= stays[at].opening }

  // The history starts from the count at stocking, and has every death and harvest as it was
  // counted.
  claim result[0].opening == stays[0].opening
  claim every at, stay in result {
    stay.opening - stays[at].died - stays[at].harvested + stay.correction == stay.closing
  }

  // Each sorting puts in just the fish that it takes out, and none are left at the end.
  claim every at, stay in result {
    stay.closing == result.sum(later => taken_from(at, later.sources))
  }

  claim every at in 1..result.size {
    result[at].opening == result[at].sources.sum(source => source.fish)
  }

  claim every stay in result { stay.opening >= 0 and stay.closing >= 0 }

  // No fish appear in a stay that has estimated arrivals.
  claim every at, stay in result {
    if stays[at].sources.any(source => not source.is_counted) {
      stay.opening >= stays[at].died + stays[at].harvested + stay.closing
    }
  }

  // Such a stay loses what its stretch charges it, unless its counted arrivals alone are too many.
  // Any other opens with just what was counted in.
  claim every at in 1..result.size {
    out = stays[at].died + stays[at].harvested + result[at].closing
    result[at].opening == rescaled_total(stays[at].sources, out + stretches.charges(stays)[at])
  }

  // A counted move is never changed. A stay's other fish still come from the same stays, in the
  // proportions that were estimated.
  claim every at in 1..result.size { is_rescaled(stays[at].sources, result[at].sources) }

  charges = stretches.charges(stays)

  // `done` has the stays from `at` on, last first, and `closings` has what they took from each
  // stay.
  var done = List<Corrected>(), closings = List.filled(stays.size, Size(0))
  for at in reverse 1..stays.size {
    invariant closings.size == stays.size and done.size == stays.size - at
    invariant closings[..at].sum() + done.sum(stay => stay.correction)
      == stays[at..].sum(stay => stay.died + stay.harvested)
    invariant every i in 0..stays.size {
      closings[i] == done.sum(later => taken_from(i, later.sources))
    }

    invariant every back, stay in done {
      i = stays.size - 1 - back
      out = stays[i].died + stays[i].harvested + stay.closing
      stay.closing == closings[i]
        and stay.correction == out - stay.opening
        and stay.opening == stay.sources.sum(source => source.fish)
        and stay.opening == rescaled_total(stays[i].sources, out + charges[i])
        and is_rescaled(stays[i].sources, stay.sources)
    }

    closing = closings[at]
    out = closing + stays[at].died + stays[at].harvested
    sources = rescale(stays[at].sources, out + charges[at])
    opening = sources.sum(source => source.fish)
    hand_back(edit closings, sources, at)
    done.push(Corrected { correction: out - opening, sources, opening, closing })
  }

  Stay { opening, died, harvested, .. } = stays[0]
  correction = closings[0] + died + harvested - opening
  [Corrected { correction, sources: [], opening, closing: closings[0] }] + done.reversed()
}

// Adds each source's fish to the closing count of its stay, which is before the stay `at`.
fn hand_back(edit closings: List<Size>, sources: [Source], at: Size) {
  require at <= closings.size, sources.all(source => source.stay < at)
  claim closings.size == (old closings).size
  claim closings[..at].sum() == (old closings)[..at].sum() + sources.sum(source => source.fish)
  claim every i in 0..closings.size { closings[i] == (old closings)[i] + taken_from(i, sources) }
  claim every i in at..closings.size { closings[i] == (old closings)[i] }

  for source in sources { closings[source.stay] += source.fish }
}

// The same sources, but adding up to `fish`, if changing the estimated ones can do that. Those keep
// their proportions, or share equally if they're all zero.
fn rescale(sources: [Source], fish: Size) -> List<Source> {
  claim is_rescaled(sources, result)
  claim result.sum(source => source.fish) == rescaled_total(sources, fish)

  if sources.all(source => source.is_counted) { return sources }
  counted = sources.sum(source => if source.is_counted { source.fish } else { 0 })
  estimated = sources.sum(source => if source.is_counted { 0 } else { source.fish })
  weights: List<Weight> = sources.map(source => {
    if source.is_counted { 0 } else if estimated == 0 { 1 } else { source.fish }
  })

  parts = shares.split(max(fish - counted, 0), weights)
  prove weights.sum() > 0 and (estimated == 0 or weights.sum() == estimated)
  prove every at, source in sources {
    if source.is_counted { parts[at] == 0 }
  }

  rescaled = List.filled_by(sources.size, at => {
    if sources[at].is_counted { sources[at] } else { Source { ..sources[at], fish: parts[at] } }
  })

  prove estimated_fish(rescaled) == parts.sum() and counted_fish(rescaled) == counted
  rescaled
}
