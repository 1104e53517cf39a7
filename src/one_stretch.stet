// What the rules for stretches come to where no move was counted. None of this runs.
part of stretches

spec fn is_all_estimated(stays: [Stay]) -> Bool {
  every stay in stays {
    every source in stay.sources { not source.is_counted }
  }
}

// The first stay isn't corrected by its charge, but takes whatever makes the history add up. That
// still comes to its fair share, unless some stay's is beyond its opening number. It has all of a
// surplus.
pub proof fn first_stay_gets_its_share(stays: [Stay]) {
  require is_traced(stays), is_all_estimated(stays)

  // As with any claim, a call that crashes isn't covered. `correct` makes the other two calls.
  require corrections.correct(stays) returns _,
    charges(stays) returns _,
    first_stays(stays) returns _

  spec surplus = stays.sum(stay => stay.harvested + stay.died) - stays[0].opening
  spec loss = Loss {
    fish: max(-surplus, 0),
    stays: stays.size,
    at_risk: stays.sum(stay => stay.fish_seconds),
  }

  spec lost = corrections.correct(stays).map(stay => -stay.correction)

  claim every at in 1..stays.size { loss.is_charged(stays[at], lost[at]) }
  claim if surplus > 0 {
    lost[0] == -surplus
  } else {
    loss.is_charged(stays[0], lost[0]) or stays.any(stay => loss.is_beyond(stay))
  }

  (firsts, charged) = (first_stays(stays), charges(stays))
  is_one_stretch(stays, firsts, stays.size)
  prove members(firsts, firsts[0], stays.size) == range_list(0, stays.size)
  prove every at, stay in stays {
    balance(stays, at) == (if at == 0 { stay.opening } else { 0 }) - stay.harvested - stay.died
  }

  prove range_list(0, stays.size).sum(at => balance(stays, at)) == -surplus
  prove loss_of(stays, firsts, firsts[0]) == loss
  prove charged_to(firsts, firsts[0], charged) == charged.sum()
  prove every at, stay in stays { loss.is_charged(stay, charged[at]) }
  prove every at in 1..stays.size {
    counted_fish(stays[at].sources) == 0 and lost[at] == charged[at]
  }

  prove lost.sum() == -surplus
  prove lost[1..].sum() == charged[1..].sum()
  prove if loss.fish == 0 {
    every at, stay in stays { not loss.is_beyond(stay) and charged[at] == 0 }
  }
}

proof fn is_one_stretch(stays: [Stay], firsts: [Size], count: Int) {
  require is_traced(stays), firsts.size == stays.size, 1 <= count <= stays.size
  require every at, stay in stays {
    every source in stay.sources { firsts.get(source.stay) == firsts[at] }
  }

  claim every at in 0..count { firsts[at] == firsts[0] }

  if count == 1 { return }
  is_one_stretch(stays, firsts, count - 1)

  // The last stay is in the stretch of its first source, which is an earlier one.
  prove firsts[count - 1] == firsts[stays[count - 1].sources[0].stay]
}
