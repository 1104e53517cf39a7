// Counted moves cut a group's history into stretches. The fish that went into and out of each one
// were counted, so its losses are its own.
import graph { UnionFind }
import ./corrections
import ./history { Source, Stay, is_traced }
import ./shares { is_share }

part one_stretch

pub spec fn counted_fish(sources: [Source]) -> Int {
  sources.sum(source => if source.is_counted { source.fish } else { 0 })
}

spec fn counted_from(stay: Int, sources: [Source]) -> Int {
  sources.sum(source => if source.is_counted and source.stay == stay { source.fish } else { 0 })
}

// What was counted into the stay, less what was counted out of it.
spec fn balance(stays: [Stay], at: Int) -> Int {
  stay = stays.get(at) else return 0
  (if at == 0 { stay.opening } else { 0 })
    + counted_fish(stay.sources)
    - stay.died
    - stay.harvested
    - stays.sum(later => counted_from(at, later.sources))
}

// What some stays lost between them, how many they are, and the sum of their `fish_seconds`.
spec data Loss { fish: Int, stays: Int, at_risk: Int }

spec fn Loss.whole(self) -> Int {
  if @at_risk == 0 { @stays } else { @at_risk }
}

spec fn Loss.risk(self, stay: Stay) -> Int {
  if @at_risk == 0 { 1 } else { stay.fish_seconds }
}

spec fn Loss.is_beyond(self, stay: Stay) -> Bool { @fish * @risk(stay) > stay.opening * @whole() }

// The stay is charged its share to within one fish, unless that's beyond its opening number.
spec fn Loss.is_charged(self, stay: Stay, charge: Int) -> Bool {
  if @is_beyond(stay) {
    charge == stay.opening
  } else {
    is_share(charge, @fish, @risk(stay), @whole())
  }
}

// Those of the first `count` stays that are in the stretch which begins with the stay `first`.
spec fn members(firsts: [Size], first: Int, count: Int) -> [Int] {
  range_list(0, count).filter(at => firsts.get(at) == first)
}

// The loss of the stretch that begins with the stay `first`.
spec fn loss_of(stays: [Stay], firsts: [Size], first: Int) -> Loss {
  own = members(firsts, first, stays.size)
  Loss {
    fish: max(own.sum(at => balance(stays, at)), 0),
    stays: own.size,
    at_risk: own.sum(at => stays.get(at)?.fish_seconds else 0),
  }
}

// The stretch that begins with the stay `first` is charged its whole loss, unless one stay's share
// is beyond its opening number.
spec fn adds_up(stays: [Stay], firsts: [Size], first: Int, charged: [Size]) -> Bool {
  loss = loss_of(stays, firsts, first)
  charged_to(firsts, first, charged) == loss.fish
    or any at, stay in stays { firsts.get(at) == first and loss.is_beyond(stay) }
}

spec fn charged_to(firsts: [Size], first: Int, charged: [Size]) -> Int {
  members(firsts, first, firsts.size).sum(at => charged.get(at) else 0)
}

// The missing fish that each stay is charged. A stretch's are shared among its stays by how many
// each held, and for how long, up to the number that it began with.
pub fn charges(stays: [Stay]) -> List<Size> {
  proved require is_traced(stays)
  claim result.size == stays.size
  claim every at, charge in result { charge <= stays[at].opening }
  claim every at, first in first_stays(stays) {
    loss_of(stays, first_stays(stays), first).is_charged(stays[at], result[at])
  }

  claim every first in first_stays(stays) { adds_up(stays, first_stays(stays), first, result) }

  (firsts, balances) = (first_stays(stays), balances_of(stays))
  var charged = List.filled(stays.size, Size(0))
  for first, stretch in gather(firsts) {
    invariant charged.size == stays.size
    invariant every at, charge in charged { charge <= stays[at].opening }
    invariant every at, own in firsts {
      own >= first or loss_of(stays, firsts, own).is_charged(stays[at], charged[at])
    }

    invariant every own in firsts { own >= first or adds_up(stays, firsts, own, charged) }

    if stretch.is_empty() { continue }
    lost = max(stretch.sum(at => balances[at]), 0)
    own = stretch.map(at => stays[at])
    due = spread(lost, own)

    spec loss = loss_of(stays, firsts, first)
    prove loss.fish == lost and loss.stays == own.size
    prove every at in stretch { at < stays.size }
    prove loss.at_risk == stretch.sum(at => stays.get(at)?.fish_seconds else 0)
    prove loss.at_risk == own.sum(stay => stay.fish_seconds)
    prove every place, at in stretch {
      firsts[at] == first and loss.is_charged(stays[at], due[place])
    }

    spec before = charged
    for place, at in stretch {
      invariant charged.size == stays.size
      invariant every i, charge in charged { charge <= stays[i].opening }
      invariant every i in 0..stays.size { firsts[i] == first or charged[i] == before[i] }
      invariant every i in 0..place { charged[stretch[i]] == due[i] }

      charged[at] = due[place]
    }

    prove every at in 0..stays.size { firsts[at] != first or stretch.has(at) }
    prove charged_to(firsts, first, charged) == due.sum()
    prove every other in firsts {
      other == first or charged_to(firsts, other, charged) == charged_to(firsts, other, before)
    }
  }

  charged
}

spec fn is_rising(indexes: [Size]) -> Bool {
  every at in 0..indexes.size {
    every earlier in 0..at { indexes[earlier] < indexes[at] }
  }
}

// The indexes of the stays in each stretch, listed at the index of its first.
fn gather(firsts: [Size]) -> List<List<Size>> {
  claim result.size == firsts.size and every first in firsts { first < firsts.size }
  claim every first, stretch in result { stretch == members(firsts, first, firsts.size) }
  claim every stretch in result { is_rising(stretch) }

  var stretches = List.filled(firsts.size, List<Size>())
  for at, own in firsts {
    invariant every first, stretch in stretches { stretch == members(firsts, first, at) }

    stretches[own].push(at)
  }

  stretches
}

// Shares out the fish that one stretch has lost.
fn spread(lost: Size, stays: [Stay]) -> List<Size> {
  require stays.size > 0
  spec loss = Loss { fish: lost, stays: stays.size, at_risk: stays.sum(stay => stay.fish_seconds) }
  claim result.size == stays.size
  claim every at, stay in stays {
    result[at] <= stay.opening and loss.is_charged(stay, result[at])
  }

  claim result.sum() == lost or stays.any(stay => loss.is_beyond(stay))

  due = shares.split(lost, stays.map(stay => stay.fish_seconds))

  // Rounding never takes a share across a whole number.
  prove every at, stay in stays { is_share(due[at], lost, loss.risk(stay), loss.whole()) }
  prove every at, stay in stays {
    if loss.is_beyond(stay) { due[at] >= stay.opening } else { due[at] <= stay.opening }
  }

  List.filled_by(stays.size, at => min(due[at], stays[at].opening))
}

// For each stay, the index of the first one in its stretch.
fn first_stays(stays: [Stay]) -> List<Size> {
  proved require is_traced(stays)
  claim result.size == stays.size

  // An estimated move, or fish that stayed put, never lead out of a stretch.
  claim every at, stay in stays {
    every source in stay.sources { source.is_counted or result[source.stay] == result[at] }
  }

  var linked = UnionFind()
  for at, stay in stays {
    invariant every i in 0..at { is_joined(linked, i, stays[i].sources) }

    for done, source in stay.sources {
      invariant is_joined(linked, at, stay.sources[..done])

      if not source.is_counted { _ = linked.union(at, source.stay) }
    }
  }

  linked.labels(stays.size)
}

spec fn is_joined(linked: UnionFind, at: Int, sources: [Source]) -> Bool {
  every source in sources {
    source.is_counted or linked.smallest_in_set(source.stay) == linked.smallest_in_set(at)
  }
}

fn balances_of(stays: [Stay]) -> List<Int> {
  claim result.size == stays.size
  claim every at, own in result { own == balance(stays, at) }

  var balances = stays.map(stay => -Int(stay.died) - stay.harvested)
  balances[0] += stays[0].opening
  spec start = balances
  for at, stay in stays {
    invariant every i, own in balances {
      own
        == start[i]
          + (if i < at { counted_fish(stays[i].sources) } else { 0 })
          - stays[..at].sum(later => counted_from(i, later.sources))
    }

    spec before = balances
    for done, source in stay.sources {
      invariant every i, own in balances {
        own
          == before[i]
            + (if i == at { counted_fish(stay.sources[..done]) } else { 0 })
            - counted_from(i, stay.sources[..done])
      }

      if not source.is_counted { continue }
      balances[at] += source.fish
      balances[source.stay] -= source.fish
    }
  }

  balances
}
