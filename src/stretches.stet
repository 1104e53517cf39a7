// Counted moves cut a group's history into stretches. The fish that went into and out of each one
// were counted, so its losses are its own.
import graph { UnionFind }
import ./history { Stay }
import ./shares

// The missing fish that each stay is charged. A stretch's are shared among its stays by how many
// each held, and for how long, up to the number that it began with.
pub fn charges(stays: [Stay]) -> List<Size> {
  claim result.size == stays.size
  claim every at, charge in result { charge <= stays[at].opening }

  (firsts, balances) = (first_stays(stays), balances_of(stays))
  var charged = List.filled(stays.size, Size(0))
  for _, stretch in List.filled_by(stays.size, at => at).group_by(at => firsts[at]) {
    lost = max(stretch.sum(at => balances[at]), 0)
    due = shares.split_wide(lost, stretch.map(at => stays[at].fish_seconds))
    for place, at in stretch { charged[at] = min(due[place], stays[at].opening) }
  }

  charged
}

// For each stay, the index of the first one in its stretch.
fn first_stays(stays: [Stay]) -> List<Size> {
  claim result.size == stays.size

  var linked = UnionFind()
  for at, stay in stays {
    for source in stay.sources {
      if not source.is_counted { _ = linked.union(at, source.stay) }
    }
  }

  linked.labels(stays.size)
}

// What was counted into each stay, less what was counted out of it.
fn balances_of(stays: [Stay]) -> List<Int> {
  claim result.size == stays.size

  var balances = stays.map(stay => -Int(stay.died) - stay.harvested)
  balances[0] += stays[0].opening
  for at, stay in stays {
    for source in stay.sources {
      if not source.is_counted { continue }
      balances[at] += source.fish
      balances[source.stay] -= source.fish
    }
  }

  balances
}
