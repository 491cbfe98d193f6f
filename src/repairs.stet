// Which single repair would restore the most homes.
import ./span { Minute }
import ./supply { Service, Source, is_without }

pub data HomeSupply { home_id: Text, sources: List<Source> }

// A piece of equipment that's down. `still_idle` has the pieces that would be down or stopped even
// if this one were repaired.
pub data Breakdown { equipment_id: Text, since: Minute, still_idle: Set<Text> }

// `restores` has the ids of the homes that it would give a service back.
pub data Repair { breakdown: Breakdown, restores: List<Text> }

// Puts the repair that restores the most homes first. In a tie, that's the one that has waited
// longest.
pub fn rank(breakdowns: [Breakdown], homes: [HomeSupply], now: Minute) -> List<Repair> {
  // Each breakdown is listed once, with just the homes that its repair would restore.
  claim result.size == breakdowns.size
  claim every repair in result { breakdowns.has(repair.breakdown) }
  claim is_permutation(result.map(repair => repair.breakdown), breakdowns)
  claim every repair in result {
    repair.restores
      == homes.filter(home => is_restored(home, repair.breakdown, now)).map(home => home.home_id)
  }

  claim every repair in result {
    repair.restores.size == homes.count(home => is_restored(home, repair.breakdown, now))
  }

  claim every other in breakdowns {
    result[0].restores.size >= homes.count(home => is_restored(home, other, now))
  }

  // The whole list is in order, and not just its top.
  claim every j, later in result {
    every earlier in result[..j] {
      earlier.restores.size > later.restores.size
        or (earlier.restores.size == later.restores.size
          and earlier.breakdown.since <= later.breakdown.since)
    }
  }

  var repairs = breakdowns.map(breakdown => Repair {
    breakdown,
    restores: homes.filter(home => is_restored(home, breakdown, now)).map(home => home.home_id),
  })

  repairs.sort_by(repair => (-repair.restores.size, repair.breakdown.since))
  repairs
}

pub fn is_restored(home: HomeSupply, breakdown: Breakdown, now: Minute) -> Bool {
  regains(home, :water, breakdown, now) or regains(home, :heat, breakdown, now)
}

pub fn regains(home: HomeSupply, service: Service, breakdown: Breakdown, now: Minute) -> Bool {
  // The home is without the service now, and wouldn't be if this one piece were repaired.
  claim result
    == (is_without(home.sources, service, now)
      and not is_without(with_repair(home.sources, breakdown), service, now))

  supply.status(home.sources, service, now) is :out and home.sources.any(source => {
    source.supplies(service, now) and not breakdown.still_idle.has(source.equipment_id)
  })
}

spec fn with_repair(sources: [Source], breakdown: Breakdown) -> [Source] {
  sources.map(it => if breakdown.still_idle.has(it.equipment_id) {
    it
  } else {
    Source { ..it, idle: [] }
  })
}
