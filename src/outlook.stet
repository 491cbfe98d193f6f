// What one repair would do for the homes that rest on its piece, and what else is in its way.
import ./repairs { Breakdown, HomeSupply }
import ./supply { Service }
import ./tower { Tower }

// The numbers are of homes, and the texts are equipment's names.
pub data Outlook {
  services: List<Service>,  // Those for which any home rests on it.
  water: Int,               // How many would regain water.
  heat: Int,
  still_without_other: Int,  // How many would regain one service, and still lack the other.
  blocked: Int,              // How many would still lack a service for which they rest on it.
  carried: Int,              // How many have each service for which they rest on it.
  starts: List<Text>,        // The stopped pieces in use that it would set running.
  in_the_way: List<Text>,    // What else is down, between it and the homes that are blocked.
}

// How one of a home's services would fare.
type Fate = elsewhere | lost_elsewhere | carried | regained | blocked

table fate_of(rests_on_it: Bool, is_out: Bool, regains: Bool) -> Fate {
  false | false | _     => :elsewhere
  false | true  | _     => :lost_elsewhere
  true  | false | _     => :carried
  true  | true  | true  => :regained
  true  | true  | false => :blocked
}

pub fn Outlook.new(
  whole: Tower,
  homes: [HomeSupply],
  in_use: Set<Text>,
  breakdown: Breakdown,
) -> Outlook {
  now = whole.calendar.now
  own = Set.of([breakdown.equipment_id])
  above = whole.network.dependents(own, now).union(own)
  var fates = List<List<Fate>>(), stuck = Set<Text>()
  for home in homes {
    fates.push(Service.all.map(service => {
      ids = home.sources.filter_map(it => {
        if it.supplies(service, now) and above.has(it.equipment_id) {
          some(copy it.equipment_id)
        } else {
          none
        }
      })

      is_out = supply.status(home.sources, service, now) is :out
      fate = fate_of(not ids.is_empty(), is_out, repairs.regains(home, service, breakdown, now))
      if fate is :blocked { stuck.extend(ids) }
      fate
    }))
  }

  causes = trace_back(whole, stuck, above, breakdown.still_idle)
  Outlook {
    services: Service.all.filter(service => {
      fates.any(it => it[Int(service)] is :carried | :regained | :blocked)
    }),
    water: fates.count(it => it[Int(Service.water)] is :regained),
    heat: fates.count(it => it[Int(Service.heat)] is :regained),
    still_without_other: fates.count(
      it => it.has(:regained) and (it.has(:blocked) or it.has(:lost_elsewhere))
    ),
    blocked: fates.count(it => it.has(:blocked)),
    carried: fates.count(it => it.has(:carried) and not it.has(:blocked) and not it.has(:regained)),
    starts: whole.names(it => {
      in_use.has(it.id) and not breakdown.still_idle.has(it.id) and it.is_stopped(now)
    }),
    in_the_way: whole.names(it => causes.has(it.id) and not own.has(it.id) and it.log.is_down(now)),
  }
}

// Goes down from the `stuck` pieces through each need that still wouldn't be met. If some of a
// need's pieces are `above` the repair, the others are only ways round it, and aren't in its way.
fn trace_back(
  whole: Tower,
  take stuck: Set<Text>,
  above: Set<Text>,
  still_idle: Set<Text>,
) -> Set<Text> {
  var pending = stuck.keys()
  while pending.pop() is some(id) {
    for need in whole.network.needs_of(id, whole.calendar.now) {
      if not still_idle.has_all(need) { continue }
      for piece in (if need.has_any(above) { need.intersection(above) } else { copy need }) {
        if stuck.add(piece) { pending.push(piece) }
      }
    }
  }

  stuck
}
