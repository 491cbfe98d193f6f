// Builds random towers with needs, breaks some of their equipment, and compares the whole board
// with a model that tries each repair. The model is written from NOTES.md.
import random
import server/scenarios { TestClient }
import ./account { signed_in }
import ./apartments
import ./board { Board, Job }
import ./helpers { add_equipment, add_need, report_now }
import ./main { play }
import ./supply { BoardStatus }

const labels: [Str] = ["1A", "2A", "3A", "4A"]
const all_homes = [0, 1, 2, 3]

// A piece is known by its position, which is its name too.
data Part { service: Service?, homes: List<Int>, needs: List<List<Int>>, is_down: Bool }

data Model { parts: List<Part> }

fn Model.all(self) -> List<Int> { List.filled_by(@parts.size, i => i) }

fn Model.runs(self, which: Int) -> Bool {
  part = @parts[which]
  not part.is_down and part.needs.all(need => need.any(other => @runs(other)))
}

fn Model.is_stopped(self, which: Int) -> Bool { not @parts[which].is_down and not @runs(which) }

fn Model.suppliers(self, home: Int, service: Service) -> List<Int> {
  @all().filter(it => @parts[it].service == service and @parts[it].homes.has(home))
}

fn Model.is_out(self, home: Int, service: Service) -> Bool {
  suppliers = @suppliers(home, service)
  not suppliers.is_empty() and not suppliers.any(it => @runs(it))
}

fn Model.leads_to(self, from: Int, to: Int) -> Bool {
  from == to or @parts[from].needs.any(need => need.any(other => @leads_to(other, to)))
}

fn Model.rests_on(self, home: Int, service: Service, which: Int) -> Bool {
  @suppliers(home, service).any(it => @leads_to(it, which))
}

fn Model.is_in_use(self, which: Int) -> Bool {
  all_homes.any(home => Service.all.any(service => @rests_on(home, service, which)))
}

fn Model.status(self, home: Int, service: Service) -> BoardStatus {
  if @suppliers(home, service).is_empty() { return :unsupplied }
  if @is_out(home, service) { return :out }
  if @all().any(it => @parts[it].is_down and @rests_on(home, service, it)) { :at_risk } else { :on }
}

fn Model.repaired(self, which: [Int]) -> Model {
  var after = copy self
  for it in which { after.parts[it].is_down = false }
  after
}

// Each piece needs only those before it in a shuffled order, so there's no loop.
fn draw_model(edit dice: random.Rng) -> Model {
  var order = [0, 1, 2, 3, 4, 5, 6], parts = List<Part>()
  dice.shuffle(edit order)
  for which in 0..order.size {
    service = copy Service.all.get(dice.below(3))
    first_home = dice.below(4)
    homes = all_homes.filter(it => service is not none and (it == first_home or dice.below(4) == 0))
    lower = order[..order.find(which) else never]
    needs = List.filled_by(dice.below(3), _ => lower.filter(_ => dice.below(3) == 0))
    parts.push(Part {
      service,
      homes,
      needs: needs.filter(it => not it.is_empty()),
      is_down: false,
    })
  }

  Model { parts }
}

fn build(manager: TestClient, model: Model) -> List<Text> {
  _ = manager.send(Server.apartments.add_floors(1, 4, "A"))
  ids = model.all().map(which => {
    part = model.parts[which]
    add_equipment(manager, "{which}", part.service, part.homes.map(home => labels[home]))
  })

  for which, part in model.parts {
    for need in part.needs { add_need(manager, ids[which], need.map(it => ids[it])) }
  }

  ids
}

fn numbers(names: [Text]) -> List<Int> { names.map(name => name.to_int() else never).sorted() }

fn check_board(shown: Board, model: Model) {
  expect shown.lights.map(it => (it.water, it.heat))
    == all_homes.map(home => (model.status(home, :water), model.status(home, :heat)))
  expect numbers(shown.pieces.filter(it => it.is_stopped).map(it => it.name))
    == model.all().filter(it => model.is_stopped(it))
  expect numbers(shown.pieces.filter(it => not it.is_retired).map(it => it.name))
    == model.all().filter(it => model.is_in_use(it))
  expect numbers(shown.jobs.map(it => it.piece.name))
    == model.all().filter(it => model.parts[it].is_down and model.is_in_use(it))
  for job in shown.jobs { check_job(job, model) }
}

fn check_job(job: Job, model: Model) {
  which = job.piece.name.to_int() else never
  (card, after) = (job.outlook, model.repaired([which]))
  water = all_homes.filter(home => model.is_out(home, :water) and not after.is_out(home, :water))
  heat = all_homes.filter(home => model.is_out(home, :heat) and not after.is_out(home, :heat))
  restored = all_homes.filter(home => water.has(home) or heat.has(home))
  expect (job.restores.size, card.water, card.heat) == (restored.size, water.size, heat.size)
  expect card.still_without_other
    == restored.count(home => Service.all.any(service => after.is_out(home, service)))
  expect numbers(card.starts)
    == model.all().filter(it => model.is_stopped(it) and after.runs(it) and model.is_in_use(it))

  resting = all_homes
    .flat_map(home => Service.all.map(service => (home, service)))
    .filter(((home, service)) => model.rests_on(home, service, which))
  blocked = resting.filter(((home, service)) => after.is_out(home, service))
  expect card.services == Service.all.filter(service => resting.any(it => it.1 == service))
  expect card.blocked == all_homes.count(home => blocked.any(it => it.0 == home))
  expect card.carried == all_homes.count(home => {
    own = resting.filter(it => it.0 == home)
    not own.is_empty() and own.all(it => not model.is_out(home, it.1))
  })

  // What's in the way is down and bears on a blocked home, and repairing it too would be enough.
  in_the_way = numbers(card.in_the_way)
  expect in_the_way.all(it => {
    after.parts[it].is_down and blocked.any(((home, service)) => model.rests_on(home, service, it))
  })

  expect not blocked.any(((home, service)) => after.repaired(in_the_way).is_out(home, service))
}

test "the board agrees with a model that tries each repair" (seed: u64) with scenarios {
  set_time_limit(2m)
  play(() => {
    var dice = random.new(seed)
    var model = draw_model(edit dice), order = model.all()
    manager = signed_in("manager")
    ids = build(manager, model)
    dice.shuffle(edit order)
    for which in order {
      expect report_now(manager, ids[which]) is :opened
      model.parts[which].is_down = true
      check_board(manager.send(Server.board.current()), model)
    }
  })
}
