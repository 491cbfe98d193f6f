// Plays random hours against the real server, with each change made "now", and compares it with a
// model that ticks once a minute. winter.tests covers months, and changes that are dated back.
import calls { Seen }
import server/scenarios { wait }
import ./board
import ./credits
import ./failures { FailureId, Report }
import ./helpers { SmallTower, change_homes, march, set_credit, small_tower }
import ./main { play }
import ./money { Money }

type Which = pump | backup | boiler
type HomeNumber = Int where 0 <= it < 6
type Pause = Int where 1 <= it <= 90

type Step = report(Which) | repair(Which) | toggle(Which, HomeNumber) | set_rate(u8) | pause(Pause)

const labels: [Str] = ["1A", "1B", "2A", "2B", "3A", "3B"]

data ModelPiece { is_water: Bool, homes: List<Int>, is_down: Bool = false, repairs: Int = 0 }
data Count { water: Int = 0, heat: Int = 0, lost: Int = 0, sixtieths: Int = 0 }

data Model {
  rate: Int = 600,
  counts: List<Count> = List.filled(6, Count {}),
  pieces: List<ModelPiece> = [
    ModelPiece { is_water: true, homes: [0, 1, 2, 3, 4, 5] },
    ModelPiece { is_water: true, homes: [0, 1] },
    ModelPiece { is_water: false, homes: [1, 2, 3, 4, 5] },
  ],
}

fn Model.suppliers(self, home: Int, is_water: Bool) -> List<ModelPiece> {
  @pieces.filter(piece => piece.is_water == is_water and piece.homes.has(home))
}

fn Model.is_out(self, home: Int, is_water: Bool) -> Bool {
  suppliers = @suppliers(home, is_water)
  not suppliers.is_empty() and suppliers.all(piece => piece.is_down)
}

fn Model.tick(edit self) {
  for home in 0..6 {
    (no_water, no_heat) = (@is_out(home, true), @is_out(home, false))
    @counts[home].water += Int(no_water)
    @counts[home].heat += Int(no_heat)
    @counts[home].lost += Int(no_water or no_heat)
    @counts[home].sixtieths += Int(no_water or no_heat) * @rate
  }
}

// Tries each repair, and returns the most homes that one restored.
fn Model.best_repair(self) -> Int {
  var best = 0
  for i, piece in @pieces {
    var after = copy self, restored = 0
    after.pieces[i].is_down = false
    for home in 0..6 {
      restored += Int(@is_out(home, piece.is_water) and not after.is_out(home, piece.is_water))
    }

    best = max(best, restored)
  }

  best
}

fn take_step(small: SmallTower, edit model: Model, step: Step) {
  (manager, ids) = (small.manager, [copy small.pump, copy small.backup, copy small.boiler])
  match step {
    :report(which) => {
      edit piece = model.pieces[Int(which)]
      outcome =
        manager.send(Server.failures.report(ids[Int(which)], Seen.of(piece.repairs), Report {}))
      expect (outcome is :joined) == piece.is_down
      piece.is_down = true
    }
    :repair(which) => {
      edit piece = model.pieces[Int(which)]
      id = FailureId { equipment_id: ids[Int(which)], position: piece.repairs }
      expect (manager.send(Server.failures.repair(id, none, "")) fails _) != piece.is_down
      piece.repairs += Int(piece.is_down)
      piece.is_down = false
    }
    :toggle(which, home) => toggle(small, edit model, ids[Int(which)], Int(which), home)
    :set_rate(cents) => {
      set_credit(manager, Money.units(cents), :now)
      model.rate = cents
    }
    :pause(minutes) => {
      wait(1m * minutes)
      for _ in 0..minutes { model.tick() }
    }
  }
}

fn toggle(small: SmallTower, edit model: Model, id: Str, index: Int, home: Int) {
  piece = copy model.pieces[index]
  has_home = piece.homes.has(home)
  homes = if has_home { piece.homes.filter(it => it != home) } else { piece.homes + [home] }
  is_stranded = has_home and piece.is_down and model.suppliers(home, piece.is_water).size == 1
  expect (change_homes(small.manager, id, homes.map(it => labels[it])) fails _) == is_stranded
  if not is_stranded { model.pieces[index].homes = homes }
}

test "the server agrees with a model that counts each minute" (steps: List<Step>) with scenarios {
  set_time_limit(2m)
  play(() => {
    small = small_tower()
    var model = Model {}
    for step in steps[..min(steps.size, 40)] {
      take_step(small, edit model, step)
      take_step(small, edit model, :pause(1))
      first_job = small.manager.send(Server.board.current()).jobs.first()?.restores.size
      expect (first_job else 0) == model.best_repair()
    }

    for home, row in small.manager.send(Server.credits.for_month(march)).rows {
      count = model.counts[home]
      expect (row.figures.water, row.figures.heat, row.figures.lost)
        == (count.water, count.heat, count.lost)
      expect row.figures.credit.units == (count.sixtieths + 30) / 60
    }
  })
}
