// Fills in the report form in any order, and changes the log behind it in any way.
import calls { Seen }
import test_tabs { css }
import server/scenarios { TestClient, wait }
import ./failures { Times }
import ./helpers { SmallTower, at, log_failure, set_repaired, small_tower, superintendent }
import ./logbook
import ./main { play }
import ./board

table Piece | title: Str {
  pump      | "Main pump"
  backup    | "Backup pump"
  boiler    | "Boiler"
}

type Digit = Int where 0 <= it <= 9
type Entry = choose(Piece) | failed(Digit) | repaired(Digit) | note(Digit)

test "a report saves the last thing that was entered in each field" (entries: List<Entry>)
    with scenarios, test_tabs {
  set_time_limit(2m)
  play(() => {
    manager = small_tower().manager
    tab = manager.open_tab("/board")
    tab.click("Report Main pump")
    var piece = Piece.pump, note = ""
    var times = Times { failed_at: at("03-01 08:00"), repaired_at: none }
    tab.type("When it failed", "2027-03-01T08:00")
    for entry in entries[..min(entries.size, 8)] {
      match entry {
        :choose(other) => {
          tab.type("What has failed?", other.title)
          piece = other
        }
        :failed(hour) => {
          tab.type("When it failed", "2027-02-27T0{hour}:00")
          times.failed_at = at("02-27 0{hour}:00")
        }
        :repaired(minute) => {
          tab.type("When it was repaired", "2027-03-01T08:3{minute}")
          times.repaired_at = at("03-01 08:3{minute}")
        }
        :note(number) => {
          note = "Valve {number}"
          tab.type("What did you find?", note)
        }
      }
    }

    tab.click("Report")
    logged = manager.send(Server.logbook.list())
    expect logged.size == 1 and logged[0].name == piece.title and logged[0].times == times
    expect manager.send(Server.logbook.story(logged[0].id.equipment_id, 0)).steps[0].note == note
  })
}

type Deed = report | repair | reopen | correct_repair | withdraw | add_note

// Does it to the latest failure, and returns false if that's refused.
fn is_done(crew: TestClient, equipment_id: Str, deed: Deed, minute: Int) -> Bool {
  all = crew.send(Server.logbook.list()).filter(it => it.id.equipment_id == equipment_id)
  (latest, now) = (all.last() else never, "03-01 09:{minute.zero_pad(2)}")
  match deed {
    :report => log_failure(crew, equipment_id, now) succeeds
    :repair => crew.send(Server.failures.repair(latest.id, none, "")) succeeds
    :reopen => set_repaired(crew, latest.id, none) succeeds
    :correct_repair => set_repaired(crew, latest.id, at(now)) succeeds
    :withdraw =>
      crew.send(Server.failures.withdraw(latest.id, Seen.of(latest.times), "Why")) succeeds
    :add_note => crew.send(Server.failures.add_note(latest.id, "A note")) succeeds
  }
}

test "a report is stopped once, and only if its equipment was repaired while the form was open" (
  deeds: List<Deed>,
  is_chosen_first: Bool,
  is_offline: Bool,
) with scenarios, test_tabs {
  set_time_limit(2m)
  play(() => {
    SmallTower { manager, pump, boiler, .. } = small_tower()
    log_failure(manager, boiler, "03-01 06:00", "03-01 07:00")
    tab = superintendent("sam").open_tab("/board")
    tab.click(if is_chosen_first { "Report Boiler" } else { "Report Main pump" })
    if is_offline { tab.set_network(:offline, optional: true) }

    log_failure(manager, pump, "03-01 06:00", "03-01 07:00")
    var was_repaired = false
    for minute, deed in deeds[..min(deeds.size, 4)] {
      if is_done(manager, boiler, deed, minute) and deed is :repair | :correct_repair {
        was_repaired = true
      }

      wait(1m)
    }

    tab.set_network(:ok)
    tab.type("What has failed?", "Boiler")
    tab.click("Report")
    expect tab.count(css("dialog .form-error")) == Int(was_repaired)
    if was_repaired { tab.click("Report") }
    expect manager.send(Server.board.current()).jobs.any(job => job.reporters.has("sam"))
  })
}
