// Fills in the report form in any order.
import test_tabs
import server/scenarios
import ./failures { Times }
import ./helpers { at, small_tower }
import ./logbook
import ./main { play }

table Piece | title: Str {
  pump      | "Main pump"
  backup    | "Backup pump"
  boiler    | "Boiler"
}

type Digit = Int where 0 <= it <= 9
type Entry = choose(Piece) | failed(Digit) | repaired(Digit) | note(Digit)

test "a report saves the last thing that was entered in each field" (entries: List<Entry>)
    with scenarios, test_tabs {
  set_time_limit(2m)
  play(() => {
    manager = small_tower().manager
    tab = manager.open_tab("/board")
    tab.click("Report Main pump")
    var piece = Piece.pump, note = ""
    var times = Times { failed_at: at("03-01 08:00"), repaired_at: none }
    tab.type("When it failed", "2027-03-01T08:00")
    for entry in entries[..min(entries.size, 8)] {
      match entry {
        :choose(other) => {
          tab.type("What has failed?", other.title)
          piece = other
        }
        :failed(hour) => {
          tab.type("When it failed", "2027-02-27T0{hour}:00")
          times.failed_at = at("02-27 0{hour}:00")
        }
        :repaired(minute) => {
          tab.type("When it was repaired", "2027-03-01T08:3{minute}")
          times.repaired_at = at("03-01 08:3{minute}")
        }
        :note(number) => {
          note = "Valve {number}"
          tab.type("What did you find?", note)
        }
      }
    }

    tab.click("Report")
    logged = manager.send(Server.logbook.list())
    expect logged.size == 1 and logged[0].name == piece.title and logged[0].times == times
    expect manager.send(Server.logbook.story(logged[0].id.equipment_id, 0)).steps[0].note == note
  })
}
