import calls { Edit }
import server/scenarios
import ./apartments
import ./equipment
import ./helpers { ThreeHomes, add_equipment, home_ids, three_homes }
import ./main { play }

type Gap = Int where 0 <= it <= 3

// The letters A, B and C, with so many spaces between each two.
data Spacing { first: Gap, second: Gap }

fn Spacing.name(self) -> Text { "A{" ".repeat(@first)}B{" ".repeat(@second)}C" }

fn Spacing.looks_like(self, other: Spacing) -> Bool {
  (@first > 0) == (other.first > 0) and (@second > 0) == (other.second > 0)
}

fn is_refused(step: fn() fails calls.CallError) -> Bool {
  step() catch refusal {
    expect refusal.field == "name" or refusal.field == "label"
    return true
  }

  false
}

test "a name is taken just if it looks like one that's listed" (
  listed: Spacing,
  typed: Spacing,
  is_renaming: Bool,
) with scenarios {
  play(() => {
    ThreeHomes { manager, pump } = three_homes()
    manager.send(Server.apartments.add(listed.name(), 1))
    _ = add_equipment(manager, listed.name(), :heat, ["1A"])
    (name, is_taken) = (typed.name(), typed.looks_like(listed))
    if is_renaming {
      home = apartments.Details { label: "1A", floor: 1 }
      relabeled = Edit.of(home, apartments.Details { ..home, label: name })
      relabeling = Server.apartments.update(home_ids(manager, ["1A"])[0], relabeled)
      expect is_refused(() => { _ = manager.send(relabeling) }) == is_taken

      piece = manager.send(Server.equipment.one(pump)).details
      renamed = Edit.of(piece, equipment.Details { ..piece, name })
      renaming = Server.equipment.update(pump, renamed, :now)
      expect is_refused(() => { _ = manager.send(renaming) }) == is_taken
    } else {
      expect is_refused(() => manager.send(Server.apartments.add(name, 1))) == is_taken
      expect is_refused(() => { _ = add_equipment(manager, name, :water, ["1A"]) }) == is_taken
    }
  })
}

test "a tab or a no-break space counts as a space" with scenarios {
  gap = each("\t", "\u{a0}")
  play(() => {
    expect add_equipment(three_homes().manager, "Main{gap}pump", :water, ["1A"]) fails e
      and e.message == "Another piece of equipment has that name."
  })
}
