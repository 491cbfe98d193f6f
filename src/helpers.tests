// Steps that the scenes share. Each makes the calls that the page would.
import calls { Edit, Seen }
import server/scenarios { TestClient }
import ./building { Details, Rate }
import ./effective { Effective }

pub fn set_credit(manager: TestClient, rate: Rate, effective: Effective = :always) {
  seen = Seen.of(manager.send(Server.building.settings()).rates)
  manager.send(Server.building.set_rate(seen, rate, effective))
}

pub fn set_time_zone(manager: TestClient, time_zone: Str) {
  details = manager.send(Server.building.settings()).details
  _ = manager.send(Server.building.update(Edit.of(details, Details { ..details, time_zone })))
}
