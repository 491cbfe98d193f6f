import server/scenarios { TestClient }
import ./helpers { Scene, change_homes, first_failure, log_failure, small_tower }
import ./main { play }

fn ranking(crew: TestClient) -> List<Text> {
  crew.send(Server.board.current()).jobs.map(job => "{job.piece.name}: {job.restores.size}")
}

test "a repair is ranked by the homes that it restores, not by those that it supplies"
    with scenarios {
  play(() => {
    Scene { manager, pump, backup, boiler } = small_tower()
    log_failure(manager, pump, "03-01 06:00")
    log_failure(manager, boiler, "03-01 07:00")
    expect ranking(manager) == ["Boiler: 5", "Main pump: 4"]
    log_failure(manager, backup, "03-01 08:00")
    expect ranking(manager) == ["Main pump: 6", "Boiler: 5", "Backup pump: 2"]
    manager.send(Server.failures.repair(first_failure(pump), none, ""))
    expect ranking(manager) == ["Boiler: 5", "Backup pump: 0"]
  })
}

test "in a tie, the repair that has waited longest comes first" with scenarios {
  play(() => {
    Scene { manager, pump, boiler, .. } = small_tower()
    change_homes(manager, boiler, ["1A", "1B", "2A", "2B"])
    log_failure(manager, pump, "03-01 07:00")
    log_failure(manager, boiler, "03-01 06:00")
    expect ranking(manager) == ["Boiler: 4", "Main pump: 4"]
  })
}

test "equipment that's down can only be retired once its homes have something else" with scenarios {
  play(() => {
    Scene { manager, pump, backup, .. } = small_tower()
    log_failure(manager, pump, "03-01 07:00")
    expect change_homes(manager, pump, []) fails e
      and e.message.starts_with("It's down, and 2A has")
    change_homes(manager, backup, ["1A", "1B", "2A", "2B", "3A", "3B"])
    change_homes(manager, pump, [])
    expect ranking(manager).is_empty()
  })
}
