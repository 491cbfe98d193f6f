import server/scenarios
import ./effective { Effective }
import ./helpers {
  BoosterTower, ThreeHomes, add_equipment, booster_tower, change_homes, change_need, credits_for,
  day, december, log_failure, three_homes,
}
import ./main { play }

fn from(date: Str) -> Effective { :since(day("2026-{date}")) }

test "a broken pump stays in a need, and what it stops stays on its homes, whatever the date"
    with scenarios {
  play(() => {
    BoosterTower { manager, street, booster, .. } = booster_tower()
    log_failure(manager, street, "2026-12-20 08:00")
    for effective in [Effective.now, from("12-25"), from("12-01"), :always] {
      expect change_need(manager, booster, 0, [], effective) fails e
        and e.message
          == "Street pump is down, and this need has nothing else. List what replaces it first."
      expect change_homes(manager, booster, ["3A"], effective) fails e
        and e.message
          == "It's stopped, and 2A has nothing else for its water. List what replaces it first."
    }
  })
}

test "a broken pump is kept until the day that its replacement starts" with scenarios {
  play(() => {
    BoosterTower { manager, street, booster, .. } = booster_tower()
    log_failure(manager, street, "2026-12-20 08:00")
    new_pump = add_equipment(manager, "New pump", :water, ["1A"], from("12-25"))
    change_need(manager, booster, 0, [street, new_pump], from("12-25"))

    expect change_homes(manager, street, [], from("12-22")) fails e
      and e.message.starts_with(
        "It's down, and 1A has nothing else for its water until Dec 25 at 12:00 AM."
      )
    change_homes(manager, street, [], from("12-25"))
    expect change_need(manager, booster, 0, [new_pump], from("12-22")) fails e
      and e.message.starts_with(
        "Street pump is down, and this need has nothing else until Dec 25 at 12:00 AM."
      )
    change_need(manager, booster, 0, [new_pump], from("12-25"))
    expect credits_for(manager, december) == ["672.00", "672.00", "672.00"]

    expect change_homes(manager, street, [], :always) fails e
      and e.message.starts_with("It's down, and 1A has nothing else for its water until Dec 25")
  })
}

test "one save can swap a broken piece for its replacement" with scenarios {
  play(() => {
    BoosterTower { manager, street, booster, .. } = booster_tower()
    log_failure(manager, street, "2026-12-20 08:00")
    new_pump = add_equipment(manager, "New pump", :water, ["1A"], from("12-25"))
    change_need(manager, booster, 0, [new_pump], from("12-25"))
    expect credits_for(manager, december) == ["672.00", "672.00", "672.00"]
  })
}

test "a piece hasn't run since it was stopped, even if its own failure began later" with scenarios {
  play(() => {
    BoosterTower { manager, street, booster, .. } = booster_tower()
    ran_between = each(true, false)
    log_failure(
      manager,
      street,
      "2026-12-20 08:00",
      if ran_between { "2026-12-25 07:59" } else { "2026-12-25 08:00" },
    )
    log_failure(manager, booster, "2026-12-25 08:00")
    _ = add_equipment(manager, "New booster", :water, ["2A", "3A"], from("12-25"))
    expect (change_homes(manager, booster, [], from("12-22")) succeeds) == ran_between
  })
}

test "dating back a need's removal is refused while a piece that it had is still down"
    with scenarios {
  play(() => {
    BoosterTower { manager, street, booster, .. } = booster_tower()
    change_need(manager, booster, 0, [], from("12-25"))
    is_repaired = each(true, false)
    log_failure(
      manager,
      street,
      "2026-12-20 08:00",
      if is_repaired { some("01-02 08:00") } else { none },
    )
    expect (change_need(manager, booster, 0, [], :always) succeeds) == is_repaired
  })
}

test "a boiler doesn't replace a pump" with scenarios {
  play(() => {
    ThreeHomes { manager, pump } = three_homes()
    log_failure(manager, pump, "2026-12-20 08:00")
    _ = add_equipment(manager, "Boiler", :heat, ["1A", "2A", "3A"])
    expect change_homes(manager, pump, ["1A", "2A"]) fails e and e.kind is :invalid
  })
}
