import server/scenarios { TestClient }
import ./helpers {
  Plant, add_need, add_support, booster_tower, change_need, close_month, day, november,
}
import ./main { play }

fn ticked(manager: TestClient, id: Str) -> List<List<Text>> {
  manager.send(Server.needs.of_piece(id)).map(need => need.details.pieces)
}

test "a manager saves one need at a time, and removes it by unticking every piece" with scenarios {
  play(() => {
    Plant { manager, street, booster, panel, .. } = booster_tower()
    generator = add_support(manager, "Generator")
    change_need(manager, booster, 1, [generator, panel], :now)
    expect ticked(manager, booster) == [[street], [panel, generator]]
    change_need(manager, booster, 0, [], :now)
    expect ticked(manager, booster) == [[], [panel, generator]]
  })
}

test "a need has to be of equipment that exists, and a new one has to have some" with scenarios {
  play(() => {
    Plant { manager, street, panel, .. } = booster_tower()
    expect add_need(manager, street, []) fails e
      and e.message == "Choose the equipment that meets this need."
    expect add_need(manager, street, [panel, "nothing"]) fails e and e.kind is :invalid
    expect add_need(manager, "nothing", [panel]) fails e and e.kind is :not_found
    change = Edit.of(Details { pieces: [] }, Details { pieces: [panel] })
    expect manager.send(Server.needs.update(street, each(-1, 0), change, :now)) fails e
      and e.kind is :not_found
  })
}

test "a tick that two managers both make doesn't date back the whole need" with scenarios {
  play(() => {
    Plant { manager, street, booster, panel, .. } = booster_tower()
    change = Edit.of(Details { pieces: [street] }, Details { pieces: [street, panel] })
    _ = manager.send(Server.needs.update(booster, 0, change, :always))
    expect manager.send(Server.needs.update(booster, 0, change, :always)) fails e
      and e.code == "changed_elsewhere"
  })
}

test "a need can't be added or changed in a closed month" with scenarios {
  play(() => {
    Plant { manager, street, booster, panel, .. } = booster_tower()
    close_month(manager, november)
    closed = Effective.since(day("2026-11-30"))
    expect add_need(manager, street, [panel], closed) fails e
      and e.message.starts_with("That would change a month that has been closed.")
    expect change_need(manager, booster, 0, [], closed) fails e
      and e.message.starts_with("That would change a month that has been closed.")
    open = each(Effective.since(day("2026-12-01")), :always)
    add_need(manager, street, [panel], open)
    change_need(manager, booster, 0, [], open)
  })
}
