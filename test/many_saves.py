#!/usr/bin/env python3
"""Dates back many changes to a large tower's equipment, and checks that it still works."""
import tempfile

from built_server import call, running, timed
from steps import LAST_DAY, MONTH, add_piece, days_back, month_credits


def build_tower(floors, saves):
    """Unticks one more of the boiler's homes from each earlier day, and closes last month."""
    call("building/set_rate", seen=[], rate="6.00", effective="always")
    call("apartments/add_floors", first=1, last=floors, doors="A B C D E F G H J K")
    homes = [home["id"] for home in call("apartments/list")]
    boiler, pump = add_piece("Boiler", "heat", homes), add_piece("Pump", "water", homes)
    was = call("equipment/one", id=boiler)["details"]
    for count in range(saves):
        change = {"was": was, "now": was | {"homes": homes[count + 1 :]}}
        was = call("equipment/update", id=boiler, change=change, effective=days_back(count))

    times = {"failed_at": f"{MONTH}-10T08:00", "repaired_at": f"{MONTH}-10T12:00"}
    call("failures/report", equipment_id=boiler, seen=0, entered=times)
    call("closing/close", seen={"month": MONTH, "credits": month_credits()})
    return pump


def check_tower(pump, floors, saves):
    # After a month of 31 days, that's 576 of 600 homes, or 1,921 of 2,000.
    expected = [0 if LAST_DAY.day - 10 <= number < saves else 24 for number in range(floors * 10)]
    assert month_credits() == expected

    timed("failures/report", equipment_id=pump, seen=0, entered={})
    assert len(timed("board/current")["jobs"][0]["restores"]) == floors * 10
    timed("building/set_rate", seen=call("building/settings")["rates"], rate="9.00", effective="now")
    timed("people/invite", name="Ann", email="ann@example.com", role="tenant")
    timed("closing/reopen", month=MONTH)
    timed("closing/close", seen={"month": MONTH, "credits": expected})


if __name__ == "__main__":
    with tempfile.TemporaryDirectory() as scratch:
        for floors, saves in [(60, 45), (200, 100)]:
            with running(f"{scratch}/{floors}"):
                pump = build_tower(floors, saves)
                check_tower(pump, floors, saves)
            with running(f"{scratch}/{floors}"):
                check_tower(pump, floors, saves)
