#!/usr/bin/env python3
"""Has the last release that stored whole lists get a tower stuck, and opens that with this build.

Run `stet build`, and then `PORT=8099 PROGRAM=tmp/main slow/stuck_tower.py` from the project's top.
"""
import subprocess
import sys
import tempfile

sys.path.insert(0, "test")
from built_server import Refusal, call, running
from many_saves import build_tower, check_tower
from steps import MONTH, add_need, add_piece, days_back, month_credits

OLD_RELEASE = "5df5c8b"


def build_needs():
    """A boiler needs any of ten panels, and one more is unticked from each earlier day. All but one fail."""
    call("building/set_rate", seen=[], rate="6.00", effective="always")
    call("apartments/add_floors", first=1, last=3, doors="A")
    boiler = add_piece("Boiler", "heat", [home["id"] for home in call("apartments/list")])
    panels = [add_piece(f"Panel {number}") for number in range(10)]
    add_need(boiler, panels)
    for count in range(9):
        change = {"was": {"pieces": panels[count:]}, "now": {"pieces": panels[count + 1 :]}}
        call("needs/update", id=boiler, position=0, change=change, effective=days_back(count))
    for panel in panels[:4] + panels[5:]:
        times = {"failed_at": f"{MONTH}-10T08:00", "repaired_at": f"{days_back(0)['since']}T00:00"}
        call("failures/report", equipment_id=panel, seen=0, entered=times)
    return boiler


with tempfile.TemporaryDirectory() as scratch:
    subprocess.run(f"git archive {OLD_RELEASE} | tar -xC {scratch} && cd {scratch} && stet build", shell=True, check=True)
    old_program = f"{scratch}/tmp/main"

    for floors, saves in [(60, 45), (200, 28)]:
        with running(f"{scratch}/{floors}", old_program):
            pump = build_tower(floors, saves)
            try:
                call("failures/report", equipment_id=pump, seen=0, entered={})
                raise SystemExit("the old release wasn't stuck")
            except Refusal as refusal:
                assert "memory limit" in str(refusal), refusal
        for _ in range(2):
            with running(f"{scratch}/{floors}"):
                check_tower(pump, floors, saves)

    with running(f"{scratch}/needs", old_program):
        boiler = build_needs()
        earned, needs = month_credits(), call("needs/of_piece", id=boiler)
    with running(f"{scratch}/needs"):
        assert month_credits() == earned == [4 * 24 * 6] * 3
        assert call("needs/of_piece", id=boiler) == needs
