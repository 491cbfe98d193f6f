#!/usr/bin/env python3
"""Loads screens by their addresses from the built server, which draws them. Scenes leave that out."""
import re
import tempfile
from pathlib import Path

from built_server import add_person, call, get, running, sign_in, sign_out
from steps import add_piece

# Each screen's address is read from its view, so that one that's added later is loaded too.
SITE = Path(__file__).resolve().parent.parent / "site/src"
SCREENS = [found for file in SITE.glob("*.stet") for found in re.findall(r'\)\s+at "(/[^"]*)"', file.read_text())]
assert "/board" in SCREENS and "/log/{id}/{position}" in SCREENS


def load(log, address):
    """Returns the page's markup, without its scripts and the data that's in them."""
    status, page = get(address)
    assert "Panic" not in log.read_text(), (address, re.findall("Panic.*", log.read_text()))
    assert status < 500, (address, status)
    return re.sub(r"<script.*?</script>", "", page, flags=re.S)


def check_board(log, *texts):
    for name in ["sam", "manager"]:
        sign_in(name)
        page = load(log, "/board")
        assert all(text in page for text in texts), (name, texts)


def check_every_screen(log, names):
    sign_in()
    failures = [entry["id"] for entry in call("logbook/list")]
    examples = {
        "/apartments/{id}": [f"/apartments/{home['id']}" for home in call("apartments/list")[-2:]],
        "/equipment/{id}": [f"/equipment/{piece['id']}" for piece in call("equipment/list")],
        "/log/{id}/{position}": [f"/log/{id['equipment_id']}/{id['position']}" for id in failures],
    }
    addresses = [each for screen in SCREENS for each in (examples[screen] if "{" in screen else [screen])]
    for name in [None, *names]:
        sign_in(name) if name else sign_out()
        for address in [*addresses, "/nowhere"]:
            load(log, address)
    sign_in()


def move_in(name, home):
    tenant_id = next(person["id"] for person in call("people/list") if person["name"] == name)
    call("tenancies/move_in", tenant_id=tenant_id, apartment_id=home["id"], first_day="1990-01-01")


with tempfile.TemporaryDirectory() as scratch:
    with running(f"{scratch}/small") as log:
        add_person(log, "sam", "superintendent")
        add_person(log, "ann", "tenant")
        everyone = ["ann", "sam", "manager"]
        check_every_screen(log, everyone)

        call("apartments/add_floors", first=1, last=3, doors="A")
        homes = call("apartments/list")
        move_in("ann", homes[0])
        pump = add_piece("Pump", "water", [home["id"] for home in homes])
        check_every_screen(log, everyone)
        check_board(log, "Everything is running", "3A: In service")
        call("failures/report", equipment_id=pump, seen=0, entered={})
        check_board(log, "Fix this first", "3A: No water")

    with running(f"{scratch}/sample") as log:
        add_person(log, "sam", "superintendent")
        add_person(log, "ann", "tenant")
        call("sample/load")
        homes = call("apartments/list")
        for name, home in [("ann", homes[-1]), ("ann", homes[0]), ("sam", homes[-2])]:
            move_in(name, home)
        check_every_screen(log, everyone)
        check_board(log, "Fix this first", "16F: No water or heat")
        assert {light["heat"] for light in call("board/current")["lights"]} == {"on", "reduced", "out"}
