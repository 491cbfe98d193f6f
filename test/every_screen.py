#!/usr/bin/env python3
"""Loads screens by their addresses from the built server, which draws them. Scenes leave that out."""
import re
import tempfile

from built_server import add_person, call, get, running, sign_in


def load(log, address):
    """Returns the page's markup, without its scripts and the data that's in them."""
    status, page = get(address)
    assert "Panic" not in log.read_text(), (address, re.findall("Panic.*", log.read_text()))
    assert status < 500, (address, status)
    return re.sub(r"<script.*?</script>", "", page, flags=re.S)


def check_board(log, *texts):
    for name in ["sam", "manager"]:
        sign_in(name)
        page = load(log, "/board")
        assert all(text in page for text in texts), (name, texts)


with tempfile.TemporaryDirectory() as scratch:
    with running(f"{scratch}/small") as log:
        add_person(log, "sam", "superintendent")
        call("apartments/add_floors", first=1, last=3, doors="A")
        details = {"name": "Pump", "homes": [home["id"] for home in call("apartments/list")]}
        pump = call("equipment/add", details=details, service="water", effective="always")
        check_board(log, "Everything is running", "3A: In service")
        call("failures/report", equipment_id=pump, seen=0, entered={})
        check_board(log, "Fix this first", "3A: No water")

    with running(f"{scratch}/sample") as log:
        add_person(log, "sam", "superintendent")
        call("sample/load")
        check_board(log, "Fix this first", "16F: No water or heat")
