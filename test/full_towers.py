#!/usr/bin/env python3
"""Grows a tower's equipment in each way until that's refused. The crew can then still log failures."""
import itertools
import tempfile

from built_server import Refusal, call, running, timed
from steps import MONTH, add_need, add_piece, month_credits


def shared_pumps(pump, homes):
    for number in range(1_500):
        add_piece(f"Pump {number}", "water", homes)


def reticking(pump, homes):
    was = call("equipment/one", id=pump)["details"]
    for number in range(1_500):
        change = {"was": was, "now": was | {"homes": homes if number % 2 else homes[:1]}}
        was = call("equipment/update", id=pump, change=change, effective="now")


def own_heaters(pump, homes):
    for number, home in zip(range(30_000), itertools.cycle(homes)):
        add_piece(f"Heater {number}", "heat", [home])


def long_chain(pump, homes):
    upper = pump
    for number in range(30_000):
        lower = add_piece(f"Link {number}")
        add_need(upper, [lower])
        upper = lower


def wide_needs(pump, homes):
    chain = [pump] + [add_piece(f"Link {number}") for number in range(1_000)]
    for number, upper in enumerate(chain[:-1]):
        add_need(upper, chain[number + 1 :][:50])


def check(*ways):
    print(*(grow.__name__ for grow in ways))
    call("apartments/add_floors", first=1, last=200, doors="A B C D E F G H J K")
    homes = [home["id"] for home in call("apartments/list")]
    pump = add_piece("Main pump", "water", homes)
    for grow in ways:
        try:
            grow(pump, homes)
        except Refusal as refusal:
            assert "The tower is full" in str(refusal), refusal

    timed("closing/close", seen={"month": MONTH, "credits": month_credits()})
    pieces = call("board/current")["pieces"]
    for piece in {pump, pieces[-1]["id"]}:
        timed("failures/report", equipment_id=piece, seen=0, entered={})
    assert call("board/current")["jobs"]
    timed("failures/repair", id={"equipment_id": pump, "position": 0}, note="")


with tempfile.TemporaryDirectory() as scratch:
    for number, ways in enumerate([[reticking], [own_heaters], [wide_needs], [shared_pumps, long_chain]]):
        with running(f"{scratch}/{number}"):
            check(*ways)
