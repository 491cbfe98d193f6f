#!/usr/bin/env python3
"""Runs the built server with 600 homes and 2,000 failures, and checks a month against plain sets.

Then it grows the tower to 2,000 homes that share their equipment, and times each screen's query.
Last, a new server does the same for a tower whose equipment has needs, with a chain of 500 pieces,
and downloads its credits by tenant.
"""
import csv
import datetime as dt
import random
import tempfile
import time
from collections import Counter

from built_server import SLOWEST_CALL, Refusal, call, get, running, timed
from steps import add_need, add_piece, month_credits

MINUTE = dt.timedelta(minutes=1)
NOW = dt.datetime.now(dt.timezone.utc).replace(second=0, microsecond=0, tzinfo=None)


def timed_sheet(address):
    start = time.monotonic()
    status, body = get(address)
    seconds = time.monotonic() - start
    print(f"{address}: {seconds * 1000:.0f} ms")
    assert status == 200 and seconds < SLOWEST_CALL, (address, status)
    return list(csv.reader(body.splitlines()))[1:]


def log_failures(equipment_id, draws):
    """Logs 100 failures in the past 350 days, and returns the minutes that they cover."""
    down = set()
    for count in range(100):
        start = NOW - (100 - count) * 5000 * MINUTE + draws.randrange(2000) * MINUTE
        length = draws.randrange(1, 2500)
        times = {"failed_at": start.isoformat(), "repaired_at": (start + length * MINUTE).isoformat()}
        call("failures/report", equipment_id=equipment_id, seen=count, entered=times)
        down.update(start + minute * MINUTE for minute in range(length))
    call("failures/report", equipment_id=equipment_id, seen=100, entered={})
    return down


def check():
    call("building/set_rate", seen=[], rate="6.00", effective="always")
    call("apartments/add_floors", first=1, last=60, doors="A B C D E F G H J K")
    homes = call("apartments/list")
    last_month = NOW.replace(day=1) - dt.timedelta(days=1)

    # Each zone of twelve floors has two pumps and two boilers.
    draws, expected = random.Random(1), []
    for zone in range(5):
        ids = [home["id"] for home in homes[zone * 120 : (zone + 1) * 120]]
        lost = set()
        for service in ["water", "heat"]:
            pair = []
            for side in "AB":
                added = add_piece(f"{service} {zone}{side}", service, ids)
                pair.append(log_failures(added, draws))
            lost |= pair[0] & pair[1]
        expected += [sum((at.year, at.month) == (last_month.year, last_month.month) for at in lost)] * 120

    account = timed("credits/for_month", month=f"{last_month:%Y-%m}")
    assert [row["figures"]["lost"] for row in account["rows"]] == expected
    assert round(float(account["total"]) * 10) == sum(expected) > 0

    manager_id = call("people/list")[0]["id"]
    call("tenancies/move_in", tenant_id=manager_id, apartment_id=homes[0]["id"], first_day="1990-01-01")
    assert timed("my_home/current")["services"][0]["status"] == "out"
    assert len(timed("board/current")["jobs"][0]["restores"]) == 120
    assert len(timed("logbook/list")) == 2020
    timed("apartments/list")
    timed("logbook/story", equipment_id=added, position=0)

    # Months that lost service close in order.
    for month in sorted({f"{last_month - dt.timedelta(days=days):%Y-%m}" for days in range(350)}):
        timed("closing/close", seen={"month": month, "credits": month_credits(month)})

    # Once a month is closed, each save compares all that its credits rest on.
    lease = call("homes/account", id=homes[0]["id"])["shares"][0]["lease"]
    timed("tenancies/set_dates", id=lease["id"], change={"was": lease["dates"], "now": {"first_day": "2000-01-01"}})
    timed("failures/repair", id={"equipment_id": added, "position": 100}, note="")
    timed("building/set_rate", seen=call("building/settings")["rates"], rate="9.00", effective="always")
    closed = call("credits/for_month", month=account["month"])
    assert closed["standing"] == "closed"
    assert [row["figures"] for row in closed["rows"]] == [row["figures"] for row in account["rows"]]


def check_shared_equipment():
    call("apartments/add_floors", first=61, last=200, doors="A B C D E F G H J K")
    ids = [home["id"] for home in call("apartments/list")]
    for number in range(8):
        details = {"name": f"Shared {number}", "homes": ids}
        added = call("equipment/add", details=details, service="water", effective="now")

        # Each change to its homes is kept, and no query should pay for that once for every home.
        for count in range(1, 21):
            was = call("equipment/one", id=added)["details"]
            change = {"was": was, "now": was | {"homes": ids[:-count]}}
            call("equipment/update", id=added, change=change, effective="now")

    # Unticking a home from the start stores one tick, however many changes the piece has had.
    for home_id in ids[1:6]:
        was = call("equipment/one", id=added)["details"]
        change = {"was": was, "now": was | {"homes": [each for each in was["homes"] if each != home_id]}}
        timed("equipment/update", id=added, change=change, effective="always")

    assert timed("apartments/list")[0]["water"].count("Shared") == 8
    for route in ["board/current", "credits/for_month", "equipment/list", "equipment/choices", "my_home/current"]:
        timed(route)
    timed("homes/account", id=ids[0])

    # Taking a broken piece off its homes checks that each of them has another.
    call("failures/report", equipment_id=added, seen=0, entered={})
    was = call("equipment/one", id=added)["details"]
    timed("equipment/update", id=added, change={"was": was, "now": was | {"homes": []}}, effective="now")


def check_sheet_by_tenant(tenant_id, homes, lost_by_home, last_day):
    """Moves someone into each home during the month, apart from the last, which has them already."""
    expected = []
    for number, (home, lost) in enumerate(zip(homes, lost_by_home)):
        moved_in = 1 if home is homes[-1] else 1 + number % last_day.day
        if home is not homes[-1]:
            first_day = str(last_day.replace(day=moved_in))
            call("tenancies/move_in", tenant_id=tenant_id, apartment_id=home["id"], first_day=first_day)
        for name, first, last in [("", 1, moved_in - 1), ("Manager", moved_in, last_day.day)]:
            if minutes := sum(lost[day] for day in range(first, last + 1)):
                dates = [str(last_day.replace(day=day)) for day in (first, last)]
                expected.append([home["label"], name, *dates, str(minutes), f"{minutes / 10:.2f}", "no"])

    assert timed_sheet(f"/credits-by-tenant.csv?month={last_day:%Y-%m}") == expected


def check_needs():
    call("building/set_rate", seen=[], rate="6.00", effective="always")
    call("apartments/add_floors", first=1, last=200, doors="A B C D E F G H J K")
    homes = [home["id"] for home in call("apartments/list")]
    last_month = NOW.replace(day=1) - dt.timedelta(days=1)

    # Power comes up the chain, whose order is unlike that of its ids and names.
    draws, chain = random.Random(2), [add_piece(f"Link {number}") for number in range(500)]
    draws.shuffle(chain)
    for lower, upper in zip(chain, chain[1:]):
        add_need(upper, [lower])
    no_power = log_failures(chain[0], draws)

    # Each zone's pumps need one of those below, and its boilers need the power.
    lost_by_home, no_water, pumps_below = [], set(), []
    for zone in range(5):
        ids = homes[zone * 400 : (zone + 1) * 400]
        pumps = [add_piece(f"Pump {zone}{side}", "water", ids) for side in "AB"]
        boilers = [add_piece(f"Boiler {zone}{side}", "heat", ids) for side in "AB"]
        for pump, boiler in zip(pumps, boilers):
            add_need(boiler, [chain[-1]])
            if pumps_below:
                add_need(pump, pumps_below)
        no_water |= log_failures(pumps[0], draws) & log_failures(pumps[1], draws)
        lost = no_water | no_power | (log_failures(boilers[0], draws) & log_failures(boilers[1], draws))
        days = Counter(at.day for at in lost if (at.year, at.month) == (last_month.year, last_month.month))
        lost_by_home += [days] * 400
        pumps_below = pumps

    rows = timed("credits/for_month", month=f"{last_month:%Y-%m}")["rows"]
    assert [row["figures"]["lost"] for row in rows] == [sum(days.values()) for days in lost_by_home]

    # Everything that was given failures is still down.
    timed("failures/repair", id={"equipment_id": boilers[0], "position": 100}, note="")
    jobs = timed("board/current")["jobs"]
    assert [len(job["restores"]) for job in jobs[:4]] == [400, 400, 400, 0]
    power = next(job["outlook"] for job in jobs if job["piece"]["id"] == chain[0])
    assert (len(power["starts"]), len(power["in_the_way"]), power["blocked"]) == (500, 8, 1600)
    assert sum(piece["is_stopped"] for piece in timed("equipment/list")) == 500
    manager_id = call("people/list")[0]["id"]
    call("tenancies/move_in", tenant_id=manager_id, apartment_id=homes[-1], first_day="1990-01-01")
    timed("my_home/current")
    timed("logbook/story", equipment_id=chain[0], position=0)

    check_sheet_by_tenant(manager_id, rows, lost_by_home, last_month.date())

    try:
        add_need(chain[0], [boilers[0]])
        raise SystemExit("a loop was accepted")
    except Refusal as refusal:
        assert str(refusal).count("which needs") == 500, refusal

    change = {"was": {"pieces": [chain[249]]}, "now": {"pieces": [chain[0]]}}
    timed("needs/update", id=chain[250], position=0, change=change, effective="always")


with tempfile.TemporaryDirectory() as scratch:
    with running(f"{scratch}/plain"):
        check()
        check_shared_equipment()
    with running(f"{scratch}/needs"):
        check_needs()
