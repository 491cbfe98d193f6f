"""Steps that the scripts share, on a server that built_server.py has started."""
import datetime as dt

from built_server import call

# Last month, which is the latest that can be closed.
LAST_DAY = dt.datetime.now(dt.timezone.utc).date().replace(day=1) - dt.timedelta(days=1)
MONTH = f"{LAST_DAY:%Y-%m}"


def add_piece(name, service=None, homes=()):
    details = {"name": name, "homes": list(homes)}
    return call("equipment/add", details=details, service=service, effective="always")


def add_need(piece, pieces):
    call("needs/add", id=piece, details={"pieces": pieces}, effective="always")


def days_back(count):
    """Dates a save back to so many days before the month's last."""
    return {"since": str(LAST_DAY - dt.timedelta(days=count))}


def month_credits(month=MONTH):
    return [row["figures"]["credit"] for row in call("credits/for_month", month=month)["rows"]]
