"""Starts the built server, and calls it as the page would. The scripts share this."""
import http.client
import json
import os
import re
import subprocess
import time
import uuid
from contextlib import contextmanager
from pathlib import Path

PORT = int(os.environ["PORT"])
SLOWEST_CALL = 3  # in seconds, with room for a busy machine
cookie = ""


class Refusal(Exception):
    """The server turned a call down. Its text has the route, the status and the reply."""


def call(route, **arguments):
    global cookie
    connection = http.client.HTTPConnection("127.0.0.1", PORT, timeout=30)
    headers = {
        "content-type": "application/json",
        "origin": f"http://127.0.0.1:{PORT}",
        "idempotency-key": str(uuid.uuid4()),
        "cookie": cookie,
    }
    connection.request("POST", f"/_calls/{route}", json.dumps(arguments), headers)
    reply = connection.getresponse()
    body = reply.read()
    if reply.status >= 300:
        raise Refusal(f"{route}: {reply.status} {body.decode()}")
    cookie = (reply.getheader("set-cookie") or cookie).split(";")[0]
    return json.loads(body) if body else None


def timed(route, **arguments):
    start = time.monotonic()
    answer = call(route, **arguments)
    seconds = time.monotonic() - start
    print(f"{route}: {seconds * 1000:.0f} ms")
    assert seconds < SLOWEST_CALL, route
    return answer


def get(address):
    connection = http.client.HTTPConnection("127.0.0.1", PORT, timeout=30)
    connection.request("GET", address, headers={"cookie": cookie, "accept": "text/html,*/*"})
    reply = connection.getresponse()
    return reply.status, reply.read().decode()


def sign_out():
    global cookie
    cookie = ""


def sign_in(name="manager"):
    sign_out()
    for _ in range(600):
        try:
            return call("account/sign_in", email=f"{name}@example.com", password="a-password")
        except ConnectionError:
            time.sleep(0.1)
    raise SystemExit("the server didn't start")


def add_person(log, name, role):
    """Invites someone, and follows the link in the mail that the server logs."""
    known = len(log.read_text())
    call("people/invite", name=name, email=f"{name}@example.com", role=role)
    for _ in range(300):
        if link := re.search(r"/reset#([\w.~-]+)", log.read_text()[known:]):
            return call("reset/set_password", code=link[1], password="a-password")
        time.sleep(0.1)
    raise SystemExit("no invitation was sent")


@contextmanager
def running(folder, program=os.environ["PROGRAM"]):
    """Runs a server on this data folder, signs in as its manager, and gives the log's path."""
    settings = {"ADMIN_EMAIL": "manager@example.com", "ADMIN_PASSWORD": "a-password", "DATA": folder, "SMTP": "log"}
    log = Path(f"{folder}.log")
    with log.open("w") as output:
        server = subprocess.Popen([program], env=os.environ | settings, stdout=output, stderr=output)
    try:
        sign_in()
        yield log
    finally:
        server.terminate()
        server.wait()
