#!/usr/bin/env python3
"""Opens a drawing that was drawn before prizes could be given away, and gives one away.

The last build without that wrote before_leftovers.tar.gz. Ann has collected the bike, Bo was passed
for the books, the cake is waiting for Cy, nobody entered the kite, and Gran is on no list.
"""
import json
import os
import subprocess
import time
import urllib.request
import uuid
from pathlib import Path

URL = os.environ["URL"].rstrip("/")
browser = urllib.request.build_opener(urllib.request.ProxyHandler({}), urllib.request.HTTPCookieProcessor())


def call(export, **arguments):
    headers = {"content-type": "application/json", "idempotency-key": str(uuid.uuid4()), "origin": URL}
    return json.load(browser.open(urllib.request.Request(f"{URL}/_calls/{export}", json.dumps(arguments).encode(), headers)))


def wait_for_server():
    for _ in range(600):
        try:
            return browser.open(f"{URL}/healthz")
        except OSError:
            time.sleep(0.1)


def summary(row):
    holder = row.get("holder", {})
    passes = [(it["guest"]["name"], it["guest"]["entry"], it["passed_by"]) for it in row["skipped"]]
    return row["prize"]["name"], holder.get("name"), holder.get("entry"), passes, row.get("handover")


subprocess.run(["tar", "-xzf", Path(__file__).with_name("before_leftovers.tar.gz"), "--no-same-owner"], check=True)
server = subprocess.Popen([os.environ["PROGRAM"]], env=os.environ | {"DATA": "data", "DATA_THERE": "1", "SMTP": "log"})
try:
    wait_for_server()
    call("account/sign_in", email="admin@example.com", password="a-long-password")
    [drawing] = [it["id"] for it in call("drawings/list")]
    desk = call("pickup/desk", drawing_id=drawing)
    assert [summary(row) for row in desk] == [
        ("Bike", "Ann (slip 1)", 1, [], {"volunteer": "Organizer", "at": "2027-01-08T13:34:37.815Z"}),
        ("Books", None, None, [("Bo (slip 2)", 2, "Organizer")], None),
        ("Cake", "Cy (slip 3)", 3, [], None),
        ("Kite", None, None, [], None),
    ]

    [gran] = [it["id"] for it in call("pickup/recipients", drawing_id=drawing) if it["slip_number"] == 4]
    call("pickup/give_away", drawing_id=drawing, prize_id=desk[1]["prize_id"], guest_id=gran)
    later = call("pickup/desk", drawing_id=drawing)
    assert later[1].pop("handover")["given_to"] == "Gran (slip 4)"
    assert later == desk
finally:
    server.kill()
    server.wait()
