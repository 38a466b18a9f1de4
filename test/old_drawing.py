#!/usr/bin/env python3
"""Opens a drawing that was drawn before prizes could be given away, and gives one away.

The last build without that wrote before_giving_away.tar.gz. Ann has collected the bike, Bo was passed
for the books, the cake is waiting for Cy, nobody entered the kite, and Gran is on no list.
"""
import subprocess
from pathlib import Path

from client import ADMIN_EMAIL, Server, signed_in


def summary(row):
    holder = row.get("holder", {})
    passes = [(it["guest"]["name"], it["guest"]["entry"], it["passed_by"]) for it in row["skipped"]]
    return row["prize"]["name"], holder.get("name"), holder.get("entry"), passes, row.get("handover")


subprocess.run(["tar", "-xzf", Path(__file__).with_name("before_giving_away.tar.gz"), "--no-same-owner"], check=True)
with Server(DATA="data", DATA_THERE="1"):
    admin = signed_in(ADMIN_EMAIL)
    [drawing] = [it["id"] for it in admin.call("drawings/list")]
    desk = admin.call("pickup/desk", drawing_id=drawing)
    assert [summary(row) for row in desk] == [
        ("Bike", "Ann (slip 1)", 1, [], {"volunteer": "Organizer", "at": "2027-01-08T13:34:37.815Z"}),
        ("Books", None, None, [("Bo (slip 2)", 2, "Organizer")], None),
        ("Cake", "Cy (slip 3)", 3, [], None),
        ("Kite", None, None, [], None),
    ]

    [gran] = [it["id"] for it in admin.call("pickup/recipients", drawing_id=drawing) if it["slip_number"] == 4]
    admin.call("pickup/give_away", drawing_id=drawing, prize_id=desk[1]["prize_id"], guest_id=gran)
    later = admin.call("pickup/desk", drawing_id=drawing)
    assert later[1].pop("handover")["given_to"] == "Gran (slip 4)"
    assert later == desk
