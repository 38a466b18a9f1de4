#!/usr/bin/env python3
"""Runs a large evening through the built server.

It has as many prizes as a drawing may, fewer guests than prizes, and every guest in every basket.
That's the hardest kind of draw, since many of the lists have to be read to their ends.
The prizes that are left over are given away to slips that entered no basket.

A second drawing has many paper slips, each with as many entries as a slip may. In a third, one guest
gets all of the evening's entries back from a removed prize.
"""
import json
import os
import re
import time
from concurrent.futures import ThreadPoolExecutor
from pathlib import Path

from client import ADMIN_EMAIL, LOG, PASSWORD, Person, Server, eventually, signed_in

PRIZES, GUESTS = 200, 100
SLIPS, SLIP_ENTRIES = 500, 500


def add_guests(admin):
    for n in range(GUESTS):
        admin.call("people/invite", name=f"Guest {n}", email=f"guest{n}@example.com", role="guest")
    for n in range(GUESTS):
        code = eventually(lambda: re.findall(r"/reset#([\w-]+)", LOG.read_text())[n])
        Person().call("reset/set_password", code=code, password=PASSWORD)
    return [person for person in admin.call("people/list") if person["role"] == "guest"]


def fill_baskets(admin):
    drawing = admin.call("drawings/create", settings={"name": "Gala", "win_limit": 1})
    prizes = [admin.call("prizes/add", drawing_id=drawing, prize={"name": f"Prize {n}"}) for n in range(PRIZES)]

    def take_part(account):
        given = admin.call("entries/give", drawing_id=drawing, guest_id=account["id"], count=PRIZES)
        guest = signed_in(account["email"])
        for number, prize in enumerate(prizes, given["first"]):
            guest.call("choosing/move", drawing_id=drawing, numbers=[number], to=prize)

    with ThreadPoolExecutor(4) as pool:
        list(pool.map(take_part, add_guests(admin)))
    for _ in range(PRIZES - GUESTS):
        admin.call("slips/make", drawing_id=drawing, name="Latecomer", count=1)
    return drawing


def timed(person, export, **arguments):
    began = time.monotonic()
    result = person.call(export, **arguments)
    print(f"{export} took {time.monotonic() - began:.2f} s.")
    return result


def close(admin, drawing):
    timed(admin, "closing/close", drawing_id=drawing, settings=admin.call("drawings/one", id=drawing)["settings"])


def draw_one_prize_each(admin, drawing):
    close(admin, drawing)
    desk = admin.call("pickup/desk", drawing_id=drawing)
    held = [row for row in desk if row.get("holder")]
    assert all(row["entry_count"] == GUESTS for row in desk)
    assert sorted(row["holder"]["name"] for row in held) == sorted(f"Guest {n}" for n in range(GUESTS))
    assert held == desk[:GUESTS], "everyone ranked the prizes alike, so the favorites are the ones won"
    return desk


def appoint_winner(admin, row):
    """Makes a prize's holder a volunteer, who is therefore playing, and returns their account."""
    account = next(it for it in admin.call("people/list") if it["name"] == row["holder"]["name"])
    admin.call("people/set_role", id=account["id"], role="volunteer")
    return account


def as_seen(row):
    """The arguments that pass a prize or hand it over."""
    return {"prize_id": row["prize_id"], "entry": row["holder"]["entry"]}


def refuse_playing_volunteer(admin, account, drawing, desk):
    """The volunteer holds the first prize, and can neither pass a rival's nor hand over their own."""
    player = signed_in(account["email"])
    own, rivals = desk[:2]
    assert [row["prize_id"] for row in player.call("pickup/desk", drawing_id=drawing) if row["may_pass"]] == [own["prize_id"]]
    player.call("pickup/pass", status=403, drawing_id=drawing, **as_seen(rivals))
    player.call("pickup/collect", status=403, drawing_id=drawing, **as_seen(own))
    assert admin.call("pickup/desk", drawing_id=drawing) == desk


def pass_first_prize(admin, drawing, desk):
    admin.call("pickup/pass", drawing_id=drawing, **as_seen(desk[0]))
    assert admin.call("pickup/desk", drawing_id=drawing)[0]["holder"] == desk[0]["alternates"][0]


def give_away_unclaimed(admin, drawing):
    """Gives one to each slip, and none to the winners, who are at the limit."""
    desk = admin.call("pickup/desk", drawing_id=drawing)
    guests = timed(admin, "pickup/recipients", drawing_id=drawing)
    winner = next(it for it in guests if it["label"].startswith(desk[0]["holder"]["name"] + " ("))
    slips = [it for it in guests if it.get("slip_number")]
    unclaimed = [row for row in desk if not row.get("holder")][:len(slips)]
    assert len(unclaimed) == PRIZES - GUESTS
    admin.call("pickup/give_away", status=400, drawing_id=drawing, prize_id=unclaimed[0]["prize_id"], guest_id=winner["id"])
    began = time.monotonic()
    for row, slip in zip(unclaimed, slips):
        admin.call("pickup/give_away", drawing_id=drawing, prize_id=row["prize_id"], guest_id=slip["id"])
    print(f"Giving {len(unclaimed)} prizes away took {time.monotonic() - began:.2f} s.")

    later = timed(admin, "pickup/desk", drawing_id=drawing)
    assert [row["handover"]["given_to"] for row in later if row.get("handover")] == [it["label"] for it in slips]
    assert [row | {"handover": None} for row in later] == [row | {"handover": None} for row in desk]


def keep_desk_through_crash(server, admin, drawing):
    desk = admin.call("pickup/desk", drawing_id=drawing)
    server.kill()
    server.start()
    assert signed_in(ADMIN_EMAIL).call("pickup/desk", drawing_id=drawing) == desk


def run_slips(admin):
    drawing = admin.call("drawings/create", settings={"name": "Fete"})
    prize = admin.call("prizes/add", drawing_id=drawing, prize={"name": "Bike"})

    def take_part(_):
        paper = json.loads(admin.call("slips/make", drawing_id=drawing, name="G" * 100, count=SLIP_ENTRIES))
        holder = Person()
        holder.call("visits/sign_in", code=paper["code"], pin="0482", is_own_phone=False)
        holder.call("choosing/move", drawing_id=drawing, numbers=list(range(paper["first"], paper["last"] + 1)), to=prize)
        return paper["code"]

    with ThreadPoolExecutor(4) as pool:
        codes = list(pool.map(take_part, range(SLIPS)))

    # The slowest slip to replace has each entry in a batch of its own.
    codes.append(json.loads(admin.call("slips/make", drawing_id=drawing, name="Pop", count=1))["code"])
    lost = timed(admin, "slips/list", drawing_id=drawing)[SLIPS]["id"]
    for _ in range(SLIP_ENTRIES - 1):
        admin.call("entries/give", drawing_id=drawing, guest_id=lost, count=1)
    admin.call("entries/give", status=400, drawing_id=drawing, guest_id=lost, count=1)
    codes.append(json.loads(timed(admin, "slips/replace", drawing_id=drawing, slip_id=lost))["code"])
    record = timed(admin, "entries/list", drawing_id=drawing)
    assert sum(batch["count"] for batch in record if not batch.get("voided_by")) == (SLIPS + 1) * SLIP_ENTRIES

    close(admin, drawing)
    [row] = admin.call("pickup/desk", drawing_id=drawing)
    assert row["entry_count"] == SLIPS * SLIP_ENTRIES and row["holder"]["is_slip"]
    assert len(timed(admin, "pickup/recipients", drawing_id=drawing)) == SLIPS + 1

    files = [LOG, *(path for path in Path(os.environ.get("DATA", "data")).rglob("*") if path.is_file())]
    written = b"".join(path.read_bytes() for path in files)
    assert b"Pop" in written, "these should be the files that the server saves in"
    assert not any(code.encode() in written for code in codes[-20:]), "no code is saved or logged"


def return_entries(admin, account):
    drawing = admin.call("drawings/create", settings={"name": "Bazaar"})
    prizes = [admin.call("prizes/add", drawing_id=drawing, prize={"name": f"Prize {n}"}) for n in range(PRIZES)]
    count = PRIZES * GUESTS
    for _ in range(count // 500):
        admin.call("entries/give", drawing_id=drawing, guest_id=account["id"], count=500)
    player = signed_in(account["email"])
    timed(player, "choosing/move", drawing_id=drawing, numbers=list(range(2, count + 1)), to=prizes[-1])

    last = admin.call("prizes/list", drawing_id=drawing)[-1]
    timed(player, "prizes/remove", status=403, drawing_id=drawing, seen=last)
    timed(admin, "prizes/remove", drawing_id=drawing, seen=last)
    for numbers, left in [([1], count - 1), ([2], count - 2), (range(3, count + 1), 0)]:
        timed(player, "choosing/move", drawing_id=drawing, numbers=list(numbers), to=prizes[0])
        timed(player, "choosing/rank", drawing_id=drawing, prize_id=prizes[0])
        assert len(timed(player, "choosing/hand", drawing_id=drawing)["picks"]["returned"]) == left


with Server(ADMIN_EMAIL=ADMIN_EMAIL, ADMIN_PASSWORD=PASSWORD) as server:
    admin = signed_in(ADMIN_EMAIL)
    drawing = fill_baskets(admin)
    desk = draw_one_prize_each(admin, drawing)
    account = appoint_winner(admin, desk[0])
    refuse_playing_volunteer(admin, account, drawing, desk)
    pass_first_prize(admin, drawing, desk)
    give_away_unclaimed(admin, drawing)
    keep_desk_through_crash(server, admin, drawing)

    run_slips(admin)
    return_entries(admin, account)
