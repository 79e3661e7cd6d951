#!/usr/bin/env python3
"""Runs five busy years through the built server, with four advisers selling at once.

It checks every statement against sums of its own, and prints how long the heaviest queries take.
"""
import datetime
import http.client
import json
import os
import random
import re
import subprocess
import sys
import tempfile
import time
import uuid
from collections import Counter
from concurrent.futures import ThreadPoolExecutor

ADVISERS, BOOKINGS_EACH, DAYS = 4, 2_000, 5 * 365
MAX_UNACCEPTED = 1_000
TIERS = [(0, 5), (100_000, 7), (130_000, 9)]
PORT, PASSWORD = int(os.environ["PORT"]), "a-long-password"
TODAY = datetime.datetime.now(datetime.timezone.utc).date()


class Client:
    def __init__(self):
        self.cookie = ""

    def call(self, export, **arguments):
        connection = http.client.HTTPConnection("127.0.0.1", PORT, timeout=60)
        headers = {"content-type": "application/json", "cookie": self.cookie, "idempotency-key": str(uuid.uuid4())}
        connection.request("POST", f"/_calls/{export}", json.dumps(arguments), headers)
        reply = connection.getresponse()
        body = reply.read()
        assert reply.status == 200, (export, reply.status, body)
        cookies = reply.headers.get_all("set-cookie") or []
        self.cookie = "; ".join(cookie.split(";")[0] for cookie in cookies) or self.cookie
        return json.loads(body)


def signed_in(email):
    client = Client()
    client.call("account/sign_in", email=email, password=PASSWORD)
    return client


def wait_for(log, pattern, count=1):
    for _ in range(300):
        found = re.findall(pattern, open(log).read())
        if len(found) >= count:
            return found[count - 1]
        time.sleep(0.1)
    sys.exit(f"the server never logged {pattern}")


def invited(manager, log, number):
    email = f"adviser{number}@example.com"
    manager.call("people/invite", name=f"Adviser {number}", email=email, role="adviser")
    Client().call("reset/set_password", code=wait_for(log, r"/reset#([\w-]+)", number + 1), password=PASSWORD)
    return signed_in(email)


def earned_cents(bookings):
    sales = Counter()
    for booking in bookings:
        sales[booking["sold_on"][:7]] += booking["value"]
    rates = {month: max(rate for start, rate in TIERS if start <= total) for month, total in sales.items()}
    return sum(it["value"] * rates[it["sold_on"][:7]] for it in bookings if it["departs_on"] < str(TODAY))


def canceled_behind(lines, canceled):
    """Gives the references that a statement lists. They sort in the order that they were handed in."""
    months = {it["details"]["sold_on"][:7] for it in lines if it["reason"] == "repriced" and it["earned"] < it["earlier"]}
    listed = sorted((it["sold_on"], it["reference"]) for it in canceled if it["sold_on"][:7] in months)
    return [reference for _, reference in listed]


def sell(manager, adviser, number):
    """Hands in an adviser's bookings, cancels some, and checks a statement after each month's worth."""
    draw, standing, canceled, paid, statements = random.Random(number), {}, [], 0, 0
    adviser_id = adviser.call("account/me")["id"]
    for i in range(BOOKINGS_EACH):
        sold = TODAY - datetime.timedelta(DAYS - i * DAYS // BOOKINGS_EACH)
        departs = sold + datetime.timedelta(draw.randint(0, 300))
        if departs == TODAY:  # It would become payable partway through a run that crosses midnight.
            departs += datetime.timedelta(1)
        details = dict(reference=f"TX-{number}-{i:05}", traveler=f"Traveler {i}", trip="Kyoto, 10 nights",
                       value=draw.randint(300, 7_000), sold_on=str(sold), departs_on=str(departs))
        id = adviser.call("bookings/hand_in", details=details)
        manager.call("review/accept", seen=dict(id=id, details=details, status="submitted", revision=1))
        standing[id] = details
        if i % 20 == 19:
            id = draw.choice(list(standing))
            seen = dict(id=id, details=standing.pop(id), status="accepted", revision=2)
            adviser.call("bookings/cancel", seen=seen, note="")
            canceled.append(seen["details"])
        if i % 33 == 32:
            due = manager.call("statements/get", adviser_id=adviser_id, number=statements + 1)["due"]
            assert [it["reference"] for it in due["canceled"]] == canceled_behind(due["lines"], canceled)
            if due["lines"]:
                manager.call("statements/issue", seen=due)
                paid, statements = paid + round(due["amount"] * 100), statements + 1
            assert paid == earned_cents(standing.values())
    adviser.call("bookings/hand_in", details=dict(details, reference=f"TX-{number}-last"))


def catch_up(manager, adviser):
    """Enters five years late, with as many in review as are allowed, and pays them on one statement."""
    for first in range(0, BOOKINGS_EACH, MAX_UNACCEPTED):
        for i in range(first, first + MAX_UNACCEPTED):
            sold = str(TODAY - datetime.timedelta(DAYS - i * DAYS // BOOKINGS_EACH))
            adviser.call("bookings/hand_in", details=dict(reference=f"OLD-{i:026}", traveler="T" * 80, trip="K" * 80,
                                                          value=100, sold_on=sold, departs_on=sold))
        for queued in manager.call("review/queue"):
            manager.call("review/accept", seen=queued["booking"])
    due = manager.call("statements/get", adviser_id=adviser.call("account/me")["id"], number=1)["due"]
    assert (len(due["lines"]), due["amount"]) == (BOOKINGS_EACH, 5 * BOOKINGS_EACH)
    manager.call("statements/issue", seen=due)
    return due["lines"]


def ask_about_all(manager, adviser, lines):
    """Asks to double each of those bookings, with the longest reason, and has a few approved."""
    for line in lines:
        was = {name: line["details"][name] for name in ["traveler", "trip", "value", "departs_on"]}
        change = dict(was=dict(was, reason=""), now=dict(was, value=200, reason="R" * 500))
        adviser.call("requests/ask", id=line["booking_id"], change=change)
    queue = manager.call("review/queue")
    assert [it["booking"]["id"] for it in queue] == [line["booking_id"] for line in lines]
    for i, line in enumerate(lines[::200]):
        page = manager.call("bookings/get", id=line["booking_id"])
        assert page["proposal"]["forecast"]["if_approved"]["payable"] == 5 * (i + 1)
        manager.call("review/approve", seen=page["booking"], proposal=page["proposal"])
    [listed] = adviser.call("statements/list")["next"]
    assert listed["is_held"] and listed["due"]["amount"] == 5 * len(lines[::200])


def cancel_nearly_all(manager, adviser):
    """Cancels all but one trip of a paid month, so that each is both a line and a canceled trip."""
    adviser_id, sold = adviser.call("account/me")["id"], str(TODAY - datetime.timedelta(40))
    ids = []
    for i in range(BOOKINGS_EACH):
        details = dict(reference=f"OFF-{i:026}", traveler="T" * 80, trip="K" * 80, value=100, sold_on=sold, departs_on=sold)
        ids.append(adviser.call("bookings/hand_in", details=details))
        manager.call("review/accept", seen=dict(id=ids[-1], details=details, status="submitted", revision=1))
    first = manager.call("statements/get", adviser_id=adviser_id, number=1)["due"]
    manager.call("statements/issue", seen=first)
    for line in reversed(first["lines"][1:]):
        seen = dict(id=line["booking_id"], details=line["details"], status="accepted", revision=2)
        adviser.call("bookings/cancel", seen=seen, note="")
    time_screens(manager, adviser)
    manager.call("statements/issue", seen=manager.call("statements/get", adviser_id=adviser_id, number=2)["due"])
    statement = adviser.call("statements/get", adviser_id=adviser_id, number=2)["statement"]
    assert statement["amount"] == 5 - 9 * BOOKINGS_EACH
    assert [it["booking_id"] for it in statement["canceled"]] == ids[1:]


def time_screens(manager, adviser):
    search = dict(search="kyoto 1999", filter="", sort="traveler", page=1, page_size=25)
    for who, client in [("manager", manager), ("adviser", adviser)]:
        calls = [("home/get", {}), ("statements/list", {}), ("booking_list/search", dict(query={})),
                 ("booking_list/search", dict(query=search))]
        for export, arguments in calls + ([("review/queue", {})] if client is manager else []):
            started = time.monotonic()
            client.call(export, **arguments)
            print(f"{who} {export}: {(time.monotonic() - started) * 1000:.0f} ms")


with tempfile.TemporaryDirectory() as folder:
    log = f"{folder}/log"
    settings = dict(os.environ, DATA=f"{folder}/data", PORT=str(PORT), SMTP="log",
                    ADMIN_EMAIL="manager@example.com", ADMIN_PASSWORD=PASSWORD)
    server = subprocess.Popen([os.environ["PROGRAM"]], env=settings, stdout=open(log, "w"), stderr=subprocess.STDOUT)
    try:
        wait_for(log, "ready")
        manager = signed_in("manager@example.com")
        tiers = [{"from": start, "rate": rate} for start, rate in TIERS]
        manager.call("plans/add", plan=dict(starts="2000-01", tiers=tiers))
        advisers = [invited(manager, log, number) for number in range(ADVISERS)]
        with ThreadPoolExecutor(4) as pool:
            list(pool.map(lambda number: sell(manager, advisers[number], number), range(ADVISERS)))
        time_screens(manager, advisers[0])
        latecomer = invited(manager, log, ADVISERS)
        ask_about_all(manager, latecomer, catch_up(manager, latecomer))
        print(f"With {manager.call('review/count')} requests open:")
        time_screens(manager, latecomer)
        print(f"With {BOOKINGS_EACH - 1} canceled trips on one statement:")
        cancel_nearly_all(manager, invited(manager, log, ADVISERS + 1))
    finally:
        server.terminate()
        server.wait()
