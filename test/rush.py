#!/usr/bin/env python3
"""Runs the built server with far more orders than an association has, and has eight storekeepers
hand them all over at once, and then sell on the spot. The stock must stop at the reserve."""
import datetime
import json
import os
import subprocess
import time
import urllib.error
import urllib.request
from concurrent.futures import ThreadPoolExecutor

ORDERS, RESERVE, SPARE, LOTS = 600, 1000, 400, 50
URL = os.environ["URL"]
ADMIN = {"email": "admin@example.com", "password": "a-long-test-password"}
RICE = {"name": "Rice", "category": "rice", "unit": "bag", "usual_price": 400, "sale_price": 150}
browser = urllib.request.build_opener(urllib.request.ProxyHandler({}), urllib.request.HTTPCookieProcessor())


def call(name, **arguments):
    headers = {"content-type": "application/json", "origin": URL}
    request = urllib.request.Request(f"{URL}/_calls/{name}", json.dumps(arguments).encode(), headers)
    with browser.open(request, timeout=60) as reply:
        return json.loads(reply.read() or "null")


def wait_for_server():
    for _ in range(300):
        try:
            return browser.open(f"{URL}/healthz", timeout=5).close()
        except OSError:
            time.sleep(0.1)
    raise SystemExit("the server didn't start")


def deliver(kind_id, quantity, days_left):
    date = datetime.date.today() + datetime.timedelta(days_left)
    call("lots/add", kind_id=kind_id, details={"label": "", "best_before": str(date), "quantity": quantity})


def is_handed_over(slip):
    try:
        call("counter/hand_over", seen=slip)
        return True
    except urllib.error.HTTPError as refusal:
        assert refusal.code in (400, 409), refusal.read()
        return False


def sold(listing):
    try:
        return call("counter/sell", seen=listing, neighbor="Mori", quantity=5)
    except urllib.error.HTTPError as refusal:
        assert refusal.code == 400, refusal.read()
        return None


def rush():
    call("account/sign_in", **ADMIN)
    settings = {"product": RICE, "minimum": RESERVE, "sale_days": 90, "collect_days": 14}
    kind_id = call("kinds/add", settings=settings)
    for lot in range(LOTS):
        deliver(kind_id, ORDERS // LOTS, 10 + lot)
    deliver(kind_id, RESERVE + SPARE - ORDERS, 900)
    listing = {"kind_id": kind_id, "product": RICE}
    for number in range(ORDERS):
        call("counter/order_on_paper", seen=listing, neighbor=f"Neighbor {number}", quantity=1)

    started = time.time()
    counter = call("counter/open_orders")
    print(f"{ORDERS} open orders were listed in {time.time() - started:.2f} s")
    assert len(counter["released"]) == SPARE
    assert all("last_day" in order["outlook"] for order in counter["released"])
    assert not any("last_day" in order["outlook"] for order in counter["waiting"])

    # Each order is recorded twice, and the waiting ones are tried too.
    slips = [order["slip"] for order in counter["released"] + counter["waiting"] for _ in range(2)]
    with ThreadPoolExecutor(8) as storekeepers:
        assert sum(storekeepers.map(is_handed_over, slips)) == SPARE

    levels = call("kinds/one", id=kind_id)["stock"]["levels"]
    assert (levels["unexpired"], levels["to_buy"]) == (RESERVE, ORDERS - SPARE), levels
    assert call("counter/open_orders")["today"] == {"orders": SPARE, "yen": SPARE * 150}

    # Nobody passes the waiting orders. Once they're released, there's enough left for 20 sales.
    assert sold(listing) is None
    deliver(kind_id, 200, 80)
    deliver(kind_id, 100, 900)
    with ThreadPoolExecutor(8) as storekeepers:
        sales = [slip for slip in storekeepers.map(sold, [listing] * 40) if slip]
    assert sorted(slip["number"] for slip in sales) == list(range(ORDERS + 1, ORDERS + 21))

    counter = call("counter/open_orders")
    assert (len(counter["released"]), counter["waiting"]) == (ORDERS - SPARE, [])
    assert counter["today"] == {"orders": SPARE + 20, "yen": (SPARE + 100) * 150}
    assert call("kinds/one", id=kind_id)["stock"]["levels"]["unexpired"] == RESERVE + ORDERS - SPARE


settings = {"ADMIN_EMAIL": ADMIN["email"], "ADMIN_PASSWORD": ADMIN["password"]}
with open("server.log", "w") as log:
    server = subprocess.Popen([os.environ["PROGRAM"]], env=os.environ | settings, stdout=log, stderr=log)
    try:
        wait_for_server()
        rush()
    finally:
        server.terminate()
        server.wait()
