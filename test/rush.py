#!/usr/bin/env python3
# Runs two copies of the built program on one database. It sends the largest order through each
# route, and then has buyers, packers and customers all act at once.
import json
import os
import subprocess
import time
import urllib.error
import urllib.request
import uuid
from concurrent.futures import ThreadPoolExecutor
from datetime import date, timedelta

ADMIN = uuid.uuid4().hex
PORTS = [int(os.environ["PORT"]), int(os.environ["PORT"]) + 1]
TODAY = date.today()


def day(n):
    return str(TODAY + timedelta(days=n))


def call(method, path, body=None, token=ADMIN, copy=0, allowed=(200, 201), key=None):
    request = urllib.request.Request(
        f"http://127.0.0.1:{PORTS[copy]}{path}",
        method=method,
        data=None if body is None else json.dumps(body).encode(),
        headers={
            "authorization": f"Bearer {token}",
            "content-type": "application/json",
            "idempotency-key": key or uuid.uuid4().hex,
        },
    )
    try:
        reply = urllib.request.urlopen(request, timeout=60)
    except urllib.error.HTTPError as refusal:
        reply = refusal
    text = reply.read()
    assert reply.status in allowed, (method, path, reply.status, text)
    return json.loads(text)


def every_item(path):
    items, after = [], ""
    while after is not None:
        page = call("GET", f"{path}{'&' if '?' in path else '?'}after={after}")
        items += page["items"]
        after = page.get("next")
    return items


def wait_until(is_done):
    deadline = time.monotonic() + 60
    while not is_done():
        assert time.monotonic() < deadline, "it didn't happen within a minute"
        time.sleep(0.2)


def is_up(port):
    try:
        return urllib.request.urlopen(f"http://127.0.0.1:{port}/healthz").status == 200
    except OSError:
        return False


def add_customer(name):
    account = call("POST", "/accounts", {"name": name, "role": "customer"})["id"]
    return account, call("POST", f"/accounts/{account}/token")["token"]


def add_product(sku):
    return call("POST", "/products", {"sku": sku, "expected_on": day(5)})["id"]


def slip(product, days, copy=0):
    call("PUT", f"/products/{product}/expected-date", {"expected_on": day(days)}, copy=copy)


def place(customer, reference, products, quantity, unit_cents, copy=0):
    line = {"quantity": quantity, "unit_cents": unit_cents, "promised_on": day(5)}
    lines = [{"product_id": product, **line} for product in products]
    body = {"customer_id": customer, "reference": reference, "lines": lines}
    return call("POST", "/orders", body, copy=copy)["id"]


def largest_order():
    customer, token = add_customer("ann")
    product, units, cents = add_product("🚂" * 100), 100_000, 10_000_000_000
    order = place(customer, "🎁" * 100, [product] * 200, units, cents)
    slip(product, 60)
    wait_until(lambda: len(every_item(f"/notices?order_id={order}")) == 200)

    for number in range(2, 201):
        call("PUT", f"/orders/{order}/lines/{number}/gift", {"line": 1}, token)
    assert [line["deadline"] for line in every_item("/worklists/needs-answer")] == [day(5)] * 200
    to_send = every_item("/worklists/to-send")
    assert [item["line_number"] for item in to_send] == list(range(1, 201))
    notice = to_send[0]["id"]
    assert call("PUT", f"/notices/{notice}/sent")["answer_by"] == day(7)
    assert [item["deadline"] for item in every_item("/worklists/to-send")] == [day(7)] * 199
    assert [line["ship_by"] for line in every_item("/worklists/may-ship")] == [day(5)]

    lines = call("POST", f"/notices/{notice}/accept", token=token)["lines"]
    assert {line["accepted_through"] for line in lines} == {day(60)}
    assert every_item("/worklists/needs-answer") == []

    untied = call("DELETE", f"/orders/{order}/lines/200/gift", token=token)["lines"][-1]
    assert (untied["accepted_by"], untied["asked_through"]) == ("tie", day(60))
    call("PUT", f"/orders/{order}/lines/200/gift", {"line": 1}, token)

    call("POST", f"/orders/{order}/lines/1/shipments", {"units": units - 1})
    assert [line["deadline"] for line in every_item("/worklists/may-ship")] == [day(60)] * 200
    call("POST", f"/orders/{order}/lines/1/cancel", token=token)
    refunded = sum(refund["cents"] for refund in every_item("/worklists/refund-today"))
    assert refunded == (199 * units + 1) * cents


def add_late_order(name):
    """Enters the largest order, with all its lines tied to the first. That has slipped to day 60
    and the others to day 50, and every notice is sent."""
    customer, token = add_customer(name)
    gift, accessory = add_product(f"{name}'s doll"), add_product(f"{name}'s dress")
    order = place(customer, f"{name}'s dolls", [gift] + [accessory] * 199, 100_000, 10_000_000_000)
    for product, days, count in [(accessory, 50, 199), (gift, 60, 200)]:
        slip(product, days)
        wait_until(lambda: len(every_item(f"/notices?order_id={order}")) == count)
    for number in range(2, 201):
        call("PUT", f"/orders/{order}/lines/{number}/gift", {"line": 1}, token)

    notices = [notice["id"] for notice in every_item(f"/notices?order_id={order}")]
    for notice in notices:
        call("PUT", f"/notices/{notice}/sent")
    return order, token, accessory, notices


def largest_yes():
    order, token, _, notices = add_late_order("cy")
    path = f"/notices/{notices[-1]}/accept-order"
    with ThreadPoolExecutor(2) as pool:
        first, second = pool.map(lambda copy: call("POST", path, None, token, copy), range(2))
    assert first["accepted_notices"] + second["accepted_notices"] == notices
    assert {line["accepted_through"] for line in first["lines"]} == {day(60)}

    untied = call("DELETE", f"/orders/{order}/lines/200/gift", token=token)["lines"][-1]
    assert (untied["accepted_by"], untied["accepted_through"]) == ("yes", day(50))


def largest_parcel():
    order, token, accessory, notices = add_late_order("di")
    call("POST", f"/notices/{notices[-1]}/accept-order", token=token)

    def pack(number):
        path = f"/orders/{order}/lines/{number}/shipments"
        return call("POST", path, {"units": 100_000}, copy=number % 2, key="box-1")["lines"]

    # The gift's last unit unties all the rest, and each is then late.
    slip(accessory, 55)
    shipped = pack(1)
    assert [
        (line.get("gift"), line["accepted_through"], line["asked_through"]) for line in shipped[1:]
    ] == [(None, day(50), day(55))] * 199

    # They go in the same parcel, and every line is sent twice.
    with ThreadPoolExecutor(4) as pool:
        list(pool.map(pack, list(range(1, 201)) * 2))
    assert {line["status"] for line in call("GET", f"/orders/{order}")["lines"]} == {"shipped"}


def rush():
    customer, token = add_customer("bo")
    products = [add_product("train"), add_product("track")]

    def shop(n):
        order = place(customer, f"rush {n}", products, 3, 100, copy=n % 2)
        if n % 10 == 0:
            slip(products[n // 10 % 2], 40 + n, copy=n // 10 % 2)
        return order

    def act(n):
        order, copy = orders[n // 4], n % 2
        if n % 4 == 2:
            call("POST", f"/orders/{order}/lines/1/cancel", None, token, copy, (200, 409))
        else:
            path = f"/orders/{order}/lines/1/shipments"
            call("POST", path, {"units": 1}, copy=copy, allowed=(201, 409))

    def mark(n):
        assert call("PUT", f"/notices/{notices[n // 2]}/sent", copy=n % 2)["answer_by"] == day(7)

    def all_are_asked():
        latest = {product["id"]: product["expected_on"] for product in every_item("/products")}
        asked = every_item("/worklists/needs-answer")
        return sum(line["asked_through"] == latest[line["product_id"]] for line in asked) == 400

    with ThreadPoolExecutor(12) as pool:
        orders = list(pool.map(shop, range(200)))
        wait_until(all_are_asked)
        notices = [item["id"] for item in every_item("/worklists/to-send")]
        assert len(notices) == 400
        list(pool.map(mark, range(2 * len(notices))))
        assert every_item("/worklists/to-send") == []
        list(pool.map(act, range(4 * len(orders))))

    for order in orders:
        shipped = call("GET", f"/orders/{order}")["lines"][0]["shipped"]
        refunded = sum(refund["units"] for refund in every_item(f"/refunds?order_id={order}"))
        assert shipped + refunded == 3, order


servers = [
    subprocess.Popen(
        [os.environ["PROGRAM"]], env={**os.environ, "PORT": str(port), "ADMIN_TOKEN": ADMIN}
    )
    for port in PORTS
]
try:
    wait_until(lambda: all(is_up(port) for port in PORTS))
    largest_order()
    largest_yes()
    largest_parcel()
    rush()
finally:
    for server in servers:
        server.terminate()
        server.wait()
