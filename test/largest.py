#!/usr/bin/env python3
"""Runs the built server at the largest sizes that its limits allow, and kills it partway.

PROGRAM is the server's path, and PORT is a free port. By default this fills a chain of 100 channels
with 50,000 jobs. With the argument `wide`, it puts 5,000 overlapping orders on a broad system.
With `late` too, it waits a few minutes, so that a closing at the top can be reported late: with
the gates below already shut, with an order that needs the water, and with a low gate below it.
Either argument adds a report that comes in after all the other orders have changed its job.
"""
import http.client
import json
import os
import socket
import subprocess
import sys
import time

PORT = int(os.environ["PORT"])
LOGIN = {"name": "meg", "password": "a long password"}
MAX_FLOW = 100_000_000
token = ""
slowest = {}


def start():
    settings = {"MANAGER_NAME": LOGIN["name"], "MANAGER_PASSWORD": LOGIN["password"]}
    with open("server.log", "a") as log:
        server = subprocess.Popen([os.environ["PROGRAM"]], env={**os.environ, **settings}, stderr=log)
    while server.poll() is None:
        try:
            socket.create_connection(("127.0.0.1", PORT)).close()
            return server
        except ConnectionRefusedError:
            time.sleep(0.05)
    raise AssertionError("the server didn't start")


def call(method, path, body=None, status=200):
    began = time.monotonic()
    connection = http.client.HTTPConnection("127.0.0.1", PORT, timeout=60)
    headers = {"Authorization": f"Bearer {token}"} if token else {}
    if body is not None:
        headers["Content-Type"] = "application/json"
    connection.request(method, path, None if body is None else json.dumps(body), headers)
    response = connection.getresponse()
    text = response.read()
    connection.close()
    assert response.status == status, (method, path, response.status, text[:500])
    route = method + " " + "/".join(part for part in path.split("?")[0].split("/") if len(part) < 32)
    slowest[route] = max(slowest.get(route, 0), time.monotonic() - began)
    return json.loads(text) if text else None


def timestamp(minute):
    return time.strftime("%Y-%m-%dT%H:%M:00Z", time.gmtime(minute * 60))


def now():
    return timestamp(int(time.time()) // 60)


def name(number):
    return f"{number:02}" + "\U0001F986" * 78


def channel(number, parent, is_tip):
    return {
        "name": name(number),
        "from": None if parent is None else name(parent),
        "travel_minutes": 60 + number,
        "loss_percent": 0.25,
        "capacity": MAX_FLOW,
        "wetland": name(number) if is_tip else None,
    }


def check_books(system, at):
    water = call("GET", f"{system}/water?at={at}")
    assert water["released"] == sum(water[key] for key in ["delivered", "lost", "spilled", "traveling"])
    return water


# Either way, the orders pass 25,000 gates in all. Each is inside the hours of the one before,
# except that the last runs through them all, and so revises every job.
trunk_length, order_count = (4, 5_000) if "wide" in sys.argv else (99, 250)
channels = [channel(i, i - 1 if i else None, False) for i in range(trunk_length)]
channels += [channel(i, trunk_length - 1, True) for i in range(trunk_length, 100)]
flow = MAX_FLOW // 2 // order_count
middle = int(time.time()) // 60 + 5 * 365 * 1440


def order(number):
    wetland = name(trunk_length + number % (100 - trunk_length))
    reach = ((order_count - 2 - number) % order_count + 1) * (2_500_000 // order_count)
    return {"wetland": wetland, "flow": flow, "start": timestamp(middle - reach), "end": timestamp(middle + reach)}


def hour_of_water(tip, start):
    return {"wetland": name(tip), "flow": flow, "start": timestamp(start), "end": timestamp(start + 60)}


def do_job(system, job):
    call("POST", f"{system}/jobs/{job['id']}/claim")
    call("POST", f"{system}/jobs/{job['id']}/report", {"at": now(), "setting": job["setting"]})


def jobs_at(system, gate):
    return [job for job in call("GET", f"{system}/jobs?limit=20")["items"] if job["gate"] == name(gate)]


def correct(system, job, setting):
    return call("POST", f"{system}/adjustments/{job['id']}/correct", {"setting": setting})


def correct_above_set_gates(system, top):
    """Sets the gates below by the top one's low report, and expects each to be raised once that's put right."""
    firsts = {}
    for job in call("GET", f"{system}/jobs?limit=500")["items"]:
        firsts.setdefault(job["gate"], job)
    below = [firsts[name(i)] for i in range(1, trunk_length)]
    for job in below:
        do_job(system, job)
    assert correct(system, top, top["setting"])["orders"][0]["shortfall"] == 0
    soonest = call("GET", f"{system}/jobs?limit={len(below)}")["items"]
    assert [job["gate"] for job in soonest] == [job["gate"] for job in below]
    assert all(raised["setting"] > job["setting"] for raised, job in zip(soonest, below))
    assert soonest[0]["due"] <= timestamp(int(time.time()) // 60 + 1)


def report_after_orders():
    """Opens the top gate years early, and reports that once every other order has changed its job."""
    system = "/systems/" + call("POST", "/systems", {"name": name(4), "channels": channels}, 201)["id"]
    call("POST", f"{system}/orders", order(order_count - 2), 201)
    opening = call("GET", f"{system}/jobs")["items"][0]
    call("POST", f"{system}/jobs/{opening['id']}/claim")
    done = {"at": now(), "setting": opening["setting"]}
    for i in range(order_count - 2):
        call("POST", f"{system}/orders", order(i), 201)
    call("POST", f"{system}/jobs/{opening['id']}/report", done)
    for setting in [1, opening["setting"]]:
        correct(system, opening, setting)
    assert call("GET", f"{system}/orders?outstanding=true")["items"] == []
    assert check_books(system, "9999-01-01T00:00:00Z")["spilled"] == 0


def shut_top_gate_late():
    """Shuts every gate on one order's way before the top one, and expects each to be opened again."""
    system = "/systems/" + call("POST", "/systems", {"name": name(2), "channels": channels}, 201)["id"]
    travel = sum(each["travel_minutes"] for each in channels[: trunk_length + 1])
    release = int(time.time()) // 60 + 2
    brief = {**hour_of_water(trunk_length, release + travel), "end": timestamp(release + travel + 1)}
    call("POST", f"{system}/orders", brief, 201)
    jobs = call("GET", f"{system}/jobs?limit=500")["items"]
    closing = jobs.pop(1)
    for job in jobs:
        call("POST", f"{system}/jobs/{job['id']}/claim")
    for job in sorted(jobs, key=lambda each: each["gate"], reverse=True):
        do_job(system, job)
    for i in range(1, order_count):
        call("POST", f"{system}/orders", order(i), 201)

    time.sleep(max(0, (release + 2) * 60 - time.time()))
    do_job(system, closing)
    soonest = call("GET", f"{system}/jobs?limit={2 * trunk_length}")["items"]
    wanted = [(name(i + 1), is_opening) for i in range(trunk_length) for is_opening in [True, False]]
    assert [(job["gate"], job["setting"] > 0) for job in soonest] == wanted
    do_job(system, soonest[0])
    for setting in [1, 0]:
        correct(system, closing, setting)
    assert call("GET", f"{system}/jobs?limit={2 * trunk_length - 1}")["items"] == soonest[1:]


def overrun_at_top_gate():
    """Shuts the top gate so late that the next order has begun, and expects that to get the water."""
    system = "/systems/" + call("POST", "/systems", {"name": name(3), "channels": channels}, 201)["id"]
    for i in range(2, order_count):
        call("POST", f"{system}/orders", order(i), 201)
    travel = sum(each["travel_minutes"] for each in channels[: trunk_length + 1])
    release = int(time.time()) // 60 + 2
    brief = {**hour_of_water(trunk_length, release + travel), "end": timestamp(release + travel + 1)}
    call("POST", f"{system}/orders", brief, 201)
    larger = {**hour_of_water(trunk_length, release + travel + 2), "flow": 2 * flow}
    call("POST", f"{system}/orders", larger, 201)
    opening, closing, raising = call("GET", f"{system}/jobs?limit=3")["items"]
    do_job(system, opening)

    time.sleep(max(0, (release + 3) * 60 - time.time()))
    do_job(system, closing)
    for setting in [1, 0]:
        correct(system, closing, setting)
    do_job(system, raising)
    below = jobs_at(system, 1)
    assert all(job["setting"] > 0 for job in below[:2]) and below[2]["setting"] == 0
    assert check_books(system, "9999-01-01T00:00:00Z")["spilled"] == 0


def put_back_low_gate():
    """Lowers the second gate too far and then the top one late, and expects the second to be put right."""
    near = [{**channels[0], "travel_minutes": 1}] + channels[1:]
    system = "/systems/" + call("POST", "/systems", {"name": name(5), "channels": near}, 201)["id"]
    for i in range(2, order_count):
        call("POST", f"{system}/orders", order(i), 201)
    travel = sum(each["travel_minutes"] for each in near[: trunk_length + 1])
    release = int(time.time()) // 60 + 2
    hour = hour_of_water(trunk_length, release + travel)
    for body in [hour, {**hour, "end": timestamp(release + travel + 1)}]:
        call("POST", f"{system}/orders", body, 201)
    top, second = jobs_at(system, 0), jobs_at(system, 1)
    for job in [top[0], second[0], {**second[1], "setting": 1}]:
        do_job(system, job)

    time.sleep(max(0, (release + 2) * 60 - time.time()))
    do_job(system, top[1])
    assert [job["setting"] for job in jobs_at(system, 1)[:2]] == [job["setting"] for job in second[:2]]
    opening = jobs_at(system, 1)[0]
    do_job(system, opening)

    # The opening turns out to have been turned down, and then to have shut the gate.
    time.sleep(60 - time.time() % 60)
    for setting in [MAX_FLOW, 1, 0]:
        correct(system, opening, setting)
        if setting <= 1:
            assert all(job["setting"] == 0 for job in jobs_at(system, 1) if job["due"] <= now())
    assert call("POST", f"{system}/raise", {"gate": name(1)}, 201)["setting"] == second[1]["setting"]


server = start()
try:
    token = call("POST", "/login", LOGIN)["token"]
    system = "/systems/" + call("POST", "/systems", {"name": name(0), "channels": channels}, 201)["id"]
    placed = [call("POST", f"{system}/orders", order(i), 201) for i in range(1, order_count)]
    assert all(each["shortfall"] == 0 for each in placed)

    end = check_books(system, "9999-01-01T00:00:00Z")
    assert end["delivered"] == sum(each["ordered"] for each in placed) and end["spilled"] == 0
    assert check_books(system, timestamp(middle))["traveling"] > 0
    assert call("GET", f"{system}/jobs?mine=true")["items"] == []

    job = call("GET", f"{system}/jobs?limit=500")["items"][0]
    for action, status in [("claim", 200), ("release", 204), ("claim", 200)]:
        call("POST", f"{system}/jobs/{job['id']}/{action}", status=status)
    done = {"at": now(), "setting": job["setting"] // 2}
    report = call("POST", f"{system}/jobs/{job['id']}/report", done)
    assert report["orders"][0]["shortfall"] > 0
    assert correct(system, job, job["setting"])["orders"][0]["shortfall"] == 0
    assert correct(system, job, done["setting"])["orders"] == report["orders"]

    # A make-up is the last order that the system has room for.
    [short] = call("GET", f"{system}/orders?outstanding=true&limit=500")["items"]
    made_up = call("POST", f"{system}/orders/{short['id']}/make_up", status=201)
    assert made_up["expected"] == made_up["ordered"] >= short["outstanding"]
    assert call("POST", f"{system}/orders", order(0), 409)["error"] == "too_many_orders"
    assert len(call("GET", f"{system}/orders?limit=500")["items"]) == min(order_count, 500)
    call("POST", f"{system}/orders/{made_up['id']}/cancel")
    assert call("POST", f"{system}/orders/{short['id']}/make_up", status=409)["error"] == "too_many_orders"
    assert call("POST", f"{system}/raise", {"gate": name(0)}, 201)["setting"] == job["setting"]
    assert call("POST", f"{system}/raise", {"gate": name(1)}, 409)["error"] == "not_low"
    correct_above_set_gates(system, job)

    call("POST", f"{system}/orders/{placed[-1]['id']}/cancel")
    for setting in [done["setting"], job["setting"]]:
        correct(system, job, setting)
    check_books(system, timestamp(middle))
    jobs = call("GET", f"{system}/jobs?limit=500")

    # A gate that's opened years early has the next order pin every job in between.
    forked = [channel(i, min(i - 1, 97) if i else None, i >= 98) for i in range(100)]
    other = "/systems/" + call("POST", "/systems", {"name": name(1), "channels": forked}, 201)["id"]
    call("POST", f"{other}/orders", hour_of_water(99, middle), 201)
    jobs_there = call("GET", f"{other}/jobs?limit=500")["items"]
    early = next(each for each in jobs_there if each["gate"] == name(99))
    for i in range(250):
        call("POST", f"{other}/orders", hour_of_water(98, middle - 100 * (i + 1)), 201)
    call("POST", f"{other}/jobs/{early['id']}/claim")
    call("POST", f"{other}/jobs/{early['id']}/report", {"at": now(), "setting": early["setting"]})
    assert call("POST", f"{other}/orders", hour_of_water(99, middle), 201)["shortfall"] == 0
    assert check_books(other, "9999-01-01T00:00:00Z")["spilled"] == 0

    if sys.argv[1:]:
        report_after_orders()
    if "late" in sys.argv:
        shut_top_gate_late()
        overrun_at_top_gate()
        put_back_low_gate()

    server.kill()
    server.wait()
    server = start()
    made = call("GET", f"{system}/adjustments")["items"]
    assert made[0] == {**report["adjustment"], "corrected_to": job["setting"]} and len(made) == trunk_length
    assert call("GET", f"{system}/jobs?limit=500") == jobs

    server.terminate()
    assert server.wait(timeout=30) == 0
finally:
    server.kill()
    for route, seconds in slowest.items():
        print(f"{seconds * 1000:6.0f} ms  {route}")
