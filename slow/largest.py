#!/usr/bin/env python3
"""Fills the built server to its quotas, with more work than the shop can do on time, and times it.

Usage: slow/largest.py PROGRAM [SERVICES_PER_VEHICLE [MECHANICS]]
"""
import datetime
import http.client
import json
import os
import random
import socket
import subprocess
import sys
import tempfile
import time

program = os.path.abspath(sys.argv[1])
services = int(sys.argv[2]) if len(sys.argv) > 2 else 32
mechanics = int(sys.argv[3]) if len(sys.argv) > 3 else 100
size = {"length_cm": 900, "width_cm": 250, "height_cm": 300, "weight_kg": 18000}
headers = {"content-type": "application/json"}
slowest = {}


def call(kind, method, path, body=None, may_refuse=False):
    began = time.monotonic()
    connection.request(method, path, None if body is None else json.dumps(body), headers)
    response = connection.getresponse()
    text = response.read()
    assert response.status < 300 or (may_refuse and response.status == 409), (method, path, response.status, text)
    slowest[kind] = max(slowest.get(kind, 0), time.monotonic() - began)
    return json.loads(text) if text else None


def days_ago(days):
    return str(datetime.date.today() - datetime.timedelta(days))


def fill():
    for i in range(500):
        call("register", "PUT", f"/stations/S{i}", {"max_size": size})
    for i in range(100):
        service = {"every_days": 20 + 6 * i, "every_miles": 9000, "every_pump_hours": 900}
        call("register", "PUT", f"/services/J{i}", service | {"work_hours": 1 + i % 4})
    for i in range(500):
        vehicle = {"size": size, "duties": [f"duty{duty}" for duty in range(16)]}
        if i < 440:
            vehicle["posting"] = {"station": f"S{i}", "changeover_hours": 2}
        call("register", "PUT", f"/vehicles/V{i}", vehicle)
    for i in range(500):
        for job in range(services):
            age = random.randrange(1, 20 + 6 * job)
            done = {"date": days_ago(age), "miles": 20 * (999 - age), "pump_hours": 999 - age}
            call("schedule", "PUT", f"/vehicles/V{i}/services/J{job}", done)

    # Nothing can be booked until now, which keeps the steps above quick.
    for i in range(mechanics):
        leave = [{"first": days_ago(-day), "last": days_ago(-day)} for day in range(i % 23, 2300, 23)]
        call("register", "PUT", f"/mechanics/M{i}", {"leave": leave})
    for i in range(50):
        call("register", "PUT", f"/bays/B{i}", {"max_size": size})


def give_away(under_way):
    """Gives each piece of work to a mechanic who has none and isn't on leave, while there are any."""
    calendar = call("calendar", "GET", "/calendar")
    started = calendar["in_shop"] + [repair for repair in calendar["repairs"] if repair["started"]]
    busy = {work["booking"]["mechanic"] for work in started}
    idle = [
        name
        for name, mechanic in call("register", "GET", "/mechanics").items()
        if name not in busy and all(leave["first"] != calendar["today"] for leave in mechanic["leave"])
    ]
    for vehicle, name in zip(under_way, idle):
        work = call("reassign", "PUT", f"/vehicles/{vehicle}/mechanic", {"mechanic": name})
        assert work["booking"]["mechanic"] == name


def change_staff():
    """Takes some leave off, so that late visits move up, and deletes mechanics who have no work."""
    for i in range(min(mechanics, 10)):
        call("leave", "PUT", f"/mechanics/M{i}", {})
    for i in range(mechanics // 2, mechanics, 10):
        call("dismissal", "DELETE", f"/mechanics/M{i}", may_refuse=True)


def exercise():
    for i in range(100):
        call("reading", "POST", f"/vehicles/V{i}/readings", {"miles": 25000, "pump_hours": 1100})
    first = call("calendar", "GET", "/calendar")["planned"][0]["vehicle"]
    call("start", "POST", f"/vehicles/{first}/start")
    call("complete", "POST", f"/vehicles/{first}/complete", {"miles": 25000, "pump_hours": 1100})
    book = call("reading", "POST", f"/vehicles/{first}/readings", {"miles": 24000, "pump_hours": 1100})
    assert max(done["miles"] for done in book["last_done"].values()) == 24000

    # Every change from here on is checked against the visits that are under way.
    for visit in call("calendar", "GET", "/calendar")["planned"][:100]:
        if not 200 <= int(visit["vehicle"][1:]) < 320:
            call("start", "POST", f"/vehicles/{visit['vehicle']}/start", may_refuse=True)
    in_shop = call("calendar", "GET", "/calendar")["in_shop"]
    print(len(in_shop), "visits are under way")
    give_away(visit["vehicle"] for visit in in_shop)
    change_staff()
    for visit in in_shop:
        path = f"/vehicles/{visit['vehicle']}/services/{visit['perform'][0]}"
        assert call("schedule", "DELETE", path, may_refuse=True)["error"] == "in_use"

    for i in range(200, 320):
        report = {"problem": "x" * 1000, "expected_back": days_ago(-5 - i % 60)}
        call("breakdown", "POST", f"/vehicles/V{i}/breakdown", report)
    latest = call("revisions", "GET", "/revisions")[-1]["id"]
    planned = call("revision", "GET", f"/revisions/{latest}")["calendar"]["planned"]
    print(len(planned), "visits, of which", sum(visit["late"] for visit in planned), "are late")


def repair_all():
    """Every vehicle that's in service breaks down, and each gets an order with services."""
    out = {it["vehicle"]: it["status"] for it in call("calendar", "GET", "/calendar")["out_of_service"]}
    for i in range(500):
        path = f"/vehicles/V{i}"
        if f"V{i}" not in out:
            call("breakdown", "POST", f"{path}/breakdown", {"problem": "x" * 1000})
        # Short ones fit between days of leave, and long ones have to wait until it's all over.
        jobs = random.sample(range(100), random.choice([0, 8, 32, 100]))
        order = {"work_hours": random.choice([1, 10, 100, 1000]), "perform": [f"J{job}" for job in jobs]}
        order["not_before"] = days_ago(-random.randrange(1, 400))
        call("order", "PUT", f"{path}/repair", order, may_refuse=True)

    repairs = call("calendar", "GET", "/calendar")["repairs"]
    started = []
    for repair in repairs[:200]:
        if "started" in call("start", "POST", f"/vehicles/{repair['vehicle']}/start", may_refuse=True):
            started.append(repair["vehicle"])
    print(len(repairs), "repairs, of which", len(started), "are started")
    give_away(started)
    call("withdraw", "DELETE", f"/vehicles/{repairs[-1]['vehicle']}/repair")
    for vehicle in started:
        call("complete", "POST", f"/vehicles/{vehicle}/complete", {"miles": 25000, "pump_hours": 1100})
    latest = call("revisions", "GET", "/revisions")[-1]["id"]
    call("revision", "GET", f"/revisions/{latest}")


with socket.socket() as probe:
    probe.bind(("127.0.0.1", 0))
    port = probe.getsockname()[1]

with tempfile.TemporaryDirectory() as folder:
    login = {"name": "chief", "password": "a long password"}
    settings = {"PORT": str(port), "CHIEF_NAME": login["name"], "CHIEF_PASSWORD": login["password"]}
    server = subprocess.Popen(
        program, cwd=folder, env=os.environ | settings, stdout=subprocess.PIPE, stderr=subprocess.DEVNULL
    )
    try:
        server.stdout.readline()
        connection = http.client.HTTPConnection("127.0.0.1", port)
        headers["authorization"] = "Bearer " + call("login", "POST", "/login", login)["token"]
        random.seed(1)
        fill()
        exercise()
        repair_all()
        with open(f"/proc/{server.pid}/status") as status:
            print(next(line for line in status if line.startswith("VmHWM")).strip())
    finally:
        server.kill()
        server.wait()
        for kind, seconds in slowest.items():
            print(f"slowest {kind}: {seconds * 1000:.0f} ms")
