#!/usr/bin/env python3
"""Builds the largest study on the built server, and checks that its slowest calls stay quick."""
import csv
import io
import json
import os
import subprocess
import time
import urllib.request
import uuid

URL = os.environ["URL"]
TASKS, ORDERS, SESSIONS = 26, 60, 999
SECONDS_ALLOWED = 10
opener = urllib.request.build_opener(urllib.request.ProxyHandler({}))
cookies = {}


def call(export, **arguments):
    headers = {
        "Content-Type": "application/json",
        "Idempotency-Key": str(uuid.uuid4()),
        "Origin": URL,
        "Cookie": "; ".join(cookies.values()),
    }
    request = urllib.request.Request(f"{URL}/_calls/{export}", json.dumps(arguments).encode(), headers)
    with opener.open(request, timeout=SECONDS_ALLOWED) as reply:
        for header in reply.headers.get_all("Set-Cookie", []):
            cookies[header.split("=")[0]] = header.split(";")[0]
        return json.loads(reply.read() or "null")


def timed(export, **arguments):
    start = time.monotonic()
    result = call(export, **arguments)
    print(f"{export} took {time.monotonic() - start:.2f} s")
    return result


def wait_until_serving():
    for _ in range(300):
        try:
            return opener.open(f"{URL}/healthz").close()
        except OSError:
            time.sleep(0.1)
    raise SystemExit("The server didn't start.")


def check_study(barred_tasks):
    study = call("studies/create", details={"title": "Largest", "notes": ""})
    for task in range(TASKS):
        call("tasks/add", study_id=study, details={"name": f"Task {task}", "minutes": 5, "notes": ""})
    for task, barred in barred_tasks.items():
        call("restrictions/add", study_id=study, task=task, barred=barred, reason="")

    timed("orders/add", study_id=study, count=ORDERS, planned=SESSIONS)
    orders = timed("orders/board", study_id=study)["orders"]
    assert len(orders) == ORDERS and not any(order["broken"] for order in orders)
    timed("suggestions/advice", study_id=study)
    balance = timed("balance/counts", study_id=study, basis="planned")
    for row in balance["rows"]:
        assert sum(cell["sessions"] for cell in row["positions"]) == ORDERS * SESSIONS
    print(f"The positions are {balance['position_evenness']}% even.")
    return study


def check_download(study):
    """Runs as many sessions as one order can have, and reads them with Python's own CSV reader."""
    orders = call("orders/board", study_id=study)["orders"]
    call("releases/release_all", seen=[order["arrangement"] for order in orders])
    codes = [f"{number:03}" for number in range(1, SESSIONS + 1)]
    for code in codes:
        call("sessions/start", study_id=study, volunteer=code)

    rows = csv.DictReader(io.StringIO(timed("downloads/sessions", study_id=study), newline=""))
    assert [row["volunteer"] for row in rows] == [code for code in codes for _ in range(TASKS)]


settings = {"ADMIN_EMAIL": "admin@example.com", "ADMIN_PASSWORD": "a-long-test-password"}
server = subprocess.Popen([os.environ["PROGRAM"]], env={**os.environ, **settings})
try:
    wait_until_serving()
    call("account/sign_in", email=settings["ADMIN_EMAIL"], password=settings["ADMIN_PASSWORD"])
    check_download(check_study({}))
    check_study({0: [1], 2: [3]})
    # Here only one order is allowed, so every swap that would help has to be turned down.
    check_study({task: list(range(task + 1, TASKS)) for task in range(TASKS - 1)})
finally:
    server.terminate()
    server.wait()
