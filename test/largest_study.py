#!/usr/bin/env python3
"""Builds the largest study on the built server, and checks that its slowest calls stay quick."""
import collections
import csv
import http.client
import io
import json
import os
import pathlib
import re
import subprocess
import sys
import threading
import time
import uuid
from concurrent.futures import ThreadPoolExecutor

URL = os.environ["URL"]
TASKS, ORDERS, SESSIONS = 26, 60, 999
# Running them all takes too long for the gate, so slow/fullest_study.sh does that.
SESSIONS_TO_RUN = ORDERS * SESSIONS if "--every-session" in sys.argv else 2 * SESSIONS
SECONDS_ALLOWED = 10
cookies = {}
this_thread = threading.local()


def connect():
    return http.client.HTTPConnection(URL.removeprefix("http://"), timeout=SECONDS_ALLOWED)


def call(export, has_key=True, **arguments):
    headers = {
        "Content-Type": "application/json",
        "Origin": URL,
        "Cookie": "; ".join(cookies.values()),
    }
    if has_key:
        headers["Idempotency-Key"] = str(uuid.uuid4())
    # A connection for each call could use up the machine's ports.
    if not hasattr(this_thread, "connection"):
        this_thread.connection = connect()
    this_thread.connection.request("POST", f"/_calls/{export}", json.dumps(arguments).encode(), headers)
    reply = this_thread.connection.getresponse()
    body = reply.read()
    assert reply.status == 200, f"{export} got {reply.status}: {body.decode()}"
    for header in reply.headers.get_all("Set-Cookie", []):
        cookies[header.split("=")[0]] = header.split(";")[0]
    return json.loads(body or "null")


def timed(export, **arguments):
    start = time.monotonic()
    result = call(export, **arguments)
    print(f"{export} took {time.monotonic() - start:.2f} s")
    return result


def wait_until_serving():
    for _ in range(300):
        try:
            return connect().request("GET", "/healthz")
        except OSError:
            time.sleep(0.1)
    raise SystemExit("The server didn't start.")


def longest(length, number):
    """Returns a text with as many bytes as this length allows, apart from its number."""
    return f"{number:𠮷>{length}}"


def check_study(barred_tasks):
    study = call("studies/create", details={"title": "Largest", "notes": ""})
    for task in range(TASKS):
        details = {"name": longest(40, task), "minutes": 5, "notes": longest(1000, task)}
        call("tasks/add", study_id=study, details=details)
    for task, barred in barred_tasks.items():
        call("restrictions/add", study_id=study, task=task, barred=barred, reason="")

    timed("orders/add", study_id=study, count=ORDERS, planned=SESSIONS)
    orders = timed("orders/board", study_id=study)["orders"]
    assert len(orders) == ORDERS and not any(order["broken"] for order in orders)
    timed("suggestions/advice", study_id=study)
    balance = timed("balance/counts", study_id=study, basis="planned")
    for row in balance["rows"]:
        assert sum(cell["sessions"] for cell in row["positions"]) == ORDERS * SESSIONS
    print(f"The positions are {balance['position_evenness']}% even.")
    return study


def check_longest_request(study):
    """An edit has a task's old details and its new ones, and Python escapes every character."""
    before = call("tasks/list", study_id=study)[0]["details"]
    after = {**before, "notes": longest(1000, 1)}
    assert call("tasks/update", study_id=study, id=0, change={"was": before, "now": after}) == after


def run_sessions(study):
    """Returns the volunteers' codes, in the order of their sessions."""
    orders = call("orders/board", study_id=study)["orders"]
    call("releases/release_all", seen=[order["arrangement"] for order in orders])
    codes = [f"{number:03}" for number in range(1, SESSIONS + 1)]
    codes += [longest(24, number) for number in range(SESSIONS, SESSIONS_TO_RUN)]
    with ThreadPoolExecutor(8) as team:
        numbers = team.map(lambda code: call("sessions/start", study_id=study, volunteer=code), codes)
        return [code for _, code in sorted(zip(numbers, codes))]


def end_sessions(study):
    """Each session skips one task, and does the rest."""

    def end(number):
        # The server keeps 100,000 idempotency keys for each account, and this one does a whole lab's work.
        step = {"study_id": study, "number": number, "task": number % TASKS}
        call("outcomes/mark", has_key=False, id=step, mark="skipped")
        call("outcomes/end", has_key=False, study_id=study, number=number, listed=list(range(TASKS)), rest="done")

    with ThreadPoolExecutor(8) as team:
        list(team.map(end, range(1, SESSIONS_TO_RUN + 1)))


def correct_and_replace_last(study):
    """Corrections have no limit, so this makes far more than a session would have."""
    step = {"study_id": study, "number": SESSIONS_TO_RUN, "task": (SESSIONS_TO_RUN + 1) % TASKS}
    for count in range(500):
        for was, now in [("done", "failed"), ("failed", "done")]:
            call("outcomes/correct", id=step, seen=was, mark=now, reason=longest(200, count))
    timed("sessions/replace", study_id=study, number=SESSIONS_TO_RUN)


def correct_last_code(study, codes):
    """These have no limit either. The last of `codes` follows each correction."""
    for count in range(1000):
        code = longest(24, SESSIONS_TO_RUN + count)
        send = timed if count == 999 else call
        send("sessions/correct_code", study_id=study, number=SESSIONS_TO_RUN, seen=codes[-1], volunteer=code)
        codes[-1] = code


def rename_tasks(study):
    for task in call("tasks/list", study_id=study):
        id, before = task["label"]["id"], task["details"]
        after = {**before, "name": longest(40, TASKS + id)}
        call("tasks/update", study_id=study, id=id, change={"was": before, "now": after})


def downloaded_lines(study):
    after = None
    while True:
        part = call("downloads/sessions", study_id=study, after=after)
        yield from io.StringIO(part["text"].removeprefix("\ufeff"), newline="")
        after = part.get("next")
        if after is None:
            return


def check_download(study, codes):
    """Reads it with Python's own CSV reader, and checks that it agrees with the usable data."""
    done = collections.Counter()
    expected = (code for code in codes for _ in range(TASKS))
    for row, code in zip(csv.DictReader(downloaded_lines(study)), expected, strict=True):
        assert row["volunteer"] == code
        task = ord(row["letter"]) - ord("A")
        assert row["task"] == longest(40, task)
        assert row["outcome"] == ("skipped" if task == int(row["session"]) % TASKS else "done")
        done.update([(task, row["actual_position"]), (task, row["actual_follows"])])

    for task, row in enumerate(timed("balance/counts", study_id=study, basis="usable")["rows"]):
        for column in range(TASKS):
            assert row["positions"][column]["sessions"] == done[task, str(column + 1)]
            assert row["follows"][column]["sessions"] == done[task, chr(ord("A") + column)]


def check_slowest_release(study):
    """Every task bars the one that's withdrawn, so each order's release looks at all of their checks."""
    call("tasks/set_withdrawn", study_id=study, id=TASKS - 1, is_withdrawn=True)
    assert len(timed("orders/board", study_id=study)["awaited"]) == TASKS - 1
    for review in call("reviews/due", study_id=study):
        call("reviews/confirm", study_id=study, id=review["task"]["id"], seen=review["versions"])
    orders = call("orders/board", study_id=study)["orders"]
    timed("releases/release_all", seen=[order["arrangement"] for order in orders])


def check_every_query(study):
    """Finds the queries in the source, so that one that's added later has to cope too."""
    values = {"study_id": study, "basis": "run", "number": SESSIONS_TO_RUN, "before": None, "after": None}
    for file in sorted(pathlib.Path(__file__).resolve().parents[1].glob("src/*.stet")):
        for name, parameters in re.findall(r"export query (\w+)\((.*?)\)", file.read_text("utf-8"), re.S):
            typed = re.findall(r"(\w+): (\w+)", parameters)
            asked = [key for key, kind in typed if kind not in ("User", "Staff", "State")]
            timed(f"{file.stem}/{name}", **{key: values[key] for key in asked})


settings = {"ADMIN_EMAIL": "admin@example.com", "ADMIN_PASSWORD": "a-long-test-password"}
server = subprocess.Popen([os.environ["PROGRAM"]], env={**os.environ, **settings})
try:
    wait_until_serving()
    call("account/sign_in", email=settings["ADMIN_EMAIL"], password=settings["ADMIN_PASSWORD"])
    study = check_study({})
    check_longest_request(study)
    codes = run_sessions(study)
    end_sessions(study)
    correct_and_replace_last(study)
    correct_last_code(study, codes)
    rename_tasks(study)
    check_every_query(study)
    check_download(study, codes)
    check_study({0: [1], 2: [3]})
    # Here only one order is allowed, so every swap that would help has to be turned down.
    study = check_study({task: list(range(task + 1, TASKS)) for task in range(TASKS - 1)})
    check_slowest_release(study)
finally:
    server.terminate()
    server.wait()
