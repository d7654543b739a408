#!/usr/bin/env python3
"""Saves data with five earlier versions, and goes on with today's version."""
import contextlib
import csv
import http.cookiejar
import json
import os
import pathlib
import subprocess
import tempfile
import urllib.error
import urllib.request
import uuid

LAST_WITHOUT_PAST_DETAILS, LAST_WITHOUT_MARKS, LAST_WITH_FIXED_CODES = "c8c7ab5", "5f04131", "4621d5e"
LAST_WITH_INVISIBLE_CODES, LAST_BEFORE_TYPES_MOVED = "0628e36", "ca25cb6"
PROJECT = pathlib.Path(__file__).resolve().parents[1]
PORT = os.environ.get("PORT", "8098")
URL = f"http://127.0.0.1:{PORT}"
ADMIN = {"email": "admin@example.com", "password": "a-long-test-password"}
RATINGS = {"name": "Ratings", "minutes": 8, "notes": "faces 1"}
TRUST = {"name": "Trust", "minutes": 10, "notes": "faces 2"}
browser = urllib.request.build_opener(urllib.request.HTTPCookieProcessor(http.cookiejar.CookieJar()))


def call(export, **arguments):
    headers = {"Content-Type": "application/json", "Idempotency-Key": str(uuid.uuid4()), "Origin": URL}
    request = urllib.request.Request(f"{URL}/_calls/{export}", json.dumps(arguments).encode(), headers)
    return json.loads(browser.open(request, timeout=10).read() or "null")


@contextlib.contextmanager
def serving(project, data):
    subprocess.run(["stet", "build"], cwd=project, check=True)
    settings = {"DATA": data, "PORT": PORT, "ADMIN_EMAIL": ADMIN["email"], "ADMIN_PASSWORD": ADMIN["password"]}
    with open(f"{data}.log", "w+") as log:
        server = subprocess.Popen(
            [f"{project}/tmp/main"], env={**os.environ, **settings}, stdout=subprocess.PIPE, stderr=log
        )
        try:
            assert server.stdout.readline().startswith(b"ready"), pathlib.Path(log.name).read_text()
            call("account/sign_in", **ADMIN)
            yield
        finally:
            server.terminate()
            server.wait()


def study_with_a_session(withdrawn, volunteer="P1"):
    study = call("studies/create", details={"title": "Faces", "notes": ""})
    for details in [{"name": "Memory", "minutes": 5, "notes": ""}, RATINGS]:
        call("tasks/add", study_id=study, details=details)
    call("orders/add", study_id=study, count=2, planned=4)
    for task in withdrawn:
        call("tasks/set_withdrawn", study_id=study, id=task, is_withdrawn=True)
    orders = call("orders/board", study_id=study)["orders"]
    call("releases/release_all", seen=[order["arrangement"] for order in orders])
    call("sessions/start", study_id=study, volunteer=volunteer)
    return study


def steps_of(study, number):
    steps = call("session_log/run_sheet", study_id=study, number=number)["steps"]
    return {step["task"]["id"]: step["details"] for step in steps}


def downloaded_rows(study):
    return list(csv.reader(call("downloads/sessions", study_id=study, after=None)["text"].splitlines()))


def statuses(study):
    return [session["status"] for session in call("session_log/list", study_id=study)["sessions"]]


def checked_out(commit, folder):
    subprocess.run(["git", "clone", "--quiet", "--no-checkout", PROJECT, f"{folder}/earlier"], check=True)
    subprocess.run(["git", "checkout", "--quiet", commit], cwd=f"{folder}/earlier", check=True)
    return f"{folder}/earlier"


with tempfile.TemporaryDirectory() as folder:
    with serving(checked_out(LAST_WITHOUT_PAST_DETAILS, folder), f"{folder}/data"):
        study, emptied = study_with_a_session(withdrawn=[]), study_with_a_session(withdrawn=[0, 1])

    with serving(PROJECT, f"{folder}/data"):
        call("tasks/update", study_id=study, id=1, change={"was": RATINGS, "now": TRUST})
        call("sessions/start", study_id=study, volunteer="P2")
        assert (steps_of(study, 1)[1], steps_of(study, 2)[1]) == (RATINGS, TRUST)
        rows = downloaded_rows(study)
        assert [(row[0], row[6]) for row in rows if row[5] == "B"] == [("1", "Ratings"), ("2", "Trust")]

        # Its empty orders were released and used, which today's version wouldn't allow.
        assert steps_of(emptied, 1) == {}
        assert all(order["is_released"] for order in call("orders/board", study_id=emptied)["orders"])
        call("outcomes/end", study_id=emptied, number=1, listed=[], rest=None)
        call("sessions/cancel", study_id=emptied, number=1)

print("The earlier version's sessions keep their words.")

with tempfile.TemporaryDirectory() as folder:
    with serving(checked_out(LAST_WITHOUT_MARKS, folder), f"{folder}/data"):
        study = study_with_a_session(withdrawn=[])
        call("sessions/cancel", study_id=study, number=call("sessions/start", study_id=study, volunteer="P2"))
        earlier_rows = downloaded_rows(study)

    with serving(PROJECT, f"{folder}/data"):
        assert statuses(study) == ["open", "canceled"]
        assert [order["run"] for order in call("orders/board", study_id=study)["orders"]] == [1, 0]
        rows = downloaded_rows(study)
        assert [row[:8] for row in rows] == earlier_rows
        assert [row[8:] for row in rows[1:]] == [["", "", "", "no"]] * 2
        call("outcomes/end", study_id=study, number=1, listed=[0, 1], rest="done")

    with serving(PROJECT, f"{folder}/data"):
        assert statuses(study) == ["complete", "canceled"]

print("Sessions that were saved without marks are open, and can be ended.")

with tempfile.TemporaryDirectory() as folder:
    with serving(checked_out(LAST_WITH_FIXED_CODES, folder), f"{folder}/data"):
        study = study_with_a_session(withdrawn=[], volunteer="P17")
        call("outcomes/end", study_id=study, number=1, rest="done")
        step = {"study_id": study, "number": 1, "task": 0}
        call("outcomes/correct", id=step, seen="done", mark="failed", reason="Crashed")
        earlier_rows = downloaded_rows(study)

    with serving(PROJECT, f"{folder}/data"):
        call("sessions/correct_code", study_id=study, number=1, seen="P17", volunteer="P71")

    with serving(PROJECT, f"{folder}/data"):
        sheet = call("session_log/run_sheet", study_id=study, number=1)
        assert [(it["was"], it["now"]) for it in sheet["corrections"]] == [("done", "failed")]
        assert [(it["was"], it["now"]) for it in sheet["code_corrections"]] == [("P17", "P71")]
        assert downloaded_rows(study)[1:] == [[row[0], "P71", *row[2:]] for row in earlier_rows[1:]]
        assert call("sessions/start", study_id=study, volunteer="P17") == 2

print("A code that was saved before codes could be corrected can be corrected too.")

with tempfile.TemporaryDirectory() as folder:
    with serving(checked_out(LAST_WITH_INVISIBLE_CODES, folder), f"{folder}/data"):
        study = study_with_a_session(withdrawn=[], volunteer="P\u200b17")
        call("sessions/start", study_id=study, volunteer="\u200e")
        earlier_rows = downloaded_rows(study)

    with serving(PROJECT, f"{folder}/data"):
        assert downloaded_rows(study) == earlier_rows
        try:
            call("sessions/start", study_id=study, volunteer="P17")
            raise SystemExit("P17 sat twice.")
        except urllib.error.HTTPError as refusal:
            assert b"already took part, in session 1" in refusal.read()
        call("sessions/correct_code", study_id=study, number=1, seen="P\u200b17", volunteer="P17")
        sheet = call("session_log/run_sheet", study_id=study, number=1)
        assert [(it["was"], it["now"]) for it in sheet["code_corrections"]] == [("P\u200b17", "P17")]

print("A code that was saved with an invisible character stays, until it's corrected.")

with tempfile.TemporaryDirectory() as folder:
    with serving(checked_out(LAST_BEFORE_TYPES_MOVED, folder), f"{folder}/data"):
        study = study_with_a_session(withdrawn=[], volunteer="P17")
        call("tasks/update", study_id=study, id=1, change={"was": RATINGS, "now": TRUST})
        call("sessions/correct_code", study_id=study, number=1, seen="P17", volunteer="P71")
        earlier_sheet = call("session_log/run_sheet", study_id=study, number=1)

    with serving(PROJECT, f"{folder}/data"):
        assert call("session_log/run_sheet", study_id=study, number=1) == earlier_sheet
        assert steps_of(study, 1)[1] == RATINGS

print("Past details and corrected codes are read as before, now that their types have been renamed or moved.")
