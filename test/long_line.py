#!/usr/bin/env python3
"""Runs very long lines through the built server: 2,000 spots, with 200 owners or 1,000 sensors."""
import http.cookiejar
import json
import os
import subprocess
import tempfile
import time
import urllib.error
import urllib.request

URL = os.environ["URL"].rstrip("/")
EMAIL, PASSWORD = "admin@example.com", "a-long-password"
browser = urllib.request.build_opener(urllib.request.HTTPCookieProcessor(http.cookiejar.CookieJar()))


def call(name, **arguments):
    headers = {"content-type": "application/json", "origin": URL}
    request = urllib.request.Request(f"{URL}/_calls/{name}", json.dumps(arguments).encode(), headers)
    try:
        return json.loads(browser.open(request, timeout=40).read() or "null")
    except urllib.error.HTTPError as refusal:
        raise SystemExit(f"{name} got {refusal.code}: {refusal.read().decode()}")


def wait_for_server():
    for _ in range(300):
        try:
            return browser.open(f"{URL}/healthz", timeout=5)
        except OSError:
            time.sleep(0.1)
    raise SystemExit("the server didn't start")


def check_long_line():
    call("account/sign_in", email=EMAIL, password=PASSWORD)
    survey_id = call("surveys/add", survey={
        "name": "Coast to cordillera", "start_name": "Coast", "end_name": "Cordillera",
        "length": 100_000, "gap_limit": 100, "purpose": "", "contact": "",
        "period": {"first": "2099-01-01", "last": "2099-01-31"},
    })
    rows = [f"{50 * i}\tField {i}\tOwner\towner{i // 10}@example.com" for i in range(2_000)]
    assert call("pasting/add_spots", survey_id=survey_id, rows="\n".join(rows)) == 2_000
    assert len(call("owners/list", survey_id=survey_id)) == 200

    [listed] = call("surveys/list")
    [gap] = listed["plan"]["gaps"]
    assert gap["to_ask"] == list(range(100, 100_000, 100))

    call("surveys/remove", seen=listed["summary"])
    assert call("surveys/list") == []


def check_many_sensors():
    period = {"first": "2020-01-01", "last": "2099-01-31"}
    terms = {"start_name": "Coast", "purpose": ""}
    survey_id = call("surveys/add", survey={
        "name": "Under way", "end_name": "Cordillera", "length": 100_000, "gap_limit": 100,
        "contact": "", "period": period, **terms,
    })
    rows = [f"{50 * i}\tField {i}\t\t{EMAIL}" for i in range(2_000)]
    call("pasting/add_spots", survey_id=survey_id, rows="\n".join(rows))

    def answer_all(decision):
        [request] = call("land/mine")["requests"]
        call("land/answer", seen=request["spots"], terms=terms, reply={"decision": decision, "note": ""})
        [listed] = call("surveys/list")
        return listed["in_ground"], listed["due_now"]

    assert answer_all({"allow": [period]}) == (0, 0)
    for spot in call("surveys/line", id=survey_id)["spots"][::2]:
        serial = f"{spot['distance']:040}"
        assert call("sensors/lay", spot_id=spot["id"], distance=spot["distance"], serial=serial) is None

    assert answer_all("refuse") == (1_000, 1_000)
    for sensor in call("surveys/line", id=survey_id)["sensors"]:
        call("sensors/collect", survey_id=survey_id, seen=sensor)

    logged = call("sensors/log", survey_id=survey_id)
    assert [row["distance"] for row in logged] == list(range(0, 100_000, 100))

    [request] = call("land/mine")["requests"]
    distances = {spot["id"]: spot["distance"] for spot in request["spots"]}
    shown = sorted((distances[it["spot_id"]], it["laid"], it["collected"]) for it in request["past_sensors"])
    assert shown == [(row["distance"], row["laid_at"][:10], row["collected_at"][:10]) for row in logged]
    assert request["sensors"] == []
    call("surveys/remove", seen=call("surveys/list")[0]["summary"])


with tempfile.TemporaryDirectory() as folder:
    settings = {"DATA": folder, "ADMIN_EMAIL": EMAIL, "ADMIN_PASSWORD": PASSWORD, "SMTP": "log"}
    server = subprocess.Popen([os.environ["PROGRAM"]], env=os.environ | settings)
    try:
        wait_for_server()
        check_long_line()
        check_many_sensors()
    finally:
        server.kill()
        server.wait()
