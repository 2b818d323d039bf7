#!/usr/bin/env python3
"""Runs a morning of 200 boats through the built server, and reads it back after each kill."""
import datetime
import http.cookiejar
import json
import os
import subprocess
import time
import urllib.request

BOATS = 200
URL = os.environ["URL"]
EMAIL, PASSWORD = "master@example.com", "a-long-password"
browser = urllib.request.build_opener(
    urllib.request.ProxyHandler({}), urllib.request.HTTPCookieProcessor(http.cookiejar.CookieJar())
)


def call(export, **arguments):
    headers = {"content-type": "application/json", "origin": URL}
    request = urllib.request.Request(f"{URL}/_calls/{export}", json.dumps(arguments).encode(), headers)
    return json.loads(browser.open(request, timeout=30).read() or "null")


def start_server():
    settings = {**os.environ, "ADMIN_EMAIL": EMAIL, "ADMIN_PASSWORD": PASSWORD}
    server = subprocess.Popen([os.environ["PROGRAM"]], env=settings, stderr=subprocess.DEVNULL)
    for _ in range(300):
        try:
            browser.open(f"{URL}/healthz", timeout=5)
            return server
        except OSError:
            time.sleep(0.1)
    server.kill()
    raise SystemExit("the server didn't start")


def fill_morning(date):
    schedule = {"opens": "00:00", "auction": "23:59", "minutes_per_box": 0.1, "zone": "UTC"}
    call("mornings/add", date=date, schedule=schedule)
    for number in range(BOATS):
        name = f"B{number}"
        boat = call("boats/register", name=name, mark=name, phone="")
        call("register/admit", seen={"id": boat, "name": name, "mark": name, "standing": "waiting"})
        call("line/reserve", date=date, boat_id=boat, boxes=10)
        at_sea = {"date": date, "boat_id": boat, "declared": 10}
        for slip in (0, 9999):
            call("line/enter_count", seen=at_sea, count=slip)
            call("line/clear_count", seen={**at_sea, "count": slip})
        call("line/enter_count", seen=at_sea, count=13)


def check_board(date):
    began = time.monotonic()
    turns = call("board/on_date", date=date)["turns"]
    print(f"a board of {len(turns)} turns took {time.monotonic() - began:.3f} s")
    expected = [(f"B{number}", boxes) for boxes in (10, 3) for number in range(BOATS)]
    assert [(turn["boat"], turn["boxes"]) for turn in turns] == expected

    # Only the last boat's few boxes can follow straight on, since they hold up no first turn.
    assert [turn for turn in turns if turn["stays_alongside"]] == turns[-1:]
    played = turns[:BOATS] + turns[-1:] + turns[BOATS:-1]
    assert all(turn["end"]["at"] == later["start"]["at"] for turn, later in zip(played, played[1:]))
    assert [turn["line_start"] for turn in turns[: BOATS + 1]] == [turn["start"] for turn in played[: BOATS + 1]]


def send_half_to_sea(date):
    """They're expected five minutes apart from 02:00, and the last in line comes in first."""
    boats = call("board/on_date", date=date)["boats"]
    for number, boat in enumerate(reversed(boats[::2])):
        which = {"date": date, "boat_id": boat["id"]}
        call("line/clear_count", seen={**which, "declared": 10, "count": 13})
        hour, minute = divmod(120 + 5 * number, 60)
        call("line/set_expected_time", seen=which, expected=f"{hour:02}:{minute:02}")


def check_likely_times(date):
    began = time.monotonic()
    turns = call("board/on_date", date=date)["turns"]
    print(f"a board with expected times took {time.monotonic() - began:.3f} s")
    assert [turn["boat"] for turn in turns[:BOATS]] == [f"B{number}" for number in range(BOATS)]
    at_sea = [turn for turn in turns if turn["status"] == "at_sea"]
    assert len(at_sea) == BOATS // 2
    assert all(turn["start"]["at"] == turn["expected"]["at"] for turn in at_sea)
    played = sorted(turns, key=lambda turn: turn["start"]["at"])
    assert all(turn["end"]["at"] <= later["start"]["at"] for turn, later in zip(played, played[1:]))
    assert played[-1]["boat"] == "B0", "every second turn should have found a gap"


def restarted(server):
    server.kill()
    server.wait()
    return start_server()


tomorrow = str(datetime.datetime.now(datetime.timezone.utc).date() + datetime.timedelta(days=1))
server = start_server()
try:
    call("account/sign_in", email=EMAIL, password=PASSWORD)
    fill_morning(tomorrow)
    server = restarted(server)
    check_board(tomorrow)
    send_half_to_sea(tomorrow)
    server = restarted(server)
    check_likely_times(tomorrow)
finally:
    server.kill()
