#!/usr/bin/env python3
# Runs the largest day that the limits allow through the built server: 200 crews with 50 appointments
# each, and the longest names and addresses. The program's path is in PROGRAM, and a free port in PORT.
import http.client
import json
import os
import subprocess
import time
from concurrent.futures import ThreadPoolExecutor
from datetime import datetime, timedelta, timezone

CREWS, STOPS = 200, 50
PASSWORD = "a long password"
HOUSES = ["a" * 300, "b" * 300]

# The server's zone is chosen so that it's about noon there, whenever this runs.
NOW = datetime.now(timezone.utc).replace(second=0, microsecond=0)
HOURS_EAST = 12 - NOW.hour
DATE = (NOW + timedelta(hours=HOURS_EAST)).date()
DAY = f"/days/{DATE}"
SETTINGS = {
    "DISPATCHER_NAME": "dana",
    "DISPATCHER_PASSWORD": PASSWORD,
    "SMTP": "log",
    "MAIL_FROM": "office@example.com",
    "TIME_ZONE": f"Etc/GMT{-HOURS_EAST:+}",
}


def start(**changes):
    with open("server.log", "a") as log:
        server = subprocess.Popen(
            [os.environ["PROGRAM"]], env={**os.environ, **SETTINGS, **changes}, stdout=subprocess.PIPE, stderr=log
        )
    assert server.stdout.readline(), open("server.log").read()
    return server


def send(method, path, token, body=None):
    connection = http.client.HTTPConnection("127.0.0.1", int(os.environ["PORT"]), timeout=60)
    headers = {"Content-Type": "application/json", "Authorization": f"Bearer {token}"}
    connection.request(method, path, body and json.dumps(body), headers)
    return connection.getresponse()


def call(method, path, token, body=None, status=200):
    response = send(method, path, token, body)
    text = response.read()
    assert response.status == status, (method, path, response.status, text[:300])
    return text and json.loads(text)


def log_in(name):
    return call("POST", "/login", "", {"name": name, "password": PASSWORD})["token"]


def set_travel(minutes, houses=HOUSES):
    call("PUT", "/travel", dana, {"from": houses[0], "to": houses[1], "minutes": minutes}, 204)


def book(crew, number, status=201, **changes):
    planned = (NOW + timedelta(hours=1, minutes=10 * number)).isoformat()
    booking = {
        "crew": crew,
        "customer": "c" * 200,
        "email": f"{'e' * 64}@{'d' * 60}.{'d' * 60}.{'d' * 59}.example",
        "address": HOUSES[number % 2],
        "planned_start": planned,
        "duration_minutes": 5,
        "window": {"opens": planned, "closes": planned},
    }
    return call("POST", "/appointments", dana, {**booking, **changes}, status)


def plan_flexible_day(crew, street):
    """Books a full route for tomorrow, with a house for each job and windows that any swap fits."""
    houses = [f"{street}-{number}".rjust(300, "a") for number in range(STOPS)]
    opens = NOW + timedelta(hours=15)
    window = {"opens": opens.isoformat(), "closes": (opens + timedelta(hours=12)).isoformat()}
    for pair in zip(houses, houses[1:]):
        set_travel(5, pair)
    starts = [(opens + timedelta(minutes=number)).isoformat() for number in range(STOPS)]
    return [
        book(crew, number, address=houses[number], planned_start=starts[number], window=window)["id"]
        for number in range(STOPS)
    ]


def add_crew(number, status=201):
    return call("POST", "/crews", dana, {"name": f"crew{number}", "password": PASSWORD}, status)


def flags(routes):
    return sum(stop["flagged"] for route in routes for stop in route["appointments"])


def next_routes(stream):
    """Waits for an event, and reads the day as a screen would."""
    while (line := stream.readline()).strip() != b"event: changed":
        assert line, "the stream ended"
    return call("GET", DAY, dana)["routes"]


def timed(name, action):
    began = time.monotonic()
    result = action()
    print(f"{name}: {time.monotonic() - began:.2f} s")
    return result


server = start()
try:
    dana = log_in("dana")
    crews = timed("crews", lambda: [add_crew(number)["id"] for number in range(CREWS)])
    assert add_crew(CREWS, 409)["error"] == "too_many_crews"

    set_travel(5)
    with ThreadPoolExecutor(8) as pool:
        plan = lambda crew: [book(crew, number)["id"] for number in range(STOPS)]
        ids = timed("bookings", lambda: list(pool.map(plan, crews)))
    assert book(crews[0], STOPS, 409)["error"] == "route_full"

    screen = send("GET", f"{DAY}/events", dana)
    assert flags(timed("stream", lambda: next_routes(screen))) == 0

    # One more minute of travel makes every job late but each crew's first.
    timed("push", lambda: set_travel(6))
    assert flags(next_routes(screen)) == CREWS * (STOPS - 1)

    phone = log_in("crew0")
    timed("tap", lambda: call("POST", f"/appointments/{ids[0][0]}/start", phone))
    assert [route["crew"] for route in next_routes(screen) if route["appointments"][0]["started_at"]] == crews[:1]

    finish = f"/appointments/{ids[0][0]}/finish"
    assert call("POST", finish, phone, {"at": (NOW - timedelta(minutes=1)).isoformat()}, 400)["error"] == "bad_finish_time"
    started = call("GET", f"/my{DAY}", phone)["appointments"][0]["started_at"]
    assert timed("finish", lambda: call("POST", finish, phone, {"at": started}))["appointments"][0]["finished_at"] == started
    board = timed("board", lambda: call("GET", DAY, dana))

    server.kill()
    server.wait()

    # The day would begin an hour later in the next zone to the west.
    shifted = {**os.environ, **SETTINGS, "TIME_ZONE": f"Etc/GMT{1 - HOURS_EAST:+}"}
    run = lambda: subprocess.run([os.environ["PROGRAM"]], env=shifted, capture_output=True, text=True, timeout=60)
    refusal = timed("refusal", run)
    assert refusal.returncode == 2 and f'TIME_ZONE: "{DATE}"' in refusal.stderr, refusal

    server = timed("restart", lambda: start(DISPATCHER_RESET="yes"))
    call("GET", DAY, dana, status=401)
    dana = log_in("dana")
    assert call("GET", DAY, dana) == board
    assert timed("health", lambda: send("GET", "/healthz", "").status) == 200

    # SMTP=log prints each note.
    deadline = time.monotonic() + 120
    while open("server.log").read().count("Your cleaning is now expected") < CREWS * (STOPS - 1):
        assert time.monotonic() < deadline, "some notes weren't sent"
        time.sleep(0.5)

    # Each of the 9,950 trades is safe or a maybe, so none is dropped early. Only the last crew shares
    # the first one's street, so only it has the travel times for one.
    streets = [number % (CREWS - 1) for number in range(CREWS)]
    with ThreadPoolExecutor(8) as pool:
        ids = timed("tomorrow", lambda: list(pool.map(plan_flexible_day, crews, streets)))
    job = f"/appointments/{ids[0][25]}"
    listed = timed("offers", lambda: call("GET", f"{job}/offers", dana))
    assert (listed["offers"][0]["crew"], listed["offers"][0]["trade"]) == (crews[-1], ids[-1][25])
    assert len(listed["maybes"]) == 20

    trade = {"crew": crews[-1], "trade": ids[-1][25]}
    routes = timed("trade", lambda: call("POST", f"{job}/swap", dana, trade))["routes"]
    assert [route["appointments"][25]["id"] for route in routes] == [ids[-1][25], ids[0][25]]
    assert routes[1]["appointments"][25]["projected_start"] == listed["offers"][0]["projected_start"]

    server.terminate()
    assert server.wait(30) == 0
finally:
    server.kill()
