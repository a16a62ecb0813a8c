#!/usr/bin/env python3
"""Runs two copies of the built server on one database, races them, and fills both queues."""
import http.client
import json
import os
import subprocess
import threading
import time
from concurrent.futures import ThreadPoolExecutor

TOKEN = "the-admin-token-for-this-script"
PORTS = [int(os.environ["PORT"]), int(os.environ["PORT"]) + 1]
RACES = 150
JOB_RACES = 50
SCREENS = 300
REORDERS = 300
DESIGNS = 101
JOB_SCREENS = 1200


def call(copy, method, path, body=None, key=None):
    connection = http.client.HTTPConnection("127.0.0.1", PORTS[copy], timeout=60)
    headers = {"Authorization": f"Bearer {TOKEN}", "Content-Type": "application/json"}
    if key:
        headers["Idempotency-Key"] = key
    connection.request(method, path, body and json.dumps(body, ensure_ascii=False).encode(), headers)
    response = connection.getresponse()
    reply = response.status, json.loads(response.read())
    connection.close()
    return reply


def ok(method, path, body=None, copy=0):
    status, reply = call(copy, method, path, body)
    assert status in (200, 201), (method, path, status, reply)
    return reply


def wait_until_up(copy):
    for _ in range(600):
        try:
            return ok("GET", "/me", copy=copy)
        except ConnectionError:
            time.sleep(0.1)
    raise AssertionError("the server didn't start")


def printed_screen(label, design):
    screen = ok("POST", "/screens", {"label": label})["id"]
    for move in ({"to": "coated"}, {"to": "exposed", "design_id": design}, {"to": "printed"}):
        ok("POST", f"/screens/{screen}/moves", move)
    return screen


def at_once(*actions):
    """Starts the actions together, each on its own thread, and returns their results in order."""
    start = threading.Barrier(len(actions))

    def run(action):
        start.wait()
        return action()

    with ThreadPoolExecutor(len(actions)) as pool:
        return list(pool.map(run, actions))


def race_reorder(number):
    """Two workers reclaim a screen as a manager enters a reorder for it."""
    design = ok("POST", "/designs", {"name": f"race {number}"})["id"]
    screen = printed_screen(f"race {number}", design)

    def reclaim(copy):
        return call(copy, "POST", f"/screens/{screen}/moves", {"to": "clean"})

    def reorder():
        time.sleep(number % 5 / 1000)  # so that each side wins some
        ok("POST", "/orders", {"customer": "Harriers", "design_id": design, "is_reorder": True}, copy=1)
        return ok("GET", f"/screens/{screen}", copy=1)["stage"]

    *replies, stage_once_entered = at_once(lambda: reclaim(0), lambda: reclaim(1), reorder)
    answers = sorted(reply.get("code", "moved") for _, reply in replies)
    is_held = stage_once_entered == "printed"
    assert answers == (["held", "held"] if is_held else ["moved", "wrong_stage"]), answers
    assert ok("GET", f"/screens/{screen}")["stage"] == stage_once_entered
    assert len(ok("GET", f"/screens/{screen}/history")["items"]) == (3 if is_held else 4)
    return is_held


def race_job(number):
    """Each copy reclaims a design, as one screen is moved to clean and a reorder is entered."""
    design = ok("POST", "/designs", {"name": f"job {number}"})["id"]
    screens = [printed_screen(f"job {number} {n}", design) for n in range(3)]

    def reclaim(copy):
        reply = ok("POST", f"/designs/{design}/reclaim", copy=copy)
        return [screen["id"] for screen in reply["reclaimed"]]

    def move():
        status, _ = call(0, "POST", f"/screens/{screens[1]}/moves", {"to": "clean"})
        return {200: [screens[1]], 409: []}[status]

    def reorder():
        time.sleep(number % 5 / 500)  # so that each side wins some
        ok("POST", "/orders", {"customer": "Harriers", "design_id": design, "is_reorder": True}, copy=1)
        return [screen for screen in screens if ok("GET", f"/screens/{screen}")["stage"] == "clean"]

    *washes, clean_once_entered = at_once(lambda: reclaim(0), lambda: reclaim(1), move, reorder)
    washed = sorted(screen for wash in washes for screen in wash)
    assert washed == clean_once_entered and washed in ([], [screens[1]], screens), washed
    for screen in screens:
        assert len(ok("GET", f"/screens/{screen}/history")["items"]) == (4 if screen in washed else 3)
    return washed == screens


def race_late_move(number):
    """A move names the design that it saw, as the screen is reclaimed and printed with the next."""
    seen, following = (ok("POST", "/designs", {"name": f"{job} {number}"})["id"] for job in ("seen", "next"))
    path = f"/screens/{printed_screen(f'late {number}', seen)}"
    wash = {"to": "clean", "design_id": seen}

    def late():
        time.sleep(number % 10 / 200)  # so that it arrives at each stage
        return call(1, "POST", f"{path}/moves", wash)[1].get("code", "moved")

    def reprint():
        answer = call(0, "POST", f"{path}/moves", wash)[1].get("code", "moved")
        for move in ({"to": "coated"}, {"to": "exposed", "design_id": following}, {"to": "printed"}):
            ok("POST", f"{path}/moves", move)
        return answer

    answers = tuple(at_once(reprint, late))
    assert answers in (("wrong_stage", "moved"), ("moved", "wrong_stage"), ("moved", "wrong_design")), answers
    assert ok("GET", path)["design_id"] == following
    assert len(ok("GET", f"{path}/history")["items"]) == 7
    return answers[1] == "wrong_design"


def race_twins(number):
    """Each copy is sent its own spelling of a name. Both are as long as a name can be."""
    spellings = [f"{number:03} " + "👕" * 195 + "\u200b", f"{number:03}\u00a0 " + "👕" * 195]

    def add(copy, path, field):
        status, reply = call(copy, "POST", path, {field: spellings[copy]})
        return status, reply.get("code")

    for path, field in (("/designs", "name"), ("/screens", "label")):
        answers = sorted(at_once(lambda: add(0, path, field), lambda: add(1, path, field)))
        assert answers == [(201, None), (409, f"{field}_taken")], answers


def race_colors(number):
    """A manager leaves out a color as a screen is exposed as it, or corrected to it."""
    design = ok("POST", "/designs", {"name": f"colors {number}", "colors": ["Gold", "Teal"]})["id"]
    path = f"/screens/{ok('POST', '/screens', {'label': f'colors {number}'})['id']}"
    ok("POST", f"{path}/moves", {"to": "coated"})
    request = ("POST", f"{path}/moves", {"to": "exposed", "design_id": design, "color": "Teal"})
    if number % 2:
        ok("POST", f"{path}/moves", {"to": "exposed", "design_id": design, "color": "Gold"})
        request = ("PUT", f"{path}/color", {"color": "Teal"})

    def leave_out():
        time.sleep(number % 5 / 1000)  # so that each side wins some
        return call(0, "PUT", f"/designs/{design}/colors", {"colors": ["Gold"]})[0]

    answers = tuple(at_once(leave_out, lambda: call(1, *request)[0]))
    is_teal = ok("GET", path)["color"] == "Teal"
    assert answers == ((409, 200) if is_teal else (200, 400)), answers
    return is_teal


def read_all(path):
    entries, after = [], ""
    while after is not None:
        page = ok("GET", f"{path}after={after}")
        entries += page["items"]
        after = page.get("next")
    return entries


def fill_and_read_press_queue():
    """Over a page of orders each need 12 screens of their own, and every name is at its longest."""
    colors = [f"{n:02}" + "👕" * 198 for n in range(12)]

    def ready_order(number):
        name = f"{number:03}" + "🖌" * 197
        design = ok("POST", "/designs", {"name": name, "colors": colors})["id"]
        screens = []
        for color in colors:
            screen = ok("POST", "/screens", {"label": color[:2] + name[:198]})["id"]
            ok("POST", f"/screens/{screen}/moves", {"to": "coated"})
            ok("POST", f"/screens/{screen}/moves", {"to": "exposed", "design_id": design, "color": color})
            screens.insert(0, screen)
        ok("PUT", f"/designs/{design}/colors", {"colors": colors[::-1]})
        return ok("POST", "/orders", {"customer": name, "design_id": design})["id"], screens

    with ThreadPoolExecutor(8) as pool:
        expected = dict(pool.map(ready_order, range(DESIGNS)))

    entries = read_all("/press-queue?status=ready&")
    assert [entry["order_id"] for entry in entries] == sorted(expected)
    for entry in entries:
        assert [need["color"] for need in entry["screens"]] == colors[::-1]
        assert [need["screen_id"] for need in entry["screens"]] == expected[entry["order_id"]]
    assert [design["colors"] for design in read_all("/designs?")] == [colors[::-1]] * DESIGNS


def fill_and_read_reclaim_queue(already_held):
    """Every screen is held by every reorder, and each customer's name is as long as it can be."""
    design = ok("POST", "/designs", {"name": "👕" * 200})["id"]
    reorder = {"customer": "👕" * 200, "design_id": design, "is_reorder": True}
    with ThreadPoolExecutor(8) as pool:
        list(pool.map(lambda n: printed_screen(f"screen {n}", design), range(SCREENS)))
        list(pool.map(lambda n: ok("POST", "/orders", reorder, copy=n % 2), range(REORDERS)))

    entries = read_all("/reclaim-queue?")
    assert len({entry["screen_id"] for entry in entries}) == len(entries) == already_held + SCREENS
    for entry in entries:
        assert entry["status"] == "held"
        assert len(entry["held_by"]) == (REORDERS if entry["design_id"] == design else 1)

    reply = ok("POST", f"/designs/{design}/reclaim")
    assert [len(reply[name]) for name in ("reclaimed", "refused", "held_by")] == [0, SCREENS, REORDERS]


def reclaim_large_job():
    """The reply is over 1 MiB, and the other copy repeats it."""
    design = ok("POST", "/designs", {"name": "large job"})["id"]
    with ThreadPoolExecutor(8) as pool:
        labels = [f"{n:04}" + "🧽" * 196 for n in range(JOB_SCREENS)]
        screens = sorted(pool.map(lambda label: printed_screen(label, design), labels))

    first, retry = (call(copy, "POST", f"/designs/{design}/reclaim", key="k") for copy in (0, 1))
    assert first[0] == 200 and retry == first, (first[0], retry[0])
    assert [screen["id"] for screen in first[1]["reclaimed"]] == screens
    assert len(json.dumps(first[1], ensure_ascii=False, separators=",:").encode()) > 1 << 20


def main():
    servers = [
        subprocess.Popen(
            [os.environ["PROGRAM"]],
            env={**os.environ, "PORT": str(port), "ADMIN_TOKEN": TOKEN},
            stdout=open(f"{port}.log", "w"),
            stderr=subprocess.STDOUT,
        )
        for port in PORTS
    ]
    try:
        for copy in (0, 1):
            wait_until_up(copy)
        for stage in ("clean", "coated", "exposed", "printed"):
            ok("PUT", f"/drying-times/{stage}", {"seconds": 0})

        # The steps share one database, so their order matters. This one has to be first, since it
        # expects to find no designs or orders but its own.
        fill_and_read_press_queue()

        # The reclaim queue is expected to have only held screens, and is told how many the races
        # have left. So no step before it may leave any other screen printed.
        teal = sum(race_colors(number) for number in range(RACES))
        print(f"The screen got its color first in {teal} of {RACES} races.")
        held = sum(race_reorder(number) for number in range(RACES))
        print(f"The reorder came first in {held} of {RACES} races.")
        for number in range(RACES):
            race_twins(number)
        fill_and_read_reclaim_queue(held)

        # These look only at their own screens, and may leave some printed.
        washed = sum(race_job(number) for number in range(JOB_RACES))
        print(f"The whole job was washed first in {washed} of {JOB_RACES} races.")
        late = sum(race_late_move(number) for number in range(JOB_RACES))
        print(f"The late move found the next job's screen in {late} of {JOB_RACES} races.")
        reclaim_large_job()
    finally:
        for server in servers:
            server.terminate()
            server.wait()


main()
