#!/usr/bin/env python3
"""Runs the built server on a museum's worth of labels, and on the largest requests.

OUTINGS sets the museum's size. Each outing has ten specimens.
"""
import datetime
import json
import os
import random
import subprocess
import time
import urllib.error
import urllib.request

TOKEN = "a token for this script alone"
OUTINGS = int(os.environ.get("OUTINGS", 2000))
BATCH = 5000
ROMAN = "i ii iii iv v vi vii viii ix x xi xii".split()
slowest = {}


def call(method, path, body=None, status=200):
    request = urllib.request.Request(
        os.environ["URL"] + path,
        None if body is None else json.dumps(body, ensure_ascii=False).encode(),
        {"authorization": f"Bearer {TOKEN}", "content-type": "application/json"},
        method=method,
    )
    started = time.monotonic()
    try:
        reply = urllib.request.urlopen(request, timeout=90)
    except urllib.error.HTTPError as refusal:
        reply = refusal
    text = reply.read()
    assert reply.status == status, (method, path, reply.status, text[:300])
    route = method + " " + "".join(c for c in path.split("?")[0] if not c.isdigit())
    slowest[route] = max(slowest.get(route, 0), time.monotonic() - started)
    return json.loads(text)


def catalog(prefix, labels):
    specimens = [
        {
            "department": ["Botany", "Entomology", "Birds"][n % 3],
            "catalog_number": f"{prefix}-{n}",
            "label": dict(zip(["collector", "place", "date"], label)),
        }
        for n, label in enumerate(labels)
    ]
    ids = []
    for at in range(0, len(specimens), BATCH):
        ids += call("POST", "/imports", {"specimens": specimens[at : at + BATCH]}, 201)["specimen_ids"]
    return ids


def wordings(rng, outing):
    """Ten labels from one outing. Each outing has its own day, and the first label is in full."""
    day = datetime.date(1880, 1, 1) + datetime.timedelta(days=outing * 3)
    surname = rng.choice(["Smith", "Müller", "Okafor", "Tanaka", "Silva"])
    collectors = [f"John {surname}", f"J. {surname}", f"{surname}, J.", f"leg. {surname}"]
    places = [f"Mount Hood, site {outing}, Oregon", f"Mt. Hood, site {outing}, Ore.", f"site {outing}, OR"]
    dates = [day.isoformat(), f"{day.day}.{ROMAN[day.month - 1]}.{day.year}", f"{day:%b. %Y}", f"{day.year}", "s.d."]
    yield collectors[0], places[0], dates[0]
    for _ in range(9):
        yield rng.choice(collectors), rng.choice(places), rng.choice(dates)


def finds_each_outing():
    rng = random.Random(1)
    labels = [(outing, label) for outing in range(OUTINGS) for label in wordings(rng, outing)]
    rng.shuffle(labels)
    outing_of = dict(zip(catalog("M", [label for _, label in labels]), [outing for outing, _ in labels]))
    proposals = call("GET", "/proposals")["items"]
    assert len(proposals) == 100
    for proposal in proposals:
        ids = proposal["specimen_ids"]
        assert len(ids) == 10 and len({outing_of[id] for id in ids}) == 1, proposal
        assert call("POST", "/events", {"specimen_ids": ids}, 201)["specimen_count"] == 10
    assert call("GET", "/proposals")["items"][0]["specimen_ids"] not in [p["specimen_ids"] for p in proposals]
    assert len(call("GET", "/events")["items"]) == 100


def handles_a_huge_event():
    """A full batch of the longest labels, all from one event."""
    label = ("Ø" * 500, "Ž" * 500, "12 June 2020".ljust(500))
    ids = catalog("H", [label] * BATCH)
    event = call("POST", "/events", {"specimen_ids": ids[1:]}, 201)
    path = f"/events/{event['id']}"
    assert call("POST", path + "/specimens", {"specimen_ids": ids[:1]})["specimen_count"] == BATCH
    event = call("PATCH", path, {"date": "June 2020", "place": "Ž."})
    call("PATCH", f"/specimens/{ids[0]}", {"date": "2020-06-13", "overrule": True}, 409)
    for target, change in [(path, {"date": "2020-06-13"}), (f"/places/{event['place_id']}", {"name": "Salem"})]:
        assert f"of {BATCH} specimens" in call("PATCH", target, change, 409)["error"]
        call("PATCH", target, {**change, "overrule": True})
    call("PATCH", f"/specimens/{ids[0]}", {"place": "Boise", "overrule": True}, 409)
    detached = call("POST", f"/specimens/{ids[0]}/detach")
    assert (detached["place"], detached["date"]) == ("Salem", "2020-06-13")
    assert tuple(detached["label"].values()) == label
    assert len(call("GET", path + "/specimens")["items"]) == 500
    call("GET", "/proposals")


def wait_until_up():
    for _ in range(300):
        try:
            return urllib.request.urlopen(os.environ["URL"] + "/healthz", timeout=5)
        except OSError:
            time.sleep(0.1)
    raise TimeoutError("the server didn't start")


server = subprocess.Popen([os.environ["PROGRAM"]], env={**os.environ, "ADMIN_TOKEN": TOKEN})
try:
    wait_until_up()
    finds_each_outing()
    handles_a_huge_event()
finally:
    server.terminate()
    server.wait()
    for route, seconds in slowest.items():
        print(f"{seconds:6.2f} s  {route}")
