#!/usr/bin/env python3
"""Runs the built server on a museum's worth of labels, and on the largest requests.

OUTINGS sets the museum's size. Each outing has ten specimens.
"""
import concurrent.futures
import datetime
import json
import os
import random
import subprocess
import time
import urllib.error
import urllib.parse
import urllib.request

TOKEN = "a token for this script alone"
OUTINGS = int(os.environ.get("OUTINGS", 2000))
BATCH = 5000
ROMAN = "i ii iii iv v vi vii viii ix x xi xii".split()
slowest = {}


def send(method, path, body=None):
    request = urllib.request.Request(
        os.environ["URL"] + path,
        None if body is None else json.dumps(body, ensure_ascii=False).encode(),
        {"authorization": f"Bearer {TOKEN}", "content-type": "application/json"},
        method=method,
    )
    started = time.monotonic()
    try:
        reply = urllib.request.urlopen(request, timeout=90)
    except urllib.error.HTTPError as refusal:
        reply = refusal
    text = reply.read()
    route = method + " " + "".join(c for c in path.split("?")[0] if not c.isdigit())
    slowest[route] = max(slowest.get(route, 0), time.monotonic() - started)
    return reply.status, text


def call(method, path, body=None, status=200):
    got, text = send(method, path, body)
    assert got == status, (method, path, got, text[:300])
    return json.loads(text)


def catalog(prefix, labels):
    specimens = [
        {
            "department": ["Botany", "Entomology", "Birds"][n % 3],
            "catalog_number": f"{prefix}-{n}",
            "label": dict(zip(["collector", "place", "date"], label)),
        }
        for n, label in enumerate(labels)
    ]
    ids = []
    for at in range(0, len(specimens), BATCH):
        ids += call("POST", "/imports", {"specimens": specimens[at : at + BATCH]}, 201)["specimen_ids"]
    return ids


def wordings(rng, outing):
    """Ten labels from one outing. Each outing has its own day, and the first label is in full."""
    day = datetime.date(1880, 1, 1) + datetime.timedelta(days=outing * 3)
    surname = rng.choice(["Smith", "Müller", "Okafor", "Tanaka", "Silva"])
    collectors = [f"John {surname}", f"J. {surname}", f"{surname}, J.", f"leg. {surname}"]
    places = [f"Mount Hood, site {outing}, Oregon", f"Mt. Hood, site {outing}, Ore.", f"site {outing}, OR"]
    dates = [day.isoformat(), f"{day.day}.{ROMAN[day.month - 1]}.{day.year}", f"{day:%b. %Y}", f"{day.year}", "s.d."]
    yield collectors[0], places[0], dates[0]
    for _ in range(9):
        yield rng.choice(collectors), rng.choice(places), rng.choice(dates)


def add_entries(pairs):
    entries = [{"place": place, "within": region} for place, region in pairs]
    return call("POST", "/gazetteer", {"entries": entries}, 201)["entry_ids"]


def districts():
    """A full batch of entries, which put each site in a district, a region and a country."""
    pairs = [("Oregon", "USA"), ("USA", "North America")]
    pairs += [(f"district {n}", f"region {n % 20}") for n in range(498)]
    return pairs + [(f"site {n}, Oregon", f"district {n % 498}") for n in range(BATCH - len(pairs))]


def timed_proposals():
    """The first page, and the best of three times."""
    times = []
    for _ in range(3):
        started = time.monotonic()
        items = call("GET", "/proposals")["items"]
        times.append(time.monotonic() - started)
    return items, min(times)


def finds_each_outing():
    rng = random.Random(1)
    labels = [(outing, label) for outing in range(OUTINGS) for label in wordings(rng, outing)]
    rng.shuffle(labels)
    outing_of = dict(zip(catalog("M", [label for _, label in labels]), [outing for outing, _ in labels]))
    proposals, without_entries = timed_proposals()
    assert len(proposals) == 100
    add_entries(districts())
    same_proposals, with_entries = timed_proposals()
    assert same_proposals == proposals
    assert with_entries <= 2 * without_entries, (with_entries, without_entries)
    for proposal in proposals:
        ids = proposal["specimen_ids"]
        assert len(ids) == 10 and len({outing_of[id] for id in ids}) == 1, proposal
        assert call("POST", "/events", {"specimen_ids": ids}, 201)["specimen_count"] == 10
    assert call("GET", "/proposals")["items"][0]["specimen_ids"] not in [p["specimen_ids"] for p in proposals]
    assert len(call("GET", "/events")["items"]) == 100
    assert len(call("GET", "/events?within=Ore.")["items"]) == 100
    assert call("GET", "/events?within=region%2020")["items"] == []


def leaves_abbreviated_labels_uncertain():
    """A full batch, beside the museum. Each month has John's, Jane's and one that could be either's."""
    labels = []
    for n in range(BATCH // 5):
        month = f"{1700 + n // 12}-{n % 12 + 1:02}"
        labels += [("J. Smith", "Salem", month + "-12")]
        labels += [(name, "Salem", month) for name in ("John Smith", "Jane Smith") for _ in range(2)]
    ids = catalog("A", labels)
    proposals = call("GET", f"/proposals?after={ids[0]}")["items"]
    assert len(proposals) == 100
    for n, proposal in enumerate(proposals):
        month = ids[n // 2 * 5 :]
        assert proposal["specimen_ids"] == month[1 + n % 2 * 2 :][:2], proposal
        assert [each["specimen_ids"] for each in proposal["uncertain"]] == [month[:1]], proposal


def handles_a_huge_event():
    """A full batch of the longest labels, all from one event."""
    label = ("Ø" * 500, "Ž" * 500, "12 June 2020".ljust(500))
    ids = catalog("H", [label] * BATCH)
    event = call("POST", "/events", {"specimen_ids": ids[1:]}, 201)
    path = f"/events/{event['id']}"
    assert call("POST", path + "/specimens", {"specimen_ids": ids[:1]})["specimen_count"] == BATCH
    event = call("PATCH", path, {"date": "June 2020", "place": "Ž."})
    call("PATCH", f"/specimens/{ids[0]}", {"date": "2020-06-13", "overrule": True}, 409)
    for target, change in [(path, {"date": "2020-06-13"}), (f"/places/{event['place_id']}", {"name": "Salem"})]:
        assert f"of {BATCH} specimens" in call("PATCH", target, change, 409)["error"]
        call("PATCH", target, {**change, "overrule": True})
    call("PATCH", f"/specimens/{ids[0]}", {"place": "Boise", "overrule": True}, 409)
    detached = call("POST", f"/specimens/{ids[0]}/detach")
    assert (detached["place"], detached["date"]) == ("Salem", "2020-06-13")
    assert tuple(detached["label"].values()) == label
    assert len(call("GET", path + "/specimens")["items"]) == 500
    call("GET", "/proposals")


def accept_all(prefix, labels):
    return call("POST", "/events", {"specimen_ids": catalog(prefix, labels)}, 201)["id"]


def merges_while_specimens_are_added():
    """On the real database's locks, an addition is either refused or ends up in the merged event."""
    label = ("Lee", "Salem, Oregon", "12 June 2023")
    with concurrent.futures.ThreadPoolExecutor(3) as pool:
        for turn in range(20):
            kept, other = [accept_all(f"R{turn}-{n}", [label] * 20) for n in range(2)]
            late = catalog(f"R{turn}", [label] * 2)
            merge = pool.submit(call, "POST", f"/events/{kept}/merge", {"event_id": other})
            time.sleep(turn / 2000)
            first = pool.submit(call, "POST", f"/events/{kept}/specimens", {"specimen_ids": late[:1]})
            second = pool.submit(send, "POST", f"/events/{other}/specimens", {"specimen_ids": late[1:]})
            merge.result(), first.result()
            count = {200: 42, 404: 41}[second.result()[0]]
            assert call("GET", f"/events/{kept}")["specimen_count"] == count


def handles_the_longest_entries():
    """A full batch of them, in one chain, added to a catalog that has the huge event."""
    names = [f"{n} ".ljust(500, "𠀀") for n in range(BATCH + 1)]
    ids = add_entries(zip(names, names[1:]))
    assert len(set(ids)) == BATCH and add_entries(zip(names, names[1:])) == ids
    ends = catalog("L", [("Lee", name, "1923") for name in (names[0], names[-1])])
    event = call("POST", "/events", {"specimen_ids": ends}, 201)
    found = call("GET", "/events?within=" + urllib.parse.quote(names[BATCH // 2]))["items"]
    assert [each["id"] for each in found] == [event["id"]]
    withdraw = f"/gazetteer/{ids[BATCH // 2]}/withdraw"
    assert call("POST", withdraw, {"overrule": True}, 409)["code"] == "incompatible"
    call("POST", f"/specimens/{ends[1]}/detach")
    assert call("POST", withdraw, {}, 409)["code"] == "overrules_label"
    call("POST", withdraw, {"overrule": True})
    assert len(call("GET", "/gazetteer?name=" + urllib.parse.quote("𠀀"))["items"]) == 500
    call("GET", "/proposals")


def merges_large_events():
    """Two events of 2,500, with usual labels and then with the longest, each worded its own way."""
    long_place = ", ".join(f"Mount Hood {n}" for n in range(32))
    usual = [
        ("J. Smith", "Salem, site 7, Oregon", "12 June 2021"),
        ("John Smith", "USA: Ore., Salem", "vi.2021"),
    ]
    longest = [
        ("Ø" * 500, long_place, "12 June 2022".ljust(500)),
        ("Ž" * 500, long_place.replace("Mount", "Mt."), "12.vi.2022".ljust(500)),
    ]
    for name, pair in [("usual", usual), ("longest", longest)]:
        kept, other = [accept_all(f"{name}-{n}", [label] * 2500) for n, label in enumerate(pair)]
        started = time.monotonic()
        event = call("POST", f"/events/{kept}/merge", {"event_id": other})
        assert time.monotonic() - started < 5, (name, time.monotonic() - started)
        assert event["specimen_count"] == 5000 and event["place"] == pair[0][1]
        call("GET", f"/events/{other}", status=404)


def wait_until_up():
    for _ in range(300):
        try:
            return urllib.request.urlopen(os.environ["URL"] + "/healthz", timeout=5)
        except OSError:
            time.sleep(0.1)
    raise TimeoutError("the server didn't start")


server = subprocess.Popen([os.environ["PROGRAM"]], env={**os.environ, "ADMIN_TOKEN": TOKEN})
try:
    wait_until_up()
    finds_each_outing()
    leaves_abbreviated_labels_uncertain()
    handles_a_huge_event()
    merges_while_specimens_are_added()
    handles_the_longest_entries()
    merges_large_events()
finally:
    server.terminate()
    server.wait()
    for route, seconds in slowest.items():
        print(f"{seconds:6.2f} s  {route}")
