#!/usr/bin/env python3
"""Runs the largest study that the limits allow through the built server.

A simulation can't show these things, since a study takes no time in one: that the study fits the
server's limits, that one campus's backlog doesn't hold up another, and that a kill in the middle of
a study loses nothing.
"""
import csv
import heapq
import io
import json
import os
import random
import subprocess
import time
import urllib.request

ROUTERS, LINKS, MAX_COST = 10_000, 50_000, 16_777_215


def start():
    server = subprocess.Popen([os.environ["PROGRAM"]], stdout=subprocess.PIPE)
    assert server.stdout.readline(), "the server didn't start"
    return server


def call(method, path, token=None, body=None, content_type="application/json"):
    headers = {"content-type": content_type} if body else {}
    if token:
        headers["authorization"] = f"Bearer {token}"
    request = urllib.request.Request(os.environ["URL"] + path, body, headers, method=method)
    with urllib.request.build_opener(urllib.request.ProxyHandler({})).open(request, timeout=200) as reply:
        return reply.read().decode("utf-8-sig")


def join(name):
    login = json.dumps({"name": name, "password": "a long password"}).encode()
    return json.loads(call("POST", "/join", body=login))["token"]


def upload(token, path, files):
    """Sends a form, given each file's rows, and returns the new study's path."""
    part = "--part\r\nContent-Disposition: form-data; name="
    body = f'{part}"title"\r\n\r\nCore\r\n'
    for name, rows in files.items():
        text = "\n".join(",".join(map(str, row)) for row in rows)
        body += f'{part}"{name}"; filename="{name}.csv"\r\n\r\n{text}\r\n'
    body += "--part--\r\n"
    reply = call("POST", path, token, body.encode(), "multipart/form-data; boundary=part")
    return "/studies/" + json.loads(reply)["id"]


def study_files(links, sources, receivers, candidates):
    return {
        "topology": [("from", "to", "cost")] + links,
        "sources": [("set", "router")] + sources,
        "receivers": [("set", "router")] + receivers,
        "candidates": [("candidate", "router")] + candidates,
    }


def wait_for(token, path):
    deadline = time.monotonic() + 300
    while (status := json.loads(call("GET", path, token))["status"]) == "queued":
        assert time.monotonic() < deadline, "the study never finished"
        time.sleep(0.05)
    assert status == "done", status


def download(token, path):
    return list(csv.DictReader(io.StringIO(call("GET", path, token))))


def timed(label, action):
    began = time.monotonic()
    result = action()
    print(f"{label}: {time.monotonic() - began:.2f} s", flush=True)
    return result


def largest_study():
    """Returns a study that reaches every limit at once, with one candidate of 100 members."""
    rng = random.Random(1)
    routers = rng.sample(range(2**32), ROUTERS)
    ends = list(zip(routers, routers[1:]))
    ends += [rng.sample(routers, 2) for _ in range(LINKS - len(ends))]
    links = [(a, b, rng.randint(1, MAX_COST)) for a, b in ends]
    sets = [f"set{i}".ljust(100, "x") for i in range(1_000)]
    sources = [(name, rng.choice(routers)) for name in sets]
    receivers = [(name, router) for name in sets for router in rng.sample(routers, 100)]
    members = rng.sample(routers, 2_000)
    candidates = [("anycast", router) for router in members[:100]]
    candidates += [(f"rp{router}".ljust(100, "x"), router) for router in members[100:]]
    return links, sources, receivers, candidates


def costs_from(root, links):
    neighbors = {}
    for a, b, cost in links:
        neighbors.setdefault(a, []).append((b, cost))
        neighbors.setdefault(b, []).append((a, cost))
    costs, waiting = {}, [(0, root)]
    while waiting:
        cost, router = heapq.heappop(waiting)
        if router not in costs:
            costs[router] = cost
            for other, step in neighbors[router]:
                heapq.heappush(waiting, (cost + step, other))
    return costs


def check_results(token, path, links, candidates):
    ranking = timed("ranking.csv", lambda: download(token, path + "/ranking.csv"))
    assert sorted(row["candidate"] for row in ranking) == sorted({name for name, _ in candidates})
    stretches = [float(row["worst_stretch"]) for row in ranking]
    assert stretches == sorted(stretches) and stretches[0] >= 1

    rows = timed("receivers.csv", lambda: download(token, path + "/receivers.csv?candidate=anycast"))
    ranked = next(row for row in ranking if row["candidate"] == "anycast")
    assert len(rows) == 100_000
    assert sum(int(row["path_cost"]) for row in rows) == int(ranked["total_cost"])
    assert max(float(row["stretch"]) for row in rows) == float(ranked["worst_stretch"])

    members = [router for name, router in candidates if name == "anycast"]
    for row in [row for row in rows if row["status"] == "routed"][::25_000]:
        source = costs_from(int(row["source"]), links)
        receiver = costs_from(int(row["receiver"]), links)
        last_leg, member = min((receiver[member], member) for member in members)
        assert int(row["rp"]) == member
        assert int(row["path_cost"]) == source[member] + last_leg
        assert int(row["shortest_cost"]) == source[int(row["receiver"])]


def main():
    links, sources, receivers, candidates = largest_study()
    large = study_files(links, sources, receivers, candidates)
    small = study_files([(1, 2, 1)], [("tv", 1)], [("tv", 2)], [("rp", 1)])
    server = start()
    try:
        north, south = join("north"), join("south")
        first = timed("upload", lambda: upload(north, "/studies", large))
        backlog = [upload(north, first + "/rerun", {"topology": large["topology"]}) for _ in range(4)]

        timed("a small study beside a backlog", lambda: wait_for(south, upload(south, "/studies", small)))
        statuses = [study["status"] for study in json.loads(call("GET", "/studies", north))["studies"]]
        assert statuses == ["queued"] * 5, "South's study waited for one of North's"

        for path in backlog[1:]:
            call("DELETE", path, north)
        server.kill()
        server.wait()
        server = start()
        timed("the largest study", lambda: wait_for(north, first))
        wait_for(north, backlog[0])
        assert download(north, backlog[0] + "/ranking.csv") == download(north, first + "/ranking.csv")
        check_results(north, first, links, candidates)

        # The server stops cleanly even while a study is running.
        upload(north, first + "/rerun", {})
        time.sleep(0.5)
        server.terminate()
        assert timed("shutdown", lambda: server.wait(60)) == 0
    finally:
        server.kill()


main()
