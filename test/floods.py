#!/usr/bin/env python3
"""Checks that many requests at once don't take the memory from another campus's study.

A simulation can't show this, since it has no memory limit. slow/memory.py has the full-size case.
"""
import collections
import http.client
import json
import os
import time
from concurrent.futures import ThreadPoolExecutor

from helpers import (
    Server, broadcast_study, call, form, join, largest_study, log_in, ring_study, send_form, study_files, timed,
    upload, wait_for,
)
from memory_helpers import at_once, check_every_candidates_sheet, fill, wait_for_all


def unread(count, request):
    """Asks for the sheets, and reads none of them for a while. `request` gives a token and a path."""
    connections = [http.client.HTTPConnection("127.0.0.1", int(os.environ["PORT"])) for _ in range(count)]
    for i, connection in enumerate(connections):
        token, path = request(i)
        connection.request("GET", path, headers={"authorization": f"Bearer {token}"})
    time.sleep(3)

    def read(connection):
        reply = connection.getresponse()
        try:
            body = reply.read()
        except ConnectionResetError:
            return "cut off"
        return "ok" if reply.status == 200 else f"{reply.status} {json.loads(body)['error']}"

    with ThreadPoolExecutor(count) as pool:
        return collections.Counter(pool.map(read, connections))


def check_every_flood(senders):
    """This many campuses send each kind of large request at once, to a server that's full."""
    links, sources, receivers, candidates = broadcast_study(sets=5)
    large = study_files(links, sources, receivers, [(name.ljust(100, "x"), router) for name, router in candidates])
    large_form = form(large)
    wide = study_files(*ring_study(routers=10, candidates=2_000))
    with Server(640) as server:
        tokens = [join(f"north{i}") for i in range(senders)]
        studies = [(token, upload(token, "/studies", large), upload(token, "/studies", wide, "all")) for token in tokens]
        for token in tokens:
            wait_for_all(server, token)

        # The rest of the room is taken, but for what the last studies gave back as they finished.
        south = join("south")
        running = upload(south, "/studies", study_files(links, sources[:1], receivers[:1], largest_study()[3][100:400]))
        for name in fill(study_files(*ring_study(routers=33, candidates=1_025)), "all"):
            wait_for_all(server, log_in(name))

        def sheet(i, name):
            token, large_path, wide_path = studies[i % senders]
            return token, f"{large_path if name == 'receivers' else wide_path}/{name}.csv"

        def fetch(i, name):
            token, path = sheet(i, name)
            call("GET", path, token)

        def add(i, send):
            token, path, _ = studies[i % senders]
            call("DELETE", send(token, path), token)

        floods = {
            "ranking.csv": lambda: at_once(600, lambda i: fetch(i, "ranking")),
            "resilience.csv": lambda: at_once(600, lambda i: fetch(i, "resilience")),
            "outages.csv": lambda: at_once(600, lambda i: fetch(i, "outages")),
            "receivers.csv": lambda: at_once(40, lambda i: fetch(i, "receivers")),
            "unread sheets": lambda: unread(40, lambda i: sheet(i, "receivers")),
            "reruns": lambda: at_once(300, lambda i: add(i, lambda token, path: upload(token, path + "/rerun", {}))),
            "uploads": lambda: at_once(60, lambda i: add(i, lambda token, _: send_form(token, "/studies", large_form))),
        }
        for label, flood in floods.items():
            earlier, running = running, upload(south, running + "/rerun", {})
            call("DELETE", earlier, south)
            outcomes = flood()
            print(f"{label} from {senders}: {dict(outcomes)}, at most {server.peak_megabytes()} MB", flush=True)
            wait_for(south, running)
            server.check_no_study_was_stopped()
            allowed = {"ok", "429 busy"}
            if label in ["reruns", "uploads"]:
                allowed.add("507 full")
            if label == "unread sheets" and senders > 1:
                allowed.add("cut off")  # Only one campus's line is sure to fit.
            assert outcomes.keys() <= allowed
            assert outcomes["ok"] >= 2 and server.peak_megabytes() < 640 * 3 / 4


def main():
    links, sources, receivers, candidates = largest_study()
    lighter = links, sources[:5], receivers[:500], candidates[100:]
    print(timed("800 sheets", lambda: check_every_candidates_sheet(384, lighter)), flush=True)
    for senders in [1, 20]:
        check_every_flood(senders)


main()
