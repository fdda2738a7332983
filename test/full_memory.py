#!/usr/bin/env python3
"""Fills the built server with studies until it refuses one, restarts it, and goes on using it.

A simulation can't show this, since it has no memory limit. slow/memory.py has the full-size cases.
"""
import json
import time
import urllib.error

from helpers import (
    Server, base_study, broadcast_study, call, download, join, log_in, ring_study, study_files, timed, upload,
)

QUOTA = 500


def unless_full(send):
    """Returns the new study's path, or none if it got 507."""
    try:
        return send()
    except urllib.error.HTTPError as refusal:
        assert refusal.code == 507, (refusal, refusal.read())
        return None


def statuses(token):
    return {"/studies/" + it["id"]: it["status"] for it in json.loads(call("GET", "/studies", token))["studies"]}


def wait_for_all(server, token):
    deadline = time.monotonic() + 300
    while "queued" in (found := statuses(token)).values():
        server.check_no_study_was_stopped()
        assert time.monotonic() < deadline, "a study never finished"
        time.sleep(0.2)
    assert set(found.values()) <= {"done"}


def fill(files, outages):
    """Has one campus after another upload and rerun the study, until the server is full."""
    kept = {}
    while True:
        token = join(name := f"campus{len(kept)}")
        paths = kept[name] = []
        while len(paths) < QUOTA:
            form = (paths[0] + "/rerun", {}) if paths else ("/studies", files, outages)
            if not (path := unless_full(lambda: upload(token, *form))):
                return kept
            paths.append(path)


def check_full_server(megabytes, study, outages=None):
    """Returns how many studies were accepted."""
    sheets = ["/ranking.csv", "/receivers.csv"] + (["/resilience.csv", "/outages.csv"] if outages else [])
    with Server(megabytes) as server:
        base = upload(join("west"), "/studies", study_files(*base_study()))
        kept = fill(study_files(*study), outages)
        assert len(kept["campus0"]) >= 2, "there's room for more than that"

        # Some are still queued at the first restart, and none is at the second.
        for _ in range(2):
            server.restart()
            for name, paths in kept.items():
                token = log_in(name)
                assert sorted(statuses(token)) == sorted(paths)
                wait_for_all(server, token)
                for path in paths[:1] + paths[-1:]:
                    assert all(call("GET", path + sheet, token) for sheet in sheets)
            assert call("GET", base + "/ranking.csv", log_in("west")).splitlines()[1] == "1,core,reachable,1.0000,5,0"

        token, (first, *others) = log_in("campus0"), kept["campus0"]
        for path in others[: (len(others) + 1) // 2]:
            call("DELETE", path, token)
        upload(token, first + "/rerun", {})
        wait_for_all(server, token)
        server.check_no_study_was_stopped()
    return sum(map(len, kept.values()))


def check_many_outages():
    """Each of these is small until it has run."""
    files = study_files(*ring_study(routers=352, candidates=2_000))
    with Server(1536) as server:
        north = join("north")
        paths = list(filter(None, [unless_full(lambda: upload(north, "/studies", files, "all")) for _ in range(40)]))
        assert paths and sorted(statuses(north)) == sorted(paths)
        wait_for_all(server, north)
        for path in paths:
            assert len(download(north, path + "/resilience.csv")) == 2_000
            call("DELETE", path, north)
        upload(north, "/studies", files, "all")
    return len(paths)


SHAPES = {
    "large plans": (512, broadcast_study(sets=10)),
    "many scores": (256, ring_study(routers=65, candidates=1_025), "all"),
}

if __name__ == "__main__":
    print(timed("many outages", check_many_outages), "were accepted", flush=True)
    for label, shape in SHAPES.items():
        print(timed(label, lambda: check_full_server(*shape)), "were accepted", flush=True)
