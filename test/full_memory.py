#!/usr/bin/env python3
"""Fills the built server with studies until it refuses one, restarts it, and goes on using it.

A simulation can't show this, since it has no memory limit. slow/memory.py has the full-size cases.
"""
from concurrent.futures import ThreadPoolExecutor

from helpers import (
    Server, base_study, broadcast_study, call, download, expect_refusal, join, log_in, ring_study, statuses,
    study_files, timed, upload, wait_for,
)
from memory_helpers import check_full_server, fill, upload_unless_full, wait_for_all


def check_too_large_alone():
    """An empty server can lack the room for one study's outages. A form's own fault comes first."""
    links, sources, receivers, candidates = ring_study(routers=352, candidates=2_000)
    files = study_files(links, sources, receivers, candidates)
    mistyped = study_files(links, sources, [("tv", 999)], candidates)
    with Server(256):
        north = join("north")
        assert expect_refusal(507, upload, north, "/studies", files, "all")["error"] == "full"
        assert expect_refusal(400, upload, north, "/studies", mistyped, "all")["field"] == "receivers[tv]"
        assert not statuses(north)
        wait_for(north, upload(north, "/studies", files))


def check_many_outages():
    """Each of these is small until it has run."""
    files = study_files(*ring_study(routers=352, candidates=2_000))
    with Server(1536) as server:
        north = join("north")
        paths = list(filter(None, [upload_unless_full(north, "/studies", files, "all") for _ in range(40)]))
        assert paths and sorted(statuses(north)) == sorted(paths)
        wait_for_all(server, north)
        for path in paths:
            assert len(download(north, path + "/resilience.csv")) == 2_000
            call("DELETE", path, north)
        upload(north, "/studies", files, "all")
    return len(paths)


def check_all_at_once():
    """Uploads that arrive together can't each take the last of the room."""
    files = study_files(*small_study(links=32_769))
    with Server(128):
        one_by_one = len(fill(files, None)["campus0"])
    with Server(128), ThreadPoolExecutor(16) as pool:
        campuses = [join(name) for name in ["north", "south", "east", "west"]]
        firsts = [upload(token, "/studies", files) for token in campuses]
        rerun = lambda i: upload_unless_full(campuses[i % 4], firsts[i % 4] + "/rerun", {})
        reruns = list(filter(None, pool.map(rerun, range(2 * one_by_one))))
        assert len(firsts + reruns) == one_by_one == sum(len(statuses(token)) for token in campuses)


def check_too_much_data():
    """Studies that were accepted with more memory are kept, and deleting them makes room."""
    files = study_files(*small_study(links=32_769))
    with Server(192) as server:
        paths = fill(files, None)["campus0"]
        server.megabytes = 128
        server.restart()
        token = log_in("campus0")
        assert upload_unless_full(token, "/studies", study_files(*base_study())) is None
        assert sorted(statuses(token)) == sorted(paths)
        wait_for_all(server, token)
        for path in paths:
            assert len(download(token, path + "/receivers.csv")) == 2
            call("DELETE", path, token)
        upload(token, "/studies", files)


def small_study(links=1, routers=2, sets=1, candidates=1, members=1, name_size=1):
    """Every router receives every set."""
    names = [str(i).rjust(name_size, "x") for i in range(max(sets, candidates))]
    return (
        [(0, 1, 1)] * links + [(0, router, 1) for router in range(2, routers)],
        [(name, 0) for name in names[:sets]],
        [(name, router) for name in names[:sets] for router in range(routers)],
        [(name, member) for name in names[:candidates] for member in range(members)],
    )


# Each is mostly one of the things that take memory. Sizes just over a power of two waste the most.
SHAPES = {
    "large plans": (512, broadcast_study(sets=10)),
    "links": (128, small_study(links=32_769)),
    "sets": (128, small_study(sets=513, routers=9, name_size=65)),
    "candidates": (128, small_study(candidates=1_025, name_size=65)),
    "members": (256, small_study(routers=8_193, members=100)),
    "long sheets": (512, small_study(sets=600, routers=129, name_size=100)),
    "outages": (64, ring_study(routers=129, candidates=1), "all"),
    "scores": (256, ring_study(routers=65, candidates=1_025), "all"),
    "tiny studies": (48, base_study(), "all"),
}


def main():
    timed("too large alone", check_too_large_alone)
    timed("all at once", check_all_at_once)
    timed("too much data", check_too_much_data)
    print(timed("many outages", check_many_outages), "were accepted", flush=True)
    for label, shape in SHAPES.items():
        print(timed(label, lambda: check_full_server(*shape)), "were accepted", flush=True)


main()
