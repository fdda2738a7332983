#!/usr/bin/env python3
"""Fills the server with the largest studies, at the sizes that README.md gives. It takes 8 minutes.

Run it as outage_limit.py says. Run it again after any change to what a study stores, or how it runs.
"""
import pathlib
import sys
import time

sys.path.insert(0, str(pathlib.Path(__file__).resolve().parent.parent / "test"))
from helpers import (
    Server, broadcast_study, download, join, largest_study, log_in, statuses, study_files, upload, wait_for,
)
from memory_helpers import check_every_candidates_sheet, check_full_server, upload_unless_full


def finished_in_90_seconds(token, first):
    before = list(statuses(token).values()).count("done")
    began = time.monotonic()
    assert len(download(token, first + "/receivers.csv")) == 100_000
    time.sleep(90 - (time.monotonic() - began))
    return list(statuses(token).values()).count("done") - before


def check_backlog(megabytes):
    """Returns how many of 499 reruns were accepted."""
    with Server(megabytes) as server:
        north = join("north")
        first = upload(north, "/studies", study_files(*largest_study()))
        wait_for(north, first)
        reruns = list(filter(None, [upload_unless_full(north, first + "/rerun", {}) for _ in range(499)]))
        assert sorted(statuses(north)) == sorted(reruns + [first])

        before = finished_in_90_seconds(north, first)
        server.restart()
        after = finished_in_90_seconds(log_in("north"), first)
        print(f"{megabytes}M: {len(reruns)} accepted, {before} finished before the restart, {after} after", flush=True)
        assert after >= max(before - 2, 2)
        server.check_no_study_was_stopped()
    return len(reruns)


def main():
    check_backlog(1536)
    assert check_backlog(5 * 1024) == 499
    print(check_full_server(1536, broadcast_study(sets=10)), "lighter studies were accepted", flush=True)
    print(check_every_candidates_sheet(1536, largest_study()), flush=True)


main()
