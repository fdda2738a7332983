#!/usr/bin/env python3
"""Checks that many requests at once don't take the memory from another campus's study.

A simulation can't show this, since it has no memory limit. slow/memory.py has the full-size case.
"""
import collections
import json
import time
import urllib.error
from concurrent.futures import ThreadPoolExecutor

from helpers import Server, call, join, largest_study, study_files, timed, upload, wait_for


def outcome_of(request):
    """Returns "ok", or the status and code of a refusal."""
    try:
        request()
    except urllib.error.HTTPError as refusal:
        return f"{refusal.code} {json.load(refusal)['error']}"
    return "ok"


def at_once(count, request):
    with ThreadPoolExecutor(count) as pool:
        return collections.Counter(pool.map(lambda i: outcome_of(lambda: request(i)), range(count)))


def check_every_candidates_sheet(megabytes, study):
    """North asks for 800 candidates' sheets while South's study runs."""
    _, _, receivers, candidates = study
    names = sorted({name for name, _ in candidates})
    with Server(megabytes) as server:
        north, south = join("north"), join("south")
        norths, souths = (upload(token, "/studies", study_files(*study)) for token in [north, south])
        wait_for(north, norths)
        wait_for(south, souths)

        def fetch(i):
            sheet = call("GET", f"{norths}/receivers.csv?candidate={names[i]}", north)
            assert sheet.count(f"\n{names[i]},") == len(receivers) == sheet.count("\n") - 1

        rerun = upload(south, souths + "/rerun", {})
        time.sleep(1)
        outcomes = at_once(800, fetch)
        wait_for(south, rerun)
        assert outcomes.keys() <= {"ok", "429 busy"} and outcomes["ok"] >= 2, outcomes
        server.check_no_study_was_stopped()
    return outcomes


def main():
    links, sources, receivers, candidates = largest_study()
    lighter = links, sources[:5], receivers[:500], candidates[100:]
    print(timed("800 sheets", lambda: check_every_candidates_sheet(384, lighter)), flush=True)


if __name__ == "__main__":
    main()
