#!/usr/bin/env python3
"""Checks that one campus's requests don't take the CPU from another campus's study.

North keeps many heavy requests going while South's study runs. If North computes two at a time, it
gets through about twice as much work as that study is. The test counts North's replies, and not
seconds, so that it doesn't depend on the machine's speed. A simulation can't show this, since work
takes no time in one.
"""
import threading
import time
from concurrent.futures import ThreadPoolExecutor

from helpers import Server, call, expect_refusal, form, join, largest_study, send_form, study_files, upload, wait_for

CLIENTS = 24


def replies_during(action, request):
    """Returns how many requests were answered while `action` ran. None of them may fail."""
    replies, stop = [], threading.Event()

    def client():
        while not stop.is_set():
            replies.append(request())

    with ThreadPoolExecutor(CLIENTS) as pool:
        clients = [pool.submit(client) for _ in range(CLIENTS)]
        try:
            time.sleep(1)
            before = len(replies)
            action()
            during = len(replies) - before
        finally:
            stop.set()
        for each in clients:
            each.result()
    return during


def main():
    links, sources, receivers, candidates = largest_study()
    with Server():
        north, south = join("north"), join("south")
        norths = upload(north, "/studies", study_files(links, sources[:100], receivers[:10_000], candidates[:10]))
        souths = upload(south, "/studies", study_files(links, sources[:100], receivers[:10_000], candidates[:450]))
        wait_for(north, norths)
        wait_for(south, souths)

        # All of it is read before its last candidate is found to be outside the topology.
        mistaken = form(study_files(links, sources, receivers, candidates[:10] + [("stray", 0)]))

        # South's study is as much work as about 5 of these downloads, or 20 of these uploads.
        crowded = []
        for name, request, fair_count in [
            ("downloads", lambda: call("GET", norths + "/receivers.csv", north), 2 * 5),
            ("uploads", lambda: expect_refusal(400, send_form, north, "/studies", mistaken), 2 * 20),
            ("reruns", lambda: expect_refusal(400, send_form, north, norths + "/rerun", mistaken), 2 * 20),
        ]:
            count = replies_during(lambda: wait_for(south, upload(south, souths + "/rerun", {})), request)
            print(f"{count} of North's {name} were answered during South's study", flush=True)
            if count > 3 * fair_count:
                crowded.append(name)
        assert not crowded, f"North's {crowded} held up South's study"


main()
