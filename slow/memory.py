#!/usr/bin/env python3
"""Fills the server with the largest studies, at the sizes that README.md gives. It takes 12 minutes.

Run it as outage_limit.py says. Run it again after any change to what a study stores, or how it runs.
"""
import pathlib
import sys
import time

sys.path.insert(0, str(pathlib.Path(__file__).resolve().parent.parent / "test"))
from helpers import (
    Server, broadcast_study, download, join, largest_study, log_in, statuses, study_files, upload, wait_for,
)
from memory_helpers import check_every_candidates_sheet, check_full_server, upload_unless_full

# On a shared machine, one server ran this study in 18 to 27 s with no restart. Its fastest of ten
# runs varies much less, and this allows for that.
MOST_SLOWING = 1.25


def fastest_run(token, first):
    """Downloads the largest sheet, and then returns the seconds that the fastest of ten studies took.

    A campus has two workers, so each study begins as the one two before it finishes. Timing between
    those counts only whole runs, however far the workers had got when this was called.
    """
    assert len(download(token, first + "/receivers.csv")) == 100_000
    times = finishing_times(token, 12)
    return min(end - start for start, end in zip(times, times[2:]))


def finishing_times(token, count):
    done_at_first, times = count_done(token), []
    deadline = time.monotonic() + 45 * count
    while len(times) < count:
        assert time.monotonic() < deadline, "fewer than two studies finished in each 90 s"
        time.sleep(0.2)
        times += [time.monotonic()] * (count_done(token) - done_at_first - len(times))
    return times


def count_done(token):
    return list(statuses(token).values()).count("done")


def check_backlog(megabytes):
    """Returns how many of 499 reruns were accepted."""
    with Server(megabytes) as server:
        north = join("north")
        first = upload(north, "/studies", study_files(*largest_study()))
        wait_for(north, first)
        reruns = list(filter(None, [upload_unless_full(north, first + "/rerun", {}) for _ in range(499)]))
        assert sorted(statuses(north)) == sorted(reruns + [first])

        before = fastest_run(north, first)
        server.restart()
        after = fastest_run(log_in("north"), first)
        print(f"{megabytes}M: {len(reruns)} accepted, {before:.1f} s each, {after:.1f} s after a restart", flush=True)
        assert after <= MOST_SLOWING * before
        server.check_no_study_was_stopped()
    return len(reruns)


def main():
    check_backlog(1536)
    assert check_backlog(5 * 1024) == 499
    print(check_full_server(1536, broadcast_study(sets=10)), "lighter studies were accepted", flush=True)
    print(check_every_candidates_sheet(1536, largest_study()), flush=True)


main()
