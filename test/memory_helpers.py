"""Filling and flooding the server, and the checks that slow/memory.py repeats at full size."""
import collections
import time
from concurrent.futures import ThreadPoolExecutor

from helpers import Server, attempt, base_study, call, join, log_in, statuses, study_files, upload, wait_for

QUOTA = 500


def upload_unless_full(token, path, files, outages=None):
    """Returns the new study's path, or None if it got 507."""
    study, refusal = attempt(upload, token, path, files, outages)
    assert not refusal or refusal.status == 507, refusal
    return study


def wait_for_all(server, token):
    deadline = time.monotonic() + 300
    while "queued" in (found := statuses(token)).values():
        server.check_no_study_was_stopped()
        assert time.monotonic() < deadline, "a study never finished"
        time.sleep(0.2)
    assert set(found.values()) <= {"done"}


def fill(files, outages):
    """Has one campus after another upload and rerun the study, until the server is full."""
    kept = {}
    while True:
        token = join(name := f"campus{len(kept)}")
        paths = kept[name] = []
        while len(paths) < QUOTA:
            form = (paths[0] + "/rerun", {}) if paths else ("/studies", files, outages)
            if not (path := upload_unless_full(token, *form)):
                return kept
            paths.append(path)


def check_full_server(megabytes, study, outages=None):
    """Returns how many studies were accepted."""
    sheets = ["/ranking.csv", "/receivers.csv"] + (["/resilience.csv", "/outages.csv"] if outages else [])
    with Server(megabytes) as server:
        base = upload(join("west"), "/studies", study_files(*base_study()))
        kept = fill(study_files(*study), outages)
        assert len(kept["campus0"]) >= 2, "there's room for more than that"

        # Some are still queued at the first restart, and none is at the second.
        for _ in range(2):
            server.restart()
            assert server.megabytes_loaded() <= megabytes / 2, f"the studies take {server.megabytes_loaded()} MB"
            for name, paths in kept.items():
                token = log_in(name)
                assert sorted(statuses(token)) == sorted(paths)
                wait_for_all(server, token)
                for path in paths[:1] + paths[-1:]:
                    assert all(call("GET", path + sheet, token) for sheet in sheets)
            assert call("GET", base + "/ranking.csv", log_in("west")).splitlines()[1] == "1,core,reachable,1.0000,5,0"

        token, (first, *others) = log_in("campus0"), kept["campus0"]
        for path in others[: (len(others) + 1) // 2]:
            call("DELETE", path, token)
        upload(token, first + "/rerun", {})
        wait_for_all(server, token)
        server.check_no_study_was_stopped()
    return sum(map(len, kept.values()))


def at_once(count, request):
    """Counts how many of these requests were "ok", and how many got each refusal, as in "429 busy"."""

    def outcome(i):
        _, refusal = attempt(request, i)
        return f"{refusal.status} {refusal.body['error']}" if refusal else "ok"

    with ThreadPoolExecutor(count) as pool:
        return collections.Counter(pool.map(outcome, range(count)))


def check_every_candidates_sheet(megabytes, study):
    """North asks for 800 candidates' sheets while South's study runs."""
    _, _, receivers, candidates = study
    names = sorted({name for name, _ in candidates})
    with Server(megabytes) as server:
        north, south = join("north"), join("south")
        norths, souths = (upload(token, "/studies", study_files(*study)) for token in [north, south])
        wait_for(north, norths)
        wait_for(south, souths)

        def fetch(i):
            sheet = call("GET", f"{norths}/receivers.csv?candidate={names[i]}", north)
            assert sheet.count(f"\n{names[i]},") == len(receivers) == sheet.count("\n") - 1

        rerun = upload(south, souths + "/rerun", {})
        time.sleep(1)
        outcomes = at_once(800, fetch)
        wait_for(south, rerun)
        assert outcomes.keys() <= {"ok", "429 busy"} and outcomes["ok"] >= 2, outcomes
        server.check_no_study_was_stopped()
    return outcomes
