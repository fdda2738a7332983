#!/usr/bin/env python3
"""Runs the largest study that the limits allow through the built server.

A simulation can't show these things, since a study takes no time in one: that the study fits the
server's limits, that one campus's backlog doesn't hold up another, and that a kill in the middle of
a study loses nothing.
"""
import time

from helpers import (
    Server, call, costs_from, download, expect_refusal, join, largest_study, statuses, study_files, timed, upload,
    wait_for,
)


def check_results(token, path, links, candidates):
    ranking = timed("ranking.csv", lambda: download(token, path + "/ranking.csv"))
    assert sorted(row["candidate"] for row in ranking) == sorted({name for name, _ in candidates})
    stretches = [float(row["worst_stretch"]) for row in ranking]
    assert stretches == sorted(stretches) and stretches[0] >= 1

    rows = timed("receivers.csv", lambda: download(token, path + "/receivers.csv?candidate=anycast"))
    ranked = next(row for row in ranking if row["candidate"] == "anycast")
    assert len(rows) == 100_000
    assert sum(int(row["path_cost"]) for row in rows) == int(ranked["total_cost"])
    assert max(float(row["stretch"]) for row in rows) == float(ranked["worst_stretch"])

    members = [router for name, router in candidates if name == "anycast"]
    for row in [row for row in rows if row["status"] == "routed"][::25_000]:
        source = costs_from(int(row["source"]), links)
        receiver = costs_from(int(row["receiver"]), links)
        last_leg, member = min((receiver[member], member) for member in members)
        assert int(row["rp"]) == member
        assert int(row["path_cost"]) == source[member] + last_leg
        assert int(row["shortest_cost"]) == source[int(row["receiver"])]


def check_disagreement(token, path):
    """Sends as many pairs that disagree as a topology can hold, with the longest numbers."""
    top = 2**32 - 1
    pairs = [(top - i, top - 5_000 - j) for i in range(5_000) for j in range(5)]
    links = [line for a, b in pairs for line in [(a, b, 16_777_215), (b, a, 16_777_214)]]
    files = {"topology": [("from", "to", "cost")] + links}
    low, high = top - 5_004, top - 4_999
    refusal = timed("a refused topology", lambda: expect_refusal(400, upload, token, path + "/rerun", files))
    assert refusal["message"] == (
        f"topology: {low} to {high} costs 16777214, but {high} to {low} costs 16777215, "
        "and 25000 pairs disagree in all. "
        "Make the two costs equal, or write parallel links with their routers in the same order"
    )


def main():
    links, sources, receivers, candidates = largest_study()
    large = study_files(links, sources, receivers, candidates)
    small = study_files([(1, 2, 1)], [("tv", 1)], [("tv", 2)], [("rp", 1)])
    with Server() as server:
        north, south = join("north"), join("south")
        refusal = timed("refused outages", lambda: expect_refusal(400, upload, north, "/studies", large, "links"))
        assert refusal["field"] == "outages"
        first = timed("upload", lambda: upload(north, "/studies", large, "none"))
        backlog = [upload(north, first + "/rerun", {"topology": large["topology"]}) for _ in range(4)]
        changes = {"link_changes": large["topology"]}
        backlog.append(timed("a change to every link", lambda: upload(north, first + "/rerun", changes)))

        timed("a small study beside a backlog", lambda: wait_for(south, upload(south, "/studies", small)))
        assert list(statuses(north).values()) == ["queued"] * 6, "South's study waited for one of North's"

        for path in backlog[1:]:
            call("DELETE", path, north)
        server.restart()
        timed("the largest study", lambda: wait_for(north, first))
        wait_for(north, backlog[0])
        assert download(north, backlog[0] + "/ranking.csv") == download(north, first + "/ranking.csv")
        check_results(north, first, links, candidates)
        check_disagreement(north, first)

        # The server stops cleanly even while a study is running.
        upload(north, first + "/rerun", {})
        time.sleep(0.5)
        assert timed("shutdown", server.shut_down) == 0


main()
