#!/usr/bin/env python3
"""Tries every outage of the campus that `all` has to fit, through the built server.

A simulation can't show that it finishes in time, or that a kill in the middle of it loses nothing,
since a study takes no time in one.
"""
import time

from helpers import (
    Server, call, costs_from, download, drawn_study, expect_refusal, join, statuses, study_files, timed, upload,
    wait_for,
)


def expected_cells(outage, links, sources, receivers, member):
    """Works out a candidate's total cost, cut-off pairs and lost pairs under an outage."""
    gone = {int(number) for number in outage.split("-")[1:]}
    left = [link for link in links if not gone <= set(link[:2])]
    via = costs_from(member, left)
    kept = []
    for name, source in sources:
        reached = {} if gone == {source} else costs_from(source, left)
        kept += [(source, router) for other, router in receivers if other == name and router in reached]
    cut_off = sum(receiver not in via for _, receiver in kept)
    total = "" if cut_off else sum(via[a] + via[b] for a, b in kept if a != b)
    return [str(total), str(cut_off), str(len(receivers) - len(kept))]


def check_results(token, path, links, sources, receivers, candidates):
    standings = timed("resilience.csv", lambda: download(token, path + "/resilience.csv"))
    assert sorted(row["candidate"] for row in standings) == sorted(name for name, _ in candidates)
    best = standings[0]
    query = "?candidate=" + best["candidate"]
    rows = timed("outages.csv", lambda: download(token, path + "/outages.csv" + query))
    routers = sorted({router for link in links for router in link[:2]})
    assert len(rows) == 1_500
    assert [row["outage"] for row in rows] == [f"link-{a}-{b}" for a, b, _ in links] + [f"router-{r}" for r in routers]
    assert sum(row["status"] == "unreachable" for row in rows) == int(best["breaking_outages"])

    member = dict(candidates)[best["candidate"]]
    for row in rows[::100] + [row for row in rows if row["status"] == "unreachable"]:
        cells = [row["total_cost"], row["cut_off_pairs"], row["lost_pairs"]]
        assert cells == expected_cells(row["outage"], links, sources, receivers, member), row

    query += "&outage=" + best["worst_outage"]
    pairs = timed("receivers.csv", lambda: download(token, path + "/receivers.csv" + query))
    assert len(pairs) == 5_000
    assert max(float(pair["stretch"]) for pair in pairs if pair["status"] != "lost") == float(best["worst_stretch"])


def main():
    links, *groups = drawn_study(routers=500, links=1_000, sources=20, receivers=250, candidates=50)
    both_ways = links + [(b, a, cost) for a, b, cost in links]
    small = study_files([(1, 2, 1)], [("tv", 1)], [("tv", 2)], [("rp", 1)])
    with Server() as server:
        north, south = join("north"), join("south")
        path = upload(north, "/studies", study_files(both_ways, *groups), "all")
        backlog = [upload(north, path + "/rerun", {}) for _ in range(3)]
        timed("a small study beside a backlog", lambda: wait_for(south, upload(south, "/studies", small, "all")))
        time.sleep(1)
        assert list(statuses(north).values()) == ["queued"] * 4, "South's study waited for one of North's"
        for sheet in ["/ranking.csv", "/outages.csv"]:
            expect_refusal(409, download, north, path + sheet)

        for rerun in backlog:
            call("DELETE", rerun, north)
        server.restart()
        timed("the study", lambda: wait_for(north, path))
        check_results(north, path, links, *groups)
        for sheet in ["/resilience.csv", "/outages.csv"]:
            expect_refusal(404, download, south, path + sheet)


main()
