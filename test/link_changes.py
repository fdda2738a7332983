#!/usr/bin/env python3
"""Sends the longest file of link changes to the largest topology, through the built server."""
import random

from helpers import (
    Server, LINKS, MAX_COST, call, expect_refusal, join, largest_study, study_files, timed, upload, wait_for,
)


def changes_file(lines):
    return {"link_changes": [("from", "to", "cost")] + lines}


def drawn_changes(links):
    """Returns 50,000 lines, which remove 15,000 links, give 20,000 a new cost and add 15,000."""
    rng = random.Random(2)
    linked = sorted({(a, b) for a, b, _ in links})
    routers = sorted({router for ends in linked for router in ends})
    named = rng.sample(linked, 35_000)
    new = sorted({tuple(sorted(rng.sample(routers, 2))) for _ in range(16_000)} - set(linked))
    changes = [(b, a, "") for a, b in named[:15_000]]
    changes += [(b, a, rng.randint(1, MAX_COST)) for a, b in named[15_000:] + rng.sample(new, 15_000)]
    rng.shuffle(changes)
    return changes


def edited_by_hand(links, changes):
    named = {frozenset(change[:2]) for change in changes}
    lines = [link for link in links if frozenset(link[:2]) not in named]
    lines += [change for change in changes if change[2]]
    alone = {router for link in links for router in link[:2]} - {router for line in lines for router in line[:2]}
    return lines + [(router, "", "") for router in alone]


def main():
    links, sources, receivers, candidates = largest_study()
    others = sources[:20], receivers[:2_000], candidates[:120]  # largest.py ranks them all.
    changes = drawn_changes(links)
    assert len(links) == len(changes) == LINKS
    with Server():
        north = join("north")
        base = upload(north, "/studies", study_files(links, *others))
        changed = timed("50,000 changes", lambda: upload(north, base + "/rerun", changes_file(changes)))
        by_hand = upload(north, "/studies", study_files(edited_by_hand(links, changes), *others))
        for path in [base, changed, by_hand]:
            wait_for(north, path)
        for name in ["/ranking.csv", "/receivers.csv?candidate=anycast"]:
            assert call("GET", changed + name, north) == call("GET", by_hand + name, north)
            assert call("GET", changed + name, north) != call("GET", base + name, north)

        a, b, _ = links[0]
        for lines, reason in [
            ([(a, b, 1)] * 10, "would leave the topology with over 50000 links"),
            ([(a, b, ""), (a, 0, 1)], "would leave the topology with over 10000 routers"),
            (changes[1:] + [(a, 0, "")], f"the earlier study has no link between {a} and 0 to remove, on line 50001"),
        ]:
            refusal = expect_refusal(400, upload, north, base + "/rerun", changes_file(lines))
            assert refusal["message"] == f"link_changes: {reason}", refusal


main()
