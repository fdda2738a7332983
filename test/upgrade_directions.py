#!/usr/bin/env python3
"""Starts the built server on data from before topologies that disagree were refused.

data_with_disagreeing_directions/ has the log that commit 417bc23's server wrote, less its padding.
North uploaded the study below with the line 2,1,100 added, and reran it. The server was killed with
that rerun still queued. No later build can save such a study, so these files can't be made again
from this one.
"""
import json

from helpers import Server, call, expect_refusal, log_in, upload, wait_for

FIRST, RERUN = "06647a55cfe2b8ee8ebe5be5c9006e5b", "06647a55cffa281f73fe284996c8a515"
DONE = {"title": "Core", "status": "done", "outages": "none"}
STUDIES = [
    {"id": RERUN, "created_at": "2027-01-07T12:54:08.745Z", "rerun_of": FIRST, **DONE},
    {"id": FIRST, "created_at": "2027-01-07T12:54:08.739Z", **DONE},
]
BASE = [("from", "to", "cost"), (1, 2, 2), (1, 3, 3), (1, 4, 2)]


def check_downloads(token, path):
    wait_for(token, path)
    assert call("GET", path + "/ranking.csv", token).splitlines()[1:] == [
        "1,pair,reachable,1.0000,5,0",
        "2,side,reachable,3.0000,13,0",
        "3,library,reachable,4.0000,11,0",
    ]
    assert call("GET", path + "/receivers.csv", token).splitlines()[1:] == [
        "pair,tv,1,2,routed,2,2,2,1.0000",
        "pair,tv,1,3,routed,3,3,3,1.0000",
    ]


def main():
    with Server(data="data_with_disagreeing_directions") as server:
        north = log_in("north")
        first, queued = f"/studies/{FIRST}", f"/studies/{RERUN}"
        for path in [first, queued]:
            check_downloads(north, path)
            assert expect_refusal(400, upload, north, path + "/rerun", {}) == {
                "error": "bad_request",
                "field": "topology",
                "message": "topology: 1 to 2 costs 2, but 2 to 1 costs 100, and 1 pair disagrees in all. "
                "Make the two costs equal, or write parallel links with their routers in the same order",
            }
            elsewhere = {"link_changes": [BASE[0], (1, 3, 9)]}
            assert expect_refusal(400, upload, north, path + "/rerun", elsewhere)["field"] == "topology"
        assert json.loads(call("GET", "/studies", north))["studies"] == STUDIES

        mended = upload(north, first + "/rerun", {"topology": BASE})
        check_downloads(north, mended)
        changed = upload(north, first + "/rerun", {"link_changes": [BASE[0], (1, 2, 2)]})
        check_downloads(north, changed)

        server.restart()
        assert json.loads(call("GET", "/studies", north))["studies"][2:] == STUDIES
        for path in [first, queued, mended, changed]:
            check_downloads(north, path)
            call("DELETE", path, north)


main()
