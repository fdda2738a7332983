#!/usr/bin/env python3
"""Starts the built server on data from before studies had outages.

data_before_outages/ has the log that commit 8814d76's server wrote, less its padding. North uploaded
the ring of src/scenes/samples.tests, and it was ranked.
"""
import json

from helpers import Server, call, download, expect_refusal, log_in, upload, wait_for

ID = "06647b20dc52e838008913d0414f836d"


def main():
    with Server(data="data_before_outages"):
        north = log_in("north")
        path = f"/studies/{ID}"
        assert json.loads(call("GET", path, north)) == {
            "id": ID, "title": "Core", "created_at": "2027-01-07T13:50:55.329Z", "status": "done", "outages": "none",
        }
        assert call("GET", path + "/ranking.csv", north).splitlines()[1:] == [
            "1,core,reachable,1.0000,5,0",
            "2,pair,reachable,1.0000,5,0",
            "3,edge,reachable,2.0000,9,0",
        ]
        assert call("GET", path + "/receivers.csv", north).splitlines()[1:] == [
            "core,tv,1,3,routed,2,2,2,1.0000",
            "core,tv,1,5,routed,2,3,3,1.0000",
        ]
        for sheet in ["/resilience.csv", "/outages.csv"]:
            expect_refusal(404, download, north, path + sheet)
        assert expect_refusal(400, upload, north, path + "/rerun", {}, "routers")["field"] == "outages"

        rerun = upload(north, path + "/rerun", {}, "all")
        wait_for(north, rerun)
        assert call("GET", rerun + "/resilience.csv", north).splitlines()[1:] == [
            "1,pair,reachable,0,1.5000,link-1-2",
            "2,core,reachable,1,1.5000,link-1-2",
            "3,edge,reachable,1,3.0000,link-1-4",
        ]


main()
