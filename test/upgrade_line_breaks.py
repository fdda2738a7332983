#!/usr/bin/env python3
"""Starts the built server on data from before cells with line breaks were refused.

data_with_line_breaks/ has the log that commit d2a5883's server wrote, less its padding. North uploaded
the ring of src/scenes/samples.tests with a line break in its set's name and in a candidate's, and it
was ranked. A ring of 352 routers, with 2,000 candidates and all outages, was still queued.
"""
from helpers import Server, download, log_in, upload, wait_for

PATH = "/studies/06647e659c97501eefe0a4fd4bdc3a6f"
QUEUED = "/studies/06647e659d10683d00982aff2320a382"


def check_downloads(token, path):
    wait_for(token, path)
    for name in ["/ranking.csv", "/resilience.csv"]:
        assert [row["candidate"] for row in download(token, path + name)] == ["main\ncore", "edge"]
    pairs = download(token, path + "/receivers.csv?candidate=main%0Acore")
    assert [(pair["set"], pair["rp"], pair["path_cost"]) for pair in pairs] == [("t\nv", "2", "2"), ("t\nv", "2", "3")]
    assert [row["candidate"] for row in download(token, path + "/outages.csv")] == ["main\ncore"] * 10


def main():
    with Server(data="data_with_line_breaks"):
        north = log_in("north")
        check_downloads(north, PATH)
        check_downloads(north, upload(north, PATH + "/rerun", {}))
        check_downloads(north, upload(north, PATH + "/rerun", {"link_changes": [("from", "to", "cost"), (3, 4, 3)]}))
        wait_for(north, QUEUED)
        assert len(download(north, QUEUED + "/outages.csv")) == 704


main()
