#!/usr/bin/env python3
"""Runs studies that are just under the limit on outages. It takes a few minutes.

Run it in an empty folder, with the built server in PROGRAM, a free port in PORT, and that port's
address in URL. Run it again after any change to the limit, or to how a candidate is scored.
"""
import pathlib
import sys
import time

sys.path.insert(0, str(pathlib.Path(__file__).resolve().parent.parent / "test"))
from helpers import Server, download, drawn_study, join, study_files, timed, upload, wait_for

SHAPES = {
    "the most scores to store": dict(routers=205, links=500, sources=1, receivers=5, candidates=2_000),
    "the most outages": dict(routers=8_000, links=10_200, sources=1, receivers=1, candidates=1),
    "the most pairs": dict(routers=800, links=1_040, sources=125, receivers=800, candidates=1),
    "the most routes": dict(routers=250, links=340, sources=400, receivers=250, candidates=23),
}


def main():
    with Server():
        north = join("north")
        for name, shape in SHAPES.items():
            began = time.monotonic()
            path = upload(north, "/studies", study_files(*drawn_study(**shape)), "all")
            timed(name, lambda: wait_for(north, path))
            assert time.monotonic() - began < 120, "that's far over a minute"
            assert len(download(north, path + "/resilience.csv")) == shape["candidates"]
            assert len(download(north, path + "/outages.csv")) == shape["routers"] + shape["links"]


main()
