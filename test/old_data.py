#!/usr/bin/env python3
"""Starts the built server on data that was stored before jobs had code lists.

The archive is the data folder that commit 94b1446 wrote, without its files of reserved space. In it,
Ann's one job is ready at revision 1, from a day of an edge of pavement, a ground shot and a tree.
"""
from client import ROAD_CODES, Member, start
from stored_job import unchanged_job, unpack

OLD_RESULTS = {"contours": "73780b6e93f0d51e", "breaklines": "f4a357152cc34500", "problems": "3749a38171beebbe"}

unpack("before_code_lists.tar.xz")
server = start()
try:
    ann = Member("ann", by="/login")
    job = unchanged_job(ann, OLD_RESULTS)

    assert ann.get(f"{job}/off-ground") == {"revision": 1, "lines": [], "points": []}
    assert ann.get(f"{job}/codes")["codes"] == [
        {"code": code, "kind": "ground" if code == "GS" else "breakline"}
        for code in ["BRK", "CL", "DITCH", "EOR", "GS", "KERB", "TOB", "TOE", "WALL"]
    ]

    assert ann.call("PUT", f"{job}/codes", {"codes": ROAD_CODES})[0] == 200
    ann.wait_for(job, "ready")
    assert ann.get(f"{job}/contours") == {
        "revision": 2,
        "contours": [
            {"elevation": 11, "points": [[12.5, 25], [87.5, 25]]},
            {"elevation": 12, "points": [[37.5, 75], [62.5, 75]]},
        ],
    }
    [breakline] = ann.get(f"{job}/breaklines")["breaklines"]
    assert (breakline["line"], [point["point"] for point in breakline["points"]]) == ("EP1", ["1", "2"])
    assert ann.get(f"{job}/problems")["problems"] == []
    assert [point["code"] for point in ann.get(f"{job}/off-ground")["points"]] == ['TREE 12"']
finally:
    server.kill()
