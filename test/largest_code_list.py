#!/usr/bin/env python3
"""Runs the longest code list through the built server, with the most that can be off the ground."""
from string import ascii_uppercase

from client import HEADER, MAX_FILE_BYTES, MAX_POINTS, Member, start

KINDS = ["ground", "breakline", "off_ground_point", "off_ground_line"]
CODES = [
    {"code": "LONGESTONE" + ascii_uppercase[at // 26] + ascii_uppercase[at % 26], "kind": KINDS[at % 4]}
    for at in range(500)
]


def mixed_rows():
    """Each run of 400 points has one feature, and is a string if that feature is a line's."""
    rows = []
    for run, entry in enumerate(CODES):
        for at in range(MAX_POINTS // len(CODES)):
            ending = "1" + {0: " ST", 399: " END"}.get(at, "") if entry["kind"].endswith("line") else ""
            rows.append((f"{run}-{at}", at, run, (at + run) % 50 / 10, entry["code"] + ending, entry["kind"]))
    return rows


def upload(job, rows):
    file = HEADER + "".join(",".join(map(str, row[:5])) + "\n" for row in rows)
    assert ann.call("PUT", f"{job}/days/2027-01-04", file)[0] == 202


def names(rows, kind):
    return [row[0] for row in rows if row[5] == kind]


server = start()
try:
    ann = Member("ann")
    job, rows = ann.new_job(), mixed_rows()
    upload(job, rows)
    assert ann.call("PUT", f"{job}/codes", {"codes": CODES[::-1]})[0] == 200
    assert ann.get(f"{job}/codes") == {"codes": CODES}
    ann.wait_for(job, "ready")
    assert ann.get(f"{job}/problems") == {"revision": 2, "problems": []}
    found = ann.get(f"{job}/off-ground")
    assert [point["point"] for point in found["points"]] == names(rows, "off_ground_point")
    assert [point["point"] for line in found["lines"] for point in line["points"]] == names(rows, "off_ground_line")

    # Points that are off the ground count toward the job's limit.
    assert ann.call("PUT", f"{job}/days/2027-01-05", HEADER + f"1,0,0,0,{CODES[2]['code']}")[0] == 409

    before = {name: ann.get(f"{job}/{name}")[name] for name in ["contours", "breaklines"]}
    upload(job, [row for row in rows if not row[5].startswith("off_ground")])
    ann.wait_for(job, "ready")
    for name, expected in before.items():
        assert expected and ann.get(f"{job}/{name}")[name] == expected, name

    # These codes grow the most in JSON, and a bad one is written both as a problem and as a point.
    for points in [1, MAX_POINTS]:
        code = CODES[3]["code"].ljust((MAX_FILE_BYTES - len(HEADER)) // points - len("1,0,0,0,\n"), "\x01")
        upload(job, [(1, 0, 0, 0, code)] * points)
        ann.wait_for(job, "ready")
        assert [point["code"] for point in ann.get(f"{job}/off-ground")["points"]] == [code] * points
finally:
    server.kill()
