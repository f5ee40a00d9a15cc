#!/usr/bin/env python3
"""Runs the longest code list through the built server, with the most that can be off the ground."""
from string import ascii_uppercase

from client import HEADER, MAX_FILE_BYTES, MAX_POINTS, Member, point_file, start, string_code

KINDS = ["ground", "breakline", "off_ground_point", "off_ground_line"]
CODES = [
    {"code": "LONGESTONE" + ascii_uppercase[at // 26] + ascii_uppercase[at % 26], "kind": KINDS[at % 4]}
    for at in range(500)
]


def mixed_rows():
    """Each run of 400 points has one feature, and is a string if that feature is a line's."""
    rows, count = [], MAX_POINTS // len(CODES)
    for run, entry in enumerate(CODES):
        feature, kind = entry["code"], entry["kind"]
        for at in range(count):
            code = string_code(f"{feature}1", at, count) if kind.endswith("line") else feature
            rows.append((f"{run}-{at}", at, run, (at + run) % 50 / 10, code, kind))
    return rows


def file_of(rows):
    return point_file(",".join(map(str, row[:5])) for row in rows) + "\n"


def names(rows, kind):
    return [row[0] for row in rows if row[5] == kind]


server = start()
try:
    ann = Member("ann")
    job, rows = ann.new_job(), mixed_rows()
    ann.upload(job, file_of(rows))
    assert ann.call("PUT", f"{job}/codes", {"codes": CODES[::-1]})[0] == 200
    assert ann.get(f"{job}/codes") == {"codes": CODES}
    ann.wait_for(job, "ready")
    assert ann.get(f"{job}/problems") == {"revision": 2, "problems": []}
    found = ann.get(f"{job}/off-ground")
    assert [point["point"] for point in found["points"]] == names(rows, "off_ground_point")
    assert [point["point"] for line in found["lines"] for point in line["points"]] == names(rows, "off_ground_line")

    # Points that are off the ground count toward the job's limit.
    assert ann.call("PUT", f"{job}/days/2027-01-05", HEADER + f"1,0,0,0,{CODES[2]['code']}")[0] == 409

    before = {name: ann.get(f"{job}/{name}")[name] for name in ["contours", "breaklines"]}
    ann.upload_and_wait(job, file_of(row for row in rows if not row[5].startswith("off_ground")))
    for name, expected in before.items():
        assert expected and ann.get(f"{job}/{name}")[name] == expected, name

    # These codes grow the most in JSON, and a bad one is written both as a problem and as a point.
    for points in [1, MAX_POINTS]:
        code = CODES[3]["code"].ljust((MAX_FILE_BYTES - len(HEADER)) // points - len("1,0,0,0,\n"), "\x01")
        ann.upload_and_wait(job, file_of([(1, 0, 0, 0, code)] * points))
        assert [point["code"] for point in ann.get(f"{job}/off-ground")["points"]] == [code] * points
finally:
    server.kill()
