#!/usr/bin/env python3
"""Runs the largest job through the built server, and stops the server while it regenerates."""
import random
from collections import Counter

from client import HEADER, MAX_FILE_BYTES, MAX_POINTS, Member, point_file, start, string_code

ROWS, COLUMNS = 400, 500
EAST, NORTH = 500_000, 6_200_000


def elevation(easting, northing):
    """The ground is one plane, so a contour's elevation is known whatever the triangles are."""
    return (easting - EAST) * 0.1 + (northing - NORTH) * 0.2


def largest_file():
    """Rows of scattered points. Every other row is a string, and the last string has no end."""
    rng, lines = random.Random(1), []
    for row in range(ROWS):
        last = "END" if row < ROWS - 1 else None
        for column in range(COLUMNS):
            easting = EAST + column + rng.randrange(90) / 100
            northing = NORTH + row + rng.randrange(90) / 100
            code = string_code(f"TOB{row}", column, COLUMNS, last) if row % 2 else "GS"
            height = elevation(easting, northing)
            lines.append(f"{row}-{column},{easting:.2f},{northing:.2f},{height:.3f},{code}")
    assert len(lines) == MAX_POINTS
    return point_file(lines).ljust(MAX_FILE_BYTES)


def overlapping_file():
    """Each of 50,000 strings runs through 100,000 points, which is too much for any memory."""
    spots = [f"1,{easting},0,0,GS" for easting in range(100_000)]
    return point_file(spots + ["2,0,0,0,TOB1 ST", "3,99999,0,0,TOB1 END"] * 50_000)


def cut_file():
    """Each of 50,000 lines has a start, two mistyped markers and an end, with the lines interleaved."""
    lines, endings = MAX_POINTS // 4, ["ST", "STRT", "END X", "END"]
    return HEADER + "".join(
        f'{at},{at % COLUMNS},{at // COLUMNS},0,"TOB{at % lines} {endings[at // lines]}"\n'
        for at in range(MAX_POINTS)
    )


def file_filled_with_codes(points, byte):
    """The largest file with that many points, whose codes are an inch mark amid runs of one byte."""
    starts = [f"{at},{at % COLUMNS},{at // COLUMNS},0,".encode() for at in range(points)]
    room = (MAX_FILE_BYTES - len(HEADER) - sum(map(len, starts))) // points - len('T"\n')
    code = b"T" + byte * (room // 2) + b'"' + byte * (room // 2)
    return HEADER.encode() + b"".join(row + code + b"\n" for row in starts), code


server = start()
try:
    ann = Member("ann")
    job = ann.new_job(0.08)
    file = largest_file()
    ann.upload(job, file)

    assert ann.get(job)["status"] == "pending"
    server.terminate()
    assert server.wait(30) == 0, "the server didn't stop cleanly"
    server = start()
    ann.wait_for(job, "ready")

    assert ann.call("PUT", f"{job}/days/2027-01-05", HEADER + "1,0,0,0,GS")[0] == 409
    assert ann.call("GET", f"{job}/days/2027-01-04") == (200, file.encode())
    assert len(ann.get(f"{job}/breaklines")["breaklines"]) == ROWS // 2 - 1
    [problem] = ann.get(f"{job}/problems")["problems"]
    assert (problem["line"], problem["missing"]) == (f"TOB{ROWS - 1}", "end")

    # On a plane, each level is one unbroken line.
    contours = ann.get(f"{job}/contours")["contours"]
    levels = [round(contour["elevation"] * 1000) for contour in contours]
    assert len(levels) > 1600 and levels == list(range(levels[0], levels[-1] + 1, 80))
    for contour in contours:
        for point in contour["points"]:
            assert abs(elevation(*point) - contour["elevation"]) < 0.0002, (point, contour["elevation"])

    # No code refuses a day. These grow the most: a quote as it's read, a byte that isn't UTF-8 as
    # it's replaced, and a control character as it's written in JSON.
    for points in [1, MAX_POINTS]:
        for byte in [b'"', b"\xb0", b"\x01"]:
            file, code = file_filled_with_codes(points, byte)
            ann.upload_and_wait(job, file)
            problems = ann.get(f"{job}/problems")["problems"]
            codes = [problem["code"] for problem in problems if problem["kind"] == "bad_code"]
            assert codes == [code.decode(errors="replace")] * points, (points, byte)

    # The most blank lines, and the longest.
    for blank in ["\n", ",\n", ","]:
        file = (HEADER + "1,0,0,0,GS\n" + blank * MAX_FILE_BYTES)[:MAX_FILE_BYTES]
        assert ann.upload(job, file)["points"] == 1, blank

    ann.upload_and_wait(job, cut_file())
    assert ann.get(f"{job}/breaklines")["breaklines"] == []
    found = Counter(problem.get("error") or problem["missing"] for problem in ann.get(f"{job}/problems")["problems"])
    assert found == dict.fromkeys(["unknown_marker", "text_after_marker", "start", "end"], MAX_POINTS // 4)

    left_open = cut_file().removesuffix('"\n').ljust(MAX_FILE_BYTES - 2) + '\n"'
    status, reply = ann.call("PUT", f"{job}/days/2027-01-04", left_open)
    assert status == 400 and f"line {MAX_POINTS + 1}: a quote isn't closed".encode() in reply, reply

    ann.upload_and_wait(job, overlapping_file(), "failed")
    assert ann.get(job)["failure"] == "too_complex"
    assert ann.call("DELETE", job)[0] == 204
finally:
    server.kill()
