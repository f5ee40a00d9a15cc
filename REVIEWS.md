# Reviews

## 2027-01-07, after `CLS`

**What I tried,** all through the built server:
- About 15,000 drawn jobs of two days, full of ties, loops and bad codes, against a separate model of
  the strings, breaklines, crossings, conflicts and what's off the ground. Each was also compared
  with the same job with no off-ground rows, and with each `CLS` replaced by a copied shot. All
  agreed.
- Odd numbers, codes, quotes, line ends, dates and names, and the limits on days, points, columns
  and the quota.
- A stranger, a dismissed surveyor, repeated requests, a deleted account, and four uploads at once
  through SIGTERM and SIGKILL. Nothing was lost, stale or given away.
- Roads, rings, grids and yards of up to 200,000 points.

### Bugs

**1. One long breakline makes a large job fail.** Upload this as one day, with the interval 1. It's
a road of five strings, and a straight wall beside it that's shot at its two ends. That's 195,002
points, and nothing crosses.

```python
print("point,easting,northing,elevation,code")
n = 39_000
for k in range(5):
    for i in range(n):
        marker = " ST" if i == 0 else " END" if i == n - 1 else ""
        print(f"{k * n + i},{i - 3 * k},{i + 3 * k},{10 + k * 0.3:.1f},BRK{k}{marker}")
print("w1,20,-20,10,WALL1 ST")
print(f"w2,{n + 20},{n - 20},10,WALL1 END")
```

- Right answer: `ready`, with six breaklines. The job is within every limit on its size, and README.md
  says that the server handles 200,000 points. Without the wall's two rows it's `ready` in 2 s, and
  the server peaks at 200 MB.
- What it did: after 2 s the job is `failed` as `too_complex`, and the log says that it ran out of
  its 1 GiB. So there are no contours, breaklines or problems, and nothing says which line to change.
  NOTES.md gives that limit, but two ordinary shots shouldn't use it up. With `n = 36_000` it's
  `ready`.
- A loop's closing side does the same. Take `TOB1` at (2000 cos t, 2000 sin t, 10) and then `GS` at
  (2005 cos t, 2005 sin t, 12), each for t = i / 100,000 with i from 0 to 99,999. It's `ready` in
  3 s if `TOB1` ends in `END`, and `too_complex` if it ends in `CLS`.

**2. A small number with an exponent refuses its day (minor).** The row is `1,0,0,5e-05,GS`, which is
how Python writes an elevation of 0.00005.
- Right answer: it's accepted, at elevation 0. NOTES.md says that lengths are rounded to a
  thousandth, and only calls an exponent bad if there's a decimal point too. `0.00005` and `5e-03`
  are both accepted.
- What it did: 400, with "line 2: elevation must be a number from -100000 to 100000", which it is.

### For the owner to decide

README.md or NOTES.md gives each of these, but they could hurt.
- **A missing space can join two strings.** `TOB1 ST`, `TOB1`, `TOB1END`, `TOB1ST`, `TOB1`,
  `TOB1 END` gives one breakline through points 1, 2, 5 and 6, and the contours follow it. A
  forgotten end and then `TBO1 ST` does the same. The bad codes are reported, but no unclosed string
  is, though SPEC.md says that none is joined to another.
- **A small job can take minutes, depending on the order of its strings.** 2,000 strings `DITCHk`
  from (k, 0) to (k + 10000, 10000) take 48 s in order of k, and 1 s in reverse or shuffled. 4,000
  in order hold a worker for two minutes and then fail, and shuffled they take 6 s. Anyone may sign
  up, and there are only two workers.
- **A mistyped tree is a hill.** `TRE` at 16.5, on flat ground at 10.5, adds six contours. It's
  reported as an `unknown_feature`.
- **A level floor that's at a contour's elevation gets no contour.** A pond's floor shot at just 10,
  with its rim at 11, has a contour at 11 and none at 10.
- **A job that's `over_quota` stays failed when room is made.** Only a change to its days, interval
  or code list tries it again, so the surveyor has to send a day a second time.

NOTES.md says that lengths are rounded, but an interval of 0.3048 gets 400. The message is clear, so
it may be the note that needs changing.

## 2027-01-07, a second look

The code is as it was for the review above, and I didn't repeat its cases.

**What I tried,** all through the built server:
- The contours of 5,899 drawn jobs, segment by segment, against a separate exact model of a Delaunay
  surface with breaklines. They had slivers, rings, far-off points and the extreme coordinates, and
  a third had a gap at a crossing. All agreed.
- Exactly 2,000,000 contour segments and one more, and large jobs near that limit. A job of 1,000
  days gave the contours that it does as one day. Nested loops, 10,000 buildings and lattices.
- Uploads that are cut short, gzipped or UTF-16, conditional requests, and control characters in the
  log. Replacing a day in a nearly full quota, and lowering the quota.
- Stored files that are cut short, altered or missing, a damaged journal, a linked data folder and
  two servers on one. Damage was refused, and never served.
- Reads that race uploads, a download whose job is replaced or deleted, a surveyor who's dismissed
  during an upload, a deleted account's name taken again, paging past deleted jobs, twelve large
  uploads at once, and a restart with a backlog.

### Bugs

**1. After a restart, members don't take turns.** Ann makes 30 jobs, and then Bob makes one, all with
the interval 1. Ann uploads this day to each of hers, and each takes about 10 s to regenerate.

```python
print("point,easting,northing,elevation,code")
for k in range(1100):
    print(f"a{k},{k},0,10,DITCH{k} ST")
    print(f"b{k},{k + 10000},10000,10,DITCH{k} END")
```

Bob then uploads any small day, such as the five-point pond. While his job is `pending`, stop the
server and start it again.

- Right answer: Bob's job is `ready` about as soon as a worker is free. NOTES.md says that members
  take turns, and with no restart he waits 9 s, for one of Ann's jobs.
- What it did: he waited 149 s, until 29 of Ann's 30 were done. SIGTERM and SIGKILL gave the same.
  He waits 0.1 s if his job was made before hers, and 11 s if he sends his day again after the
  restart.
- It doesn't need slanting strings. With 16 roads of 200,000 points whose interval Ann had just
  changed, he waited 5 s with no restart, and 36 s, for 15 of them, with one.

**2. A download that races an upload can get 503 (minor).** For 20 s, one caller replaces a five-point
day about 70 times a second, while three others get that day, the contours and the breaklines.
- Right answer: the old file or the new one, or 409 `pending` for results. The day exists all along,
  and nothing is wrong with the server.
- What it did: 3 of about 44,000 reads got 503 `unavailable`, two for the day and one for the
  contours. Each logged that "a file that was being sent is missing". Nothing was lost or stale, and
  later reads worked.

### For the owner to decide

The first two follow from NOTES.md, but all three could hurt, and none is reported for what it is.
- **A wall can lose its height.** Take `WALL1` from (0, 0, 12) to (100, 0, 12), and then `TOE1` along
  its foot from (10, 0, 10) to (90, 0, 10), with `GS` at (50, 20, 12) and (50, -20, 10). The toe's
  shots join the wall, which comes back at 12, 10, 10 and 12. The contour at 11 crosses it, and there
  are no problems. NOTES.md also says that the earlier of two breaklines is followed where they
  disagree.
- **A shot with no fix is ground.** Add the row `4,0,0,0,GS` to three shots near (500000, 6200000)
  at 100.2 to 100.6. The surface reaches 6,200 km to it, with 100 contours and no problems.
- **A file that has lost its line breaks can empty a day.** Send the pond with a last column `note` by
  `curl -d @day.csv`, which drops them. It's all taken as the header, so it gets 202 with
  `"points": 0`, and the old day is gone. That needs a small file, since a header may only have 100
  columns.
