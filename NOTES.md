# Notes

## Open questions
None.

## Rules that must always hold
1. With any code list, any code text gives a point, or a feature, a line number and a marker, or
   else a named error.
2. Every unclosed string is reported. None is silently dropped, or joined to another, and no string
   runs past a bad code that names its line.
3. No triangle edge crosses a breakline, except where they share an endpoint.
4. Each contour segment lies inside one triangle whose vertices straddle its elevation, except that
   its ends are rounded to a thousandth, which may put them just outside.
5. An upload that was accepted is kept, and its job is regenerated, even if the server stops.
6. I'm never given results that are older than my job's latest upload, or that were made with an
   earlier code list.
7. Only a job's surveyors can see it or change it.
8. No code refuses a day, unless it leaves it unclear where its cell ends.
9. In an accepted file, every line after the header is one point, with its code as I typed it, unless
   it has only commas, spaces and tabs.
10. Data that an earlier version stored still opens.
11. Off-ground points never change the contours or the breaklines. Both are just what I'd get with
    those rows deleted.
12. Each off-ground point comes back exactly once, in `lines` or in `points`.
13. A breakline that ends in `CLS` has just the points, and gives just the contours, that I'd get by
    ending it on a copy of its first shot instead.
14. No point pulls a breakline more than half an interval off the straight side between two of its
    shots without being reported.

## Other rules

### Point files and code lists
- A file's lengths are rounded to a thousandth, with a half going away from zero, unless they have
  an exponent. An interval isn't rounded, so one that's finer than a thousandth, such as 0.3048, gets
  400.
- A row with a bad name or number refuses the whole file with 400, and the old day stays. A number
  with an inch mark is bad, and so is one with both a decimal point and an exponent. A row of empty
  quoted cells, such as `"",,,,`, isn't blank, so it refuses the file too.
- A file with several faults is refused for the first line that has one. Lines are counted by LFs.
- Other columns are ignored, whatever they're named, and point names needn't be unique.
- Spaces around a cell's text are dropped. A cell that begins with a space isn't a quoted one, so
  the code in `…, "GS"` keeps its quotes, and is a bad code.
- A code list's kinds have to be in small letters. A request of over 64 KiB gets 413, which leaves
  room for the longest list, even if it's indented.

### Strings and breaklines
- A string doesn't run on into the next day, or past a second start on its line, which begins a new
  one. It's left unclosed, and so is one that has no start, even if it ends in `CLS`. An unclosed
  string is never a loop, and its points are still spot heights, unless they're off the ground.
- A closed string whose shots are all at one position is a breakline of one point, even if it's a
  loop.
- Days are taken in order of date, and points in the order of their file. Where two shots or two
  breaklines disagree, the earlier is followed. A day's lines are in the order of their first good
  codes, so a bad code doesn't move its line ahead of another.
- Where breaklines cross, the later segment is reported once, with the first of the earlier ones
  that it meets. So mending one crossing can bring another to light. Each side of a loop of two
  shots is a segment, so both may be reported.
- A point that joins a breakline can be a step even if it's a shot of the same string, or if the
  segment is one that's reported as crossing. Steps are listed after crossings, in the order of the
  breaklines and then along each.

### Contours
- The surface reaches the convex hull of the points on the ground. A contour has the higher ground
  on its left, and one that goes right round ends where it starts.
- A point that's exactly at a contour's level counts as above it. So a lone summit or a flat floor
  at that level has no contour, and a ridge at that level has one along each side.

### Regeneration
- Every upload makes a new revision, even if it repeats a file or an idempotency key.
- A job whose last day is deleted is regenerated, and has `no_triangles`. It isn't `empty` again.
- A job waits in the turn of the surveyor who made its latest revision, or in its owner's if an
  earlier version left it pending.
- A regeneration stops early if its job is deleted or gets a new revision. One that's interrupted in
  any other way is tried again at the next start, and about once a minute. A backlog can delay that,
  even another member's, since the minute only begins when the last round of tries has ended.
- A job fails as `over_quota` if its results don't fit its owner's `QUOTA` or `MAX_FILES`, and as
  `internal_error` at a bug. A job that has failed in any way is only tried again when a day, its
  interval or its code list changes.

### Members and their jobs
- Anyone who can reach the server may sign up. A name can't have an `@` after its first character, so
  it can't be an email address. An older account with such a name still works, but can't be added to
  another's job.
- A job's surveyors may change it or leave it, and only its owner may delete it or choose its
  surveyors. Deleting an account deletes the jobs that it owns.
- A deleted job is gone at once, and its stored points are erased afterward, a day at a time.
- An upload that doesn't fit the owner's `QUOTA` gets 403, and one past `MAX_FILES` gets 507.

### The log
- The log gets an upload's first 100 bad codes and first 100 unclosed strings, and a count if there
  are more. An unclosed string is logged with its first point. They follow the code list that
  the job has as the day is saved. A new list logs nothing.
