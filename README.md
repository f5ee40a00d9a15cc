# Field Code Breakline Service

This is an HTTP service that turns a land surveyor's points into contours. You upload each day's
points to a job, each with the code that you gave it in the field. The service joins the coded
points into breaklines, which are lines where the slope changes, such as the top of a bank. It
covers the ground with triangles so that none spans a breakline, and draws contours through them.

You get back the contours, the breaklines, a list of problems and whatever you shot off the ground,
such as trees and wires. If you upload a corrected day, the job is regenerated.

## A first job

Build the server and start it.

    stet build
    tmp/main

This day has four points. `TOB1 ST` starts a string of points along top of bank number 1, and
`TOB1 END` ends it. `GS` is a ground shot, which is on no line. `TOE1 ST` starts the bank's toe, but
the surveyor forgot to end it. Run this in a second terminal, with curl and Python 3 installed.

```sh
url=http://127.0.0.1:8080
field() { python3 -c "import json, sys; print(json.load(sys.stdin)['$1'])"; }
token=$(curl -s $url/join --json '{"name": "ann", "password": "a long password"}' | field token)
api() { curl -s -w '\n' -H "Authorization: Bearer $token" "$@"; }

job=$url/jobs/$(api $url/jobs --json '{"name": "Levee", "interval": 2}' | field id)
api -X PUT $job/days/2027-01-04 --data-binary @- <<CSV
point,easting,northing,elevation,code
1,0,0,13,TOB1 ST
2,50,-4,11,GS
3,50,4,11,TOE1 ST
4,100,0,13,TOB1 END
CSV

while [ "$(api $job | field status)" = pending ]; do sleep 1; done
api $job/contours
api $job/breaklines
api $job/problems
```

It prints the upload's receipt and the three results, which are wrapped here to fit.

```json
{"date":"2027-01-04","points":4,"revision":1}
{"revision":1,"contours":[
  {"elevation":12.000,"points":[[75.000,2.000],[25.000,2.000]]},
  {"elevation":12.000,"points":[[25.000,-2.000],[75.000,-2.000]]}]}
{"revision":1,"breaklines":[{"day":"2027-01-04","line":"TOB1","points":[
  {"day":"2027-01-04","point":"1","easting":0.000,"northing":0.000,"elevation":13.000},
  {"day":"2027-01-04","point":"4","easting":100.000,"northing":0.000,"elevation":13.000}]}]}
{"revision":1,"problems":[
  {"kind":"unclosed_string","day":"2027-01-04","line":"TOE1","missing":"end","points":["3"]}]}
```

Contours are at multiples of the job's interval, so one runs along each side of the bank at 12. The
top of the bank is a breakline, and the toe is reported as a string that has no end.

## Point files

A day's file is CSV, whose first row names the columns `point`, `easting`, `northing`, `elevation`
and `code` in any order. Use one unit for every length, including the job's interval.

A line of nothing but commas, spaces and tabs is skipped wherever it stands, as an empty one is. It
still counts in line numbers.

A double quote is an ordinary character, as in `TREE 12"`, unless it's the very first in its cell.
Then the cell runs to its closing quote, and a quote inside it is doubled. So write a cell that has
a comma as `"TREE 12"", oak"`, and a ditto mark as `""""`.

A row is one line, so no cell can hold a line break (LF, CR LF or a lone CR), even in the header or
in a column that's ignored. A note of two lines refuses the file.

A bad code doesn't refuse a file, unless it would be a guess where a cell ends. A file gets 400 with
its line, and the old day stays, if it has an opening quote that isn't closed on that line, text
after a closing quote, a row with too many or too few cells, or a CR that has no LF after it.

## Codes

A job starts with the standard code list. There a code is `GS` for a ground shot, or else a feature,
a line number and perhaps a marker: `TOB1 ST` starts a string, `TOB1` continues it, and `TOB1 END`
ends it. Case doesn't matter, and lines may be shot in any mix. The features are `TOB` (top of
bank), `TOE`, `EOR` (edge of road), `CL` (centerline), `KERB`, `DITCH`, `WALL` and `BRK` (any other
break).

To go right round a pond, a stockpile or a yard, code its last shot `TOB1 CLS`. That ends the string
as `END` does, and also joins it back to its first point. It comes back with `"loop": true`, a field
that no other string has, even if it ends where it began. A breakline's `points` then end with its
first point again, and nothing is added if the `CLS` shot is already at that position. The closing
side is like any other, and a loop of two shots goes out and back.

A point on the ground that's exactly on a breakline joins it, at its own elevation. A surface can't
hold two heights at one place, so shoot a wall's foot with an offset from its top, even if it's only
0.01. Otherwise the wall drops to its foot's height, and you get a `step_in_breakline`.

A code names a line if it begins with that line's feature and number, whatever follows the digits. A
bad code cuts the line that it names, as `TOB1 STRT` (`unknown_marker`), `TOB1 END X`
(`text_after_marker`) and `TOB1ST` (`bad_line_number`) do. That line's points before it and after it
are never in one string, and each part is closed or unclosed by its own markers. A point with a bad
code is in no string, but is still a spot height, unless it's off the ground.

A bad code that names no line, such as `TBO1 ST` or `TOB 1 ST`, cuts nothing, and a string carries on
past it. So if you forget an `END` and then type one of those, two strings become one, and only the
bad code is reported.

## Your own code list

A job can have a list of its own in place of the standard one. This example carries on in the same
terminal as the first.

```sh
job=$url/jobs/$(api $url/jobs --json '{"name": "Road", "interval": 1}' | field id)
api -X PUT $job/codes --json '{"codes": [
  {"code": "EP", "kind": "breakline"},
  {"code": "NG", "kind": "ground"},
  {"code": "TREE", "kind": "off_ground_point"},
  {"code": "WIRE", "kind": "off_ground_line"}
]}'
api -X PUT $job/days/2027-01-04 --data-binary @- <<CSV
point,easting,northing,elevation,code
1,0,0,10.5,EP1 ST
2,100,0,10.5,EP1 END
3,50,100,12.5,NG
4,50,50,16.5,TREE 12"
5,30,-20,18,WIRE1 ST
6,30,20,17,WIRE1 END
CSV

while [ "$(api $job | field status)" = pending ]; do sleep 1; done
api $job/contours     # Only 11 and 12, since the tree isn't a hill.
api $job/off-ground   # WIRE1 is in `lines`, and the tree is in `points`.
```

A list has 1 to 500 codes of 1 to 12 ASCII letters each, in any case, and none twice. It replaces
the whole of the old one, and a job that isn't `empty` is regenerated from its stored days. The same
list again, in any order or case, changes nothing.

A point's feature is all the letters that its code begins with. One that isn't listed, even `GS`, is
an `unknown_feature` and a spot height.

| Kind | How it's coded |
|-|-|
| `ground` | As `GS` is, with nothing after its letters |
| `breakline` | As `TOB` is |
| `off_ground_point` | With anything after its letters, as in `INV3` or `TREE 12" oak`. But a second word of `ST`, `END` or `CLS` is the bad code `marker_on_point` |
| `off_ground_line` | As `TOB` is, and it's cut and reported in the same way. But it's never a breakline, and may cross anything |

A point of the last two kinds is off the ground, even if its code is bad or its string is unclosed.
The contours and breaklines are just what you'd get with its row deleted.

## Routes

| Route | What it does |
|-|-|
| `POST /join`, `/login`, `/logout`, `DELETE /me` | Accounts. Send the `token` as a bearer token |
| `POST /jobs`, `PATCH /jobs/:id` | Makes or changes a job, from its `name` and `interval` |
| `GET /jobs`, `GET` or `DELETE /jobs/:id` | A job's `status` is `empty`, `pending`, `ready` or `failed`. Pass the list's `next` as `?from=` |
| `GET` or `PUT /jobs/:id/codes` | The job's code list, which comes back in capitals and alphabetical order |
| `PUT`, `GET` or `DELETE /jobs/:id/days/:date` | A day's point file. `GET /jobs/:id/days` lists them |
| `GET /jobs/:id/contours` | Each has an `elevation`, and `points` as `[easting, northing]` |
| `GET /jobs/:id/breaklines` | Each has its `day`, its `line` and its `points`, and `loop` if it ends in `CLS` |
| `GET /jobs/:id/problems` | Each has a `kind`, as below |
| `GET /jobs/:id/off-ground` | `lines` has each closed off-ground string, in the form and order of breaklines, with just its own shots, so a loop's first isn't repeated. `points` has every other off-ground point with its `code`, by date and then in its file's order |
| `PUT` or `DELETE /jobs/:id/surveyors/:name` | The owner adds or removes a surveyor. `GET /jobs/:id/surveyors` lists them |
| `GET /healthz` | Whether the server is up |

The contours, breaklines, problems and what's off the ground get 409 unless the job is `ready`. A job
that an earlier version made `ready` keeps those results until it's next regenerated.

| Problem | Meaning |
|-|-|
| `bad_code` | Its `error` is `empty`, `unknown_feature`, `missing_line_number`, `bad_line_number`, `ground_shot_on_line`, `unknown_marker`, `text_after_marker` or `marker_on_point` |
| `unclosed_string` | The string is `missing` its `start`, its `end` or its `start_and_end`, so it isn't a breakline or an off-ground line |
| `crossing_breaklines` | A segment crosses a breakline, so the contours have a gap along it |
| `step_in_breakline` | The point `at` has joined the breakline with that `day` and `line`, over half an interval above or below the straight side between two of its shots. Each breakline reports a point once |
| `conflicting_elevation` | A position was shot again with another elevation. The first is used |
| `no_triangles` | There's no surface, as when all the points on the ground are in one line |
| `too_many_contours` | The contours would have over 2,000,000 segments, so none were drawn |

## Running a server

The server takes its settings from these environment variables. Give it about 3 GiB of memory.

| Setting | Default | What it sets |
|-|-|-|
| `HOST`, `PORT` | 127.0.0.1, 8080 | Where it listens |
| `DATA` | data/ | The folder for its data |
| `QUOTA` | 1GiB | How much each owner's jobs may store |
| `MAX_FILES` | 100000 | How many files each owner's jobs may store. A day is one file, and a job's results are three, or four if it has anything off the ground |

Two workers regenerate jobs in the background, and members take turns, even after a restart.

## Known limits

**Size**
- A file may have 16 MiB and 100 columns. A job may have 200,000 points on or off the ground, 1,000
  days and 100 surveyors besides its owner. A member may own 1,000 jobs.
- Coordinates may be up to ±100,000,000, elevations ±100,000, an interval 0.001 to 10,000, and a line
  number 0 to 999,999.
- A job fails as `too_complex` if it takes over 2 minutes of CPU time or 1 GiB of memory. It gets no
  contours if they would have over 2,000,000 segments.

**Slow layouts**
- A slow job can be small. 2,000 long, slanting strings side by side take about 20 s, and twice as
  many fail as `too_complex`.
- One long side is slow if it runs close by rows of tens of thousands of points that are exactly
  straight or smoothly curved, as drawn ones can be. With rows of 100,000 it can fail. With 2 cm of
  scatter, the same jobs took a few seconds.
- One member can keep both workers busy with two slow jobs, and then others may wait for minutes.

**Point files**
- A number with an exponent isn't rounded. So `5e-05` refuses its day, though `0.00005` and `5e-03`
  are accepted.
- A small file that has lost its line breaks, as by `curl -d`, can be read as a header alone, and
  empty a day. Send a file with `--data-binary`.
- A shot with no fix, at 0,0,0, is taken as ground.

**The server**
- A download that races an upload can get 503, and can be asked for again.
- With 3 GiB of memory, an upload can get 503 too, while a job of many 16 MiB days is being
  regenerated.
- An earlier version can't open the data that this one stores.

## How sure it is

### Proved

These hold for any points and any code list, whenever a regeneration finishes. They start from a
day's points as they were read from its file, and end at the JSON that's made for the results.
- Parsing a code never fails. Any text gives a code or a named error.
- A point is off the ground just when the job's list has its feature as an `off_ground_point` or an
  `off_ground_line`.
- A day's strings are made of just its points that are coded for a line, each once and in the order
  that they were shot, even if names repeat.
- A line is cut at each code that's read as its `ST`, `END` or `CLS`, at each bad code that's read as
  beginning with its feature and its number, and nowhere else.
- Each unclosed string has one report of its own among the job's problems, with its day, its line,
  what it lacks and its points. Each code that doesn't parse is there too.
- There's one breakline for each closed string whose kind is `breakline`, with its day and its line,
  and there are no others. Each of its points has the position and elevation of a shot that's on the
  ground.
- A breakline or an off-ground line is a loop just when its string ends in `CLS`. A breakline that's
  a loop ends at the position where it began.
- A point that joins a breakline between two successive shots is reported as a step if it's over
  half an interval off the straight side there, with no rounding. The elevations are those that the
  breakline comes back with.
- Each off-ground point comes back exactly once, as it was shot, and no other point does. It's in
  `lines` if it's in a closed string, and otherwise in `points` with its code, in order.
- A contour's elevation is a multiple of the interval. Each of its segments crosses one triangle
  whose vertices straddle that elevation, between the two sides that pass through it. The segment's
  ends are rounded to the nearest thousandth.
- No such segment is missing, unless it rounds to a point or `too_many_contours` is reported.
- A triangle's vertices are shots on the ground, at the elevations that they were shot at.

These hold for every route, and for regeneration. They take the word of the server library for who
is signed in, and for what its tables hold.
- Only a job's surveyors can change it or its days. Regeneration can only fill in its results.
- Any change to a job's days, its interval or its code list discards its results. None are given out
  until the job has been regenerated from what it has now.
- No change leaves a day's file without its points, or a day without its job. Points that have no
  file are marked to be erased.
- No change alters the points of more than one day, even when it deletes a job.
- A route can only read a job or its days by a lookup for the real caller, or else it doesn't
  compile. A lookup gives a stranger the same 404 as for a job that doesn't exist, and a list has
  only the caller's jobs.

### Checked at run time

The triangulation isn't proved. So every regeneration makes these checks, and fails rather than give
a bad surface. It's proved that none is skipped, and that each means what it says here.
- No triangle edge shares a place with a breakline segment, except at an endpoint of both, or by
  being that segment.
- Each breakline goes straight from each of its string's shots to the next, and a loop from its last
  shot back to its first.
- A triangle is only left out if it would span a breakline. With those, the triangles have just the
  area of the convex hull of the shots on the ground, and a vertex at each one's position unless
  that area is zero.

Every change to the data is checked against the limits on a job's days and points, and on a member's
jobs.

### Checked by the compiler

Data that an earlier version stored still opens, since every build compares its types with those in
saved/.

### Only tested

**Reading files and codes**
- Every line after the header that isn't blank is one point, with its code as typed. No code refuses
  a day unless it's unclear where its cell ends.
- A code's text gives the right feature, number, marker or error.
- A job's code list is the one that you sent. A bad list, or the same one again, changes nothing. An
  upload's log follows the job's list.

**The surface and its results**
- The triangles don't overlap, and are Delaunay apart from the breaklines. There's a gap just when a
  crossing is reported, and one is only reported where breaklines do cross.
- The earlier of two shots at one position is used, and conflicting elevations are reported. A
  breakline's points have the right names and elevations.
- Only a point that's off its side is reported as a step, and a breakline reports each just once.
- Contours are unbroken, and no segment is drawn twice. Only a job that's over the limit gets
  `too_many_contours`.
- A breakline that ends in `CLS` has exactly the points, and gives exactly the contours, that you'd
  get by ending it on a copy of its first shot. Only a loop has the field `loop`.
- The contours and breaklines are exactly those that you'd get with the off-ground rows deleted, and
  no off-ground point is in a conflict or a crossing. With nothing off the ground, that route gives
  two empty lists.
- Each route sends the right one of the results.

**The server**
- An accepted upload is kept and its job's regeneration finishes, through races, shutdowns, crashes
  and a failing disk.
- The built server handles a job of 200,000 points in a few seconds, apart from the slow layouts
  above. A surface with one long side takes memory in proportion to its points.
- A job that's too large or over a quota fails, and doesn't stay pending. One slow job doesn't hold
  up another member's, and no revision is worked out twice unless it was interrupted.
- Members take turns after a stop or a crash, whoever's jobs are older.
- A very large job can be deleted in time, and a deleted job's points are erased.
- Nothing in a reply gives a job away to a stranger. How long a reply takes isn't tested.
- Whoever can sign up can be added to a job.

**Earlier versions**
- A job that was stored before there were code lists, or before `CLS`, keeps its results until it's
  regenerated, and then gets the right ones. A stored day also keeps its points if its file would
  now be refused, but no test has such a file.
- Three messy jobs with no `CLS` give the same results as they did in an earlier version, apart from
  reports of steps.

## Working on it

NOTES.md has the rules that must always hold, and the smaller ones that this page leaves out. These
commands run all of the proofs and tests.

    stet prove --thorough
    stet test --thorough --scripts

A module's tests are beside it in src/. Those that run the whole server on a simulated machine are in
src/scenes/, with a file for each subject, and those that try every route are in src/main.tests. The
scripts in test/ run the built server on the largest jobs and on old data.
