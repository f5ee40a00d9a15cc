# Notes

## Open questions
- **Which codes do the crews use?** SPEC.md names no code list, so there's a small fixed one. Any
  other feature is reported as a bad code, so that a typing slip can't pass as a spot height.
- **May a string run on into the next day?** It's taken that it may not. Otherwise a string whose
  end was forgotten could be joined to another day's string of the same number.
- **What should happen where two breaklines cross?** No triangulation of the surveyed points can
  follow both. The crossing is reported, and the surface has a gap there.

## Rules that must always hold
1. Any code text gives a feature, a line number and a marker, or else a named error.
2. Every unclosed string is reported. None is silently dropped, or joined to another.
3. No triangle edge crosses a breakline, except where they share an endpoint.
4. Each contour segment lies inside one triangle whose vertices straddle its elevation.
5. An upload that was accepted is kept, and its job is regenerated, even if the server stops.
6. I'm never given results that are older than my job's latest upload.
7. Only a job's surveyors can see it or change it.
