# Notes

## Open questions
- **May the exact lag's rest at the end be measured from the sensor's zero?** The ticket words it as "less than 10 N from 0", which the proof uses at the start. At the end that can't hold together with thresholds that are measured from the zero: a sensor at -9 N reads under 10 N at a 60 N stroke's exit, so its copy can stop there and be `CutOff`. The proof asks for less than 10 N above the zero.
- **May the first 3 s be `CutOff` if the first reading is near 0, but the zero isn't?** The ticket allows it only for a first reading that's 5 N or more from 0. Here it's both, since a recording can start in a pull that hides the zero, and those strokes would be mistimed or `Missed`.
- **Do recordings start while the crew is paddling?** If a pull hides the zero for the whole first 40 ms, the exact lag needs that to pass for a good sensor at rest. Strokes in the next 3 s can then be mistimed, and backing can give strokes. A weak, very even paddler whose peak just cancels the zero can show as missing until their stroke changes. README.md has the limits. A zero from the caller would settle it.
- **Do the thresholds suit the club's sensors?** There's still no real recording to try.

## Rules that must always hold
1. A stroke is paired with at most one lead stroke.
2. A stroke is never paired across more than half a stroke period, and a rest is never taken for a period.
3. Nobody is marked as missing a stroke that they took in time, even at an end of the recording. What counts as a stroke is below.
4. Missed strokes and side changes stay out of the averages.
5. A copy of the lead signal, delayed slightly, shows exactly that many samples of lag, with a zero and knocks too.
6. No recording crashes the analysis: it's analyzed, or refused with a reason.
7. A sensor's steady zero doesn't make a paddler early, late or missing.
8. A knock doesn't turn a good stroke into a miss.

## Other rules
The numbers are the defaults in `Settings`, apart from the nine gaps. Forces are measured from the sensor's zero. README.md's 5 N is half of `water_force`.
- A stroke enters and exits where it crosses 20% of its own peak, and at least 10 N. It goes on through a dip of up to 40 ms.
- A pull isn't a stroke if it peaks under 50 N, or lasts under 0.125 s or over 1.5 s.
- A load that reaches the stroke's edge, and leads straight into it, is its entry. A knock that touches an edge counts toward the stroke's length.
- A stroke that either end of the recording cuts off is left out, and so is one within 40 ms of an end, since that could be a dip. So is one within 40 ms of a jump that an end cuts off, since that may not be a knock. Its row is `CutOff`, not `Missed`, and so is any empty row whose stroke the recording might not have shown whole. That takes in the first 3 s of a sensor that starts at rest, but mostly reads -5 N or less in its first 6 s.
- The period at a stroke is the median of the nine gaps between entries around it, or of fewer at the ends. That leaves out each rest, and each gap that's over 130% of the gaps beside it, not counting rests. If none is left, it's the same median over the whole recording, or failing that the stroke's own time from entry to exit.
- A stroke belongs to the nearest lead stroke, or the earlier of two. If several belong to one, the nearest is paired, or the later of two.
- A rest, in which the blade is out for over 3 s, is a pause, and so is a gap of over 130% of the period. The strokes on both sides of it stay out of the averages: everyone's if the lead paused, and otherwise just that seat's. So a missed stroke also takes out its two neighbors, unless the seat misses so many that its own period grows. A seat's first and last strokes count.
- The lead's pause is its own miss if most of the seats that took the stroke before it paddled on, and rested for at most half of it. Otherwise it's a rest or a side change. A side change beside the lead's own miss is listed as `LeadMissed`.
- A seat with no counted strokes has no average. If the lead has no strokes, nobody has one.
- `shape_against_lead` covers the lead's stroke and half its length on each side, so it crops a stroke that's further out.
