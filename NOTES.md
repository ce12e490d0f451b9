# Notes

## Open questions
- **Should a jump always be followed, when there's a load or a drag before each catch?** The drawn test of any jump says so, but it fails on about 1 in 2,000 of its inputs, in a search that leans toward the ends of their ranges. A jump can take a stroke longer outside that test's one exception, or never be followed. README.md gives these as limits, and the last three tests in tests/jumps.tests show them. Either the zero or the drawn test has to change, and the ticket that found this allowed neither.
- **May trimming a noisy recording move an edge by a sample?** It does, rarely, since the zero is read from other samples. The drawn test of trimming says that it mustn't, so it fails on a few of its inputs, and one of those is a plain test beside it. Stet's draws change with the numbers in the code, so an unrelated edit can bring one up, and that checkout then replays it unless it's tested with `--fresh`. Either the zero or that test has to change, and the ticket that found this allowed neither.

## Rules that must always hold
1. A stroke is paired with at most one lead stroke, and never across more than half a stroke period. A rest is never taken for a period.
2. Nobody is marked as missing a stroke that they took in time, even with a knock or at an end of the recording, and a sensor's steady zero makes nobody early, late or missing. README.md's limits give the exceptions.
3. Missed strokes and side changes, marked or found, stay out of every average. Every counted stroke is averaged in exactly one piece, and on one side at most.
4. A copy of the lead signal, delayed slightly, shows exactly that many samples of lag, with a zero, noise, a swing and knocks too. README.md's limits on the exact lag give the exceptions.
5. No side is guessed: each follows from a mark and the side changes listed in between.
6. Marks alter no stroke, period, pair or offset.
7. No recording crashes the analysis: it's analyzed, or refused with a reason.

## Other rules
The numbers are the defaults in `Settings`, apart from the nine gaps. Forces are measured from the sensor's zero, and the rules for finding that are in [src/zero/zeroing.stet](src/zero/zeroing.stet). README.md's 5 N is half of `water_force`.

### Strokes
- A stroke enters and exits where it crosses 20% of its own peak, and at least 10 N. It goes on through a dip of up to 40 ms. A load that reaches that edge, and leads straight into the stroke, is its entry.
- A pull isn't a stroke if it peaks under 50 N, or lasts under 0.125 s or over 1.5 s. A knock that touches an edge counts toward its length.
- A dropout is up to 40 ms of a pull in which the force is under 10 N, or the sensor falls to a reading of exactly 0. A pull's first is only a dip. Forces are held across the later ones, for as long as the readings since the first have outlasted them. That starts again after 0.125 s with no dropout, or if the force comes back over twice as strong.
- A stroke is left out if an end of the recording cuts it off, or is within 40 ms of it, since that could be a dip. So is one within 40 ms of a jump that an end cuts off, since that may not be a knock.
- An empty row is `CutOff`, and not `Missed`, if the recording might not have shown its stroke whole. That takes in the first 3 s of a sensor that starts at rest, but whose first zero would otherwise be -5 N or less.

### Periods, pairs and pauses
- The period at a stroke is the median of the nine gaps between entries around it, or of fewer at the ends. That leaves out each rest, and each gap that's over 130% of the gaps beside it, not counting rests. If none is left, it's the same median over the whole recording, or failing that the stroke's own time from entry to exit. The median of an even number of gaps or periods is the lower of the middle two.
- A stroke belongs to the nearest lead stroke, or the earlier of two. If several belong to one, the nearest is paired, or the later of two.
- A rest, in which the blade is out for over 3 s, is a pause, and so is a gap of over 130% of the period. So two misses in a row also take out their two neighbors, unless the seat misses so many that its own period grows. The ends of a recording aren't pauses, so a seat's first and last strokes count.
- The lead's pause is its own miss if most of the seats that took the stroke before it paddled on, and rested for at most half of it. Otherwise it's a rest or a side change. A side change beside the lead's own miss is listed as `LeadMissed`, unless it's marked.

### Marks and averages
- Marks may share a sample. A refusal gives the first bad mark's index, and a bad recording is refused before its marks.
- `Left` or `Right` gives the lead's side at its first stroke that exits at or after the mark. Of several for one stroke, the last stands. `Change` is for the gap after the lead's last stroke that enters at or before the mark. A mark with no such stroke or gap is ignored.
- A `Change` adds nothing if its gap is a `Rest`, or if that gap or one next to it has a `SideChange` that was found by its pause. Otherwise the gap is listed once as a `SideChange`, in place of any `LeadMissed`.
- A seat's stroke takes its piece and side from the lead stroke that it's paired with. If the lead has no strokes, there are no pieces, and nobody has an average.
- `shape_against_lead` covers the lead's stroke and half its length on each side, so it crops a stroke that's further out.

### The small caller
- It skips blank lines in a file of marks. A piece starts at the lead's first entry in it.
- When it fails, it prints the reason on standard error and no tables, and exits with 1. It names a file that it can't read, a line that isn't a mark or whose mark is refused, and `sample_rate` if that's 0. If the rate is missing or isn't a whole number, it gives its usage.
