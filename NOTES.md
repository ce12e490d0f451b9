# Notes

## Open questions
None.

## Rules that must always hold
1. A stroke is paired with at most one lead stroke.
2. A stroke is never paired across more than half a stroke period, and a rest is never taken for a period.
3. Nobody is marked as missing a stroke that they took in time, even at an end of the recording, within README.md's limits. What counts as a stroke is below.
4. Missed strokes and side changes, marked or found, stay out of every average.
5. A copy of the lead signal, delayed slightly, shows exactly that many samples of lag, with a zero, noise, a swing and knocks too, within README.md's limits under "The exact lag". The worst is a start among the swings, with less than a second in the air, which can mistime a paddler or a copy until the next pause.
6. No recording crashes the analysis: it's analyzed, or refused with a reason.
7. A sensor's steady zero doesn't make a paddler early, late or missing, unless the start of the recording hides it, as in README.md's limits.
8. A knock doesn't turn a good stroke into a miss.
9. Every counted stroke is averaged in exactly one piece, and on one side at most.
10. No side is guessed: each follows from a mark and the side changes listed in between.
11. Marks alter no stroke, period, pair or offset.

## Other rules
The numbers are the defaults in `Settings`, apart from the nine gaps. Forces are measured from the sensor's zero. README.md's 5 N is half of `water_force`.
- The zero is read every 50 ms, as the median of five samples. A level's force is the median of the first half of each stay there, or of its first 0.2 s if that's longer.
- A second is calm if its readings are within 20 N of each other. A calm first second's median is the first zero, unless it was a hold. It was if the commonest level of the first 6 s is 5 N or more from it, is where the force settles after the last pull there, if any, and is plainly flat. That means that three quarters of its readings are within 0.2 N of it, or that over two thirds of those within reach are within an eighth of that reach. Here the reach is its distance from the first second's level, up to 30 N.
- A sensor's first pull is where its force first differs by 25 N from a second before, for 44 ms. Its zero is then read afresh, as the median of the half second that began a second earlier. That has to be within twice its noise of the old zero, and within 20 N, with 5 N more allowed around a noisy 0, or else each of the three half seconds before it is tried. No noise is allowed for if over a fifth of the forces are 25 N or more from that median. Until then, and so for that first stroke, the zero is read in the same way from 0.75 s back, at each crest of the noise. If the sensor is later calm at 10 N or more from that level, its next pull is a first pull again, but with no earlier half seconds to try.
- Noise is measured by how far the force both rises and falls in 40 ms. If it strays over 3.3 N to either side, the zero is read again from a band that's three times as wide as that, up to 20 N. That ends a swing if the level there is flat, and keeps one from starting. In heavy noise, that level and the first zero needn't be quite as flat.
- The force settles after a pull once it has fallen 25 N from its last level, stays within 15 N for 0.15 s and has stopped falling. The first level that it settles on, after settling at the old zero, isn't yet the new one. Nor is one that the force has since only fallen from, by 25 N or more, unless it fell by under 50 N to a level that it had before. A level is flat if three quarters of its readings are within 0.2 N of it, or if it has a stay of over 0.15 s and the forces within reach of it average under 22% of that reach from it. The reach is its distance from the old zero, from 10 N to 20 N. A paddler is backing if the commonest level is within 25 N of the highest reading, and the force goes below the old zero by 40% of how far it goes above, unless it last settled at the old zero. Where clipped strokes and backing still look alike, the strokes win.
- A sensor is swinging if its zero has lost its level, neither the level where the force settles nor its lowest is flat, and it goes 10 N to both sides of the zero. That lasts until it no longer does, or has a flat level again. With no swing and no flat level, a zero that the sensor has left moves to the rounded level where the force settles.
- A stroke enters and exits where it crosses 20% of its own peak, and at least 10 N. It goes on through a dip of up to 40 ms.
- A dropout is up to 40 ms of a pull in which the force is under 10 N, or the sensor falls to a reading of exactly 0. A pull's first is only a dip. Forces are held across the later ones, for as long as the readings since the first have outlasted them. That starts again after 0.125 s with no dropout, or if the force comes back over twice as strong.
- A pull isn't a stroke if it peaks under 50 N, or lasts under 0.125 s or over 1.5 s.
- A load that reaches the stroke's edge, and leads straight into it, is its entry. A knock that touches an edge counts toward the stroke's length.
- A stroke that either end of the recording cuts off is left out, and so is one within 40 ms of an end, since that could be a dip. So is one within 40 ms of a jump that an end cuts off, since that may not be a knock. Its row is `CutOff`, not `Missed`, and so is any empty row whose stroke the recording might not have shown whole. That takes in the first 3 s of a sensor that starts at rest, but whose first zero would otherwise be -5 N or less.
- The period at a stroke is the median of the nine gaps between entries around it, or of fewer at the ends. That leaves out each rest, and each gap that's over 130% of the gaps beside it, not counting rests. If none is left, it's the same median over the whole recording, or failing that the stroke's own time from entry to exit.
- A stroke belongs to the nearest lead stroke, or the earlier of two. If several belong to one, the nearest is paired, or the later of two.
- A rest, in which the blade is out for over 3 s, is a pause, and so is a gap of over 130% of the period. The strokes on both sides of it stay out of the averages: everyone's if the lead paused, and otherwise just that seat's. So two misses in a row also take out their two neighbors, unless the seat misses so many that its own period grows. A seat's first and last strokes count.
- A lone miss is a `Missed` row between two paired rows, where the seat took no other stroke between those two. It stays `Missed`, but its gap isn't a pause of the seat's own, unless it's a rest. So the strokes on both sides of it are counted, apart from one that's beside another pause, listed or the seat's own. But if the miss is itself a row beside a `SideChange`, found or marked, both are `BesidePause`. That doesn't go for a `LeadMissed`.
- The lead's pause is its own miss if most of the seats that took the stroke before it paddled on, and rested for at most half of it. Otherwise it's a rest or a side change. A side change beside the lead's own miss is listed as `LeadMissed`, unless it's marked.
- A seat with no counted strokes has no average. If the lead has no strokes, nobody has one.
- `shape_against_lead` covers the lead's stroke and half its length on each side, so it crops a stroke that's further out.
- A mark outside the recording, or earlier than the one before it, is refused with the first such mark's index. Marks may share a sample. A bad recording is refused before its marks.
- `Left` or `Right` gives the lead's side at its first stroke that exits at or after the mark. Of several for one stroke, the last stands. `Change` is for the gap after the lead's last stroke that enters at or before the mark. A mark with no such stroke or gap is ignored.
- A `Change` adds nothing if its gap is a `Rest`, or if that gap or one next to it has a `SideChange` that was found by its pause. Otherwise the gap is listed once as a `SideChange`, in place of any `LeadMissed`, and everyone's strokes beside it are left out.
- A marked stroke has its mark's side. That carries forward and backward, and swaps at each `SideChange`. It stops at a `Rest`, at a `LeadMissed` and before another marked stroke. A stroke is `Unknown` if no side reaches it, or if the two that reach it disagree.
- The third and fifth seats paddle on the lead's side, and the second, fourth and sixth on the other. A seat's stroke takes its piece and side from the lead stroke that it's paired with. An `Unknown` stroke is in neither side's average.
- Each `Rest`, and nothing else, splits the lead's strokes into pieces. A lead with no strokes has none. A piece's period is the median of the lead's periods there, or the lower of the middle two.
- The small caller skips blank lines in a file of marks. If a line isn't a mark, or its mark is refused, it fails, names the line and prints no tables. A piece starts at the lead's first entry in it.
