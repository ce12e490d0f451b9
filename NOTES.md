# Notes

## Open questions
- **What do the club's sensors record?** There was no recording to try. Forces are taken to be 32-bit floats that are zero in the air and positive in a pull on either side. The default thresholds are guesses, in newtons.
- **How far do their zeros drift?** A raised zero is allowed for up to a limit, and a negative one isn't (see below). Past those, the answers are wrong with no warning: an on-time 200 N paddler is 70 ms late at -100 N, and misses every stroke at +55 N. For now the caller has to subtract such a zero. The library could refuse a sensor that's far from 0 in the air, or track its zero over several seconds.
- **Does anyone load the blade lightly before the catch?** A light pull that's held for about 0.2 s is taken for the zero, and 11 N of it makes a 60 N stroke show as missed. A zero that's tracked over several seconds would mend that too, but would follow a sudden drift less well.
- **Do the sensors spike or drop out during a stroke?** Nothing is smoothed, so a knock counts as the stroke's peak. On a 200 N stroke, one sample of 500 N makes the entry 50 ms late, and one of 900 N makes it show as missed. A dropout of over 40 ms splits a stroke in two. A median filter would remove spikes, but would change the reported peaks.
- **How long is this crew's side change?** Force alone doesn't show which side a paddle is on, so a change is known only by its pause. One that doesn't break the rhythm isn't seen, and pauses under 3 s that come two or more in a row can be taken for a slower pace. A jump in pace of over 30%, within four strokes of a side change, can be listed as another one. A signal for the paddle's side would settle all of these.
- **How much of a side change should be left out?** Here it's one stroke before the pause and one after it. A pause lies between two whole strokes, so a seat's first and last strokes count, even from a standing start or if the recording stops in a side change. They could always be left out instead.
- **What is it when the lead misses the stroke next to a side change?** A pause has one kind, and here that's `LeadMissed`, so the side change isn't listed. Its strokes still stay out of the averages. Both could be listed.

## Rules that must always hold
1. A stroke is paired with at most one lead stroke.
2. A stroke is never paired across more than half a stroke period, and a rest is never taken for a period.
3. Nobody is marked as missing a stroke that they took in time, even at an end of the recording. What counts as a stroke is below.
4. Missed strokes and side changes stay out of the averages.
5. A copy of the lead signal, delayed slightly, shows exactly that many samples of lag.
6. No recording crashes the analysis: it's analyzed, or refused with a reason.

## Other rules
The numbers are the defaults in `Settings`, apart from the nine gaps. The quarter second is twice `min_length`, and the 5 N is half of `water_force`.
- A stroke enters and exits where it crosses 20% of its own peak, and at least 10 N. It goes on through a dip of up to 40 ms.
- A pull isn't a stroke if it peaks under 50 N, or lasts under 0.125 s or over 1.5 s.
- Those forces are measured from the sensor's zero, which is read in the quarter second before each stroke. So a light pull that's held for most of that time counts as the zero. Peaks and shapes are reported as they were recorded. With a much lower `min_length`, a stroke's own rise counts as the zero, which makes entries late and loses weak strokes.
- The zero may rise until its noise reaches 20% of the seat's recorded peak. From there the seat's strokes are lost, and show as missed. But if such a reading drops to 0 between strokes, its return looks like an entry.
- A zero under 5 N is taken for 0, since a pull backward looks the same. So a negative one makes entries late: by about 30 ms at -48 N, on a 200 N stroke.
- A stroke that either end of the recording cuts off is left out, and so is one within 40 ms of an end, since that could be a dip. So is one in the first quarter second, if the sensor starts at 5 N or more, since its zero can't be read. Its row is `CutOff`, not `Missed`, and so is any empty row whose stroke the recording might not have shown whole.
- The period at a stroke is the median of the nine gaps between entries around it, or of fewer at the ends. That leaves out each rest, and each gap that's over 130% of the gaps beside it, not counting rests. If none is left, it's the same median over the whole recording, or failing that the stroke's own time from entry to exit.
- A stroke belongs to the nearest lead stroke, or the earlier of two. If several belong to one, the nearest is paired, or the later of two.
- A rest, in which the blade is out for over 3 s, is a pause, and so is a gap of over 130% of the period. The strokes on both sides of it stay out of the averages: everyone's if the lead paused, and otherwise just that seat's. So a missed stroke also takes out its two neighbors, unless the seat misses so many that its own period grows.
- The lead's pause is its own miss if most of the seats that took the stroke before it paddled on, and rested for at most half of it. Otherwise it's a rest or a side change.
- A seat with no counted strokes has no average. If the lead has no strokes, nobody has one.
- `shape_against_lead` covers the lead's stroke and half its length on each side, so it crops a stroke that's further out.
