# Notes

## Open questions
- **What do the club's sensors record?** There was no recording to try. Forces are taken to be 32-bit floats that are zero in the air and positive in a pull on either side. The default thresholds are guesses, in newtons.
- **How long is this crew's side change?** Force alone doesn't show which side a paddle is on, so a change is known only by its pause. One that doesn't break the rhythm isn't seen.
- **How much of a side change should be left out?** Here it's one stroke before the pause and one after it.

## Rules that must always hold
1. A stroke is paired with at most one lead stroke.
2. A stroke is never paired across more than half a stroke period.
3. Nobody is marked as missing a stroke that they took in time.
4. Missed strokes and side changes stay out of the averages.
5. A copy of the lead signal, delayed slightly, shows exactly that many samples of lag.
6. No recording crashes the analysis: it's analyzed, or refused with a reason.
