# Reviews

## 2027-01-08, at 6031bd0
Three bugs, all in finding strokes and zeros, which isn't proved. None gives a warning. Every recording here is made up, since there's still none from the club.

Cases use the default settings, at 100 samples a second unless they say otherwise. A recording has 4,000 samples, which are 0 apart from 30 strokes that start at 500, 600 and so on. The plain stroke reads min(200, 10t, 500 - 10t) at t = 0 to 50. All six seats have the same strokes, and the change and the answer are the second seat's.

### Bugs
**1. A sensor that feels the paddle swing forward loses a paddler's strokes.**
- Input: each stroke reads 80 sin(πt/60) at t = 0 to 59. In the 40 samples of air after each, the seat reads -30 sin(πu/40) at u = 0 to 39.
- Right: 30 strokes, all `Counted`. They're the lead's, sample for sample, and rule 3 says that nobody is marked as missing a stroke taken in time. The sensor starts with 5 s at a true 0, and has no hold, jump or drift. README.md's rule for following a zero allows the answer below, but none of its limits warns of it.
- Seen: 3 strokes, and then **27 `Missed`**, to the end. Periods of 97 to 103 do the same. On the lead's sensor, the whole crew gets 3 rows. A 200 N stroke with a swing of 40 N also has 27 misses, and so does 60 N with 20 N.
- An uneven paddler suffers less. With peaks that vary by 10%, a pace that varies by 3% and 2 N of noise, 60 of 100 outings had false misses, 399 in 30,000 strokes. Without the swing there were none.

**2. A few dropouts, each far under 40 ms, split a stroke or lose it.**
- Input: plain strokes, with samples 922, 925 and 928 set to 0.
- Right: 30 strokes, the fifth from 904 to 946. README.md says that a stroke goes on through a dropout of up to 40 ms. These last 10 ms each, and 30 ms in all.
- Seen: 31 strokes. The fifth ends at 921, and is `Counted` with an exit **250 ms early**. On the lead's sensor, the others get a false `Missed` and an exit 250 ms late.
- It's worse at 1,000 samples a second, with a stroke of 200 sin(πt/500) each second. If every 20th sample is 0, the seat has no strokes and all its rows are `Missed`. If 5% are 0 at random, for 4 ms at most, an on-time paddler reads 55 ms late, with 13 misses in 300. At 2%, it's 8 ms late.

**3. A load or drag of 5 N to just under 10 N before the catch is taken for the zero.**
- Input: everyone's plain strokes are scaled to a peak of 80 N. The seat reads 9 N for the 28 samples before each stroke starts, which leaves over 0.2 s of air in each second.
- Right: offsets of 0 and peaks of 80, as with a load of 4.9 N or 10 N. README.md says, "A load or a drag before every catch isn't the zero, if the blade is also in the air for 0.2 s in each second."
- Seen: peaks of 71, and an average entry **19 ms late**. A drag of 9 N reads 9 ms early. With 200 N strokes the load reads 9 ms late, and with 55 N strokes **28 of 30 are `Missed`**.

### For the owner to decide
These follow the written rules, but could mislead a coach. README.md's limits don't give the first four.
- **Correct marks can turn the sides round.** The lead stops for 15 s while the crew changes sides twice, and both changes are marked. They share one of the lead's gaps, so they count as one, and the rest of the piece has the wrong sides. A paddler who is 50 ms early on the left and 50 ms late on the right read +3 and -50. Without those marks, the sides there are `Unknown`.
- **So can a few easy strokes at the start.** Four gaps of 140 and then gaps of 100, with `Left` at 0 and no change, list a `SideChange` after stroke 3. The other 20 strokes are `Right`.
- **A minute's rest can fail to end a piece.** If the lead takes one stroke more than seats 2 to 5, and the steerer paddles on through the rest, it's `LeadMissed`, and the two pieces are averaged as one.
- **A dead sensor isn't reported.** If a seat's reads 0 after ten strokes, that paddler has 20 misses. If the lead's does, everyone has just ten rows.
- **One steering hold can lose every later stroke.** With strokes of 70 sin(πt/60), 60 N held at samples 1000 to 1249 in place of three strokes makes all 22 good strokes after it `Missed`. Other holds of that length, and a jump of 60 N, cost up to two.
- **So can a start in mid-pull.** The same stroke each second, on a sensor whose zero is -60 N, recorded from t = 40, has 31 false misses. Such starts are rare: 22 of 4,100 had a miss at 70 N, and none did at 100 N or 200 N.
- **A 50 ms dropout on the lead's sensor blames the others.** With samples 922 to 926 at 0, they get a `Missed`, and a counted exit that's 250 ms late. A bump of 1,200 N for 30 ms in a seat's stroke makes it `Missed`.
- **Side changes can be wrongly counted,** as README.md says. A change with a gap of 130 went unseen, as did five in a row with gaps of 150. A drop in pace four strokes before a change added another, and so did `Change` at both 1000 and 1010. Each puts the later sides the wrong way round.
- **A short piece shows the wrong pace.** Three strokes with a period of 70, between pieces at 150, show 150.
- **A seat's first stroke after a side change can be averaged,** if it sat out the lead's first (the second question in NOTES.md). One that was 300 ms late moved an average of ten strokes by 30 ms.

### Tried, with nothing wrong
- 20,000 outings with known answers, at 20 to 1,000 samples a second, with zeros, drift, noise, knocks, side changes and rests.
- 72,000 delayed copies on sensors with a zero, where the proof stops short, with up to 8 N of noise, from a start in the air or in mid-paddling.
- A lone miss at each place around a side change, and at a slow pace. A single dropout of 10 or 40 ms at each sample of a stroke.
- 30,000 short recordings with extreme forces and settings.
- Five hours at 1,000 samples a second took under 2 s, and 20 hours at 100 under 4 s, even of pure noise or with a rest after every stroke.
- The small caller, with files that were empty, cut short or had a NaN, and with odd rates and marks. It prints what README.md shows.
