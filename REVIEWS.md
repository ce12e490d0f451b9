# Reviews
Each review describes the code as it was then. Bugs 1 to 5 and 8 have since been fixed, and so has the stroke that was averaged after a side change. Bugs 6 and 7 are now limits in README.md.

## 2027-01-08, at 6031bd0
Three bugs, all in finding strokes and zeros, which isn't proved. None gives a warning. Every recording here is made up, since there's still none from the club.

Cases use the default settings, at 100 samples a second unless they say otherwise. A recording has 4,000 samples, which are 0 apart from 30 strokes that start at 500, 600 and so on. The plain stroke reads min(200, 10t, 500 - 10t) at t = 0 to 50. All six seats have the same strokes, and the change and the answer are the second seat's.

### Bugs
**1. A sensor that feels the paddle swing forward loses a paddler's strokes.**
- Input: each stroke reads 80 sin(πt/60) at t = 0 to 59. In the 40 samples of air after each, the seat reads -30 sin(πu/40) at u = 0 to 39.
- Right: 30 strokes, all `Counted`. They're the lead's, sample for sample, and rule 3 says that nobody is marked as missing a stroke taken in time. The sensor starts with 5 s at a true 0, and has no hold, jump or drift. README.md's rule for following a zero allows the answer below, but none of its limits warns of it.
- Seen: 3 strokes, and then **27 `Missed`**, to the end. Periods of 97 to 103 do the same. On the lead's sensor, the whole crew gets 3 rows. A 200 N stroke with a swing of 40 N also has 27 misses, and so does 60 N with 20 N.
- An uneven paddler suffers less. With peaks that vary by 10%, a pace that varies by 3% and 2 N of noise, 60 of 100 outings had false misses, 399 in 30,000 strokes. Without the swing there were none.

**2. A few dropouts, each far under 40 ms, split a stroke or lose it.**
- Input: plain strokes, with samples 922, 925 and 928 set to 0.
- Right: 30 strokes, the fifth from 904 to 946. README.md says that a stroke goes on through a dropout of up to 40 ms. These last 10 ms each, and 30 ms in all.
- Seen: 31 strokes. The fifth ends at 921, and is `Counted` with an exit **250 ms early**. On the lead's sensor, the others get a false `Missed` and an exit 250 ms late.
- It's worse at 1,000 samples a second, with a stroke of 200 sin(πt/500) each second. If every 20th sample is 0, the seat has no strokes and all its rows are `Missed`. If 5% are 0 at random, for 4 ms at most, an on-time paddler reads 55 ms late, with 13 misses in 300. At 2%, it's 8 ms late.

**3. A load or drag of 5 N to just under 10 N before the catch is taken for the zero.**
- Input: everyone's plain strokes are scaled to a peak of 80 N. The seat reads 9 N for the 28 samples before each stroke starts, which leaves over 0.2 s of air in each second.
- Right: offsets of 0 and peaks of 80, as with a load of 4.9 N or 10 N. README.md says, "A load or a drag before every catch isn't the zero, if the blade is also in the air for 0.2 s in each second."
- Seen: peaks of 71, and an average entry **19 ms late**. A drag of 9 N reads 9 ms early. With 200 N strokes the load reads 9 ms late, and with 55 N strokes **28 of 30 are `Missed`**.

### For the owner to decide
These follow the written rules, but could mislead a coach. README.md's limits don't give the first four.
- **Correct marks can turn the sides round.** The lead stops for 15 s while the crew changes sides twice, and both changes are marked. They share one of the lead's gaps, so they count as one, and the rest of the piece has the wrong sides. A paddler who is 50 ms early on the left and 50 ms late on the right read +3 and -50. Without those marks, the sides there are `Unknown`.
- **So can a few easy strokes at the start.** Four gaps of 140 and then gaps of 100, with `Left` at 0 and no change, list a `SideChange` after stroke 3. The other 20 strokes are `Right`.
- **A minute's rest can fail to end a piece.** If the lead takes one stroke more than seats 2 to 5, and the steerer paddles on through the rest, it's `LeadMissed`, and the two pieces are averaged as one.
- **A dead sensor isn't reported.** If a seat's reads 0 after ten strokes, that paddler has 20 misses. If the lead's does, everyone has just ten rows.
- **One steering hold can lose every later stroke.** With strokes of 70 sin(πt/60), 60 N held at samples 1000 to 1249 in place of three strokes makes all 22 good strokes after it `Missed`. Other holds of that length, and a jump of 60 N, cost up to two.
- **So can a start in mid-pull.** The same stroke each second, on a sensor whose zero is -60 N, recorded from t = 40, has 31 false misses. Such starts are rare: 22 of 4,100 had a miss at 70 N, and none did at 100 N or 200 N.
- **A 50 ms dropout on the lead's sensor blames the others.** With samples 922 to 926 at 0, they get a `Missed`, and a counted exit that's 250 ms late. A bump of 1,200 N for 30 ms in a seat's stroke makes it `Missed`.
- **Side changes can be wrongly counted,** as README.md says. A change with a gap of 130 went unseen, as did five in a row with gaps of 150. A drop in pace four strokes before a change added another, and so did `Change` at both 1000 and 1010. Each puts the later sides the wrong way round.
- **A short piece shows the wrong pace.** Three strokes with a period of 70, between pieces at 150, show 150.
- **A seat's first stroke after a side change can be averaged,** if it sat out the lead's first (the second question in NOTES.md). One that was 300 ms late moved an average of ten strokes by 30 ms.

### Tried, with nothing wrong
- 20,000 outings with known answers, at 20 to 1,000 samples a second, with zeros, drift, noise, knocks, side changes and rests.
- 72,000 delayed copies on sensors with a zero, where the proof stops short, with up to 8 N of noise, from a start in the air or in mid-paddling.
- A lone miss at each place around a side change, and at a slow pace. A single dropout of 10 or 40 ms at each sample of a stroke.
- 30,000 short recordings with extreme forces and settings.
- Five hours at 1,000 samples a second took under 2 s, and 20 hours at 100 under 4 s, even of pure noise or with a rest after every stroke.
- The small caller, with files that were empty, cut short or had a NaN, and with odd rates and marks. It prints what README.md shows.

## 2027-01-08, a second review, at 472cd32
Four more bugs in finding strokes and zeros, none with a warning, and a slip in the small caller. They're numbered on from those above, worst first, and the cases are set up in the same way. The code hasn't changed, so bugs 1 to 3 stand.

### Bugs
**4. If strokes have flat tops, as on a sensor that clips, one small jump in its zero loses all the later ones.**
- Input: each stroke reads min(150, 250 sin(πt/60)) at t = 0 to 59. Add 15 N to the seat's readings from sample 1080 on.
- Right: `Counted` rows again within 3 s, which README.md gives as the time to follow a jump. Its one exception is for tops that stay at the old zero, and these are at 165 N. The blade is out for longer than it's at the top. With no jump, or no clipping, there are no misses.
- Seen: 8 strokes, and then **22 `Missed`**, to the end. On the lead's sensor, the whole crew gets 8 rows. It happens for 42 of the 100 places in a period where the jump could come, and about as often with other jumps from 11 N to 100 N, up or down.
- With peaks that vary by 10%, a pace that varies by 3% and 2 N of noise, 30 of 100 outings had over ten false misses, and there were 8,760 in 30,000 strokes. An unclipped stroke with a flat top, min(200, 20t, 1200 - 20t), fails at 53 places of 100, but in just 2 such outings.

**5. One knock, or a little noise, makes a load before the catch the zero, and it stays so.**
- Input: plain strokes. The seat reads 30 N for the 26 samples before each stroke starts, and its sample 954, in the air, is 80.
- Right: offsets of 0 and peaks of 200, as without that knock. The blade is in the air for 0.24 s in each second, so README.md says that the load isn't the zero. The knock stands clear of the strokes. Unlike bug 3's, this load is well over 10 N.
- Seen: from the seventh stroke to the last, peaks of 170 and entries **30 ms late**, all `Counted`.
- Noise does it with no knock. With a standard deviation of 3 N, all 100 outings of 300 strokes went wrong, and read 25 ms late. With 2 N, 27 did, or 83 if the load lasts 28 samples. None did with a load of 24 samples. A drag of 48 N for 28 samples, with 3 N of noise, reads 30 ms early.

**6. Stopping the canoe and then backing it gives strokes that nobody took.**
- Input: just the first ten plain strokes. Everyone then holds -80 N at samples 1500 to 1799, and backs with ten strokes of -80 sin(πt/60), which start at 1840, 1940 and so on.
- Right: ten strokes and one piece, as with the hold alone or the backing alone. README.md says that backing gives no strokes. Its limits let strokes be mistimed or `Missed` after a hold, but not made up.
- Seen: **21 strokes and a second piece.** The 11 new ones are the times in the air, from 1800 to 2920, and ten of them are averaged. A paddler who is 50 ms late in every real stroke, and backs 150 ms before the lead, reads **55 ms early**. One who neither holds nor backs has 11 misses.
- With holds and backing strokes of 60 N to 120 N at random, 910 of 1,000 stops had made-up strokes, six at most.

**7. A 30 ms bump just after a stroke wipes out the whole stroke.**
- Input: plain strokes, with samples 951 to 953 set to 250, as when the paddle hits the hull on its way out.
- Right: the fifth stroke is found, by rule 3. It's untouched from 904 to 946. README.md has a stroke either go on through a dip, or split into parts that are each timed, and neither loses it. With the bump one sample earlier or later, it's `Counted`.
- Seen: 29 strokes, and the fifth row is **`Missed`**. With strokes of 100 sin(πt/60), a bump of 300 N does that at 14 places, at both ends of the stroke.
- A dropout that reads 0 is such a bump, on a sensor whose zero is low. With those 100 N strokes, a zero of -200 N and samples 958 to 960 at 0, the row is `Missed`. With a zero of 0 it's `Counted`.

**8. The small caller's first table has no `-` for an average of no strokes.** This is only cosmetic.
- Input: the seat reads 0 throughout.
- Right: `-` for its entry, spread and exit, as README.md says and the other tables do.
- Seen: the line ends after `averaged`.

### For the owner to decide
These follow the written rules, but README.md's limits don't warn of them.
- **A paddler's worst strokes drop out of the average.** One who is 310 ms late on every fourth stroke reads +0, with a spread of 0 and no misses, since those gaps count as the seat's own pauses. At 300 ms late, it reads +70 ms.
- **A limping rhythm leaves no average.** If every other stroke is 140 ms late, all of the seat's rows are `BesidePause`. If the whole crew does that, every other gap is a `SideChange`.
- **A true mark can give the wrong side to a whole piece.**
  - The lead's zero is 20 N. Strokes start at 100 and 200 on the left, and at 350, 450 and so on, on the right. With `Left` at 0 and `Change` at 300, all 22 later strokes are `Left`, since the first two have no rows. With a zero of 0 they're `Right`.
  - The lead alone lacks its last stroke before a change, and `Left` is marked during that stroke. All 12 strokes after the change are `Left`.
  - README.md advises a mark at each end of a piece. One that comes just after the last exit is for the next piece, and gives it that side unless it has its own mark.
- **A `Change` that's marked two strokes before the pause,** as at the call to change, is a second change. The sides swap and swap back.
- **A zero just under 5 N from 0 isn't subtracted.** At -4.9 N, a 60 N paddler reads 20 ms late, and a 52 N one misses all 30. At -5 N both are on time. The ticket on zeros allowed this, but rule 7 doesn't.
- **At 1,000 samples a second, noise makes a weak paddler late.** A 60 N paddler behind a 250 N lead reads 9 ms late with 3 N of noise, and 17 ms with 5 N. At 100 samples a second it's 5 ms at most.
- **Under 50 samples a second, nothing is a knock,** since 20 ms is rounded down. One sample of 1,200 N then makes a stroke `Missed`. So do two at 60 samples a second, and three at 128, which a knock of 20 ms can cover.
- **The small caller can take a file in the wrong format.** Text, f64s and big-endian f32s each gave empty tables and no error. It refuses a good file of marks that starts with a byte order mark, and blames line 1.

### Tried, with nothing wrong
- 161,000 averages from 3,000 outings, by seat, piece and side, against a separate model of the offsets, the spread and both shapes. They had zeros, misses, marks, four sample rates and from 2 to 200 points.
- The same outings in four other units of force, with the two settings scaled to match. No stroke was lost, or moved by more than a sample.
- Sixteen threads calling at once on 64 KB stacks, with refused calls in between, and 5,000 calls in a row, which leaked no memory. Settings that are out of range are refused by name.
- Five hours at 1,000 samples a second took 41% as much memory again, and under 2 s even with two million marks.
- Flat-topped strokes with no jump: from a start at each place in a period, and after steering draws and holds of up to 3.5 s.
- The small caller, with a recording through a pipe, and marks with tabs, blank lines and Windows line ends.
