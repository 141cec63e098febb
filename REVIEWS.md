# Reviews

## 2027-01-09, after `bunch_days`
**No bug found.** The cases for the owner to decide are below.

### What I tried
- **Input:** about 70 odd files, with repeated keys, nulls, exponents, huge numbers, bad dates, odd Unicode, a byte-order mark, and a file cut short or doubled. Each was read or refused, and none crashed. A full disk gives exit code 3.
- **Maps:** 4,000 random pairs of outlines against exact arithmetic, for tangles, overlaps, and drift at the nearest centimeter. All agreed.
- **Advice:** 9,000 random plantations of up to 10 harvests, half with `bunch_days`. Each of 24,208 lists from `samples` cleared its lots, and none still did with a random test left out. Of 21,746 dates, all but 253 worked once written into the records. Those worked too when the put-off fruit's old tests were taken out (case 1).
- **`bunch_days`:** days 84 and 85, on the block and through a carrier, and with long waits and seasonal limits.
- **Size:** a year of 10,400 harvests takes 2 to 10 seconds, also with every lot refused, treatments listed newest first, or 5,200 tests. Five such years take 40 seconds, even with `bunch_days`.
- **Library:** README.md's example, built in another project.

### For the owner to decide
Each of these follows a ticket or a written rule, but could hurt a user. I ran them all.

1. **Following a date can end in a refusal with no date.** Block A is sprayed with mancozeb on February 26. H1 is cut there on March 1, and H2 on March 2, and H2 is washed after H1. A sample of H1 from before the wash has 3 mg/kg of imazalil. The buyer waits 7 days for mancozeb, and allows 1 mg/kg of imazalil. H2 is told "put off cutting until 2027-03-05", and to get a test. Change both dates to March 5 and add that test, clean, and H2 gets "no date to wait for", for `R1: found 3 mg/kg in H1`, since they're now one day's cut. The date takes H1's finding to say nothing of H2's fruit, though NOTES.md says that fruit that's put off keeps its findings. Should there be a date here? If so, how should a manager record the old sample?
2. **A harvest that's missing from the tank log passes as unwashed.** With a banned additive in the only tank, H1 is refused, and H2, cut the same day and never logged, is permitted with no warning.
3. **A mistyped year hides a spray.** With `bunch_days` 84, a banned spray of 2027-01-05 that's typed as 2026-01-05 leaves the cut of 2027-01-08 permitted. Without `bunch_days`, only a year that's too late does that, such as 2072.
4. **A screen can clear fruit that's likely to be over the limit.** The limit is 1 mg/kg. A sample with one spray, at 0.9 mg/kg, screens a harvest that got the same spray on 8 days running, since doses aren't added up. And a clean sample screens two harvests whose own pooled sample had 0.9 mg/kg, though one of them could have 1.8.
5. **A finding stops at its day's cut, and doesn't go back up the water.** A banned ingredient that no record explains is found in H1 after its wash. The same block's cut of the next day is permitted. So is the fruit that was washed just before H1, which may have been the source.
6. **An additive excuses a finding of any size in the rest of the cut.** H1 has 30 mg/kg after a wash with that additive. H2, from the same block and day but washed before the additive went in, goes untested to an `if_exposed` buyer whose limit is 1.
7. **A date can be later than a bunch can hang.** With `bunch_days` 84, a cut of 2027-06-01 that's over a seasonal limit is told "put off cutting until 2028-01-01", 214 days on.
8. **An old spray can refuse fruit that `exposures` calls clean.** These are NOTES.md's two open questions. With `bunch_days` 84 and a wait of 120 days, a spray 100 days before the cut refuses it, while `exposures` says "nothing on record". Fruit that was washed with it is permitted. Old sprays count toward seasonal limits too.
9. **A date doesn't say whose cut to put off.** H2, cut on March 10, is told "put off cutting until 2027-03-05", which is meant for its carrier. And a mixed lot gets "no date to wait for" where putting off just one harvest would work, if the other would meet a banned spray by then.
10. **A sliver can be large.** Two blocks of 100 ha may share 5 ha. A banned spray on one, with `drift_meters` 0, leaves the other's fruit permitted.
11. **A new season clears hanging fruit at once.** With one use allowed, sprays on June 29 and 30 don't block a cut of July 1, if a season starts that day.
12. **One ingredient that's listed under two names escapes a ban** on the other name, as README.md warns.

## 2027-01-09, a second look
**Two bugs, both of speed.** I found no wrong answer.

### Bugs
1. **`lots` takes about two minutes on a year that's packed as pallets.**
   - **Input:** test/large.sh's year.json, with its lots replaced by 800 pallets a week, which is a usual yield for its 800 ha. Each holds five harvests: `[{"id": f"L{w}-{k}", "harvests": [f"H{w}-{k // 20 * 5 + j}" for j in range(5)]} for w in range(52) for k in range(800)]`.
   - **Right answer:** a report in seconds. `harvests` judges all of the same fruit in that file in 5 s, and the report on the lots is only 67 MB. The ticket on screens also asks for "well under a minute for each command" on a year of 10,000 harvests with weekly screens, and README.md warns only of long runs of shared water.
   - **What it did:** 94 to 119 s, or 71 s with `bunch_days` 84. With the same lots, test/screened.sh's year takes 142 s, where `harvests` takes 8 s.
2. **A map of long strips takes up to four minutes to load, if drift varies with the wind.**
   - **Input:** test/surveyed.sh's records, whose `drift_meters` runs from 1 to 52, with the blocks from test/bordering.sh's `write_map 200 25 8000 1`. Then `exposures`, for the one harvest.
   - **Right answer:** a few seconds. The ticket on overlaps asks that of 200 blocks of 800 corners with shared borders, and README.md gives that time for "long, slanting strips". The same file takes 8 s with every `drift_meters` set to 52, the largest.
   - **What it did:** 258 s. Likelier strips are slow too: 30 to 47 s for 25 by 1,600 m (1.3 s with one drift), and 16 s for 50 by 2,000 m. Asking for a single lot takes as long.

### What I tried
- **Answers:** 6,000 random plantations of up to 45 harvests, 30 lots and two tanks, half with `bunch_days`, against a new model written from the tickets and NOTES.md. It compared who's permitted, each refusal's reasons and records, which screen is named on a tie, the records in `exposures`, and each line of `samples` in order, for all lots and for a few. All agreed. It didn't check dates, which the last review did.
- **Input:** about 100 odd values and arguments, such as two events in one entry, numbers as strings, "ND" for a result, escaped keys, one ingredient in two cases, UTF-16, a link, a pipe, and a report fed back in. Each was read rightly or refused.
- **Size:** a year with screens takes 35 s or less with 500 ingredients in each test and each buyer's limits, 5,200 tests, drift of 300 m, or lots of 200 harvests. So does one with shuffled sprays whose waiting periods run into each other.
- **Library:** unknown ids, empty lists, several tasks at once, repeated routes, and a refused buyer's screens.

### For the owner to decide
The numbers go on from the list above. Each follows a ticket or a written rule, but could hurt a user. I ran them all.

13. **A block on the wrong grid hides its drift.** A neighbor 10 m away sprays a banned ingredient, with 30 m of drift, and the fruit is refused. Give the neighbor's corners as `[north, east]`, or in zone 17 north where the farm is in 17 south, and it's permitted. Nothing warns of a block that's thousands of kilometers from the rest.
14. **A finding of any size passes a buyer that has no ban or limit for it.** A laboratory finds 30 mg/kg, with no spray on record. A buyer with a waiting period of 365 days for that ingredient takes the fruit, though NOTES.md advises a waiting period in place of a ban that's forgiven in time. So does a buyer that lists only other ingredients, since there's no way to give a default limit.
15. **An old test clears fruit that's dipped afterward.** H1 is washed in clean water and tests clean, `after_wash`. The next day it's washed again with an additive. The test still proves the limit for that additive, since tests have no date, and are taken to follow the last wash.
16. **A screen ignores how much additive went in.** H1 is washed after one dose, and has 0.9 mg/kg against a limit of 1. Five more doses go into the same water before H2, which is "screened by R1 of H1".
17. **A result over the limit doesn't stop a screen of the day before.** One spray covers two blocks. A clean sample of the first, cut on March 1, screens the second's cut of March 2, though that block's cut of March 3 has 30 mg/kg against a limit of 1.
18. **Cutting a field in two, as README.md advises, stops a finding at the new border.** A banned ingredient is found in one half, and the other half's cut of the same day is permitted.
19. **A block can't be redrawn.** If A is replanted in part as A1, the old and new outlines are refused as overlapping, even if their records are years apart. The manager has to rewrite A's history, or start a new file that has none.
20. **"Nothing to test" can mean that the lots are refused.** With a limit of 0, `lots` says "no test proves the limit", and `samples` says "nothing to test", just as it does when every lot passes.
21. **A report can be too large to read.** In a year like test/screened.sh's, sample a random block each week in place of the most heavily sprayed. Most screens then fail, and each missing test lists every spray behind it. `lots` prints 4.7 GB in 40 s, or 1.8 GB with `bunch_days` 84.
