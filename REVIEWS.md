# Reviews

## 2027-01-09, after `bunch_days`
**No bug found.** The cases for the owner to decide are below.

### What I tried
- **Input:** about 70 odd files, with repeated keys, nulls, exponents, huge numbers, bad dates, odd Unicode, a byte-order mark, and a file cut short or doubled. Each was read or refused, and none crashed. A full disk gives exit code 3.
- **Maps:** 4,000 random pairs of outlines against exact arithmetic, for tangles, overlaps, and drift at the nearest centimeter. All agreed.
- **Advice:** 9,000 random plantations of up to 10 harvests, half with `bunch_days`. Each of 24,208 lists from `samples` cleared its lots, and none still did with a random test left out. Of 21,746 dates, all but 253 worked once written into the records. Those worked too when the put-off fruit's old tests were taken out (case 1).
- **`bunch_days`:** days 84 and 85, on the block and through a carrier, and with long waits and seasonal limits.
- **Size:** a year of 10,400 harvests takes 2 to 10 seconds, also with every lot refused, treatments listed newest first, or 5,200 tests. Five such years take 40 seconds, even with `bunch_days`.
- **Library:** README.md's example, built in another project.

### For the owner to decide
Each of these follows a ticket or a written rule, but could hurt a user. I ran them all.

1. **Following a date can end in a refusal with no date.** Block A is sprayed with mancozeb on February 26. H1 is cut there on March 1, and H2 on March 2, and H2 is washed after H1. A sample of H1 from before the wash has 3 mg/kg of imazalil. The buyer waits 7 days for mancozeb, and allows 1 mg/kg of imazalil. H2 is told "put off cutting until 2027-03-05", and to get a test. Change both dates to March 5 and add that test, clean, and H2 gets "no date to wait for", for `R1: found 3 mg/kg in H1`, since they're now one day's cut. The date takes H1's finding to say nothing of H2's fruit, though NOTES.md says that fruit that's put off keeps its findings. Should there be a date here? If so, how should a manager record the old sample?
2. **A harvest that's missing from the tank log passes as unwashed.** With a banned additive in the only tank, H1 is refused, and H2, cut the same day and never logged, is permitted with no warning.
3. **A mistyped year hides a spray.** With `bunch_days` 84, a banned spray of 2027-01-05 that's typed as 2026-01-05 leaves the cut of 2027-01-08 permitted. Without `bunch_days`, only a year that's too late does that, such as 2072.
4. **A screen can clear fruit that's likely to be over the limit.** The limit is 1 mg/kg. A sample with one spray, at 0.9 mg/kg, screens a harvest that got the same spray on 8 days running, since doses aren't added up. And a clean sample screens two harvests whose own pooled sample had 0.9 mg/kg, though one of them could have 1.8.
5. **A finding stops at its day's cut, and doesn't go back up the water.** A banned ingredient that no record explains is found in H1 after its wash. The same block's cut of the next day is permitted. So is the fruit that was washed just before H1, which may have been the source.
6. **An additive excuses a finding of any size in the rest of the cut.** H1 has 30 mg/kg after a wash with that additive. H2, from the same block and day but washed before the additive went in, goes untested to an `if_exposed` buyer whose limit is 1.
7. **A date can be later than a bunch can hang.** With `bunch_days` 84, a cut of 2027-06-01 that's over a seasonal limit is told "put off cutting until 2028-01-01", 214 days on.
8. **An old spray can refuse fruit that `exposures` calls clean.** These are NOTES.md's two open questions. With `bunch_days` 84 and a wait of 120 days, a spray 100 days before the cut refuses it, while `exposures` says "nothing on record". Fruit that was washed with it is permitted. Old sprays count toward seasonal limits too.
9. **A date doesn't say whose cut to put off.** H2, cut on March 10, is told "put off cutting until 2027-03-05", which is meant for its carrier. And a mixed lot gets "no date to wait for" where putting off just one harvest would work, if the other would meet a banned spray by then.
10. **A sliver can be large.** Two blocks of 100 ha may share 5 ha. A banned spray on one, with `drift_meters` 0, leaves the other's fruit permitted.
11. **A new season clears hanging fruit at once.** With one use allowed, sprays on June 29 and 30 don't block a cut of July 1, if a season starts that day.
12. **One ingredient that's listed under two names escapes a ban** on the other name, as README.md warns.
