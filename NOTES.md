# Notes

## Rules that must always hold
1. No buyer gets fruit that an ingredient they ban has reached, whether on its own block, by drift or in a wash tank.
2. No buyer gets fruit that was cut before their waiting period was over.
3. No buyer gets fruit from a block that went over their seasonal limit, however the ingredient was spread among products.
4. A mixed lot goes only to buyers who would take each harvest in it.
5. A test that's too coarse for a limit never clears fruit, and no other test or screen outweighs a result over the limit.
6. Fruit that meets a buyer's conditions is never refused, and each refusal names the records behind it.
7. The date that I'm told to wait for works, and no earlier one does. If any fruit would need a test then, I'm told which, and for what.
8. No report is ever given from a map that spans over 300 km, has a block under 1 m both ways, or has one block covering a real part of another.
9. What a laboratory found is never set aside because the spray was old. Nor is it hidden by recording one day's cut of a block as several harvests, unless a tank additive may explain it.
10. A screen excuses nothing but a missing test. It never clears fruit that got worse than the sample did: a heavier, fresher or more direct dose, more doses of an additive, or more spray on its block in its last 28 days.
11. If I order the tests that `samples` lists for a buyer, and they find nothing, it takes every lot that lacked only tests I could get.
12. A treatment at most `bunch_days` before a cut counts in full against that fruit, and the fruit that shares its water.

## Other rules

### Buyers' conditions
- A figure that equals its limit passes, and a test whose reporting limit equals the buyer's limit is fine enough.
- A waiting period ends at cutting, not at shipping. One of 7 days from March 1 allows cutting on March 8. For a treatment that came in the water, it runs to the carrier's cut. A product that's added to a wash tank never meets one, unless the period is 0 days.
- A harvest's season runs from the buyer's latest start on or before the cut, or else from the beginning of the records. The last season never ends, so a date for a seasonal limit needs a later start on record.
- A new season clears a block that went over a seasonal limit from its first day, even for bunches that were hanging. Bans and waiting periods take no account of seasons, so a buyer who forgives a use after some time should be given a waiting period of that length.
- If a buyer has two limits for one ingredient, by spelling it in two ways, each is screened and sampled by itself, and has its own lines in a report.

### Treatments and drift
- A treatment on the day of a cut came before it.
- Each treatment is one use of every ingredient in its product, on each block that it names. Two products sprayed together are two uses.
- An ingredient that's on a label at 0 grams, or a treatment at 0 units, still counts as a use and breaks a ban. Only in a laboratory's result does 0 mean none.
- Drift reaches the whole of any block that has a part within the distance, or exactly at it. With `drift_meters` 0 it reaches none, even one that touches.
- Drift and wash water don't count toward a seasonal limit. They count in full for bans, waiting periods and the need for a laboratory test.

### Wash water
- Water holds all that entered it since the last refill, undiluted. Fruit picks that up and takes it to its next wash, even across a refill, and isn't affected by what enters after it left.
- A harvest that's washed in parts counts as wholly in each wash.
- Only a wash, in any tank, counts toward the warning about a harvest that's missing from the log. Later refills and additives don't.

### Laboratory results
- Any amount that a laboratory finds is an exposure, even with no treatment to explain it. It breaks a ban, and passes to fruit that's washed with or after that harvest, but not to fruit that was washed earlier. A finding after the wash counts in all of that harvest's tanks, even if an additive in the last one explains it.
- A finding counts against the rest of its day's cut both as an exposure and against a residue limit, whatever those harvests' own tests say. It proves no limit for them, unless it's their screen.
- A sample from several harvests counts against each of them, and proves nothing for any. Each of them takes a finding to the rest of its own cut, unless an additive may explain it in that harvest. The report names the first such harvest that the test lists.
- A sample from before the wash proves nothing about an ingredient that the water may have brought, even if that's the sample's own finding. So if H1 is washed with or after H2 from the same cut, H2 brings it H1's finding, and H1 needs a sample from after the wash. `after_wash` means after the harvest's last wash.

### Screens and `samples`
- A harvest whose own tests are all too coarse, pooled or from before the wash lacks a test, so it may have a screen. A limit of 0 never has one.
- For a screen, drift and wash water count at the treatment's full rate, and drift that came on a carrier counts as wash water. By water, the days run to the carrier's cut. One treatment may match several, and one from before the bunch existed needs no match.
- Each entry in the tank log is one dose of its additive, however many routes it took. More doses of one product don't make up for fewer of another, even with the same ingredient.
- A block's last 28 days count the treatments that name it, across products.
- The sampled harvest needn't be in a lot, or acceptable to the buyer.
- Any kind of result over the limit stops screens, and a pooled one does so across the day of each harvest in the pool. A finding within the limit never does.
- If several screens would do, the report names the one cut latest, and then the first in `lab_tests`. A refusal leaves out the limits that a screen meets.
- `samples` plans for each buyer apart, and picks among the given lots' harvests that lack a test and have no screen. A lot that's named twice counts once. It goes by date of cut, and skips a harvest if a clean test of one that's already listed, or of another that was cut that day, would be its screen. Of those that would screen each other, it lists the first in `harvests`.
- The lines of `samples` are by date of cut, then in the order of `harvests`, then of the buyer's limits.

### Dates
- A date counts `bunch_days` back from each recorded cut, never from the new one. So fruit that's put off keeps all that had reached it, and meets every later treatment up to the date, however long the wait.
- A test on record doesn't count toward a date if waiting puts off that harvest's cut, or lets the water bring it more of the ingredient. The report then asks for a new one, even where a screen would do.
- Fruit that's put off keeps the findings of its recorded date, and joins its block's cut of the new one. So the date passes over a day whose finding would block the lot, on its own blocks or through a carrier: with a banned finding in the cut of March 4, it's March 5. Findings on the days in between don't count.
- The date puts off all of a lot's harvests. So there's none if a harvest that passes today would meet a banned spray by then.
- No date is given after a residue over the limit, since nothing says how fast it fades. Nor is one if the fruit would need a test for a limit of 0, since every test is too coarse for that.

### Records and reports
- Treatments, tank log entries and laboratory tests share one set of ids. Names other than ingredients have to match exactly.
- Numbers are never rounded. One with too many decimal places is refused: more than 3 for a product's strength or rate, or 6 for a limit or a result.
- A harvest or a block that's named twice in one record counts once.
- The command shows a record once for each broken condition or ingredient, by its first route. The library returns every route. An `Exposure` that it marks `is_before_bunch` is only ever cited for a waiting period or a seasonal limit.
