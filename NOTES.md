# Notes

## Rules that must always hold
1. No buyer gets fruit that an ingredient they ban has reached, whether on its own block, by drift or in a wash tank.
2. No buyer gets fruit that was cut before their waiting period was over.
3. No buyer gets fruit from a block that went over their seasonal limit, however the ingredient was spread among products.
4. A mixed lot goes only to buyers who would take each harvest in it.
5. A test that's too coarse for a limit never clears fruit, and no other test outweighs one that's over the limit.
6. Fruit that meets a buyer's conditions is never refused, and each refusal names the records behind it.
7. The date that I'm told to wait for works, and no earlier one does. If any fruit would need a test then, I'm told which, and for what.
8. No report is ever given from a map where one block covers a real part of another.
9. Recording one day's cut of a block as several harvests never hides a finding, unless a tank additive may explain it.
10. A screen never clears fruit that got a heavier, fresher or more direct dose than the sample did, and never outweighs a result over the limit.
11. If I order the tests that `samples` lists for a buyer, and they find nothing, it takes every lot that lacked only tests I could get.
12. A screen excuses nothing but a missing test.
13. A treatment at most `bunch_days` before a cut counts against that fruit, and the fruit that shares its water, just as it would without `bunch_days`.
14. What a laboratory found is never set aside because the spray was old.
15. No report is ever given from a map that spans over 300 km, or has a block under 1 m both ways.
16. A screen never clears fruit that got more doses of an additive, or more spray on its block in its last 28 days, than the sample did.

## Other rules
- A buyer accepts any ingredient that it sets no condition on.
- A ban looks back `bunch_days` from the recorded cut, or without that through all of the records, whatever the season. A buyer who forgives a use after some time should be given a waiting period of that length.
- A treatment more than `bunch_days` before a harvest's recorded cut isn't one of its exposures, and that harvest doesn't bring it into the water. A refusal for a waiting period or a seasonal limit still names it, if it counts there.
- `bunch_days` doesn't cut short a waiting period that's longer than it. With `bunch_days` 84 and a waiting period of 120 days, a spray or drift on the block 100 days before the cut still blocks that harvest, though it wouldn't break a ban. It doesn't block fruit that only shared the water.
- A spray from before the bunch existed counts toward a seasonal limit, since the limit is on the block.
- A waiting period ends at cutting, not at shipping. A product that's added to a wash tank never meets one, unless the period is 0 days.
- A treatment on the day of a cut came before it. A waiting period of 7 days from March 1 allows cutting on March 8.
- A figure that equals its limit passes, and a test whose reporting limit equals the buyer's limit is fine enough.
- Drift reaches the whole of any block that has a part within the distance, or exactly at it. With `drift_meters` 0 it reaches none, even one that touches.
- Each treatment is one use of every ingredient in its product, on each block that it names. Two products sprayed together are two uses.
- An ingredient that's on a label at 0 grams, or a treatment at 0 units, still counts as a use and breaks a ban. Only in a laboratory's result does 0 mean none.
- Drift and wash water don't count toward a seasonal limit. They count in full for bans, waiting periods and the need for a laboratory test.
- A new season clears a block that went over a seasonal limit from its first day, even for bunches that were hanging. Bans and waiting periods carry on.
- A harvest's season runs from the buyer's latest start on or before the cut, or else from the beginning of the records. The last season never ends, so a date for a seasonal limit needs a later start on record.
- Water holds all that entered it since the last refill, undiluted. Fruit picks that up and takes it to the next tank, and isn't affected by what enters after it left.
- Water stops carrying something only at a refill, and a harvest that's washed on both sides of one carries it all across.
- A harvest that's washed in parts counts as wholly in each wash. One that the tank log doesn't mention shared no water, whether or not it gets a warning. A wash in any tank counts toward that warning.
- For a treatment that came in the water, the waiting period runs to the cutting of the fruit that brought it.
- Each harvest needs a test or a screen for each of a buyer's residue limits, unless the buyer asks for tests only after an exposure.
- Any amount that a laboratory finds is an exposure, even with no treatment to explain it. It breaks a ban, and passes to fruit that's washed with or after that harvest.
- A finding also counts against every other harvest with the same block and recorded date, as an exposure and against a residue limit, whatever their own tests say. The exception is a sample from after the wash, if an additive with that ingredient had reached the sampled harvest. A result proves a limit for another harvest only as its screen.
- A sample from several harvests counts against each of them, and proves nothing for any. Each of them takes a finding to the rest of its own cut, unless an additive may explain it in that harvest. The report names the first such harvest that the test lists.
- A finding after the wash counts in all of that harvest's tanks, even if an additive in the last one explains it. The water doesn't take it to fruit that was washed earlier.
- A sample from before the wash proves nothing about an ingredient that the water may have brought, even if that's the sample's own finding. So if H1 is washed with or after H2 from the same cut, H2 brings it H1's finding, and H1 needs a sample from after the wash. `after_wash` means after the harvest's last wash.
- A harvest whose own tests are all too coarse, pooled or from before the wash lacks a test, so it may have a screen. A limit of 0 never has one.
- A screen counts each additive product's doses apart, so more of one doesn't make up for another, even with the same ingredient. Drift that came on a carrier counts as wash water. The sampled harvest needn't be in a lot, or acceptable to the buyer.
- A result over the limit that came in the wash water stops every screen, whenever its fruit was cut. A pooled one stops screens across the day of each harvest in the pool.
- If a buyer has two limits for one ingredient, by spelling it in two ways, each is screened and sampled by itself, and has its own lines in a report.
- `samples` plans for each buyer apart, and only picks harvests from the lots that it's given. A lot that's named twice counts once.
- The date puts off all of a lot's harvests. So there's none if a harvest that passes today would meet a banned spray by then, though putting off only the others would work.
- A date counts `bunch_days` back from each recorded cut, never from the new one. So fruit that's put off keeps all that had reached it, and meets every later treatment up to the date, however long the wait.
- A test on record doesn't count toward a date if waiting puts off that harvest's cut, or lets the water bring it more of the ingredient. The report then asks for a new one. A screen never counts toward a date, so the report asks for a test even where one would do.
- Fruit that's put off keeps the findings of its recorded date, and joins its block's cut of the new one. So the date passes over a day whose finding would block the lot, on its own blocks or through a carrier: with a banned finding in the cut of March 4, it's March 5. Findings on the days in between don't count.
- No date is given after a residue over the limit, since nothing says how fast it fades. Nor is one if the fruit would need a test for a limit of 0, since every test is too coarse for that.
- Treatments, tank log entries and laboratory tests share one set of ids. Names other than ingredients have to match exactly.
- Numbers are never rounded. One with too many decimal places is refused: more than 3 for a product's strength or rate, or 6 for a limit or a result.
- A harvest or a block that's named twice in one record counts once.
- The command shows a record once for each broken condition or ingredient, by its first route. The library returns every route.
