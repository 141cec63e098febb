# Notes

## Open questions
SPEC.md is a short brief. These are the readings that the program follows until the owner says otherwise.

1. **Does a waiting period end at cutting or at shipping?** At cutting. Holding packed fruit never clears it, so "the earliest date that waiting would help" is a date to put the cutting off to.
2. **How far back does a ban look?** Through all of the records, whatever the season. A buyer who forgives a use after some time should be given a waiting period of that length.
3. **Do drift and wash water count toward a seasonal limit?** No, since they aren't uses on the block. They count in full for bans, waiting periods and the need for a laboratory test.
4. **Does a new season clear a block that went over a seasonal limit?** Yes, from its first day, even for bunches that were hanging at the time. Bans and waiting periods carry on.
5. **Where do laboratory limits come from?** The brief doesn't list them among the inputs, so each buyer may give residue limits. Each harvest then needs a test for each limit, unless the buyer asks for tests only after an exposure.
6. **Can a product added to a wash tank meet a waiting period?** No, unless the period is 0 days, since it reaches fruit that's already cut.

## Rules that must always hold
1. No buyer gets fruit that an ingredient they ban has reached, whether on its own block, by drift or in a wash tank.
2. No buyer gets fruit that was cut before their waiting period was over.
3. No buyer gets fruit from a block that went over their seasonal limit, however the ingredient was spread among products.
4. A mixed lot goes only to buyers who would take each harvest in it.
5. A test that's too coarse for a limit never clears fruit, and no other test outweighs one that's over the limit.
6. Fruit that meets a buyer's conditions is never refused, and each refusal names the records behind it.
7. The date that I'm told to wait for works, and no earlier one does.
