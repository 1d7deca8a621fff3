# Notes

## Open questions about the spec
- **What share goes to test?** The spec gives none, and says that a split depends *only* on the id
  and the seed. So the share is fixed, at one entity in five, and there's no option to change it.
- **Which label does a row get if its entity has several outcomes?** The first one after the cutoff,
  however far ahead. An earlier outcome doesn't disqualify the row. That suits events that repeat,
  such as purchases. For one that can only happen once, give each entity one outcome.

## Rules that must always hold
1. No entity appears in both the training and the test output.
2. A label is only written beside a row of its own entity, whose cutoff is strictly before that
   outcome's time.
3. Rows written plus rows withheld equals rows read, and each withheld row gives one reason.
4. An entity's split depends only on its id and the seed, so reruns with the same seed agree.
5. A row that can safely be labeled is never withheld.
6. The three output files always come from one run. An old training file beside a new test file
   could share entities.
