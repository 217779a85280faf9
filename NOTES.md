# Notes

## Open questions about the spec
None.

## Rules that must always hold
1. Every record lands in exactly one fold, even if it has no labels.
2. A group is never divided.
3. The same input and random numbers give the same split.
4. The wanted and actual counts that I'm shown match a direct recount.
5. The label with the fewest unplaced examples goes next, and its records go to the folds that need it most. Need is measured against a fold's share, a fold that would go without a label needs it most (rule 10), and a group leaves that fold only to bring the folds' sizes closer to their shares.
6. A cross-validation round never trains on a record that it tests, and each record is tested in exactly one round.
7. The largest gap is the first of those that are exactly the largest: the one whose label appears first in the records, and then the one with the lower fold.
8. With no groups and one label on each record, each label's count in each fold is its share rounded up or down. With two folds, so is each fold's size. With more, each size is off by fewer records than there are folds.
9. With small groups or several labels, the sizes don't drift further off with each rare label. A label may be put off by up to one of its groups for that. README.md says what can still leave them uneven.
10. Having none of a label is worse than having too much. A fold that wants a whole example and has none gets one of the label's last groups, whichever label they're placed for, and that comes before the folds' sizes. It goes without only if those groups went to folds that lacked one of their labels in the same way.

## Other rules
- A fold that wants less than one example of a label isn't promised any.
- Evening out the sizes mustn't make splits of a few large groups, or of records with many labels each, worse on the whole, in sizes or in labels.
- A label that a record lists twice counts once.
- Having no records, or more folds than groups, isn't an error. Some folds are then empty.
- `labels_of` and `group_of` are each called once for each record, and not at all if the shares are refused.
- The balance lists labels in the order that they first appear.
- Asking for the round of a fold that doesn't exist is the caller's mistake, and panics.
