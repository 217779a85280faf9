# Notes

## Open questions about the spec
- **Did the ticket on common labels mean forty pairs in its first case?** One genus has 100 species of two photos and one of 50, split 80:20. It asks for folds of 200 and 50, with 10 of the large species in testing, and for ten pairs to be divided. Those can't all hold, since testing needs 40 more photos. We keep the counts, which rule 11 requires, and divide forty pairs.
- **May a label's only group change folds for a commoner label's sake?** The owner lets the sizes move it, as a last resort. We also let a commoner label move it, but never to a fold with a smaller share, so it can't leave training that way. Otherwise a chapter of such diagnoses drifts in cross-validation as it would at random.

## Rules that must always hold
1. Every record lands in exactly one fold, even if it has no labels.
2. A group is never divided.
3. The same input and random numbers give the same split.
4. The wanted and actual counts that I'm shown match a direct recount.
5. The label with the fewest unplaced examples goes next, and its records go to the folds that need it most. Need is measured against a fold's share, a fold that would go without a label needs it most (rule 10), and a group leaves that fold only to bring the folds' sizes, or a label's counts, closer to their shares.
6. A cross-validation round never trains on a record that it tests, and each record is tested in exactly one round.
7. The largest gap is the first of those that are exactly the largest: the one whose label appears first in the records, and then the one with the lower fold.
8. With no groups and one label on each record, each label's count in each fold is its share rounded up or down. With two folds, so is each fold's size. With more, each size is off by fewer records than there are folds.
9. With small groups or several labels, the sizes don't drift further off with each rare label. A label may be put off by up to one of its groups for that. README.md says what can still leave them uneven.
10. Having none of a label is worse than having too much. A fold that wants a whole example and has none gets one of the label's last groups, whichever label they're placed for, and that comes before the folds' sizes, also for large groups with many labels. It goes without only if those groups went to folds that lacked one of their labels in the same way.
11. With two folds, no groups and labels that form a tree, each label's count and each fold's size is its share rounded up or down. Labels form a tree when any two either share no record, or all the records of one have the other too.
12. Evening out a label or the sizes never adds to the number of folds that want a whole example of a label and have none.

## Other rules
- A fold that wants less than one example of a label isn't promised any.
- A common label mustn't drift further off with each rarer label that shares its records. A rarer label may be put off by up to one of its groups for that. Where rule 9 can only hold if the label drifts, rule 9 wins.
- If a label has too few groups for all the folds that want a whole example, one of them may leave such a fold for another that has none. For the sizes that's a last resort, and it stays if other groups can make them up. A label's only group stays in training if no other fold wants a whole example.
- Evening out mustn't make splits of a few large groups, or of records with many labels each, worse on the whole, in sizes or in labels.
- Several groups are never exchanged for one.
- A label that a record lists twice counts once.
- Having no records, or more folds than groups, isn't an error. Some folds are then empty.
- `labels_of` and `group_of` are each called once for each record, and not at all if the shares are refused.
- The balance lists labels in the order that they first appear.
- Asking for the round of a fold that doesn't exist is the caller's mistake, and panics.
