# Notes

## Open questions about the spec
- **Should a fold be left empty when each label is held by one group?** Twenty patients with ten scans and a diagnosis of their own, split 60:40 or even 51:49, give 200 and 0. Both folds want each diagnosis and only one can have it, so rule 10 gives every one to the larger. The alternative is to let the sizes decide when a label is left out of some fold either way. That suits examiners, but tests a model on labels that it never saw.
- **Should a common label count for more when rarer ones take all its records?** Five genera of 100 species, with two photos of each species and 2,000 of nothing, split 80:20, can give testing one photo of a genus where it wants 40. Each species is best kept whole in training, and the rarest label goes first. The alternative is to round some species the other way for their genus's sake.
- **Does rule 10 come before the sizes even for large groups with many labels?** We assume so. Keeping the last groups of all their labels for the folds that lack them leaves out 10 to 30% fewer labels, and puts the sizes up to 45% further off, in samples of 4 to 20 groups. The alternative is to do it only for the label whose turn it is, when a group is large.
- **Is it worth exchanging several groups for one?** Without that, the sizes can still drift with each rare label. Take 1,000 rare diagnoses of one patient with three scans, and a common one whose 2,000 patients show it in one scan of four or three of five. At 80:20, testing gets about 1,800 scans of the 2,400 that it could have. The alternative is a wider and slower search.

## Rules that must always hold
1. Every record lands in exactly one fold, even if it has no labels.
2. A group is never divided.
3. The same input and random numbers give the same split.
4. The wanted and actual counts that I'm shown match a direct recount.
5. The label with the fewest unplaced examples goes next, and its records go to the folds that need it most. Need is measured against a fold's share, a fold that would go without a label needs it most (rule 10), and a group leaves that fold only to bring the folds' sizes closer to their shares.
6. A cross-validation round never trains on a record that it tests, and each record is tested in exactly one round.
7. The largest gap is the first of those that are exactly the largest: the one whose label appears first in the records, and then the one with the lower fold.
8. With no groups and one label on each record, each label's count in each fold is its share rounded up or down. With two folds, so is each fold's size. With more, each size is off by fewer records than there are folds.
9. With small groups or several labels, the sizes don't drift further off with each rare label. A label may be put off by up to one of its groups for that. README.md says what can still leave them uneven.
10. Having none of a label is worse than having too much. A fold that wants a whole example and has none gets one of the label's last groups, whichever label they're placed for, and that comes before the folds' sizes. It goes without only if those groups went to folds that lacked one of their labels in the same way.

## Other rules
- A fold that wants less than one example of a label isn't promised any.
- Evening out the sizes mustn't make splits of a few large groups, or of records with many labels each, worse on the whole, in sizes or in labels.
- A label that a record lists twice counts once.
- Having no records, or more folds than groups, isn't an error. Some folds are then empty.
- `labels_of` and `group_of` are each called once for each record, and not at all if the shares are refused.
- The balance lists labels in the order that they first appear.
- Asking for the round of a fold that doesn't exist is the caller's mistake, and panics.
