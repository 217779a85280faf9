# Notes

## Open questions about the spec
- **Should every fold get an example of a rare label, even if it wants less than one?** We assume not, since the spec asks for the desired proportions. In an 80:20 split, a label with two examples is wanted 1.6 and 0.4 times, so both usually go to the first fold. The result names the labels that each fold lacks.
- **What does "need it most" mean when the folds differ in size?** Read as "lacks the most examples", it sends all the largest groups to the largest fold, and leaves the test fold empty if every label is rare. So we measure need against each fold's share, and a full fold passes up a fraction of an example that another fold can use.
- **Which is worse, a fold with too much of a label or a fold with none?** We assume none. If a fold wants at least one whole example, it gets one of the label's last groups, even if that's more than it wants.

## Rules that must always hold
1. Every record lands in exactly one fold, even if it has no labels.
2. A group is never divided.
3. The same input and random numbers give the same split.
4. The wanted and actual counts that I'm shown match a direct recount.
5. The label with the fewest unplaced examples goes next, and its records go to the folds that need it most.
6. A cross-validation round never trains on a record that it tests, and each record is tested in exactly one round.
7. The largest gap is the first of those that are exactly the largest: the one whose label appears first in the records, and then the one with the lower fold.

## Other rules
- A label that a record lists twice counts once.
- Having no records, or more folds than groups, isn't an error. Some folds are then empty.
- `labels_of` and `group_of` are each called once for each record, and not at all if the shares are refused.
- The balance lists labels in the order that they first appear.
- Asking for the round of a fold that doesn't exist is the caller's mistake, and panics.
