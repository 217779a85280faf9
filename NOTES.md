# Notes

## Open questions about the spec
- **How large is "a whole group" when groups differ in size?** A label's only group stays if no fold is a whole group from its share. Going by the largest group, one hospital that's larger than the test fold's share would still let a few rare findings empty that fold. So for a fold that has under half its share we go by the group that would move, as the other rules say.

## Rules that must always hold
1. Every record lands in exactly one fold, even if it has no labels.
2. A group is never divided.
3. The same input and random numbers give the same split.
4. The wanted and actual counts that I'm shown match a direct recount, of old and new records together.
5. The label with the fewest unplaced examples goes next, and its records go to the folds that need it most. Need is measured against a fold's share, a fold that would go without a label needs it most (rule 10), and a group leaves that fold only to bring the folds' sizes, or a label's counts, closer to their shares.
6. A cross-validation round never trains on a record that it tests, and each record is tested in exactly one round.
7. The largest gap is the first of those that are exactly the largest: the one whose label appears first in the records, and then the one with the lower fold.
8. With nothing kept, no groups and one label on each record, each label's count in each fold is its share rounded up or down. With two folds, so is each fold's size. With more, each size is off by fewer records than there are folds.
9. With small groups or several labels, the sizes don't drift further off with each rare label. A label may be put off by up to one of its groups for that. README.md says what can still leave them uneven.
10. Having none of a label is worse than having too much. A fold that wants a whole example and has none gets one of the label's last groups, whichever label they're placed for, and that comes before the folds' sizes, also for large groups with many labels, and for a fold that's already too large. It goes without only if those groups went to folds that lacked one of their labels in the same way, or under rule 12's exception.
11. With nothing kept, two folds, no groups and labels that form a tree, each label's count and each fold's size is its share rounded up or down. Labels form a tree when any two either share no record, or all the records of one have the other too.
12. Evening out a label or the sizes never adds to the number of folds that want a whole example of a label and have none, except when a label's only group moves as a last resort for the sizes.
13. In `extend`, a record with an earlier fold stays there, and the new records of its group join it. These are the kept records. The other groups are placed and evened out by the rules above, with the kept records counted as already placed.
14. A fold whose share is 0 is closed, and gets only kept records. It wants exactly what it holds, and the other folds want their shares of the rest.
15. With kept records, no groups and one label on each record, a label's counts are its wanted counts rounded up or down whenever some placing of the new records allows it. No new example ever takes a fold past its wanted count rounded up. With two folds the sizes are rounded too, if that's possible within those bounds.
16. Sizes and common labels don't drift further off with each batch, where the new records could prevent it.
17. With no earlier folds, `extend` gives exactly the split that `split_grouped` does for the same seed.
18. After a move, the record is in the fold that I named, and the split that I started from is unchanged. The rest of its group goes with it, even records that had an earlier fold, and no other record moves.
19. A move gives an ordinary split, with the same wanted counts. Nothing is evened out afterwards, so the rules about balance (5, 8 to 12, 15 and 16) don't cover it.
20. Moving a record to the fold that it's in changes nothing, even if that's closed. A move is refused if there's no such record, or else no such fold, or else if the record would enter or leave a closed fold.

## Other rules
- A fold that wants less than one example of a label isn't promised any.
- A common label mustn't drift further off with each rarer label that shares its records. That holds where common labels cross too. A rarer label may be put off by up to one of its groups for that. Where rule 9 can only hold if the label drifts, rule 9 wins.
- If a size or a label would otherwise stay far off, the sizes and the common labels may give way to it. They're paid back, though a few groups of that may remain. None of them is put far off by it, or further off if it already was.
- A label only pays more than one of its groups for what a batch itself adds to the sizes' gap, and not for what kept records left. A label that moves along with rarer ones is only made up as far as the sizes allow. A label's own groups always make it up, as they must under rule 15.
- If a label has too few groups for all the folds that want a whole example, one of them may leave such a fold for another that has none. For the sizes that's a last resort, and it stays if other groups can make them up.
- A label's only group may move for the sizes even if its fold wants a whole example and the other doesn't. That's the very last resort, after the one above. It stays if other groups can make up the sizes, or if no fold is a whole group from its share.
- For those last resorts, a whole group is the largest, or three times the average if that's less, and never less than the group that moves. But if a fold has under half its share, and a label's only group is no more than half examples of it, that group's own size is enough.
- A label's only group may also move for a commoner label, but never to a fold with a smaller share.
- Evening out mustn't make splits of a few large groups, or of records with many labels each, worse on the whole, in sizes or in labels.
- A million records take seconds, even with ten labels each, and the time never grows with the square of the records. For that, in a large dataset with many labels on each record or group, any label may be put off by a few groups for each fold, though a fold still keeps its only example.
- Several groups are never exchanged for one.
- Kept groups don't count as a label's groups, or toward the size of a group, in these rules. They only count for the folds that they're in. But a new group isn't its label's only one if a kept group has the label too, even in a closed fold.
- A label that a record lists twice counts once.
- Having no records, or more folds than groups, isn't an error. Some folds are then empty.
- `labels_of`, `group_of` and `earlier_fold_of` are each called once for each record, and not at all if the shares are refused.
- Bad shares are refused first. Then `extend` is refused at the first record whose earlier fold doesn't exist, or else differs from that of the first record in its group that has one.
- A move takes no longer than extending the same records.
- A label that only closed folds have is listed as missing from the open ones, with a wanted count of 0.
- The balance lists labels in the order that they first appear.
- Asking for the round of a fold that doesn't exist is the caller's mistake, and panics.
