# Notes

## Rules that must always hold
1. Every record lands in exactly one fold, even if it has no labels, and a group is never divided.
2. The same input and random numbers give the same split. With no earlier folds, `extend` gives exactly the one that `split_grouped` does.
3. The wanted and actual counts match a direct recount, of old and new records together. The largest gap is the first of those that are exactly the largest, going by the label that appears first and then by the lower fold.
4. A cross-validation round never trains on a record that it tests, and each record is tested in exactly one round.
5. The label with the fewest unplaced examples goes next, and its records go to the folds that need it most, measured against their shares. A group leaves that fold only to bring the folds' sizes, or a label's counts, closer to their shares.
6. Having none of a label is worse than having too much. A fold that wants a whole example and has none gets one of the label's last groups, whichever label they're placed for, and whatever that does to the sizes. It goes without only if those groups went to folds that lacked one of their labels in the same way. Evening out never adds to the number of such folds. The one exception to both is the very last resort, below.
7. With nothing kept and no groups, each label's count in each fold is its share rounded up or down if each record has one label, or if there are two folds and the labels form a tree. In those cases, so is each size if there are two folds. With more, each size is off by fewer records than there are folds.
8. With kept records, no groups and one label on each record, a label's counts are its wanted counts rounded up or down whenever some placing of the new records allows it. No new example ever takes a fold past its wanted count rounded up. With two folds the sizes are rounded too, if that's possible within those bounds.
9. The sizes and the common labels don't drift further off with each rarer label, even where common labels cross, or with each batch whose new records could prevent it. A label may be put off by up to one of its groups for that. If either the sizes or a label has to drift, it's the label. README.md warns of what can still leave them uneven.
10. In `extend`, a record with an earlier fold stays there, and the new records of its group join it. These are the kept records. The other groups are placed and evened out by the rules above, with the kept records counted as already placed.
11. A fold whose share is 0 is closed, and gets only kept records. It wants exactly what it holds, and the other folds want their shares of the rest.
12. A move gives an ordinary new split with the same wanted counts, and leaves the first unchanged. The record and the rest of its group are in the named fold, even if they had an earlier one, and no other record moves. Nothing is evened out, so rules 5 to 9 don't cover it.
13. Moving a record to the fold that it's in changes nothing, even if that's closed. A move is refused if there's no such record, or else no such fold, or else if the record would enter or leave a closed fold.

## Other rules
- **Giving way.** If a size or a label would otherwise stay far off, the sizes and the common labels may give way to it. They're paid back, though a few groups of that may remain, and none is put far off by it, or further off if it already was. In a large dataset with many labels on each record or group, any label may be put off by a few groups for each fold, so that the split still takes seconds.
- **Making up for kept records.** A label only pays more than one of its groups for what a batch itself adds to the sizes' gap, and not for what kept records left. A label's own groups always make it up, but one that moves along with rarer ones is only made up as far as the sizes allow.
- **The last resorts.** If a fold is a whole group from its share and other groups can't make that up, a label with too few groups for the folds that want a whole example may leave one of them for another that has none. As the very last resort, a label's only group may go to a fold that doesn't want a whole example. It may also move for a commoner label, but never to a fold with a smaller share.
- **A whole group,** for the last resorts, is the largest, or three times the average if that's less, and never less than the group that moves. But if a fold has under half its share, and a label's only group is no more than half examples of it, that group's own size is enough.
- Kept groups don't count as a label's groups, or toward the size of a group, in these rules. They only count for the folds that they're in. But a new group isn't its label's only one if a kept group has the label too, even in a closed fold.
- `labels_of`, `group_of` and `earlier_fold_of` are each called once for each record, and not at all if the shares are refused.
- Bad shares are refused first. Then `extend` is refused at the first record whose earlier fold doesn't exist, or else differs from that of the first record in its group that has one.
- A label that only closed folds have is listed as missing from the open ones, with a wanted count of 0.
- Having no records isn't an error, and gives empty folds.
