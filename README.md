# stratify
Divides records that have several labels into training, testing or cross-validation folds. It spreads the rarest labels first, keeps related records together, and reports the imbalance that remains. A split can be extended later, without moving its old records, and a record can be moved by hand.

Add it to your project with `stet add DIR lab/stratify`, where DIR is this folder. The first time, that takes a minute or two, while Stet checks that the package can't panic.

```stet
import random
import lab/stratify

data Scan { patient: Text, findings: List<Text> }

fn main() {
  scans = [
    Scan { patient: "Ann", findings: ["nodule", "hernia"] },
    Scan { patient: "Ann", findings: ["nodule"] },
    Scan { patient: "Bob", findings: ["hernia"] },
    Scan { patient: "Cy", findings: ["nodule"] },
    Scan { patient: "Di", findings: [] },
    Scan { patient: "Ed", findings: [] },
  ]

  // Two parts for training to one for testing, with each patient's scans kept together.
  var rng = random.new(2027)
  split = stratify.split_grouped(scans, it => it.findings, it => it.patient, [2, 1], edit rng)

  testing = split.folds[1].map(position => scans[position])
  Console.print("Testing on {testing.map(scan => scan.patient).join(" and ")}")
  Console.print(split.balance.table(finding => finding))
}
```
```text
Testing on Bob and Cy
actual (wanted)   fold 0   fold 1
all records      4 (4.0)  2 (2.0)
nodule           2 (2.0)  1 (1.0)
hernia           1 (1.3)  1 (0.7)
```
demo/main.stet is a longer program, which also does cross-validation.

[EXTENDING.md](EXTENDING.md) shows how to add records to a split later, and how to move one by hand.

## Calls
`split(records, labels_of, shares, edit rng)`, `split_grouped(records, labels_of, group_of, shares, edit rng)` and `extend(records, labels_of, group_of, earlier_fold_of, shares, edit rng)` all return a `Split`.
- Records can be of any type. Labels and groups can be of any type that can be a Map's key and owns its data, such as a Text but not a Str. A record whose group is `none` is placed on its own.
- `shares` has a whole number for each fold, such as `[70, 15, 15]`, or `[1; 5]` for five equal folds. The call fails with `BadShares` if there are none, one is negative, all are 0, or their sum doesn't fit in an Int.
- `earlier_fold_of` gives a record's earlier fold, or `none` if it's new. To extend a split that has no groups, declare `const no_group: Int? = none`, and pass `_ => no_group` as `group_of`.
- `rng` only breaks ties. The same records in the same order, with the same shares and seed, give the same split.

A Split knows each record by its position in your list, and each fold by the position of its share. Two splits are `==` if their folds and reports are, even if they were made with different groups.

| In a Split | What it is |
|-|-|
| `folds[fold]` | The fold's records, in their original order. |
| `fold_of[position]` | The record's fold. |
| `round(fold)` | A round of cross-validation. `testing` is that fold, and `training` is all the other records. |
| `moved(position, fold)` | A new split, with that record and its group in that fold. |
| `balance.sizes[fold]` | The fold's `wanted` and `actual` number of records. `excess()` is the difference. |
| `balance.labels[label][fold]` | The same for a label's examples, which are the records that have it. |
| `balance.missing()` | Each `label` and `fold` with no example, apart from folds whose share is 0. That includes a label that only closed folds have. |
| `balance.largest_gap()` | The `label`, `fold` and `count` that's furthest from what was wanted. Of gaps that are exactly equal, it's the first label's, and then the lowest fold's. |
| `balance.table(name_of)` | All the counts, as text. |

**Look at `missing()` and `largest_gap()` before you trust a test score.** The method is greedy, and a fold can lack a label that's too rare, that's held by too few groups, or whose last groups were needed in another fold for their other labels. A fold that wants less than one example of a label isn't promised any.

## How close the counts are
The exact bounds in the next two paragraphs are only promised when nothing is kept or moved by hand.

With two folds, no groups and labels that form a tree, each label's count and each fold's size is its share rounded up or down. Labels form a tree when any two either share no record, or all the records of one have the other too, as with species and genus. Records may have no label.

With more folds, no groups and one label on each record, each label's count is still its share rounded up or down. Each size is off by fewer records than there are folds, however many labels there are.

Otherwise, with small groups, the sizes and the labels usually end within a few groups of their shares, even where common labels cross. A label may be put off by up to one of its groups, for the sizes or for a commoner label. One with over twenty groups may be put off by a few, if that saves another count from being far off. So may any label in a large dataset whose records or groups have many labels each.

**Look at `balance.sizes`** if any of these applies, since they can still leave the sizes uneven, or a fold empty:
- **A fold that wants a whole example gets one, whatever comes with it.** Take diagnoses that each have five patients with two scans, split 90:10. The test fold wants one scan of each and has to take two, so it's twice its size.
- **Many rare labels can make a 10% test fold take a third of the records,** since each of them has to reach it. Take 20,000 scans from patients with 1 to 20 each, where a patient has ten codes out of a long tail of 5,000. At 90:10 the test fold has about 7,500 scans, where it wants 2,000.
- **Groups are large.** A group can be more than a fold wants, and labels aren't spoiled for a gap of only a group or two.
- **Records or groups have several rare labels each.** A group only moves if every one of them can spare it.
- **Only a more elaborate exchange would help,** such as two groups of a rare label for one. Groups move singly or in pairs, and each move has to help by itself.

**Those can leave a label uneven too,** and so can these:
- **Its rarer labels can't spare their groups.** A fold keeps its only example of a label if it wants a whole one. So if each diagnosis of a chapter has just one patient, most of the chapter may stay in training.
- **The sizes come first.** If rare labels already fill a small fold, a common label doesn't get its share there by overfilling it.
- **Its groups have rare labels that cut across each other,** such as a species and a photographer. If a photo is the test fold's only one by its photographer, it can only leave once another has come. That gap can grow with the data, and has been over a hundred in 4,700 photos.

**A label can end up in testing and not in training.** A label is *scarce* if it has too few groups for all the folds that want a whole example, so some fold goes without it either way. As a last resort, the sizes decide which. Twenty patients with ten scans and a diagnosis of their own, split 60:40, put eight diagnoses only in testing. If other groups can make up the sizes, all twenty stay in training.

A label that only one group has can't be both trained on and tested, so as a very last resort that group moves even if the other fold wants less than one example. Ten hospitals of 1,000 scans, each with two scans of a finding of its own, give 8,000 and 2,000 at 80:20, and two findings are only in testing. The group stays if others can make up the sizes, or if no fold is a whole group from its share. It isn't the only one if a kept group has the label too, even in a closed fold.

**Extending by a patient or a few at a time can make the sizes or a common label drift without limit,** so let new records gather into large batches if you can. Say that each diagnosis gets patients with one, two and three scans, who arrive singly in that order. After 200 diagnoses at 1:1:1 the folds have 600, 400 and 200 scans, where one split gives 400 each. And after 200 batches of five patients from two chapters, at 2:1, the test fold had 178 scans of a chapter where it wanted 266.

## How groups are placed
[METHOD.md](METHOD.md) follows placement and evening out step by step.

The time grows with the number of records and examples, times the number of folds. A million records with 1,000 labels and up to three on each take one or two seconds to split ten ways. A long tail of small classes, a tree of labels or small groups take one to five. Ten labels on each record take about ten, or fifteen if nearly all are rare, and common labels that cross among many rare ones take up to ten. Extending them takes about as long or less, though it can take twice as long if a fold was overfilled by hand.

## What's proved
These hold for any records, shares and random numbers:
- Every record is in exactly one fold, `folds` and `fold_of` agree, and each fold's records are in their original order.
- Records that have the same group are in the same fold, also after any moves.
- `extend` puts a record that has an earlier fold in that fold.
- After a move, the record is in the fold that you named, and no record outside its group has moved. None has entered or left a closed fold, and every wanted count is as it was. If it was there already, no record has moved.
- A closed fold, whose share is 0, gets only records that were there before and the rest of their groups. So `split` and `split_grouped` leave it empty.
- In `split` and `split_grouped`, with no groups and one label on each record, each label's count in each fold is its share rounded up or down. With two folds, so is each fold's size. With more, each size is off by fewer records than there are folds.
- In those two calls, with two folds and no groups, each label's count in each fold is its share rounded up or down if *all* the labels form a tree. So is each fold's size.
- In those two calls, every fold that wants a whole example of a label gets one, if enough groups have that label and no other. It takes one such group for each of those folds, and each group too few leaves at most one fold without. A record with no group counts as a group here. A label that only one group has is the exception.
- `balance.sizes` and `balance.labels` match a direct recount of your records. They show every label that's in use, and each wanted count is the fold's share of what isn't in a closed fold, worked out in F64. A closed fold's is what it holds.
- `missing()` lists each label that an open fold has no example of, once for each such fold, and lists nothing else. It only knows the labels that your records have.
- `largest_gap()` is exactly the largest, worked out in whole numbers, and the first such in `balance.labels`.
- A round uses each record exactly once, tests on its own fold, trains on none of that fold's records, and keeps their order.
- Shares, earlier folds and moves are refused in the cases listed above, and in no others. A move's refusal gives the first reason that applies.
- A split or a move always ends, and no call panics, except as the next section says.

So do these, about the steps on the way:
- Records with different groups, or with none, are never treated as one group. They can still land in the same fold.
- The check of the earlier folds stops at the first record that has a fault, with the right reason and positions.
- Each group that isn't kept is placed exactly once, and for one of its own labels if it has any.
- The running counts that guide placement and evening out always match the groups that are really in each open fold. The separate counts of just the kept records, which evening out also uses, are only tested.
- Placement gives an example of a label to every fold that wants a whole one, if that many of its groups are still unplaced when its turn comes.
- Evening out never adds to the number of folds that want a whole example of a label and have none. Such a fold only loses its last example if the label is scarce. The one exception is a label whose examples in the open folds are all in one group, and only in the very last resort for the sizes. When that resort is used is only tested.
- Each move for the sizes lowers the sum of the squares of their errors.

### Where the proofs stop
- **Balance.** Counts are only proved to be close to their shares in the two cases above, and the whole dataset has to fit the case. If just one pair of labels breaks the tree, or two records share a group, no label's count has a proved bound. Some can be far from their shares, as the lists above show.
- **Types.** The proofs are checked for labels and groups of Text, of Int, and of a variant and a record, with functions that read them from the record (proved.stet). The code is the same for other types, but isn't proved for each.
- **Panics.** `round` checks on every call that its fold exists, and panics if it doesn't. Your own `labels_of`, `group_of` and `name_of` aren't covered, and nor is running out of memory.
- **Labels that share their groups.** A group with several labels can be the last chance of two folds, and only goes to one. So nothing is proved of which folds get such labels. That's what `missing()` is for.
- **Stet's own libraries.** The proofs rely on the claims of std and random.
- **In your program.** `stet add` checks that the package can't panic, which takes a minute or two the first time, and `stet prove deps` proves its claims again. Stet doesn't use those claims for its other reports. So `stet add` still mentions one loop that may not terminate, which is the evening out of the sizes that's proved to end, and a release still counts the package's run-time checks. Your own `must not panic` or `must terminate` will reject a call to `split`, `split_grouped` or `extend`.

## What's only tested
- The order of placement, each choice of fold, and evening out's kinds of move and their order. A slow model checks each choice and must reach exactly the same finished split, on up to hundreds of records (replay.tests). Another tries every way of breaking placement's ties, on up to nine (model.tests).
- The first moves for the sizes never make their largest gap wider, or widen a label's largest gap past one of its groups.
- The same input and seed give the same split. With no earlier folds, `extend` gives it too. A new version may give another, so save the folds and not just the seed.
- The bounds with kept records, against a search of every placing of the new ones (tests/kept_bounds.tests), and that a fold which lacks a label gets one of its new groups.
- Sizes and common labels don't drift from batch to batch, on the batches in tests/batches.tests. Both can on others that have only a few groups, as described above.
- Small groups and rare labels don't make the sizes drift, on the mixes in tests/sizes.tests. They can on others, as listed above.
- A wide gap in the sizes isn't left while two groups with the same examples could be swapped to narrow it.
- With more folds, small groups or labels that aren't a tree, common labels don't drift with the rare ones, on the mixes in tests/common_labels.tests. With no groups and at most one rare label on each record, the sizes and every label end within ten of their shares on 200 drawn mixes whose common labels cross (tests/crossing_labels.tests).
- Labels with one group each leave every fold within a group of its share, if the groups are of one size, some fold wants a whole example, and they share no label that a fold has to be overfilled for. They stay in training while other groups can make up the sizes, or no fold is a whole group from its share.
- Evening out makes samples of large groups, and of records with many labels, no worse on the whole than placement or the first moves for the sizes left them.
- A label's last groups are kept for the folds that lack it even when they're placed for another label, as the two models check.
- The rarest label reaches every fold that wants a whole example, if enough groups have it and at least two do, even when they have other labels too.
- The time doesn't grow with the square of the records, on a hundred mixes of common and rare labels (test/growth.stet), and 200 of patients in unequal folds (test/odd_counts.stet).
- Large datasets with many labels on each record take seconds, and end close to their shares (test/many_labels.stet). They're too large for the slow model.
- How often your functions are called, which `BadShares` a refusal gives, and that it comes before a `BadEarlierFold`.
- A move gives just what `extend` does with every fold written out, and takes less time (tests/moving.tests, test/large.stet). Which of two closed folds its refusal names is only tested too.
- `==` on splits, `excess`, `table`, and the order of `balance.labels`.

`stet prove --thorough` checks the proofs, and `stet test --thorough --scripts` runs the tests, including this page's examples and splits of a million records. `sh slow/importer.sh` adds the package to a new program and releases that, which takes a few minutes.
