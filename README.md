# stratify
Divides records that have several labels into training, testing or cross-validation folds. It spreads the rarest labels first, keeps related records together, and reports the imbalance that remains. A split can be extended later, without moving its old records, and a record can be moved by hand.

Add it to your project with `stet add DIR lab/stratify`, where DIR is this folder. The first time, that takes a minute or two, while Stet checks that the package can't panic.

```stet
import random
import lab/stratify

data Scan { patient: Text, findings: List<Text> }

fn main() {
  scans = [
    Scan { patient: "Ann", findings: ["nodule", "hernia"] },
    Scan { patient: "Ann", findings: ["nodule"] },
    Scan { patient: "Bob", findings: ["hernia"] },
    Scan { patient: "Cy", findings: ["nodule"] },
    Scan { patient: "Di", findings: [] },
    Scan { patient: "Ed", findings: [] },
  ]

  // Two parts for training to one for testing, with each patient's scans kept together.
  var rng = random.new(2027)
  split = stratify.split_grouped(scans, it => it.findings, it => it.patient, [2, 1], edit rng)

  testing = split.folds[1].map(position => scans[position])
  Console.print("Testing on {testing.map(scan => scan.patient).join(" and ")}")
  Console.print(split.balance.table(finding => finding))
}
```
```text
Testing on Bob and Cy
actual (wanted)   fold 0   fold 1
all records      4 (4.0)  2 (2.0)
nodule           2 (2.0)  1 (1.0)
hernia           1 (1.3)  1 (0.7)
```
demo/main.stet is a longer program, which also does cross-validation.

## Adding records later
**Don't split a dataset again when it grows.** Even with the same seed, records that you trained on would land in testing. Save each record's fold, and give it back to `extend`.

```stet
import io
import json
import random
import lab/stratify

data Scan { id: Text, patient: Text, findings: List<Text> }

// Saves each scan's fold by its id, since its position may change.
fn save_folds(scans: [Scan], split: stratify.Split<Text>) {
  var folds = Map<Text, Int>()
  for position, scan in scans { folds[scan.id] = split.fold_of[position] }
  io.save("folds.json", json.encode(folds))
}

fn main() {
  var scans: List<Scan> = [
    Scan { id: "s1", patient: "Ann", findings: ["nodule"] },
    Scan { id: "s2", patient: "Ann", findings: ["nodule"] },
    Scan { id: "s3", patient: "Bob", findings: ["nodule"] },
  ]

  var rng = random.new(2027)
  first = stratify.split_grouped(scans, it => it.findings, it => it.patient, [2, 1], edit rng)
  save_folds(scans, first)

  // Later, Bob comes back and there are two new patients.
  scans.push(Scan { id: "s4", patient: "Bob", findings: ["nodule"] })
  scans.push(Scan { id: "s5", patient: "Cy", findings: ["nodule"] })
  scans.push(Scan { id: "s6", patient: "Di", findings: ["nodule"] })

  saved = json.decode<Map<Text, Int>>(io.read("folds.json"))
  split = stratify.extend(
    scans,
    it => it.findings,
    it => it.patient,
    it => saved.get(it.id),
    [2, 1],
    edit rng,
  )
  save_folds(scans, split)

  for fold, members in split.folds {
    Console.print("Fold {fold} has {members.map(position => scans[position].id).join(" ")}")
  }
}
```
```text
Fold 0 has s1 s2 s5 s6
Fold 1 has s3 s4
```
Pass all the records, old and new, in any order. The earlier folds may have been chosen by hand, or with other shares or labels.
- A record that has an earlier fold stays there, and the new records of its group join it. These are the *kept* records.
- The other groups are placed and evened out with the kept records counted as already placed, so they make up what the folds lack of the whole dataset.
- A fold whose share is 0 is *closed*, as a published test set would be. It holds its kept records and takes no others. It wants exactly what it holds, and the other folds want their shares of the rest.
- With no earlier folds, you get exactly what `split_grouped` gives for the same seed.

Bad shares are refused first. Otherwise `extend` fails with `BadEarlierFold` at the first record that has one of these faults, and gives the first if it has both:

| Failure | Why |
|-|-|
| `:no_such_fold(position)` | The record's earlier fold doesn't exist. |
| `:divided_group(first, position)` | It differs from that of `first`, the first record in its group that has one. |

## Moving a record by hand
`split.moved(position, fold)` returns a new split with that record in that fold, and leaves the first as it was. **The rest of the record's group goes with it,** since a group is never divided.

```stet
import random
import lab/stratify

data Scan { patient: Text, findings: List<Text> }

fn main() {
  scans = [
    Scan { patient: "Ann", findings: ["nodule"] },
    Scan { patient: "Ann", findings: ["hernia"] },
    Scan { patient: "Bob", findings: ["nodule"] },
    Scan { patient: "Bob", findings: ["nodule"] },
    Scan { patient: "Cy", findings: ["hernia"] },
    Scan { patient: "Di", findings: ["nodule"] },
  ]

  var rng = random.new(2027)
  split = stratify.split_grouped(scans, it => it.findings, it => it.patient, [1, 1], edit rng)

  // Scan 0 was studied while debugging, so it belongs in training. Ann's other scan goes too.
  corrected = split.moved(0, 0)

  Console.print("From {split.folds} to {corrected.folds}")
  Console.print(corrected.balance.table(finding => finding))
}
```
```text
From [[2, 3, 4], [0, 1, 5]] to [[0, 1, 2, 3, 4], [5]]
actual (wanted)   fold 0   fold 1
all records      5 (3.0)  1 (3.0)
nodule           3 (2.0)  1 (2.0)
hernia           2 (1.0)  0 (1.0)
```
It works on any split, including one that a move gave, and on records that had an earlier fold. The result is an ordinary split, whose rounds and report describe it as it now is. The wanted counts stay the same and nothing is evened out, so **none of this page's promises about balance covers it.** A move can leave a fold empty, or without a label.

Moving a record to the fold that it's in changes nothing, even if that's closed. Otherwise the call fails with `BadMove` for the first of these that applies:

| Failure | Why |
|-|-|
| `:no_such_record(position)` | There's no record at that position. |
| `:no_such_fold(fold)` | The fold doesn't exist. |
| `:closed_fold(fold)` | The record would leave or enter this fold, whose share is 0. If both are closed, it's the one that it would leave. |

A move counts everything again, which takes about a fifth of a second for a million records, and less than extending them. For that, every split holds a copy of each record's labels, which is about 100 bytes a record if they're a few Ints.

## Calls
`split(records, labels_of, shares, edit rng)`, `split_grouped(records, labels_of, group_of, shares, edit rng)` and `extend(records, labels_of, group_of, earlier_fold_of, shares, edit rng)` all return a `Split`.
- Records can be of any type. Labels and groups can be of any type that can be a Map's key and owns its data, such as a Text but not a Str. A record whose group is `none` is placed on its own.
- `shares` has a whole number for each fold, such as `[70, 15, 15]`, or `[1; 5]` for five equal folds. The call fails with `BadShares` if there are none, one is negative, all are 0, or their sum doesn't fit in an Int.
- `earlier_fold_of` gives a record's earlier fold, or `none` if it's new. To extend a split that has no groups, declare `const no_group: Int? = none`, and pass `_ => no_group` as `group_of`.
- `rng` only breaks ties. The same records in the same order, with the same shares and seed, give the same split.

A Split knows each record by its position in your list, and each fold by the position of its share. Two splits are `==` if their folds and reports are, even if they were made with different groups.

| In a Split | What it is |
|-|-|
| `folds[fold]` | The fold's records, in their original order. |
| `fold_of[position]` | The record's fold. |
| `round(fold)` | A round of cross-validation. `testing` is that fold, and `training` is all the other records. |
| `moved(position, fold)` | A new split, with that record and its group in that fold. |
| `balance.sizes[fold]` | The fold's `wanted` and `actual` number of records. `excess()` is the difference. |
| `balance.labels[label][fold]` | The same for a label's examples, which are the records that have it. |
| `balance.missing()` | Each `label` and `fold` with no example, apart from folds whose share is 0. That includes a label that only closed folds have. |
| `balance.largest_gap()` | The `label`, `fold` and `count` that's furthest from what was wanted. Of gaps that are exactly equal, it's the first label's, and then the lowest fold's. |
| `balance.table(name_of)` | All the counts, as text. |

**Look at `missing()` and `largest_gap()` before you trust a test score.** The method is greedy, and a fold can lack a label that's too rare, that's held by too few groups, or whose last groups were needed in another fold for their other labels. A fold that wants less than one example of a label isn't promised any.

## How close the counts are
The exact bounds in the next two paragraphs are only promised when nothing is kept or moved by hand.

With two folds, no groups and labels that form a tree, each label's count and each fold's size is its share rounded up or down. Labels form a tree when any two either share no record, or all the records of one have the other too, as with species and genus. Records may have no label.

With more folds, no groups and one label on each record, each label's count is still its share rounded up or down. Each size is off by fewer records than there are folds, however many labels there are.

Otherwise, with small groups, the sizes and the labels usually end within a few groups of their shares, even where common labels cross. A label may be put off by up to one of its groups, for the sizes or for a commoner label. One with over twenty groups may be put off by a few, if that saves another count from being far off. So may any label in a large dataset whose records or groups have many labels each.

**Look at `balance.sizes`** if any of these applies, since they can still leave the sizes uneven, or a fold empty:
- **A fold that wants a whole example gets one, whatever comes with it.** Take diagnoses that each have five patients with two scans, split 90:10. The test fold wants one scan of each and has to take two, so it's twice its size.
- **Many rare labels can make a 10% test fold take a third of the records,** since each of them has to reach it. Take 20,000 scans from patients with 1 to 20 each, where a patient has ten codes out of a long tail of 5,000. At 90:10 the test fold has about 7,500 scans, where it wants 2,000.
- **Groups are large.** A group can be more than a fold wants, and labels aren't spoiled for a gap of only a group or two.
- **Records or groups have several rare labels each.** A group only moves if every one of them can spare it.
- **Only a more elaborate exchange would help,** such as two groups of a rare label for one. Groups move singly or in pairs, and each move has to help by itself.

**Those can leave a label uneven too,** and so can these:
- **Its rarer labels can't spare their groups.** A fold keeps its only example of a label if it wants a whole one. So if each diagnosis of a chapter has just one patient, most of the chapter may stay in training.
- **The sizes come first.** If rare labels already fill a small fold, a common label doesn't get its share there by overfilling it.
- **Its groups have rare labels that cut across each other,** such as a species and a photographer. If a photo is the test fold's only one by its photographer, it can only leave once another has come. That gap can grow with the data, and has been over a hundred in 4,700 photos.

**A label can end up in testing and not in training.** A label is *scarce* if it has too few groups for all the folds that want a whole example, so some fold goes without it either way. As a last resort, the sizes decide which. Twenty patients with ten scans and a diagnosis of their own, split 60:40, put eight diagnoses only in testing. If other groups can make up the sizes, all twenty stay in training.

A label that only one group has can't be both trained on and tested, so as a very last resort that group moves even if the other fold wants less than one example. Ten hospitals of 1,000 scans, each with two scans of a finding of its own, give 8,000 and 2,000 at 80:20, and two findings are only in testing. The group stays if others can make up the sizes, or if no fold is a whole group from its share. It isn't the only one if a kept group has the label too, even in a closed fold.

### With kept records
With no groups and one label on each record, a label's counts are its wanted counts rounded up or down, whenever some placing of the new records allows it. Even when none does, no new example takes a fold past its wanted count rounded up. With two folds the sizes are rounded too, if that's possible within those bounds.

Sizes and common labels don't drift further off with each batch, as far as the list above allows, if the batches are large. But kept records never move, so **look at the report after extending** if any of these applies:
- **A fold already has too much.** It stays over its share, and the others stay under theirs, until enough new records arrive. New shares, a new fold, folds chosen by hand and returning groups can all cause that. The folds that lack most are filled first, so another may fall further behind meanwhile.
- **Only kept records have a label.** A fold that lacks it stays without. A fold that wants a whole example does get one of the label's new groups, even if it's already too large.
- **A label is being made up.** Its new groups go where it's lacking, which can put the sizes or another of their labels off by as much. If they have a rarer label too, the sizes come first, and it may stay as uneven as the kept records left it.
- **Batches have only a few groups.** Each has to round for the sizes or for a common label, so the label can slip by a group each time while sizes that were left far off are made up. With many labels on each record, small batches also end less even than one split of them all.

**Extending by a patient or a few at a time can make the sizes or a common label drift without limit,** so let new records gather into large batches if you can. Say that each diagnosis gets patients with one, two and three scans, who arrive singly in that order. After 200 diagnoses at 1:1:1 the folds have 600, 400 and 200 scans, where one split gives 400 each. And after 200 batches of five patients from two chapters, at 2:1, the test fold had 178 scans of a chapter where it wanted 266.

## How groups are placed
Kept groups are counted in their folds first, and those of closed folds are left out of every total. From here on, a group is one that isn't kept.

The label with the fewest unplaced examples goes next, and one with no kept examples wins a tie. Its groups are placed whole, beginning with those that have the most examples of it, and then the most records. Each group's fold is chosen like this:
1. If the label has no more groups left than there are folds that want a whole example and have none, only those folds are considered.
2. If that's so of any of the group's other labels, only the folds that lack the most of those labels are considered. Of the folds that remain, those that still want some of the label that's being placed come first.
3. If some folds have room for both the group's examples and its records, it goes to the one that has the fewest examples for its share.
4. Otherwise it goes to the fold that lacks the most whole examples, and of those, to one that has room for its records.
5. A tie goes to the fold that's furthest short of examples, counting fractions, and then of records. The random numbers settle any other tie, here and in the order of labels and groups.

Groups with no labels come last, and are placed in the same way with their records as the examples.

That rounds each label by itself, and the errors add up, so the sizes are then evened out. A group moves to a fold that's further short of records, either outright or in exchange for a smaller group that was placed for the same label. That's the fold's smallest, or else its smallest with just the same examples. The labels that were placed last are tried first, and after each such pass all the groups are tried again in a mixed order. A move has to bring the two sizes closer, and never takes the last example of a label from a fold that wants a whole one. There are three kinds, and each is used up before the next, or if there are groups, gets up to thirty such passes:
1. Moves that leave every label spread no worse.
2. Moves that take examples from a fold that has too many to one that has too few, if one fold lacks two of the largest groups more than the other. A group that's over three times the average only counts as the largest for the label that it was placed for.
3. Moves that put a label off by up to its heaviest group, if the gap is that much times the number of folds.

A common label is mostly placed in rarer labels' turns, so the errors add up there too, and each label is evened next, beginning with the rarest. Its groups move to the fold that lacks most of it, outright or for a group that was placed at about the same time, until no fold lacks two more examples than another that has one to give. A move has to bring the label's two counts closer. It only takes a last example from a fold that wants a whole one if that label is scarce, and then for a fold that's left out of it and has no smaller a share. Five kinds are tried in turn, for up to twenty rounds:
1. Moves that leave the sizes and every other label spread no worse.
2. Moves that leave the sizes no worse, and take rarer labels from a fold that has too many to one that has too few.
3. Moves that do that for every other label, whatever happens to the sizes.
4. Outright moves that do that for the rarer labels.
5. Moves that put a rarer label off by up to its heaviest group.

Kinds 2 to 4 need the label's gap to be as wide as the sizes' second kind does, and kind 5 as their third. For kinds 3 to 5 it has to be that much wider again for each of the group's labels that cuts across commoner ones. If a fold is then left out of any label, all the labels are evened once more.

The sizes are then evened again. If two folds are still two groups apart, a move may put a label off by up to its heaviest group, or as far as it was before the labels were evened. A label that goes along with a rarer one may also stay as far off as the kept records left it. These moves don't pay for a gap that kept records made, unless the fuller fold has also had more than its share of the new ones.

If a size or a label is still far off, with a gap that's wider than the sizes' third kind needs, all the counts are evened together. The groups are offered in a mixed order, and each makes the move that most lowers the sum of the squares of all the errors. That's an outright move, or failing that a swap if it has at most six labels and one is rare. A rare label has at most twenty times the examples of its heaviest group. No move puts a rare label off by more than that group, or takes a last example from a fold that wants a whole one. The sizes and the other labels may give way further, and more moves then pay back those that are further off than before, and than one group. Each of these two phases goes on for up to twenty rounds, while each round halves what's left to mend in its worst count. The sizes are evened once more, and the outcome is dropped if it leaves any count both further off than before and further from its share than that gap.

Evening labels one at a time is slow where groups have many that cut across commoner ones. It's skipped if the groups that have over three such labels have over a million of them in all, as 110,000 records with ten labels each do. The counts are then always evened together, no label is treated as rare, and only counts that are further from their shares than that wide gap are paid back.

Last, if a fold is a whole group from its share and moving a scarce label would help, the sizes' third kind of move is tried for a gap of any size. Only then may a scarce label's group leave for another fold that's left out of it. If a gap that wide is still left, the same is done for a label's only group, which may leave for any fold. For a fold that has under half its share, it's enough that the group fits, if it's no more than half examples of that label.

With no groups and one label on each record, the costlier kinds of move only take examples from a fold that has too many to one that has too few, and the counts are never evened together.

The time grows with the number of records and examples, times the number of folds. A million records with 1,000 labels and up to three on each take one or two seconds to split ten ways. A long tail of small classes, a tree of labels or small groups take one to five. Ten labels on each record take about ten, or fifteen if nearly all are rare, and common labels that cross among many rare ones take up to ten. Extending them takes about as long or less, though it can take twice as long if a fold was overfilled by hand.

## What's proved
These hold for any records, shares and random numbers:
- Every record is in exactly one fold, `folds` and `fold_of` agree, and each fold's records are in their original order.
- Records that have the same group are in the same fold, also after any moves.
- `extend` puts a record that has an earlier fold in that fold.
- After a move, the record is in the fold that you named, and no record outside its group has moved. None has entered or left a closed fold, and every wanted count is as it was. If it was there already, no record has moved.
- A closed fold, whose share is 0, gets only records that were there before and the rest of their groups. So `split` and `split_grouped` leave it empty.
- In `split` and `split_grouped`, with no groups and one label on each record, each label's count in each fold is its share rounded up or down. With two folds, so is each fold's size. With more, each size is off by fewer records than there are folds.
- In those two calls, with two folds and no groups, each label's count in each fold is its share rounded up or down if *all* the labels form a tree. So is each fold's size.
- In those two calls, every fold that wants a whole example of a label gets one, if enough groups have that label and no other. It takes one such group for each of those folds, and each group too few leaves at most one fold without. A record with no group counts as a group here. A label that only one group has is the exception.
- `balance.sizes` and `balance.labels` match a direct recount of your records. They show every label that's in use, and each wanted count is the fold's share of what isn't in a closed fold, worked out in F64. A closed fold's is what it holds.
- `missing()` lists each label that an open fold has no example of, once for each such fold, and lists nothing else. It only knows the labels that your records have.
- `largest_gap()` is exactly the largest, worked out in whole numbers, and the first such in `balance.labels`.
- A round uses each record exactly once, tests on its own fold, trains on none of that fold's records, and keeps their order.
- Shares, earlier folds and moves are refused in the cases listed above, and in no others. A move's refusal gives the first reason that applies.
- A split or a move always ends, and no call panics, except as the next section says.

So do these, about the steps on the way:
- Records with different groups, or with none, are never treated as one group. They can still land in the same fold.
- The check of the earlier folds stops at the first record that has a fault, with the right reason and positions.
- Each group that isn't kept is placed exactly once, and for one of its own labels if it has any.
- The running counts that guide placement and evening out always match the groups that are really in each open fold. The separate counts of just the kept records, which evening out also uses, are only tested.
- Placement gives an example of a label to every fold that wants a whole one, if that many of its groups are still unplaced when its turn comes.
- Evening out never adds to the number of folds that want a whole example of a label and have none. Such a fold only loses its last example if the label is scarce. The one exception is a label whose examples in the open folds are all in one group, and only in the very last resort for the sizes. When that resort is used is only tested.
- Each move for the sizes lowers the sum of the squares of their errors.

### Where the proofs stop
- **Balance.** Counts are only proved to be close to their shares in the two cases above, and the whole dataset has to fit the case. If just one pair of labels breaks the tree, or two records share a group, no label's count has a proved bound. Some can be far from their shares, as the lists above show.
- **Types.** The proofs are checked for labels and groups of Text, of Int, and of a variant and a record, with functions that read them from the record (proved.stet). The code is the same for other types, but isn't proved for each.
- **Panics.** `round` checks on every call that its fold exists, and panics if it doesn't. Your own `labels_of`, `group_of` and `name_of` aren't covered, and nor is running out of memory.
- **Labels that share their groups.** A group with several labels can be the last chance of two folds, and only goes to one. So nothing is proved of which folds get such labels. That's what `missing()` is for.
- **Stet's own libraries.** The proofs rely on the claims of std and random.
- **In your program.** `stet add` checks that the package can't panic, which takes a minute or two the first time, and `stet prove deps` proves its claims again. Stet doesn't use those claims for its other reports. So `stet add` still mentions one loop that may not terminate, which is the evening out of the sizes that's proved to end, and a release still counts the package's run-time checks. Your own `must not panic` or `must terminate` will reject a call to `split`, `split_grouped` or `extend`.

## What's only tested
- The order of placement, each choice of fold, and evening out's kinds of move and their order. A slow model checks each choice and must reach exactly the same finished split, on up to hundreds of records (replay.tests). Another tries every way of breaking placement's ties, on up to nine (model.tests).
- The first moves for the sizes never make their largest gap wider, or widen a label's largest gap past one of its groups.
- The same input and seed give the same split. With no earlier folds, `extend` gives it too. A new version may give another, so save the folds and not just the seed.
- The bounds with kept records, against a search of every placing of the new ones (tests/kept_bounds.tests), and that a fold which lacks a label gets one of its new groups.
- Sizes and common labels don't drift from batch to batch, on the batches in tests/batches.tests. Both can on others that have only a few groups, as described above.
- Small groups and rare labels don't make the sizes drift, on the mixes in tests/sizes.tests. They can on others, as listed above.
- A wide gap in the sizes isn't left while two groups with the same examples could be swapped to narrow it.
- With more folds, small groups or labels that aren't a tree, common labels don't drift with the rare ones, on the mixes in tests/common_labels.tests. With no groups and at most one rare label on each record, the sizes and every label end within ten of their shares on 200 drawn mixes whose common labels cross (tests/crossing_labels.tests).
- Labels with one group each leave every fold within a group of its share, if the groups are of one size, some fold wants a whole example, and they share no label that a fold has to be overfilled for. They stay in training while other groups can make up the sizes, or no fold is a whole group from its share.
- Evening out makes samples of large groups, and of records with many labels, no worse on the whole than placement or the first moves for the sizes left them.
- A label's last groups are kept for the folds that lack it even when they're placed for another label, as the two models check.
- The rarest label reaches every fold that wants a whole example, if enough groups have it and at least two do, even when they have other labels too.
- The time doesn't grow with the square of the records, on a hundred mixes of common and rare labels (test/growth.stet), and 200 of patients in unequal folds (test/odd_counts.stet).
- Large datasets with many labels on each record take seconds, and end close to their shares (test/many_labels.stet). They're too large for the slow model.
- How often your functions are called, which `BadShares` a refusal gives, and that it comes before a `BadEarlierFold`.
- A move gives just what `extend` does with every fold written out, and takes less time (tests/moving.tests, test/large.stet). Which of two closed folds its refusal names is only tested too.
- `==` on splits, `excess`, `table`, and the order of `balance.labels`.

`stet prove --thorough` checks the proofs, and `stet test --thorough --scripts` runs the tests, including this page's examples and splits of a million records. `sh slow/importer.sh` adds the package to a new program and releases that, which takes a few minutes.
