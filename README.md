# stratify
This package divides labelled records into folds, for training and testing a model or for cross-validation. A random split can easily leave a rare label out of the test set, or put one patient's scans on both sides. This one spreads the rarest labels first, keeps related records together, and reports the imbalance that remains.

## Making a training and testing split
Add the package to your project with `stet add DIR lab/stratify`, where DIR is this folder. The first time, that takes a minute or two, while Stet checks that the package can't panic.

```stet
import random
import lab/stratify

data Scan { patient: Text, findings: List<Text> }

fn main() {
  scans = [
    Scan { patient: "Ann", findings: ["nodule", "hernia"] },
    Scan { patient: "Ann", findings: ["nodule"] },
    Scan { patient: "Bob", findings: ["hernia"] },
    Scan { patient: "Cy", findings: ["nodule"] },
    Scan { patient: "Di", findings: [] },
    Scan { patient: "Ed", findings: [] },
  ]

  // Two parts for training to one for testing, with each patient's scans kept together.
  var rng = random.new(2027)
  split = stratify.split_grouped(scans, it => it.findings, it => it.patient, [2, 1], edit rng)

  testing = split.folds[1].map(position => scans[position])
  Console.print("Testing on {testing.map(scan => scan.patient).join(" and ")}")
  Console.print(split.balance.table(finding => finding))
}
```
```text
Testing on Bob and Cy
actual (wanted)   fold 0   fold 1
all records      4 (4.0)  2 (2.0)
nodule           2 (2.0)  1 (1.0)
hernia           1 (1.3)  1 (0.7)
```
You give `split_grouped` your records, a function for a record's labels, a function for its group, the folds' shares and some random numbers. If your records have no groups, call `split` and leave that function out.
- Records can be of any type. Labels and groups can be of any type that can be a Map's key and owns its data, such as a Text but not a Str. A label that a record lists twice counts once, and a record whose group is `none` is placed on its own.
- The shares are whole numbers, one for each fold, such as `[70, 15, 15]`, or `[1; 5]` for five equal folds. The call fails with `BadShares` if there are none, one is negative, all are 0, or their sum doesn't fit in an Int. Having more folds than groups isn't an error, and just leaves some empty.
- The random numbers only break ties. The same records in the same order, with the same shares and seed, give the same split. A new version may give another, so save the folds and not just the seed.

The result is a `Split`, which knows each record by its position in your list, and each fold by the position of its share. Two splits are `==` if their folds and reports are.

| In a Split | What it is |
|-|-|
| `folds[fold]` | The fold's records, in their original order. |
| `fold_of[position]` | The record's fold. |
| `round(fold)` | A round of cross-validation. `testing` is that fold, and `training` is all the other records. It panics if the fold doesn't exist. |
| `moved(position, fold)` | A new split, with that record and its whole group in that fold. |
| `balance.sizes[fold]` | The fold's `wanted` and `actual` number of records. `excess()` is the difference. |
| `balance.labels[label][fold]` | The same for a label's *examples*, which are the records that have it. Labels are in the order that they first appear. |
| `balance.missing()` | Each `label` and `fold` with no example, apart from folds whose share is 0. |
| `balance.largest_gap()` | The `label`, `fold` and `count` that's furthest from what was wanted. A tie goes to the first label, and then to the lowest fold. |
| `balance.table(name_of)` | All the counts, as text. |

demo/main.stet is a longer program, which also does cross-validation. [EXTENDING.md](EXTENDING.md) shows how to add records later with `extend`, and how to move one by hand. [METHOD.md](METHOD.md) explains how the folds are chosen.

A million records with up to three labels each take a second or two to split ten ways. Small groups, a long tail or a tree of labels take up to about five seconds, many crossing labels up to ten, and ten labels on each record up to fifteen. Extending takes about as long, or up to three times that if a fold was overfilled by hand.

## What to watch for
With small groups, the sizes and the labels usually end within a few groups of their shares. But the method is greedy, it only moves groups singly or in pairs, and some data can't be balanced at all. **Look at `balance.sizes`, `missing()` and `largest_gap()` before you trust a test score.**

### A fold can be empty or the wrong size
- **Large groups with labels of their own can leave it empty.** Take eight hospitals as the groups, one with 300 scans and the others with 100, each with a finding that only it has. If 50 scans in each show that finding, an 80:20 split gives 900 and 100 scans. If 51 do, it gives 1,000 and 0. A group that's mostly examples of a label of its own only leaves training if a fold is a whole group from its share, and here that means the largest hospital. Choose smaller groups, or move one by hand.
- **A fold that wants a whole example of a label gets one, whatever comes with it.** If each diagnosis has five patients with two scans, a 90:10 split wants to test on one scan of each and has to take two. The test fold is then twice its size.
- **Many rare labels can make a 10% test fold take a third of the records.** Take 20,000 scans from patients with 1 to 20 each, where a patient has ten codes out of a long tail of 5,000. At 90:10 the test fold has about 7,500 scans, where it wants 2,000. Training also lacks about 270 codes that it wants a whole example of.
- **Large groups, or several rare labels in each, can leave any fold off its share.** A group can be more than a fold wants, and it only moves if all its rare labels can spare it.

### A label can be missing or uneven
- **A fold can lack a label** that's too rare, that too few groups have, or whose last groups were needed elsewhere for their other labels. A fold that wants less than one example isn't promised any.
- **A label can end up only in testing,** if the sizes can't be made up another way. Twenty patients with ten scans and a diagnosis of their own, split 60:40, put eight diagnoses only in testing. Ten hospitals of 1,000 scans, each with two scans of a finding of its own, put two findings there at 80:20.
- **A common label can stay in training with its rare ones.** Take 100 patients with two scans and a diagnosis of their own, all in one chapter, and 2,000 unlabelled scans. At 80:20 the sizes are right, but the chapter has 198 and 2. Nor does a common label get its share of a fold that rare labels already fill.
- **A common label can drift where rare labels cross,** such as a species and a photographer. That gap can grow with the data, and has been over a hundred in 4,700 photos.

### When your data grows
- **Don't split it again.** Even with the same seed, records that you trained on would land in testing. Save each record's fold, and use `extend`.
- **Let new records gather into large batches,** since small ones can drift without limit. Say that each diagnosis gets patients with one, two and three scans, who arrive singly in that order. After 200 diagnoses at 1:1:1 the folds have 600, 400 and 200 scans, where one split gives 400 each. After 200 batches of five patients from two chapters, at 2:1, the test fold had 178 scans of a chapter where it wanted 266.
- **Check the report after extending.** Old records never move, and with groups the new ones don't always make up for them when they could. A chapter with 400 old scans in one of two equal folds ended at about 2,000 and 1,600, where 1,800 each was possible. A few drawn extensions have left a size off by 50 to 80 records.
- **A move by hand takes the record's whole group,** and nothing is evened out afterwards.

## What's proved
These hold for any records, shares and random numbers.

**The folds are sound.** Every record is in exactly one fold, records of one group are in the same fold, and each fold keeps their original order. A round of cross-validation uses each record once, tests on its own fold, and trains on none of that fold's records.

**The report is true.** The wanted and actual counts match a direct recount of your records, for every label that's in use. `missing()` lists just what the table above says, once each. `largest_gap()` is exactly the largest, and the first such in `balance.labels`.

**Some splits are as even as they can be, or nearly.** This covers `split` and `split_grouped`, and only when no two records share a group:
- If each record has one label, each label's count in each fold is its share rounded up or down. With two folds, so is each fold's size. With more, each size is off by fewer records than there are folds.
- If there are two folds and all the labels form a tree, each label's count and each size is its share rounded up or down. Labels form a tree when any two either share no record, or all the records of one have the other too, as with species and genus.

**A label reaches the folds that want it, if enough groups have it alone.** In those two calls, it takes one group that has this label and no other for each fold that wants a whole example. Each group too few leaves at most one fold without. A record with no group counts as a group here, and a label that only one group has is the exception.

**Old records stay where they were.** `extend` puts a record that has an earlier fold in that fold. A fold whose share is 0 gets only such records and the rest of their groups, so the other calls leave it empty. A move puts the record in the fold that you named, moves nothing outside its group, never takes a record into or out of a fold whose share is 0, and changes no wanted count.

**Calls end, and only fail when they should.** A split or a move always ends, and doesn't panic. Shares, earlier folds and moves are refused in the cases that these pages list and in no others, and a move's refusal gives the first reason that applies.

Some steps on the way are proved too. Unrelated records are never treated as one group, and the check of earlier folds stops at the first fault. Evening out never adds to the number of folds that want a whole example of a label and have none, except when its very last resort moves a label's only group.

The proofs have these limits:
- They give no bound on the counts outside the two cases above, and the whole dataset has to fit the case. Nor do they say which folds get a label whose groups have other labels too.
- They're checked for labels and groups of Text, of Int, and of a variant and a record (proved.stet). The code is the same for other types, but isn't proved for each.
- They rely on the claims of Stet's std and random. They don't cover your own functions, or running out of memory, and `round` checks on every call that its fold exists.
- Stet doesn't use them in its reports on your program. So `stet add` mentions one loop that may not terminate, though it's proved to end, and your own `must not panic` or `must terminate` will reject a call to `split`, `split_grouped` or `extend`. `stet prove deps` proves the claims again.

## What's only tested
- **The method.** A slow model checks each choice of placement, and must reach exactly the same finished split on up to hundreds of records. Another tries every way of breaking placement's ties, on up to nine. The handling of large sets with many labels on each record is beyond both, and is only checked by its results.
- **Balance in every other case.** Drawn mixes of small groups, rare labels and crossing labels don't drift, though others can, as the warnings show. Evening out leaves samples of large groups, and of records with many labels, no worse on the whole. When its last resorts are used is only tested too.
- **Balance after extending.** The bounds in EXTENDING.md are compared with a search of every placing of the new records, and the batches in the tests don't drift.
- **Repeatability.** The same input and seed give the same split, and `extend` gives it too if there are no earlier folds.
- **Speed.** A million records take seconds, the time doesn't grow with their square on 300 drawn mixes, and a move is quicker than extending.
- **Details of the calls.** These are how often your functions are called, which `BadShares` a refusal gives and that it comes first, which of two folds with no share a refused move names, `==`, `excess`, `table`, and the order of `balance.labels`.

`stet prove --thorough` checks the proofs, and `stet test --thorough --scripts` runs the tests, including the examples on these pages. `sh slow/importer.sh` adds the package to a new program and releases that, which takes a few minutes.
