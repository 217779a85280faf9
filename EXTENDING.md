# Extending and correcting a split
This page shows how to add records to a split without moving the old ones, and how to move a record by hand. [README.md](README.md) shows how to make the first split.

## Adding records later
**Don't split a dataset again when it grows.** Even with the same seed, records that you trained on would land in testing. Save each record's fold, and give it back to `extend`.

```stet
import io
import json
import random
import lab/stratify

data Scan { id: Text, patient: Text, findings: List<Text> }

// Saves each scan's fold by its id, since its position may change.
fn save_folds(scans: [Scan], split: stratify.Split<Text>) {
  var folds = Map<Text, Int>()
  for position, scan in scans { folds[scan.id] = split.fold_of[position] }
  io.save("folds.json", json.encode(folds))
}

fn main() {
  var scans: List<Scan> = [
    Scan { id: "s1", patient: "Ann", findings: ["nodule"] },
    Scan { id: "s2", patient: "Ann", findings: ["nodule"] },
    Scan { id: "s3", patient: "Bob", findings: ["nodule"] },
  ]

  var rng = random.new(2027)
  first = stratify.split_grouped(scans, it => it.findings, it => it.patient, [2, 1], edit rng)
  save_folds(scans, first)

  // Later, Bob comes back and there are two new patients.
  scans.push(Scan { id: "s4", patient: "Bob", findings: ["nodule"] })
  scans.push(Scan { id: "s5", patient: "Cy", findings: ["nodule"] })
  scans.push(Scan { id: "s6", patient: "Di", findings: ["nodule"] })

  saved = json.decode<Map<Text, Int>>(io.read("folds.json"))
  split = stratify.extend(
    scans,
    it => it.findings,
    it => it.patient,
    it => saved.get(it.id),
    [2, 1],
    edit rng,
  )
  save_folds(scans, split)

  for fold, members in split.folds {
    Console.print("Fold {fold} has {members.map(position => scans[position].id).join(" ")}")
  }
}
```
```text
Fold 0 has s1 s2 s5 s6
Fold 1 has s3 s4
```
Pass all the records, old and new, in any order. The earlier folds may have been chosen by hand, or with other shares or labels. If your records have no groups, declare `const no_group: Int? = none`, and pass `_ => no_group` for them.
- A record that has an earlier fold stays there, and the new records of its group join it. These are the *kept* records.
- The other groups are placed and evened out with the kept records counted as already placed, so they make up what the folds lack of the whole dataset.
- A fold whose share is 0 is *closed*, as a published test set would be. It holds its kept records and takes no others. It wants exactly what it holds, and the other folds want their shares of the rest.
- With no earlier folds, you get exactly what `split_grouped` gives for the same seed.

Bad shares are refused first. Otherwise `extend` fails with `BadEarlierFold` at the first record that has one of these faults, and gives the first if it has both:

| Failure | Why |
|-|-|
| `:no_such_fold(position)` | The record's earlier fold doesn't exist. |
| `:divided_group(first, position)` | It differs from that of `first`, the first record in its group that has one. |

### How close the counts are
With no groups and one label on each record, a label's counts are its wanted counts rounded up or down, whenever some placing of the new records allows it. Even when none does, no new example takes a fold past its wanted count rounded up. With two folds the sizes are rounded too, if that's possible within those bounds.

Sizes and common labels don't drift further off with each batch, if the batches are large and none of README.md's [warnings](README.md#what-to-watch-for) applies. But kept records never move, so **look at the report after extending** if any of these applies:
- **A fold already has too much.** It stays over its share, and the others stay under theirs, until enough new records arrive. New shares, a new fold, folds chosen by hand and returning groups can all cause that. The folds that lack most are filled first, so another may fall further behind meanwhile.
- **Only kept records have a label.** A fold that lacks it stays without. A fold that wants a whole example does get one of the label's new groups, even if it's already too large.
- **A label is being made up.** Its new groups go where it's lacking, which can put the sizes or another of their labels off by as much. If they have a rarer label too, the sizes come first, and it may stay as uneven as the kept records left it.
- **Batches have only a few groups.** Each has to round for the sizes or for a common label, so the label can slip by a group each time while sizes that were left far off are made up. With many labels on each record, small batches also end less even than one split of them all.

## Moving a record by hand
`split.moved(position, fold)` returns a new split with that record in that fold, and leaves the first as it was. **The rest of the record's group goes with it,** since a group is never divided.

```stet
import random
import lab/stratify

data Scan { patient: Text, findings: List<Text> }

fn main() {
  scans = [
    Scan { patient: "Ann", findings: ["nodule"] },
    Scan { patient: "Ann", findings: ["hernia"] },
    Scan { patient: "Bob", findings: ["nodule"] },
    Scan { patient: "Bob", findings: ["nodule"] },
    Scan { patient: "Cy", findings: ["hernia"] },
    Scan { patient: "Di", findings: ["nodule"] },
  ]

  var rng = random.new(2027)
  split = stratify.split_grouped(scans, it => it.findings, it => it.patient, [1, 1], edit rng)

  // Scan 0 was studied while debugging, so it belongs in training. Ann's other scan goes too.
  corrected = split.moved(0, 0)

  Console.print("From {split.folds} to {corrected.folds}")
  Console.print(corrected.balance.table(finding => finding))
}
```
```text
From [[2, 3, 4], [0, 1, 5]] to [[0, 1, 2, 3, 4], [5]]
actual (wanted)   fold 0   fold 1
all records      5 (3.0)  1 (3.0)
nodule           3 (2.0)  1 (2.0)
hernia           2 (1.0)  0 (1.0)
```
It works on any split, including one that a move gave, and on records that had an earlier fold. The result is an ordinary split, whose rounds and report describe it as it now is. The wanted counts stay the same and nothing is evened out, so **none of the package's promises about balance covers it.** A move can leave a fold empty, or without a label.

Moving a record to the fold that it's in changes nothing, even if that's closed. Otherwise the call fails with `BadMove` for the first of these that applies:

| Failure | Why |
|-|-|
| `:no_such_record(position)` | There's no record at that position. |
| `:no_such_fold(fold)` | The fold doesn't exist. |
| `:closed_fold(fold)` | The record would leave or enter this fold, whose share is 0. If both are closed, it's the one that it would leave. |

A move counts everything again, which takes about a fifth of a second for a million records, and less than extending them. For that, every split holds a copy of each record's labels, which is about 100 bytes a record if they're a few Ints.
