# Reviews
These record what was found at the time. Bugs 1 to 3 and gaps 1 and 6 have since been mended, and so has the empty test fold of gap 3. Gap 5 is settled as it stands, and the rest remain as limits.

## 2027-01-07, at 53988b3
Two bugs, neither in `moved` and neither in anything that's proved.

### Bug 1: common labels drift with the rare ones, once two labels cross
**Input.** `split` at `[80, 20]`, with any of seeds 0 to 19:
```stet
var photos = List<List<Text>>()
for species in 0..1000 {
  for _ in 0..2 { photos.push(["species {species}", "bird", "outdoors"]) }
}
for _ in 0..500 { photos.push(["bird"]) }
for _ in 0..1000 { photos.push(["dog", "outdoors"]) }
```
**Right answer.** About 600 outdoor photos in the test fold. NOTES.md says that a common label mustn't drift further off with each rarer label that shares its records, unless the sizes would drift instead. They needn't: testing on every fifth photo rounds every count, species and sizes included, and keeps every species in training. 200 plain random splits gave 573 to 623.

**What it did.** The test fold has 203 or 204 outdoor photos. The gap grows in step with the species: with ten times the data it has 2,003 or 2,004 of 6,000, and with a hundred times 20,004 of 60,000 (seed 1). README.md allows "tens of examples" for labels that cut across, and no rare label fills the test fold here.

**It also hits a label that nothing crosses.** At `[80, 20]` and the same seeds, take these in order:
- 200 species of six photos, also labelled bird
- 1,000 photos labelled only outdoors
- 100 species of two photos, also labelled fern
- 1,000 species of two photos, also labelled bird and outdoors

Fern wants 40 test photos and gets 3, and with ten times the data it wants 400 and still gets 3. Bird wants 640 and gets 279. Again every fifth photo rounds every count. `missing()` lists neither label in this case, nor outdoors in the first, though the counts in the report are right.

### Bug 2: a million records with ten labels each take over a minute
**Input.** `split` of 1,000,000 records into ten equal folds. Each has ten different Int labels, drawn evenly from 40, or from 1,000. Built with `stet build`, and timed around the call alone.

**Right answer.** Seconds. The owner's ticket in 95dd11e says "A million records should still take seconds", and README.md's "can take over ten" doesn't prepare anyone for nearly two minutes.

**What it did.** It took ten to fifteen times as long as the code from just before that ticket. The labels end somewhat closer for it.

| Labels to draw from | Now | Largest gap | At a543720 | Largest gap |
|-|-|-|-|-|
| 40 | 109 s | 234 of about 25,000 | 7 s | 401 |
| 1,000 | 75 s | 103 of about 1,000 | 7 s | 117 |

With three labels of 1,000 it takes 3 s, and with five 14 s. It shows on smaller sets too: 200,000 records that have each of 40 labels with a chance of 0.3 take 22 s in five folds.

### Known gaps, for the owner to decide
README.md or NOTES.md names each of these. I tried them, and they could hurt a user.
1. **The test fold can be a third too small, with no groups and two labels on each record.** Take 1,000 records labelled a and b, then 500 species of two labelled a, then 500 species of two labelled b. At 80:20 the test fold has 401 or 402 of its 600, and 4,001 or 4,002 of 6,000 with ten times the data. Every fifth record would round every count. README.md's "two groups for one" covers it, but doesn't suggest that the gap grows with the data.
2. **Small batches make common labels drift without limit.** Each batch has two patients with a diagnosis of their own in chapter A and one to three scans, and three patients with two scans who share a new diagnosis in chapter B. After 200 extensions at 2:1, the test fold had 151 scans of A where it wants 261, and 508 of B where it wants 400. One split of the same scans has 257 and 402.
3. **Giving every fold its labels can empty the test fold, or double it.** At 90:10, 100 patients with two scans and a diagnosis of their own give 200 and 0. If they share a chapter, and 2,000 unlabelled scans are added at 80:20, the sizes are right but the chapter has 198 and 2. With five such patients for each diagnosis, 90:10 gives 800 and 200.
4. **A label can be only in testing.** Twenty patients with ten scans and a diagnosis of their own, at 60:40, leave eight diagnoses out of training.
5. **A move takes the record's whole group, and doesn't say so.** That's the open question in NOTES.md. It seems the safer choice, but one call can move many records.

### What else I tried, and found nothing
All through callers that aren't committed.
- 20,000 small drawn splits and extensions, each followed by six moves, with closed folds, groups, repeated labels, no records, shares of 2^60, and the largest and smallest Int as position and fold. Every moved record, refusal, count, round, `missing()` and `largest_gap()` matched a separate model.
- 60,000 extensions with one label on each record, against the bounds of rule 15.
- About 27,000 drawn mixes of rare and common labels, some with groups or kept records, for time that grows with the square. Also chains and grids of labels, giant groups, and up to 300 folds.
- Extending after a fold was added or overfilled by hand took at most twice as long as splitting. A move in a million records with ten labels each took half a second.
- `table` with an empty name, line breaks, escape codes and wide characters, and an empty text as a group.

## 2027-01-07, second review, at 41a46d4
One more bug, which isn't in anything that's proved. The code is as it was for the review above, so its two bugs stand. This one looked at groups with unequal folds, at counts that aren't round, and at extensions that have a known good answer.

### Bug 3: with small groups and unequal folds, the time can grow with the square of the records
**Input.** `split_grouped` by patient at `[70, 20, 10]`, with seed 1. There are `n` diagnoses with five patients each, and `n` with one. **It's slow when `n` isn't a multiple of five,** so round numbers hide it.
```stet
var scans = List<Scan>(), patient = 0
for diagnosis in 0..2 * n {
  counts: List<Int> = if diagnosis < n { [1, 2, 2, 3, 5] } else { [1] }
  for count in counts {
    patient += 1
    for _ in 0..count { scans.push(Scan { patient, labels: ["CT", "diagnosis {diagnosis}"] }) }
  }
}
```
**Right answer.** About a second for 224,014 scans, as it takes for 224,000. README.md says that the time grows with the records times the folds, and that a million in small groups or a tree of labels take three to five seconds. The owner's ticket in 95dd11e says that "the time mustn't grow with their square".

**What it did.** Fourteen more scans turned one second into six minutes. The sizes came out right. Built with `stet build`, and timed around the call alone:

| `n` | Scans | Time |
|-|-|-|
| 1,001 | 14,014 | 0.3 s |
| 2,001 | 28,014 | 1.5 s |
| 4,001 | 56,014 | 19 s |
| 8,001 | 112,014 | 91 s |
| 16,001 | 224,014 | 370 s |
| 16,000 | 224,000 | 0.9 s |

- For a quick check, each `n` from 1,000 to 1,020 takes about 0.3 s, apart from the multiples of five, which take 0.02 s. Seeds 0 to 9 are alike at 1,001.
- At 4,001 it's as slow with the records shuffled, through `extend` with one record kept, and at a543720, before labels were evened. Without the label CT it takes 0.1 s.
- The 224,014 scans take about half a second at `[80, 20]`, `[80, 10, 10]` and `[70, 15, 15]`.

**Other mixes do it too.** In these, as above, every scan also has one shared label, and the lists are the scans of a diagnosis's patients. Half the diagnoses take about an eighth of the time.

| Shares | Diagnoses | Scans | Time |
|-|-|-|-|
| `[60, 30, 10]` | 4,432 of `[1, 2, 2, 3, 3, 4]`, then 6,648 of `[1, 1]` | 79,776 | 12 s |
| `[4, 3, 2, 1]` | 6,840 of `[1, 3, 4]`, then 2,280 of `[1, 1, 2, 2, 5]` | 79,800 | 9 s |

It's uncommon: some two dozen of about 15,000 drawn mixes with groups showed it. Each had two or three kinds of diagnosis, and three or more different shares. I didn't see it without groups, or in nine large sets where each diagnosis had patients drawn afresh.

### More known gaps, for the owner to decide
README.md or NOTES.md allows each of these. I tried them, and they could hurt a user.

6. **A few rare records can empty the test fold.** Ten hospitals are the groups, with 1,000 scans each, all labelled pneumonia. Two scans in each also have a finding that only that hospital has. At 80:20 the folds have 10,000 and 0, so twenty scans cost the test fold all 2,000 of its pneumonia. With one such scan in each hospital, or five, they have 8,000 and 2,000. This is gap 3 above, but it only takes a trace of rare labels.
7. **With many rare labels, a test fold of 10% takes over a third of the records.** Take 20,000 scans from patients with 1 to 20 each. A patient has ten codes drawn from 5,000, with chances in proportion to 1 / rank, and a scan shows each with a chance of 0.8. At 90:10, three such sets gave the test fold 7,318 to 7,406. Training still lacked about 270 codes that it wants a whole example of.
8. **Extending one patient at a time can make the sizes drift without limit.** Each diagnosis gets three patients, with one, two and three scans, in that order. After 200 diagnoses at 1:1:1 the folds have 600, 400 and 200, where one split gives 400 each. Each call follows rule 10, but README.md's warning about small batches only speaks of labels.
9. **An extension can leave a common label as uneven as it found it, though the sizes would let it be made up.** At 1:1, keep 400 lone scans of a chapter in fold 0. Add 400 diagnoses of that chapter, each with patients of 1, 1, 1, 2 and 3 scans, and 2,000 patients with two scans, a diagnosis of their own and no chapter. The chapter ends at about 2,000 and 1,600. Moving new patients can give 1,801 and 1,799, with sizes of 3,799 and 3,801 and no more labels missing.

### What else I tried, and found nothing
All through callers that aren't committed.
- 1,500 drawn trees of labels with no groups, in three to ten folds, at two sizes. No size or common label drifted.
- About 57,000 drawn extensions that keep part of a finished split, so that a good answer is known. With no groups, none drifted from it. With groups, 34 left a common label uneven, and gap 9 is one of those. Three left a size off by 50 to 80 records, which I didn't follow up.
- About 33,000 drawn splits and extensions with small groups and a tree of labels. Where a gap grew with the data, beyond what kept records left, a search by single moves couldn't even the split within the rules either.
- About 3,000 runs of 120 small batches, against one split of the same records. With no groups, none drifted. With groups 19 did, and gap 8 is one of those.
- About 3,000 timed extensions of 40,000 records, with earlier folds chosen by label, by position or at random. The slowest took a second.
- Leaving one group out with up to 2,000 folds, Int keys that differ only in their high bits, records with 20,000 labels, and group sizes with a long tail.
