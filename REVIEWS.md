# Reviews

## 2027-01-07, at 53988b3
Two bugs, neither in `moved` and neither in anything that's proved.

### Bug 1: common labels drift with the rare ones, once two labels cross
**Input.** `split` at `[80, 20]`, with any of seeds 0 to 19:
```stet
var photos = List<List<Text>>()
for species in 0..1000 {
  for _ in 0..2 { photos.push(["species {species}", "bird", "outdoors"]) }
}
for _ in 0..500 { photos.push(["bird"]) }
for _ in 0..1000 { photos.push(["dog", "outdoors"]) }
```
**Right answer.** About 600 outdoor photos in the test fold. NOTES.md says that a common label mustn't drift further off with each rarer label that shares its records, unless the sizes would drift instead. They needn't: testing on every fifth photo rounds every count, species and sizes included, and keeps every species in training. 200 plain random splits gave 573 to 623.

**What it did.** The test fold has 203 or 204 outdoor photos. The gap grows in step with the species: with ten times the data it has 2,003 or 2,004 of 6,000, and with a hundred times 20,004 of 60,000 (seed 1). README.md allows "tens of examples" for labels that cut across, and no rare label fills the test fold here.

**It also hits a label that nothing crosses.** At `[80, 20]` and the same seeds, take these in order:
- 200 species of six photos, also labelled bird
- 1,000 photos labelled only outdoors
- 100 species of two photos, also labelled fern
- 1,000 species of two photos, also labelled bird and outdoors

Fern wants 40 test photos and gets 3, and with ten times the data it wants 400 and still gets 3. Bird wants 640 and gets 279. Again every fifth photo rounds every count. `missing()` lists neither label in this case, nor outdoors in the first, though the counts in the report are right.

### Bug 2: a million records with ten labels each take over a minute
**Input.** `split` of 1,000,000 records into ten equal folds. Each has ten different Int labels, drawn evenly from 40, or from 1,000. Built with `stet build`, and timed around the call alone.

**Right answer.** Seconds. The owner's ticket in 95dd11e says "A million records should still take seconds", and README.md's "can take over ten" doesn't prepare anyone for nearly two minutes.

**What it did.** It took ten to fifteen times as long as the code from just before that ticket. The labels end somewhat closer for it.

| Labels to draw from | Now | Largest gap | At a543720 | Largest gap |
|-|-|-|-|-|
| 40 | 109 s | 234 of about 25,000 | 7 s | 401 |
| 1,000 | 75 s | 103 of about 1,000 | 7 s | 117 |

With three labels of 1,000 it takes 3 s, and with five 14 s. It shows on smaller sets too: 200,000 records that have each of 40 labels with a chance of 0.3 take 22 s in five folds.

### Known gaps, for the owner to decide
README.md or NOTES.md names each of these. I tried them, and they could hurt a user.
1. **The test fold can be a third too small, with no groups and two labels on each record.** Take 1,000 records labelled a and b, then 500 species of two labelled a, then 500 species of two labelled b. At 80:20 the test fold has 401 or 402 of its 600, and 4,001 or 4,002 of 6,000 with ten times the data. Every fifth record would round every count. README.md's "two groups for one" covers it, but doesn't suggest that the gap grows with the data.
2. **Small batches make common labels drift without limit.** Each batch has two patients with a diagnosis of their own in chapter A and one to three scans, and three patients with two scans who share a new diagnosis in chapter B. After 200 extensions at 2:1, the test fold had 151 scans of A where it wants 261, and 508 of B where it wants 400. One split of the same scans has 257 and 402.
3. **Giving every fold its labels can empty the test fold, or double it.** At 90:10, 100 patients with two scans and a diagnosis of their own give 200 and 0. If they share a chapter, and 2,000 unlabelled scans are added at 80:20, the sizes are right but the chapter has 198 and 2. With five such patients for each diagnosis, 90:10 gives 800 and 200.
4. **A label can be only in testing.** Twenty patients with ten scans and a diagnosis of their own, at 60:40, leave eight diagnoses out of training.
5. **A move takes the record's whole group, and doesn't say so.** That's the open question in NOTES.md. It seems the safer choice, but one call can move many records.

### What else I tried, and found nothing
All through callers that aren't committed.
- 20,000 small drawn splits and extensions, each followed by six moves, with closed folds, groups, repeated labels, no records, shares of 2^60, and the largest and smallest Int as position and fold. Every moved record, refusal, count, round, `missing()` and `largest_gap()` matched a separate model.
- 60,000 extensions with one label on each record, against the bounds of rule 15.
- About 27,000 drawn mixes of rare and common labels, some with groups or kept records, for time that grows with the square. Also chains and grids of labels, giant groups, and up to 300 folds.
- Extending after a fold was added or overfilled by hand took at most twice as long as splitting. A move in a million records with ten labels each took half a second.
- `table` with an empty name, line breaks, escape codes and wide characters, and an empty text as a group.
