# How a split is made
You don't need this page to use the package. It follows a split step by step, for anyone who wants to know why a record landed where it did, or to change the code.

Each group is first placed in the fold that needs it most. The folds are then evened out in stages, by moving groups singly or swapping them in pairs. These words are used throughout:
- A label's *examples* are the records that have it, and a record with no group is a group of one.
- A group is *kept* if one of its records has an earlier fold, and a fold is *closed* if its share is 0.
- A fold is *left out* of a label if it wants a whole example and has none.
- A label is *scarce* if it has too few groups for all the folds that want a whole example.

## Placement
Kept groups are counted in their folds first, and those of closed folds are left out of every total. From here on, a group is one that isn't kept.

The label with the fewest unplaced examples goes next, and one with no kept examples wins a tie. Its groups are placed whole, beginning with those that have the most examples of it, and then the most records. Each group's fold is chosen like this:
1. If the label has no more groups left than there are folds that want a whole example and have none, only those folds are considered.
2. If that's so of any of the group's other labels, only the folds that lack the most of those labels are considered. Of the folds that remain, those that still want some of the label that's being placed come first.
3. If some folds have room for both the group's examples and its records, it goes to the one that has the fewest examples for its share.
4. Otherwise it goes to the fold that lacks the most whole examples, and of those, to one that has room for its records.
5. A tie goes to the fold that's furthest short of examples, counting fractions, and then of records. The random numbers settle any other tie, here and in the order of labels and groups.

Groups with no labels come last, and are placed in the same way with their records as the examples.

## The sizes
Placement rounds each label by itself, and the errors add up, so the sizes are then evened out. A group moves to a fold that's further short of records, either outright or in exchange for a smaller group that was placed for the same label. That's the fold's smallest, or else its smallest with just the same examples. The labels that were placed last are tried first, and after each such pass all the groups are tried again in a mixed order. A move has to bring the two sizes closer, and never takes the last example of a label from a fold that wants a whole one. There are three kinds, and each is used up before the next, or if there are groups, gets up to thirty such passes:
1. `free` moves leave every label spread no worse.
2. `rounding` moves take examples from a fold that has too many to one that has too few, if one fold lacks two of the largest groups more than the other. A group that's over three times the average only counts as the largest for the label that it was placed for.
3. `costly` moves put a label off by up to its heaviest group, if the gap is that much times the number of folds.

## Each label
A common label is mostly placed in rarer labels' turns, so the errors add up there too, and each label is evened next, beginning with the rarest. Its groups move to the fold that lacks most of it, outright or for a group that was placed at about the same time, until no fold lacks two more examples than another that has one to give. A move has to bring the label's two counts closer. It only takes a last example from a fold that wants a whole one if that label is scarce, and then for a fold that's left out of it and has no smaller a share. Five kinds are tried in turn, for up to twenty rounds:
1. `free` moves leave the sizes and every other label spread no worse.
2. `keeping_sizes` moves leave the sizes no worse, and take rarer labels from a fold that has too many to one that has too few.
3. `keeping_labels` moves do that for every other label, whatever happens to the sizes.
4. `outright` moves do that for the rarer labels, and are never swaps.
5. `costly` moves put a rarer label off by up to its heaviest group.

The middle three need the label's gap to be as wide as the sizes' `rounding` moves do, and the last as their `costly` ones. For the three that don't spare the sizes, it has to be that much wider again for each of the group's labels that cuts across commoner ones. If a fold is then left out of any label, all the labels are evened once more.

## The sizes again
The sizes are then evened again. If two folds are still two groups apart, an `undoing` move may put a label off by up to its heaviest group, or as far as it was before the labels were evened. A label that goes along with a rarer one may also stay as far off as the kept records left it. These moves don't pay for a gap that kept records made, unless the fuller fold has also had more than its share of the new ones.

## All the counts together
If a size or a label is still far off, with a gap that's wider than the sizes' `costly` moves need, all the counts are evened together. The groups are offered in a mixed order, and each makes the move that most lowers the sum of the squares of all the errors. That's an outright move, or failing that a swap if it has at most six labels and one is rare. A rare label has at most twenty times the examples of its heaviest group. No move puts a rare label off by more than that group, or takes a last example from a fold that wants a whole one. The sizes and the other labels may give way further, and more moves then pay back those that are further off than before, and than one group. Each of these two phases goes on for up to twenty rounds, while each round halves what's left to mend in its worst count. The sizes are evened once more, and the outcome is dropped if it leaves any count both further off than before and further from its share than that gap.

Evening labels one at a time is slow where groups have many that cut across commoner ones. It's skipped if the groups that have over three such labels have over a million of them in all, as 110,000 records with ten labels each do. The counts are then always evened together, no label is treated as rare, and only counts that are further from their shares than that wide gap are paid back.

## The last resorts
Last, if a fold is a whole group from its share and moving a scarce label would help, `any_gap` moves are tried, which are the sizes' `costly` ones for a gap of any size. Only then may a `scarce_label` move send that label's group to another fold that's left out of it. If a gap that wide is still left, the same is done with `only_group` moves, which may send a label's only group to any fold. For a fold that has under half its share, it's enough that the group fits, if it's no more than half examples of that label.

## Records with one label and no group
With no groups and one label on each record, the costlier kinds of move only take examples from a fold that has too many to one that has too few, and the counts are never evened together.

## Where the code is
| Files | What they do |
|-|-|
| stratify.stet | The public calls and their claims. |
| shares.stet, groups.stet, kept.stet | Check the input, and gather records into groups. |
| order.stet, label_queue.stet, placement.stet, tallies.stet | Placement. |
| evening.stet | The order of the stages above. |
| evening/sizes.stet, labels.stet, jointly.stet | The three kinds of evening. The first two start with a table of their kinds of move. |
| evening/terms.stet | What a move may cost a label, and how wide a gap it needs. |
| evening/layout.stet, batches.stet, row.stet | Where the groups are, and the orders that they're offered in. |
| balance.stet, moving.stet | The report, and moves by hand. |
| specs/, proved.stet, proved_guards.stet | What the proofs need. |
| replay.tests, replay/, model.tests | The slow models, which share no logic with the code. |
| tests/, test/, slow/ | Tests of the public calls, and scripts that time them or import the package. |
