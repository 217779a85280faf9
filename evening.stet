// Evens out the folds once every group has one. This file has the order of the stages, and the
// stages themselves are in evening/.
//
// Placement rounds each label by itself, so labels that are alike round toward the same fold, and
// the errors add up. They can't be made up as they arise without spoiling labels for nothing, since
// later labels often cancel them.
//
// A gap is how much more of something one fold lacks than another. Every gap here is multiplied by
// the total of the shares, to keep it exact.

// The three kinds of evening.
part evening/sizes, evening/labels, evening/jointly

// What they work with.
part evening/layout, evening/terms, evening/batches, evening/row

part specs/evening, specs/label_evening

import random
import ./specs/closeness { are_close, is_settled, is_stuck, size_limit }
import ./specs/counting { amount, amount_at, held, is_free, moving, total_in }
import ./groups { Dataset, Group }
import ./specs/left_out {
  Scope, has_one_group, is_left_out, is_scarce, keeps_examples, keeps_label, trading_places,
  wants_whole,
}
import ./order { Turn, are_turns, turns_of }
import ./specs/rounding { are_rounded, is_label_rounded, is_simple, is_ungrouped, rounds_other_way }
import ./shares { Shares }
import ./specs/spread { is_complete, kept_folds, lack_of, moving_to }
import ./tallies { Tallies, Tally, place_kept }
import ./specs/trees {
  are_nested, has_bounds, is_pinned, is_rarer, is_tree, lies_in, meet, pinned_are_wanted,
  rarer_lies_in, settling, two_lacks_cancel,
}
import ./specs/unevenness { passing_evens, unevenness }

// `fold_of` has the fold of each group, and `tallies` has counted them. Returns the groups' new
// folds.
internal fn even_out(
  dataset: Dataset,
  turns: [Turn],
  shares: Shares,
  take tallies: Tallies,
  take fold_of: List<Size>,
) -> List<Size> {
  proved require are_turns(turns, dataset.groups)
  proved require is_complete(dataset.groups, shares, fold_of)
  proved require tallies.are_recounts(dataset, shares, fold_of)

  claim terminates
  claim is_complete(dataset.groups, shares, result)
  claim keeps_examples(dataset.groups, shares, fold_of, result, :except_only_groups)
  claim if is_tree(dataset, shares)
      or (is_simple(dataset) and are_rounded(dataset, shares, fold_of)) {
    are_rounded(dataset, shares, result) and are_close(dataset.groups, shares, result)
  }

  var layout = Layout.new(dataset, shares, tallies, fold_of)
  if layout.are_sizes_even() and layout.are_labels_even() { return take layout.fold_of }

  // The sizes go first, since labels that are even have little to spare for them.
  batches = Batches.new(dataset, turns)
  layout.even_sizes(batches)

  // Each label is next, and then the sizes again. A label that kept records left uneven may have
  // nothing to move, and yet hold up the sizes.
  survey = layout.survey_labels(turns)
  if survey is not :even or layout.kept.records.total > 0 {
    layout.note_counts_before_labels()
    if survey is :uneven(plan) { layout.even_labels(plan) }
    if survey is not :too_tangled { layout.even_sizes(batches) }
    layout.use_up(batches, :undoing)
  }

  // What's left is evened all together.
  if survey is :too_tangled {
    layout.even_jointly(turns, batches, :rough)
  } else if layout.is_far_off() {
    layout.even_jointly(turns, batches, :careful)
  }

  // The last resorts take labels from folds that want them.
  layout.resort_to(:scarce_label, batches)

  // Only the very last of them can leave more folds out of a label than placement did.
  prove layout.keeps_examples(old fold_of, :all_labels)
  layout.resort_to(:only_group, batches)
  take layout.fold_of
}
