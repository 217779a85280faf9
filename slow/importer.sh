#!/bin/sh
# Adds the package to a new program, and releases that with labels and groups of its own types.
# Run it from the package's folder. With nothing cached, it takes a few minutes.
set -eu

package=$(pwd)
program=$(mktemp -d)
trap 'rm -rf "$program"' EXIT
cd "$program"

stet new . tool empty > /dev/null 2>&1
rm -rf src/*.tests test
stet add "$package" lab/stratify > added.txt 2>&1 || { cat added.txt; exit 1; }
if grep panic added.txt; then exit 1; fi

cat > src/main.stet <<'END'
import random
import lab/stratify

type Finding = nodule | other(Text)
data Scan { patient: (u8, Int), findings: List<Finding> }

fn main() {
  scans = List.filled_by(12, scan => Scan { patient: (1, scan / 2), findings: [:nodule] })
  var rng = random.new(2027)
  split = stratify.split_grouped(scans, it => it.findings, it => it.patient, [2, 1], edit rng)
  grown = stratify.extend(
    List.filled_by(18, scan => scan),
    _ => [Finding.nodule].list(),
    scan => some(scan / 2),
    scan => split.fold_of.get(scan),
    [2, 1],
    edit rng,
  )
  moved = grown.moved(grown.folds[1][0], 0)
  Console.print("{[split, grown, moved].map(it => it.folds.map(members => members.size))}")
}
END

stet release > released.txt 2>&1 || { cat released.txt; exit 1; }
test "$(out/main)" = "[[8, 4], [12, 6], [14, 4]]"

# A `proved require` on a function that's `pub`, and not `internal`, would have every importer's
# release prove most of the package again, which takes minutes.
if grep '^Proved' released.txt; then exit 1; fi

# An importer doesn't get proofs/found, so each proof has to be found again without it.
stet prove deps > proved.txt 2>&1 || { cat proved.txt; exit 1; }
