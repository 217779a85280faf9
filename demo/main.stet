// Splits a hospital's scans for training and testing, and then for cross-validation. A patient's
// scans always stay together.

import random
import stratify

data Scan { patient: Int, findings: List<Text> }

// How likely a patient is to have each finding.
const findings: List<(Text, F64)> = [
  ("effusion", 0.4),
  ("nodule", 0.2),
  ("fracture", 0.05),
  ("hernia", 0.02),
]

// Each patient has one to four scans, and a finding doesn't show on all of them.
fn sample_scans() -> List<Scan> {
  var rng = random.new(1), scans = List<Scan>()
  for patient in 0..250 {
    present = findings.filter(((_, chance)) => rng.chance(chance)).map(((name, _)) => name)
    for _ in 0..rng.between(1, 4) {
      scans.push(Scan { patient, findings: present.filter(_ => rng.chance(0.8)) })
    }
  }

  scans
}

fn split_scans(scans: [Scan], shares: [Int]) -> stratify.Split<Text> {
  var rng = random.new(2027)
  stratify.split_grouped(scans, scan => scan.findings, scan => scan.patient, shares, edit rng)
}

fn main() {
  scans = sample_scans()

  Console.print("Training and testing, 80:20")
  Console.print(split_scans(scans, [80, 20]).balance.table(finding => finding))

  Console.print("Five-fold cross-validation")
  split = split_scans(scans, [1; 5])
  for fold in 0..split.folds.size {
    round = split.round(fold)
    Console.print(
      "round {fold}: train on {round.training.size} scans, test on {round.testing.size}"
    )
  }

  for gap in split.balance.missing() {
    Console.print("round {gap.fold} has no {gap.label} to test on")
  }
}
