// The records that tests build for themselves. This isn't a .tests file, since the scripts in test/
// use it too.

import random
import stratify { Split }

pub data Scan { labels: List<Int>, patient: Int? }

pub fn blanks(count: Size) -> List<Scan> { List.filled(count, Scan { labels: [], patient: none }) }

pub fn split_scans(scans: [Scan], shares: [Int], seed: Int) -> Split<Int> {
  var rng = random.new(seed)
  stratify.split_grouped(scans, scan => scan.labels, scan => scan.patient, shares, edit rng)
}

// A patient has `examples` scans that show the diagnosis and the `common` labels, and `others` that
// show nothing.
pub data Patient { examples: Size, others: Size = 0, common: List<Int> = [] }

pub fn Patient.size(self) -> Size { @examples + @others }

// Adds new patients who have this diagnosis. Each is numbered by the position of their first scan.
pub fn add_diagnosis(edit scans: List<Scan>, diagnosis: Int, patients: [Patient]) {
  for each_patient in patients {
    patient = scans.size
    scans.grow_by(each_patient.examples, Scan {
      labels: each_patient.common + [diagnosis],
      patient,
    })

    scans.grow_by(each_patient.others, Scan { labels: [], patient })
  }
}

// Adds diagnoses that are numbered from 0. Each has patients of its own, who are like `patients`.
pub fn add_diagnoses(edit scans: List<Scan>, count: Size, patients: [Patient]) {
  for diagnosis in 0..count { add_diagnosis(edit scans, diagnosis, patients) }
}
