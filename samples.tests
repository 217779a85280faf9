import ./groups { Dataset, Grouping }

// Each text is a group. Its records are separated by spaces, each letter is a label, and "-" is a
// record with no labels.
pub fn dataset_of(groups: [Str]) -> Dataset {
  var keys = List<Int?>(), label_sets = List<Set<Char>>()
  for key, group in groups {
    for record in group.words() {
      keys.push(key)
      label_sets.push(Set.of(record.char_list().filter(label => label != '-')))
    }
  }

  Dataset.new(Grouping.new(keys), label_sets)
}
