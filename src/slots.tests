fn described(slots: [Slot]) -> List<Text> {
  class_mixes(slots).ways.map((mix, ways) => "{mix}: {ways}").sorted()
}

fn common_or_rare() -> Slot {
  Slot { choices: [Choice { class: 0, weight: 3 }, Choice { class: 1, weight: 1 }] }
}

test "slots with one class each make one mix" {
  rare = Slot { choices: [Choice { class: 1, weight: 1 }] }
  common = Slot { choices: [Choice { class: 0, weight: 1 }] }
  expect described([rare, common, common]) == ["[0, 0, 1]: 1"]
}

test "slots choose their classes independently" {
  slots = [common_or_rare(), common_or_rare()]
  expect described(slots) == ["[0, 0]: 9", "[0, 1]: 6", "[1, 1]: 1"]
  expect count_ways_to_choose(slots).to_int() == 16
}
