import ./survey { Wording }

fn stance(contrast: Contrast, words: List<Text>) -> Stance {
  contrast.stance_of(Frozen.of(Wording { cell: words.join("/"), words }))
}

test "a village counts for a side if it has a word there and none on the other" {
  contrast = Contrast { words: ["beck", "bek"], against: ["brook"] }
  expect stance(contrast, ["bek"]) == :counts(:first)
  expect stance(contrast, ["gill", "beck", "bek"]) == :counts(:first)
  expect stance(contrast, ["brook", "gill"]) == :counts(:second)
  expect stance(contrast, ["brook", "bek"]) == :on_both
  expect stance(contrast, ["gill", "sike"]) == :on_neither
  expect contrast.side_for(none) is none
}

test "with nothing named against them, words stand against all the others" {
  contrast = Contrast { words: ["beck", "bek"], against: [] }
  expect stance(contrast, ["beck", "bek"]) == :counts(:first)
  expect stance(contrast, ["gill", "sike"]) == :counts(:second)
  expect stance(contrast, ["beck", "gill"]) == :on_both
}

test "a label has its side's words in order" {
  expect Contrast { words: ["bek", "beck"], against: [] }.label(:first) == "bek + beck"
  expect Contrast { words: ["beck"], against: ["gill", "burn"] }.label(:second) == "gill + burn"
  expect Contrast { words: ["beck"], against: [] }.label(:second) == "other words"
}
