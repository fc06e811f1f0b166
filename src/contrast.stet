// Which words stand against which, and what that makes of each village's answer.
import ./survey { Answer }
import ./sweep { Side }

// If `against` is empty, it means every word that isn't in `words`.
pub data Contrast { words: List<Text>, against: List<Text> }

// A village that answered either counts for a side, or is set aside for one of two reasons.
pub type Stance = counts(Side) | on_both | on_neither

pub spec fn Contrast.has_on(self, side: Side, word: Text) -> Bool {
  match side {
    :first => @words.has(word)
    :second => if @against.is_empty() { not @words.has(word) } else { @against.has(word) }
  }
}

pub spec fn Contrast.has_word_on(self, side: Side, answer: Answer) -> Bool {
  any word in answer.words { @has_on(side, word) }
}

// A village counts for a side if it has a word on that side and none on the other.
pub spec fn Contrast.counts_for(self, side: Side, answer: Answer?) -> Bool {
  other: Side = if side == :first { :second } else { :first }
  answer is some(given) and @has_word_on(side, given) and not @has_word_on(other, given)
}

pub fn Contrast.stance_of(self, answer: Answer) -> Stance {
  claim (result == :counts(:first)) == @counts_for(:first, answer)
  claim (result == :counts(:second)) == @counts_for(:second, answer)
  claim (result == :on_both) == (@has_word_on(:first, answer) and @has_word_on(:second, answer))

  is_for = answer.words.any(word => @words.has(word))
  is_against = answer.words.any(word => @is_against(word))
  match (is_for, is_against) {
    (true, false) => :counts(:first)
    (false, true) => :counts(:second)
    (true, true) => :on_both
    (false, false) => :on_neither
  }
}

pub fn Contrast.is_against(self, word: Text) -> Bool {
  if @against.is_empty() { not @words.has(word) } else { @against.has(word) }
}

// The side that a village counts for, or none if it's set aside or gave no answer.
pub fn Contrast.side_for(self, answer: Answer?) -> Side? {
  claim (result == :first) == @counts_for(:first, answer)
  claim (result == :second) == @counts_for(:second, answer)

  if @stance_of(try answer) is :counts(side) { side } else { none }
}

pub fn Contrast.label(self, side: Side) -> Text {
  match side {
    :first => @words.join(" + ")
    :second => if @against.is_empty() { "other words" } else { @against.join(" + ") }
  }
}
