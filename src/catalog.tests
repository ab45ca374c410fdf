test "there are several hundred event phrases" {
  expect phrases().count(phrase => phrase.meaning is :event(_)) >= 300
}

test "no phrase is listed twice" {
  expect Set.of(phrases().map(phrase => phrase.text)).size == phrases().size
}

test "no longer phrase overrules a reverse split" {
  reverse_phrases = phrases().filter(phrase => phrase.meaning == :event(:reverse_split))
  for phrase in phrases() {
    if reverse_phrases.any(inner => " {phrase.text} ".contains(" {inner.text} ")) {
      expect phrase.meaning == :event(:reverse_split)
    }
  }
}
