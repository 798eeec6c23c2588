test "a line splits at its first colon that isn't in a time, and loses its comment" {
  [line] = split_lines("\n# Shifts\nshift early: 07:00-13:00  # note: cold") else panic("one line")
  expect line.number == 3 and not line.is_indented
  expect text_of(line.head) == "shift early"
  expect text_of(line.body else []) == "07:00-13:00"
}

test "words know their place in bytes, and compare without case" {
  words = split_words("\tJÜRG,\u{a0}Zoë")
  expect words.map(word => (word.start, word.end)) == [(1, 6), (6, 7), (9, 13)]
  expect key_of(words) == "jürg , zoë"
}

test "a list is split by commas and by and" {
  items = split_items(split_words("Anna, Beat, and Gian Luca,"))
  expect items.map(item => text_of(item)) == ["Anna", "Beat", "Gian Luca"]
}
