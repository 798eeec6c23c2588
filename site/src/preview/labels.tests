const odd_names: [Str] = [
  "F", "f1", "F2", "F3", "Fü", "Fu\u{308}", "früh", "Fest", "Frei", "S", "ss", "ßtag", "spät", "ı",
  "ılık", "Insel", "é", "e\u{301}1", "Étape", "école", "1a", "1er", "😀", "😀😀😀",
]

// The reader refuses two shifts whose names differ only in case.
fn shift_names(picks: [u8]) -> List<Text> {
  var names = List<Text>(), keys = Set<Text>()
  for pick in picks {
    name = odd_names[Int(pick) % odd_names.size]
    if keys.add(unicode.name_key(name)) { names.push(name) }
  }

  names
}

fn expect_no_mix_up(names: [Text]) {
  labels = labels_for(names)
  for at, label in labels {
    if unicode.nfc(names[at]).char_count() <= 2 { expect label == names[at] }
    for other in 0..names.size {
      if other == at { continue }
      expect unicode.nfc(unicode.upper(label)) != unicode.nfc(unicode.upper(names[other]))
      expect unicode.nfc(unicode.upper(label)) != unicode.nfc(unicode.upper(labels[other]))
    }
  }
}

test "a short name is its own label, and no label is another shift's name or label" (picks: [u8]) {
  expect_no_mix_up(shift_names(picks))
}

test "the tenth shift with one initial isn't labeled with the name of another" {
  names = List.filled_by(12, at => "Fahrt {at}")
  place = each(0..=names.size)
  expect_no_mix_up(names[..place] + [Text("f10")] + names[place..])
}

test "with no short names, a label is an initial, numbered if it's shared" (picks: [u8]) {
  names = shift_names(picks).filter(name => unicode.nfc(name).char_count() > 2)
  initials = names.map(name => unicode.upper(name.first_chars(1)))
  var seen = Map<Text, Int>()
  for at, label in labels_for(names) {
    seen.get_or_insert(initials[at], 0) += 1
    is_shared = initials.count(initial => initial == initials[at]) > 1
    expect label
      == (if is_shared { "{initials[at]}{seen.get(initials[at]) else 0}" } else { initials[at] })
  }
}
