// Records each text in turn, and gives those that undo then goes back through.
fn undone(texts: [Str]) -> List<Text> {
  var history = TextHistory(texts[0]), found = List<Text>()
  for text in texts[1..] { history.record(text) }
  while history.step(:undo) is not none { found.push(history.text) }
  found
}

test "a run of letters or of deletions is one step" {
  expect undone(["", "J", "Jü", "Jür", "Jürg"]) == [""]
  expect undone(["Jürg", "Jür", "Jü", "J"]) == ["Jürg"]
  expect undone(["Jürg", "ürg", "rg"]) == ["Jürg"]
  expect undone(["Anna off", "B off", "Be off"]) == ["Anna off"]
}

test "anything else is a step of its own, so no typing is lost with it" {
  expect undone(["", "a", "ab", "a"]) == ["ab", ""]
  expect undone(["", "a", "ab", "x"]) == ["ab", ""]
  expect undone(["", "a", "ab", "xab"]) == ["ab", ""]
  expect undone(["", "a", "a\n", "a\nb"]) == ["a\n", "a", ""]
  expect undone(["", "a", "a pasted"]) == ["a", ""]
  expect undone(["abcd", "abc", ""]) == ["abc", "abcd"]
  expect undone(["abcd", "abc", "bc"]) == ["abc", "abcd"]
}

test "the caret goes to the end of what a step has changed" {
  var history = TextHistory("5 Jan: Jürg off")
  history.record("5 Jan: Jörn off")
  expect history.step(:undo) == "5 Jan: Jürg" and history.step(:undo) is none
  expect history.step(:redo) == "5 Jan: Jörn" and history.step(:redo) is none
}

type Move = splice(at: u8, removed: Bool, added: u8) | step(Direction)

test "undo and redo only give texts that were held, and reach the first and last" (moves: [Move]) {
  var history = TextHistory("ab"), held: List<Text> = ["ab"]
  for move in moves {
    match move {
      :splice(at, removed, added) => {
        start = history.text.first_chars(Int(at) % 6)
        rest = history.text[start.size..]
        piece = ["", "a", "ü", "ö", "\n", "😀a"][Int(added) % 6]
        typed = "{start}{piece}{rest[rest.first_chars(if removed { 1 } else { 0 }).size..]}"
        is_new = typed != history.text
        history.record(typed)
        held.push(typed)
        if is_new { expect history.step(:redo) is none }
        expect history.text == typed
      }
      :step(direction) => {
        _ = history.step(direction)
        expect held.has(history.text)
      }
    }
  }

  last = Text(history.text)
  var count = 0
  while history.step(:undo) is not none { count += 1 }
  expect history.text == "ab"
  for _ in 0..count { _ = history.step(:redo) }
  expect history.text == last
}

test "the keys are those of Windows, Linux and a Mac" {
  expect direction_of(KeyEvent { key: "z", ctrl: true }) == :undo
  expect direction_of(KeyEvent { key: "z", meta: true }) == :undo
  expect direction_of(KeyEvent { key: "Z", ctrl: true, shift: true }) == :redo
  expect direction_of(KeyEvent { key: "z", meta: true, shift: true }) == :redo
  expect direction_of(KeyEvent { key: "y", ctrl: true }) == :redo
  expect direction_of(KeyEvent { key: "z" }) is none
  expect direction_of(KeyEvent { key: "z", ctrl: true, alt: true }) is none
}
