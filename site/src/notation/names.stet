// The names that the supervisor gives to his shifts, patterns, lifts, crews and people.
import ./words { Word, key_of, text_of, unreadable }

// A name may have several words, so it can't have one that marks where a name ends.
const reserved_words: [Str] = [
  ",", ":", "all", "anchor", "and", "closed", "leave", "need", "needs", "none", "off", "offset",
  "on", "stagger", "work", "works",
]

data Definition { place: Int, text: Text, line: Int }

pub type Names { kind: Text, by_key: Map<Text, Definition> = Map() }

pub fn Names.new(kind: Str) -> Names { Names { kind } }

// Returns the name as it was typed.
pub fn Names.define(edit self, words: [Word], line: Int) -> Text {
  if words.is_empty() { fail unreadable(words, "Write a name before the colon.") }
  if words.first_where(word => reserved_words.has(word.key)) is some(word) {
    fail unreadable([word], "A name can't have “{word.text}” in it.")
  }

  if @by_key.get(key_of(words)) is some(earlier) {
    fail unreadable(words, "“{earlier.text}” is already named on line {earlier.line}.")
  }

  @by_key[key_of(words)] = Definition { place: @by_key.size, text: text_of(words), line }
  text_of(words)
}

pub fn Names.has(self, words: [Word]) -> Bool { @by_key.has(key_of(words)) }

// Returns the name's place in the order of definition.
pub fn Names.find(self, words: [Word]) -> Int {
  if words.is_empty() { fail unreadable(words, "The name of a {@kind} is missing.") }
  typed = key_of(words)
  if @by_key.get(typed) is some(found) { return found.place }
  var message = "There's no {@kind} called “{text_of(words)}”."
  if @by_key.keys().min_by(key => typos_between(key, typed)) is some(key)
      and typos_between(key, typed) <= 2
      and @by_key.get(key) is some(closest) {
    message.add(" Did you mean “{closest.text}”?")
  }

  fail unreadable(words, message)
}

// The fewest bytes to add, remove or replace to turn one text into the other.
fn typos_between(first: [u8], second: [u8]) -> Int {
  var above = List.filled_by(second.size + 1, column => Int(column))
  for row, byte in first {
    var costs: List<Int> = [row + 1]
    for column, other in second {
      replaced = above[column] + (if byte == other { 0 } else { 1 })
      costs.push(min(replaced, min(above[column + 1], costs[column]) + 1))
    }

    above = costs
  }

  above[second.size]
}

expect typos_between("kitten", "sitting") == 3
