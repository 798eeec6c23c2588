// Splits the notation into lines and words. Every line has the shape `head: body  # comment`.
import unicode

// `key` is the word without regard to case. `start` and `end` are offsets in its line's bytes.
pub data Word { text: Text, key: Text, start: Size, end: Size }

// The body is none if the line has no colon.
pub data Line { number: Int, is_indented: Bool, head: List<Word>, body: List<Word>? }

// Why some words can't be read. There's no span if the trouble is that they're missing.
pub data Unreadable { message: Text, span: (Size, Size)? }

pub fn unreadable(words: [Word], message: Str) -> Unreadable {
  if words.is_empty() { return Unreadable { message, span: none } }
  Unreadable { message, span: (words[0].start, words[words.size - 1].end) }
}

// Lines that are blank or only a comment are left out.
pub fn split_lines(text: Str) -> List<Line> {
  var lines = List<Line>()
  for index, line in text.lines() {
    words = split_words(line.cut('#').0)
    if words.is_empty() { continue }
    colon = find_key(words, [":"])
    lines.push(Line {
      number: index + 1,
      is_indented: words[0].start > 0,
      head: words[..(colon else words.size)],
      body: if colon is some(at) { some(words[at + 1..]) } else { none },
    })
  }

  lines
}

pub fn split_words(text: Str) -> List<Word> {
  var words = List<Word>(), start = 0, at = 0
  for character in text.chars {
    end = at + "{character}".size
    is_mark = character == ',' or (character == ':' and not is_between_digits(text, at))
    if is_mark or unicode.trim(text[at..end]).is_empty() {
      add_word(edit words, text, start, at)
      if is_mark { add_word(edit words, text, at, end) }
      start = end
    }

    at = end
  }

  add_word(edit words, text, start, at)
  words
}

// This tells the colon in 07:30 from the one that ends a head.
fn is_between_digits(text: Str, at: Int) -> Bool {
  0 < at < text.size - 1 and text[at - 1].is_digit() and text[at + 1].is_digit()
}

fn add_word(edit words: List<Word>, line: Str, start: Int, end: Int) {
  if start == end { return }
  text = line[start..end]
  words.push(Word { text, key: unicode.name_key(text), start, end })
}

pub fn find_key(words: [Word], keys: [Str]) -> Size? {
  words.find_where(word => keys.has(word.key))
}

// If the last word has this key, gives the words before it, and that word.
pub fn cut_last_word(words: [Word], key: Str) -> ([Word], Word)? {
  last = try words.last()
  if last.key == key { (words[..words.size - 1], last) } else { none }
}

pub fn text_of(words: [Word]) -> Text { words.map(word => word.text).join(" ") }

pub fn key_of(words: [Word]) -> Text { words.map(word => word.key).join(" ") }

// The items of a list such as "Anna, Beat and Gian Luca".
pub fn split_items(words: [Word]) -> List<List<Word>> {
  var items: List<List<Word>> = [[]]
  for word in words {
    if word.key is "," | "and" { items.push([]) } else { items[items.size - 1].push(word) }
  }

  items.retain(item => not item.is_empty())
  items
}
