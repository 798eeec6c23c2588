// Undo and redo for the notation. Each step is a whole text that the field has held.
//
// The browser's own steps are edits, which it goes on applying after a button has changed the text.
// Chromium also loses its place among empty lines at the end. Either can give a text that nobody
// had.
import extra/undo { History }

pub type Direction = undo | redo

pub fn direction_of(key: KeyEvent) -> Direction? {
  if key.alt or not (key.ctrl or key.meta) { return none }
  match key.key {
    "z" | "Z" => if key.shift { :redo } else { :undo }
    "y" | "Y" if key.ctrl and not key.shift => :redo
    else => none
  }
}

// Where the next key has to type or delete, to be part of the same step as the last one.
type Run = typing(at: Int) | deleting(at: Int)

pub type TextHistory { pub readonly text: Text, steps: History<Text>, run: Run? = none }

pub fn TextHistory.new(text: Str) -> TextHistory {
  TextHistory { text, steps: History<Text>.new() }
}

pub fn TextHistory.record(edit self, typed: Str) {
  if typed == @text { return }
  (start, removed, added) = difference(@text, typed)
  is_typing = added.char_count() == 1 and added != "\n"
  is_deleting = added.is_empty() and removed.char_count() == 1
  is_same_step = match @run {
    some(:typing(at)) => is_typing and removed.is_empty() and at == start
    some(:deleting(at)) => is_deleting and start <= at <= start + removed.size
    none => false
  }

  if not is_same_step { @steps.record(@text) }
  @run = if is_typing {
    :typing(start + added.size)
  } else if is_deleting {
    :deleting(start)
  } else {
    none
  }

  @text = typed
}

// Returns the text up to the end of what has changed, which is where the caret belongs. That's none
// if there was no step to take.
pub fn TextHistory.step(edit self, direction: Direction) -> Text? {
  before = Text(@text)
  has_stepped = match direction {
    :undo => @steps.undo(edit @text)
    :redo => @steps.redo(edit @text)
  }

  if not has_stepped { return none }
  @run = none
  Text(up_to_change(before, @text))
}

fn up_to_change(before: Str, after: Str) -> Str {
  (start, _, added) = difference(before, after)
  after[..start + added.size]
}

// Where two texts start to differ, and what each has from there up to the end that they share.
fn difference(before: Str, after: Str) -> (Int, Str, Str) {
  start = before.common_prefix(after).size
  shared_end = before[start..].common_suffix(after[start..]).size
  (start, before[start..before.size - shared_end], after[start..after.size - shared_end])
}
