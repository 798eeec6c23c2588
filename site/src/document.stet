// The notation that's being edited, and the rota that it gives.
import storage
import extra/code_view { CodeField, Mark }
import widgets/toasts
import ./history { Direction, TextHistory }
import ./notation/reader { Mistake, Reading, read_notation }
import ./rules/plan { blank_plan }
import ./rules/problems { problems_of }
import ./rules/rota { Rota, unroll }

pub const example: Str = embed "example.rota"

live saved = storage.slot("notation", Text(example), on.outside_change: take_other_tabs_text())

pub var text: Text = @saved.value

// Only typing is in here. Any other change to the text starts it afresh.
var typing = TextHistory(@text)

live reading = read_notation(@text)

pub live mistakes: List<Mistake> = if @reading is :mistakes(found) { found } else { [] }

// While a line is half typed, the preview keeps the last rota that could be read.
pub var shown: Rota = unroll(if @reading is :plan(found) { found } else { blank_plan })

// The text that `shown` was read from, for quoting its exceptions.
var shown_text = @text

pub live shown_lines: List<Text> = @shown_text.lines().map(line => Text(line.trim()))

pub live has_rota = @shown.plan.has_season()

// If this is false, the rota's line numbers may no longer match the text.
pub live is_current = @mistakes.is_empty()

pub live all_problems = problems_of(@shown)

fn refresh() {
  if @reading is :plan(latest) { (@shown, @shown_text) = (unroll(latest), @text) }
}

fn save() {
  @saved.set(@text)
  refresh()
}

fn start_from(new_text: Str) { (@text, @typing) = (Text(new_text), TextHistory(new_text)) }

// Replaces all of the text, and offers to undo that until the next change.
pub fn replace_text(new_text: Str, notice: Str) {
  before = Text(@text)
  start_from(new_text)
  save()
  offer_undo(before, notice)
}

action offer_undo(before: Text, notice: Text) {
  restart if running

  if await toasts.show_with_button(notice, "Undo") {
    start_from(before)
    save()
  }
}

fn take_other_tabs_text() {
  offer_undo.stop()
  start_from(@saved.value)
  refresh()
}

// Undoes or redoes some typing. Returns the text before the caret, or none if there was no step.
pub fn step(direction: Direction) -> Text? {
  before_caret = @typing.step(direction)

  // Even with no step, this puts right whatever the browser's own undo has done to the field.
  @text = @typing.text
  if before_caret is not none { save() }
  before_caret
}

// This view is here because only a var's own file can tie a field to it. `on.move` is sent
// whenever the caret may have moved, and `on.step` for Undo or Redo in the browser's own menus.
pub view Field(on.move, on.step: Direction) {
  live marks = @mistakes.map(it => Mark { line: it.line, start: it.start, end: it.end })

  <CodeField
    id="notation"
    aria-label="Notation"
    language="yaml"
    value={edit @text}
    marks={@marks}
    on.input={match event.input_type {
      "historyUndo" => on.step(:undo)
      "historyRedo" => on.step(:redo)
      else => {
        offer_undo.stop()
        @typing.record(@text)
        save()
        on.move()
      }
    }}
    on.pointerup={on.move()}
    on.keyup={on.move()}
  />
}
