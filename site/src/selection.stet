// What the supervisor is looking at.
import ./document
import ./rules/plan { LineNumber }

pub var line: LineNumber? = none

pub fn choose_line(chosen: LineNumber?) { @line = chosen }

// Puts the caret at the end of the line.
pub fn edit_line(chosen: LineNumber) {
  @line = chosen
  lines = document.text.lines()
  Window.focus("notation")
  Window.place_caret("notation", lines[..min(chosen, lines.size)].join("\n"))
  Window.scroll_into_view("chosen-line")
}
