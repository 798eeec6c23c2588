import ../plan { LineNumber }

// Keeps the lines in order, with each there once.
pub fn add_line(edit lines: List<LineNumber>, line: LineNumber) {
  if not lines.has(line) { lines.insert(lines.count(other => other < line), line) }
}
