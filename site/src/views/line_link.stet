import ../document
import ../rules/plan { LineNumber }
import ../selection

// Takes the caret to a line that the rota came from.
pub view LineLink(line: LineNumber) {
  <button class="link" disabled={not document.is_current} on.click={selection.edit_line(line)}>
    "line {line}"
  </button>
}

// An exception as it was typed, with its comment.
pub view QuotedLine(line: LineNumber, is_overruled: Bool = false) {
  <p class="quoted" class.overruled={is_overruled}>
    <code>{document.shown_lines[line - 1]}</code>
    <span>
      if is_overruled { "overruled, " }
      <LineLink line={line}/>
    </span>
  </p>
}
