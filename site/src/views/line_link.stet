import ../document
import ../rules/plan { LineNumber }
import ../selection

// Takes the caret to a line that the rota came from.
pub view LineLink(line: LineNumber) {
  <button class="link" disabled={not document.is_current} on.click={selection.edit_line(line)}>
    "line {line}"
  </button>
}
