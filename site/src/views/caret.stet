import browser

// The line of the notation that the caret is on.
pub fn caret_line() -> Int? {
  field = try (try document.get_element_by_id("notation")).as<HTMLTextAreaElement>()
  String.slice(field.value, 0, field.selection_end).bytes.count(byte => byte == '\n') + 1
}
