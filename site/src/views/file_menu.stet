// Opening, saving and starting afresh.
import icons { Icon }
import uploads
import widgets/dialog
import widgets/menus
import widgets/toasts
import ../document
import ../exports/download { save_as }
import ../exports/spreadsheet { spreadsheet_of }

const starter: Str = embed "../starter.rota"

pub view FileButtons() {
  <uploads.FileButton
    class="ghost"
    aria-label="Open"
    accept=".rota,.txt"
    multiple={false}
    on.files={for file in value { open_file(file) }}
  >
    <Icon name={icons.folder_open}/>
    <span class="wide-only">"Open"</span>
  </uploads.FileButton>
  <menus.Menu class="ghost" aria-label="Download">
    view label() {
      <Icon name={icons.download}/>
      <span class="wide-only">"Download"</span>
    }
    <menus.MenuItem on.click={save_as(document.text, "rota.txt")}>"The notation"</menus.MenuItem>
    <menus.MenuItem
      disabled={not document.is_current}
      on.click={save_as(spreadsheet_of(document.shown), "rota.csv")}
    >
      "The rota as a spreadsheet"
    </menus.MenuItem>
  </menus.Menu>
  <menus.Menu class="ghost" aria-label="New">
    view label() {
      <Icon name={icons.file_plus}/>
      <span class="wide-only">"New"</span>
    }
    <menus.MenuItem on.click={replace_with(starter, "a small rota")}>
      "A small rota to build on"
    </menus.MenuItem>
    <menus.MenuItem on.click={replace_with(document.example, "the example")}>
      "The example resort"
    </menus.MenuItem>
  </menus.Menu>
}

action open_file(file: File) {
  queue if running

  text = await Files.read_text(file) else {
    toasts.show("That file isn't UTF-8 text, so it wasn't opened.", kind: :error)
    return
  }

  // A text field only has plain newlines, and some editors start a file with a byte-order mark.
  plain = (text.strip_prefix("\u{feff}") else text).replace("\r\n", "\n").replace("\r", "\n")
  replace_with(plain, "the file")
}

action replace_with(text: Text, what: Text) {
  skip if running

  if document.text != document.example and document.text != starter {
    detail = "This page keeps one notation. To keep yours, download it first."
    if not await dialog.confirm(
      "Replace your notation?",
      detail: detail,
      accept: "Replace",
      is_destructive: true,
    ) {
      return
    }
  }

  document.replace_text(text, "Opened {what}.")
}
