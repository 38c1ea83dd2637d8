// Undo and Redo, and the ways to bring a whole budget in or out.
import browser
import icons { Icon }
import uploads
import widgets/dialog
import widgets/menus
import widgets/toasts

import ../state/document
import ../state/dyes
import ../state/examples

// A full budget is a tenth of this, so anything larger is the wrong file.
const max_file_bytes = 200_000

fn start_from(text: Text) {
  is_own_work = not examples.all.any(example => example.text == document.text)
  if is_own_work {
    detail = "Undo can bring it back until you leave this page."
    if not await dialog.confirm("Replace your budget?", detail: detail, accept: "Replace") {
      return
    }
  }

  document.replace_text(text)
  dyes.dye_only_the_first()
}

action open_example(text: Text) {
  skip if running

  await start_from(text)
}

action open_file(file: File) {
  skip if running

  if Files.size(file) <= max_file_bytes and await Files.read_text(file) is some(text) {
    await start_from(text.replace("\r\n", "\n").replace("\r", "\n"))
  } else {
    toasts.show("That isn't a budget. Choose a small text file.", kind: :error)
  }
}

pub view Toolbar() {
  <div class="toolbar">
    <button
      class="ghost icon"
      aria-label="Undo"
      data-tip="Undo"
      disabled={not document.can_undo}
      on.click={document.step_back()}
    >
      <Icon name={icons.undo_2}/>
    </button>
    <button
      class="ghost icon"
      aria-label="Redo"
      data-tip="Redo"
      disabled={not document.can_redo}
      on.click={document.step_forward()}
    >
      <Icon name={icons.redo_2}/>
    </button>
    <menus.Menu class="ghost">
      view label() { "Start from" <Icon name={icons.chevron_down}/> }
      for example in examples.all {
        <menus.MenuItem on.click={open_example(example.text)}>{example.title}</menus.MenuItem>
      }
    </menus.Menu>
    <uploads.FileButton
      class="ghost"
      accept=".txt,text/plain"
      multiple={false}
      on.files={for file in value { open_file(file) }}
    >
      "Open"
    </uploads.FileButton>
    <button class="ghost" on.click={Files.download(File([document.text], "household-delta.txt"))}>
      "Download"
    </button>
  </div>
}
