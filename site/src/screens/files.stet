// Opening a text file in place of pasting it.
import icons { Icon }
import uploads
import widgets/dialog
import widgets/toasts

pub fn may_discard() -> Bool {
  await dialog.confirm("Discard the text that you've entered?", accept: "Discard")
}

// A box to paste a document into, which also takes a text file that's dropped or chosen.
pub view DocumentField(label: Str, placeholder: Str, text: Str, children: view(), on.write: Text) {
  action open(file: File) {
    restart if running

    if await Files.read_text(file) is some(read) and is_plain_text(read) {
      if text.is_blank() or await may_discard() { await on.write(read) }
    } else {
      toasts.show(
        "That isn't a plain text file. Open it, copy all of its text, and paste that here.",
        kind: :error,
      )
    }
  }

  <uploads.DropZone class="stack" on.files={if value.first() is some(file) { open(file) }}>
    <textarea
      class="document-field"
      aria-label={label}
      placeholder={placeholder}
      spellcheck="false"
      value={text}
      on.input={on.write(value)}
    ></textarea>
    <div class="row">
      children()
      <uploads.FileButton
        class="ghost end"
        accept=".txt,.md,text/plain"
        multiple={false}
        on.files={if value.first() is some(file) { open(file) }}
      >
        <Icon name={icons.file_up}/>
        "Open a text file"
      </uploads.FileButton>
    </div>
  </uploads.DropZone>
}

fn is_plain_text(text: Str) -> Bool {
  not text.has(0) and not text.starts_with("%PDF") and not text.starts_with(`{\rtf`)
}
