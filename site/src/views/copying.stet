// Copies a car's message or an adult's note, with a box to copy it from if the browser won't.
import widgets/dialog
import widgets/toasts

pub table Kind | label: Str {
  message      | "Message"
  note         | "Note"
}

// A page test can't make its browser refuse to copy, so it stands in for this.
pub port Copier {
  write(text: Str) within forever -> copied | refused
}

pub data BrowserCopier {}

pub BrowserCopier is Copier {
  fn write(self, text: Str) -> Copier.write {
    if await Clipboard.write(text) { :copied } else { :refused }
  }
}

// Says how it went, and returns false if the caller should open the box.
pub fn copy_text(kind: Kind, text: Str, success: Str) -> Bool {
  if await Copier.write(text) is :copied {
    toasts.show(success, kind: :success)
    return true
  }

  toasts.show("This browser wouldn't copy the {kind.name}. Copy it from the box.", kind: :error)
  false
}

// Its children are its heading. Copying just part of the text, such as an address, doesn't count.
pub view CopyBox(kind: Kind, text: Str, children: view(), on.close, on.copy_all) {
  <dialog.Dialog aria-label={kind.label} on.close={on.close()}>
    children()
    <textarea
      aria-label="{kind.label} text"
      readonly
      value={text}
      on.copy={if event.selection == (0, text.size) { on.copy_all() }}
    ></textarea>
    <footer><button on.click={on.close()}>"Close"</button></footer>
  </dialog.Dialog>
}
