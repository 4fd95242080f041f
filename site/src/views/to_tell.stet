// Who has yet to hear of a change, and the buttons that record what they've been told.
import icons { Icon }
import widgets/dialog
import widgets/toasts
import ../rules/arrangements { Told }
import ../rules/fan { Fan }
import ../rules/news
import ../state
import ../told
import ./calls { CallList }
import ./copying { CopyBox, copy_text }

pub view ToTell() {
  <section
    class="to-tell"
    class.card={not told.calls.is_empty()}
    aria-label="To tell"
    tabindex="-1"
  >
    <div class="row">
      if not told.calls.is_empty() {
        <h2>"To tell: {told.calls.size.with_noun("adult", "adults")}"</h2>
      } else if told.record is none {
        <p class="muted">
          "Once the messages have gone, record it here to see who to tell of a change."
        </p>
      } else {
        <p class="muted">
          "There's nobody to tell. Anyone whose arrangements change is listed here."
        </p>
      }
      <button class="small end" on.click={await record_everyone()}>"Everyone's been told"</button>
    </div>
    if not told.calls.is_empty() {
      <CallList calls={told.calls}>
        view buttons(call) {
          <NoteButton fan={call.fan}/>
          <button class="small" aria-label="Told {call.fan.name}" on.click={told.record_call(call)}>
            "Told"
          </button>
        }
      </CallList>
    }
  </section>
}

view NoteButton(fan: Fan) {
  var is_reading = false

  action copy_note() {
    skip if running

    success = "Copied the note for {fan.name}. Press Told once they know."
    if not await copy_text(:note, news.note(state.plan, fan), success) { @is_reading = true }
  }

  <button class="small ghost" aria-label="Copy note for {fan.name}" on.click={copy_note()}>
    <Icon name={icons.clipboard_copy}/>
    "Copy note"
  </button>
  if @is_reading {
    <CopyBox kind={:note} text={news.note(state.plan, fan)} on.close={@is_reading = false}>
      <h2>"Note for {fan.name}"</h2>
    </CopyBox>
  }
}

fn record_everyone() {
  asked_about = (copy state.club, copy told.record)
  if not told.calls.is_empty() {
    detail = "This takes {told.calls.size.with_noun("adult", "adults")} off the list to tell, and Undo won't put them back."
    if not await dialog.confirm(
      "Has everyone been told?",
      detail: detail,
      accept: "Yes, everyone",
    ) {
      return
    }
  }

  if (state.club, told.record) != asked_about {
    toasts.show("Another tab has changed the club, or what was told, so nothing was recorded.")
    return
  }

  told.set_record(Told.all_of(state.plan, state.club.fans))
}
