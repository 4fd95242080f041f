// Says why a dialog can no longer be saved.
import ../editing

// Every dialog rests on the club. A cover also rests on the record of what was told.
pub view StaleNotice(is_record_stale: Bool = false) {
  if not editing.is_stale and not is_record_stale { return }

  what = if editing.is_stale { "The club" } else { "What was told" }

  <p class="alert danger" role="alert">
    "{what} has changed in another tab, so this can't be saved. Cancel, and look again."
  </p>
}
