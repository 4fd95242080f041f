// Says why a dialog can no longer be saved.
import ../editing

pub view StaleNotice() {
  if editing.is_stale {
    <p class="alert danger" role="alert">
      "The club has changed in another tab, so this can't be saved. Cancel, and look again."
    </p>
  }
}
