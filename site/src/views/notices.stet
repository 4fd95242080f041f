// What the organizer should know about the club that's open.
import ../sample
import ../state
import ./club_editor { start_empty_club }

pub view Notices() {
  if state.is_unreadable {
    <p class="alert warning" role="alert">
      "The club that was saved here couldn't be read, so this is the sample. If you have a file, open it under Club."
    </p>
  } else if state.club.name == sample.wexcombe.name {
    <p class="sample">
      "Wexcombe Town is made up, so try anything: pin a car, have a driver cancel, then replan. "
      <button class="link" on.click={await start_empty_club()}>"Start your own club"</button>
    </p>
  }
}
