// Sorts supporters into cars for an away match.
import widgets/dialog
import widgets/shortcuts { Command }
import widgets/toasts
import widgets/tooltips
import ./editing
import ./state
import ./views/club_editor { ClubEditor }
import ./views/copying { BrowserCopier, Copier }
import ./views/cover_dialog { CoverDialog }
import ./views/desk { Desk }
import ./views/fan_editor { FanEditor }
import ./views/map { MapPanel }
import ./views/masthead { Masthead }
import ./views/match_editor { MatchEditor }
import ./views/notices { Notices }
import ./views/pieces
import ./views/place_editor { PlaceEditor }
import ./views/seat_editor { SeatEditor }

with Copier = BrowserCopier {}

type Shortcut = undo | redo | stop

const commands = [
  Command { id: Shortcut.undo, label: "Undo", keys: "mod+z" },
  Command { id: Shortcut.redo, label: "Redo", keys: "mod+shift+z" },
  Command { id: Shortcut.stop, label: "Stop adding or dragging", keys: "escape" },
]

view Page() {
  var listener = shortcuts.Listener()

  <div
    class="app"
    on.keydown={match @listener.press(event, commands) else return {
      :undo => state.undo_change()
      :redo => state.redo_change()
      :stop => {
        editing.set_placing(false)
        pieces.put_back()
      }
    }}
  >
    <Masthead/>
    <Notices/>
    <main>
      <MapPanel/>
      <Desk/>
    </main>
    if editing.editor is some(editor) {
      match editor {
        :fan(fan) => <FanEditor key={fan.id} fan={fan}/>
        :seats(fan) => <SeatEditor key={fan.id} fan={fan}/>
        :place(place) => <PlaceEditor key={place?.name else ""} place={place}/>
        :match_details => <MatchEditor/>
        :club_settings => <ClubEditor/>
        :cover => <CoverDialog/>
      }
    }
    <dialog.ConfirmDialog/>
    <toasts.ToastList/>
    <tooltips.Tooltips/>
  </div>
}
