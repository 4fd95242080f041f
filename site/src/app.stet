// Sorts supporters into cars for an away match.
import widgets/shortcuts { Command }
import widgets/toasts
import widgets/tooltips
import ./state
import ./views/desk { Desk }
import ./views/map { MapPanel }
import ./views/masthead { Masthead }

type Shortcut = undo | redo

const commands = [
  Command { id: Shortcut.undo, label: "Undo", keys: "mod+z" },
  Command { id: Shortcut.redo, label: "Redo", keys: "mod+shift+z" },
]

view Page() {
  var listener = shortcuts.Listener()

  <div
    class="app"
    on.keydown={match @listener.press(event, commands) else return {
      :undo => state.undo_change()
      :redo => state.redo_change()
    }}
  >
    <Masthead/>
    <main>
      <MapPanel/>
      <Desk/>
    </main>
    <toasts.ToastList/>
    <tooltips.Tooltips/>
  </div>
}
