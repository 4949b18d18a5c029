import widgets/shortcuts
import ./keys
import ./views/dock { Dock }
import ./views/street { StreetCanvas }

view Page() {
  var listener = shortcuts.Listener()

  <main
    class="light"
    on.keydown={
      if @listener.press(event, keys.commands) is some(command) { keys.run(command, event) }
    }
  >
    <div class="stage"><StreetCanvas/></div>
    <Dock/>
  </main>
}
