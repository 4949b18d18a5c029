import widgets/shortcuts
import widgets/tooltips
import ./double_press
import ./keys
import ./play
import ./sound
import ./views/carry { BrowserCopier, Copier }
import ./views/dock { Dock }
import ./views/help { Help }
import ./views/orders { ServedCard, StreetList }
import ./views/sign { Sign }
import ./views/street { StreetCanvas }

with Copier = BrowserCopier {}

view Page() {
  var listener = shortcuts.Listener()

  <main
    class="light"
    on.mount={double_press.guard_controls()}
    on.keydown={
      if @listener.press(event, keys.commands_for(event)) is some(command) {
        keys.run(command, event)
      }
    }
    on.keyup={sound.resume()}
    on.pointerdown={double_press.note_down(event)}
    on.pointerup={
      double_press.note_up(event)
      sound.resume()
    }
    on.touchend={sound.resume()}
  >
    <h1 class="sr-only">"One Toss to Supper"</h1>
    <div class="stage">
      <StreetCanvas/>
      <Sign/>
      if play.is_served { <ServedCard/> }
    </div>
    <Dock/>
    if play.panel is some(:streets) { <StreetList/> }
    if play.panel is some(:help) { <Help/> }
    <tooltips.Tooltips/>
  </main>
}
