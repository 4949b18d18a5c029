import widgets/dialog
import widgets/shortcuts
import widgets/tooltips
import ./double_press { GuardedDialog, GuardedMain }
import ./keys
import ./play
import ./sound
import ./views/carry { BrowserCopier, Copier }
import ./views/dock { Dock }
import ./views/help { Help }
import ./views/served_card { ServedCard }
import ./views/sign { Sign }
import ./views/street { StreetCanvas }
import ./views/street_list { StreetList }

with Copier = BrowserCopier {}

// A bare Dialog could be worked by the second half of a double press.
claim never uses dialog.Dialog except [GuardedDialog]

view Page() {
  var listener = shortcuts.Listener()

  <GuardedMain
    class="light"
    on.keydown={
      if @listener.press(event, keys.commands_for(event)) is some(command) {
        keys.run(command, event)
      }
    }
    on.keyup={sound.resume()}
    on.pointerup={sound.resume()}
    on.touchend={sound.resume()}
  >
    <h1 class="sr-only">"One Toss to Supper"</h1>
    <div class="stage">
      <StreetCanvas/>
      <Sign/>
      if play.is_served { <ServedCard/> }
    </div>
    <Dock/>
    if play.panel is some(:streets) { <StreetList/> }
    if play.panel is some(:help) { <Help/> }
    <tooltips.Tooltips/>
  </GuardedMain>
}
