import widgets/shortcuts
import ../double_press { GuardedDialog }
import ../keys
import ../play

pub view Help() {
  <GuardedDialog class="help" aria-label="How to play" on.close={play.close_panel()}>
    <h2 tabindex="-1" autofocus>"How to play"</h2>
    <p>
      "You’re the morning glory, and your plate is across the street. Drag to aim the cook’s toss, "
      "and tap to go. Every jump after that is the same toss, plus the motion of whatever you’re riding."
    </p>
    <ul class="legend">
      <li class="golden">
        "Big gold dots lead to the plate. Go only on gold, and you’ll always get there."
      </li>
      <li class="safe">
        "Green dots land too, but either don’t lead on, or are a fluke that’s over in a blink."
      </li>
      <li>"Small white dots miss, which only takes you back to the wok."</li>
    </ul>
    <p>
      "A sure way needs no flukes. Just after you aim, the wok warns you if your toss has no sure way across. "
      "On a tray that has no sure way on, you’re told whether to keep your toss or aim again."
    </p>
    <p>
      "Whatever you let go by will come round again. The garlic, chilli and lime are just for glory."
    </p>
    <p>
      "After the evening’s eight streets come a hundred night orders, all open from the list of streets. "
      "On those, finding the toss is the puzzle. The hint in the wok says whether the cook’s is short or long, and low or tall. "
      "Aim until the warning stays away, or ask the cook. Your best supper on each street is kept."
    </p>
    <p>
      "To play on in another browser, choose “Carry my suppers” in the list of streets. "
      "Copy the code, send it to yourself, and load it there. Loading never takes a supper away."
    </p>
    <shortcuts.Sheet commands={keys.all_commands}/>
    <footer><button on.click={play.close_panel()}>"Close"</button></footer>
  </GuardedDialog>
}
