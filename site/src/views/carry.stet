// The panel that carries suppers between browsers. It opens over the list of streets.
import ../double_press { GuardedDialog }
import ../play
import ../rules/supper_code
import ../words

// The clipboard is behind a port, so that a test can have it refuse.
pub port Copier {
  write(text: Str) within forever -> copied | refused
}

pub data BrowserCopier {}

pub BrowserCopier is Copier {
  fn write(self, text: Str) -> Copier.write {
    if await Clipboard.write(text) { :copied } else { :refused }
  }
}

pub view CarryPanel(on.close) {
  live code = supper_code.write(play.progress)
  var typed = ""
  var message = ""

  action copy_code() {
    restart if running

    @message = if await Copier.write(@code) is :copied {
      "Copied."
    } else {
      "Select the code and copy it by hand."
    }
  }

  fn load() {
    if supper_code.parse(@typed) is some(carried) {
      play.load(carried)
      @message = words.loaded(carried)
    } else {
      @message = "That isn’t a supper code."
    }
  }

  <GuardedDialog class="carry" aria-label="Carry my suppers" on.close={on.close()}>
    <div>
      <h2 tabindex="-1" autofocus>"Carry my suppers"</h2>
      <div class="own-code">
        <label for="own-code">"This browser’s code"</label>
        <button on.click={copy_code()}>"Copy"</button>
        // Unlike a paragraph, a field can be selected by keys.
        <textarea id="own-code" readonly rows="6" value={@code}></textarea>
      </div>
      <form on.submit={load()}>
        <label>
          "Code from another browser"
          <input
            autocomplete="off"
            autocapitalize="off"
            autocorrect="off"
            spellcheck="false"
            enterkeyhint="go"
            value={edit @typed}
          />
        </label>
        <small>"Each street keeps its best supper."</small>
        <button>"Load"</button>
      </form>
    </div>
    <footer>
      <p role="status">{@message}</p>
      <button on.click={on.close()}>"Back"</button>
    </footer>
  </GuardedDialog>
}
