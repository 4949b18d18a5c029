// The street's sign, and the buttons beside it.
import icons { Icon }
import ../play
import ../sound
import ../words

pub view Sign() {
  live order = play.scene.order()

  <header class="top">
    <div class="sign">
      <h2>{@order.title()}</h2>
      <p>{words.caption(@order, play.scene.game().seasoning.size)}</p>
    </div>
    <div class="tools">
      <Tool name="See the whole street" aria-pressed={play.shows_all} on.click={play.toggle_view()}>
        <Icon name={icons.binoculars}/>
      </Tool>
      <Tool name="Streets" on.click={play.open(:streets)}><Icon name={icons.map}/></Tool>
      <Tool name="Mute" aria-pressed={not sound.is_on} on.click={sound.toggle()}>
        <Icon name={if sound.is_on { icons.volume_2 } else { icons.volume_x }}/>
      </Tool>
      <Tool name="How to play" on.click={play.open(:help)}><Icon name={icons.info}/></Tool>
    </div>
  </header>
}

view Tool(name: Str, children: view(), ...button) {
  <button class="icon" aria-label={name} data-tip={name} ...>children()</button>
}
