// The list of streets, with each one's record.
import icons { Icon }
import widgets/list_keys
import ../double_press { GuardedDialog }
import ../play
import ../rules/menu { Evening, Order, evening_menu, whole_menu }
import ../rules/night/brief { Number, night_orders }
import ../words
import ./carry { CarryPanel }

// style.css has as many.
const night_columns = 5

pub view StreetList() {
  var is_carrying = false

  <GuardedDialog class="streets" aria-label="Tonight’s orders" on.close={play.close_panel()}>
    <div>
      <h2>"Tonight’s orders"</h2>
      <p class="tally">{words.evening_tally(play.progress)}</p>
      <div class="orders">
        for evening in Evening.all { <EveningTile evening={evening}/> }
      </div>
      <h3>"Night orders"</h3>
      <p class="night-tally">{words.night_tally(play.progress)}</p>
      <div class="night-orders">
        for number in 1..=night_orders { <NightTile number={number}/> }
      </div>
    </div>
    <footer>
      <button on.click={@is_carrying = true}>"Carry my suppers"</button>
      <button on.click={play.close_panel()}>"Close"</button>
    </footer>
  </GuardedDialog>
  if @is_carrying { <CarryPanel on.close={@is_carrying = false}/> }
}

view EveningTile(evening: Evening) {
  live order = Order.evening(evening)

  // Otherwise the box that scrolls would take the focus.
  <Tile order={@order} autofocus={evening.number() == 1 and play.scene.order() is :evening(_)}>
    <strong>"{evening.number()}. {evening.title}"</strong>
    <span id="best-{@order.key()}">
      if play.progress.best(@order) is some(spices) {
        <Stars count={spices}/>"Served, {spices} of 3"
      } else {
        "Still hungry"
      }
    </span>
  </Tile>
}

// The list opens at the night order that's being played, which may be a long way down.
view NightTile(number: Number) {
  live order = Order.night(number)
  live best = play.progress.best(@order)

  <Tile order={@order} class.fed={@best is not none} autofocus={@order == play.scene.order()}>
    <strong>"{number}"</strong>
    <span id="best-{@order.key()}">
      if @best is some(spices) {
        <span class="sr-only">"Served, "</span>"{spices} of 3"
      } else {
        <span class="sr-only">"Still "</span>"hungry"
      }
    </span>
  </Tile>
}

view Tile(order: Order, children: view(), ...button) {
  <button
    id="go-{order.key()}"
    aria-label="Go to {order.title()}"
    aria-describedby="best-{order.key()}"
    aria-current={order == play.scene.order()}
    on.click={play.visit(order)}
    on.keydown={move_focus(order, event)}
    ...
  >
    children()
  </button>
}

// A hundred tiles are a long way by Tab. Among the night's, Up and Down keep to one column.
fn move_focus(order: Order, event: KeyEvent) {
  move = list_keys.move_for(event.key, :row) else list_keys.move_for(event.key, :column) else return
  here = whole_menu.find(order) else panic("every order is on the menu")
  is_vertical = event.key is "ArrowUp" | "ArrowDown"
  next = list_keys.item_after(
    move,
    here,
    whole_menu.size,
    :stop,
    other => not is_vertical
      or min(here, other) < evening_menu.size
      or (other - here) % night_columns == 0,
  ) else return
  event.prevent_default()
  Window.focus("go-{whole_menu[next].key()}")
}

// A star for each spice. The words beside them say the same.
view Stars(count: Int) {
  <span class="stars" aria-hidden="true">
    for star in 0..3 {
      <span class.won={star < count}><Icon name={icons.star}/></span>
    }
  </span>
}
