// The list of streets, and the card that appears when one has been crossed.
import browser
import icons { Icon }
import widgets/dialog
import ../art/dish
import ../play
import ../rules/menu { Evening, Order }
import ../words

pub view StreetList() {
  <dialog.Dialog aria-label="Tonight’s orders" on.close={play.close_panel()}>
    <h2>"Tonight’s orders"</h2>
    <p class="tally">{words.evening_tally(play.progress)}</p>
    <div class="orders">
      for evening in Evening.all {
        order = Order.evening(evening)
        <button
          aria-label="Go to {evening.title}"
          aria-describedby="best-{evening.name}"
          aria-current={order == play.scene.order}
          on.click={play.visit(order)}
        >
          <strong>"{evening.number()}. {evening.title}"</strong>
          <span id="best-{evening.name}">
            if play.progress.best(order) is some(spices) {
              <Stars count={spices}/>"Served, {spices} of 3"
            } else {
              "Still hungry"
            }
          </span>
        </button>
      }
    </div>
    <footer><button on.click={play.close_panel()}>"Close"</button></footer>
  </dialog.Dialog>
}

pub view ServedCard() {
  live order = play.scene.order
  live next = play.progress.next_after(@order)

  <section class="served" aria-label="Served">
    <Dish/>
    <h2>
      if @next is none { "Everyone has had supper!" } else { "Supper is served!" }
    </h2>
    <p class="dish">{words.dish(play.scene.game.seasoning)}</p>
    <p class="thanks">"“{words.thanks(@order)}”"<cite>{@order.diner()}</cite></p>
    if @next is none { <p class="tally">{words.evening_tally(play.progress)}</p> }
    <div class="row">
      <button on.click={play.cook_again()}>"Cook it again"</button>
      if @next is some(next) {
        <button class="onward" autofocus on.click={play.visit(next)}>
          "Next street"<Icon name={icons.arrow_right}/>
        </button>
      } else {
        <button class="onward" autofocus on.click={play.open(:streets)}>"Choose a street"</button>
      }
    </div>
  </section>
}

// The words under the heading say the same.
view Dish() {
  <canvas
    width="540"
    height="270"
    aria-hidden="true"
    on.mount={
      if element.get_context("2d") is some(context) {
        dish.draw(context, play.scene.game.seasoning)
      }
    }
  ></canvas>
}

// A star for each spice. The words beside them say the same.
view Stars(count: Int) {
  <span class="stars" aria-hidden="true">
    for star in 0..3 {
      <span class.won={star < count}><Icon name={icons.star}/></span>
    }
  </span>
}
