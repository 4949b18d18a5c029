// The diner's card, which appears when a street has been crossed.
import browser
import icons { Icon }
import ../art/dish
import ../play
import ../rules/menu { Order }
import ../rules/next_street
import ../words

// What this supper has finished.
table Occasion | heading: Str               | onward: Str       | has_evening_tally: Bool | has_night_tally: Bool {
  street       | "Supper is served!"        | "Next street"     | false                   | false
  evening      | "The evening is served!"   | "Night orders"    | true                    | false
  everything   | "Everyone has had supper!" | "Choose a street" | true                    | true
}

table occasion_of(served: Order, next: Order?) -> Occasion {
  _           | none            => :everything
  :evening(_) | some(:night(_)) => :evening
  _           | _               => :street
}

pub view ServedCard() {
  live order = play.scene.order()
  live next = next_street.after(play.progress, @order)
  live occasion = occasion_of(@order, @next)

  <section class="served" aria-label="Served">
    <Dish/>
    <h2>{@occasion.heading}</h2>
    <p class="dish">{words.dish(play.scene.game().seasoning)}</p>
    <p class="thanks">"“{words.thanks(@order)}”"<cite>{@order.diner()}</cite></p>
    if @occasion.has_evening_tally { <p class="tally">{words.evening_tally(play.progress)}</p> }
    if @occasion.has_night_tally {
      <p class="night-tally">{words.night_tally(play.progress)}</p>
    }
    <div class="row">
      <button on.click={play.cook_again()}>"Cook it again"</button>
      // This stays one button, so that it keeps the focus if a code changes what's next.
      <button
        class="onward"
        autofocus
        on.click={if @next is some(next) { play.visit(next) } else { play.open(:streets) }}
      >
        {@occasion.onward}
        if @next is not none { <Icon name={icons.arrow_right}/> }
      </button>
    </div>
  </section>
}

// The words under the heading say the same.
view Dish() {
  <canvas
    width="540"
    height="270"
    aria-hidden="true"
    on.mount={
      paint_dish(element)
      element.on_contextrestored(_ => paint_dish(element))
    }
  ></canvas>
}

fn paint_dish(canvas: HTMLCanvasElement) {
  context = canvas.get_context("2d") else return
  dish.draw(context, play.scene.game().seasoning)
}
