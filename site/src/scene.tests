import ./rules/crossing { Prospect }
import ./rules/flight { Ending }
import ./rules/helpers { likely_toss }
import ./rules/menu { Evening, recipe_for, whole_menu }
import ./rules/space { ticks_per_second }
import ./rules/toss { Notch }
import ./rules/traffic { cycle }

test "the street keeps the same time at any frame rate" {
  rate = each(16, 64, 128)
  var scene = Scene(:evening(:bus_stop_lane))
  for _ in 0..2 * rate { scene.advance(1.0 / F64(rate)) }
  expect scene.game().time == 120
}

fn Scene.wait_for(edit self, ending: Ending) {
  while @game().preview()?.ending != ending { @advance(1.0 / 64.0) }
}

fn Scene.ticks_in(edit self, frames: Int) -> Int {
  start = @game().time
  for _ in 0..frames { @advance(1.0 / 60.0) }
  @game().time - start
}

test "the street slows down for a jump that leads onward, and speeds up once it's taken" {
  var scene = Scene(:evening(:bus_stop_lane))
  scene.wait_for(:caught(0))
  scene.go()
  scene.wait_for(:served)
  expect 11 <= scene.ticks_in(20) <= 14
  scene.go()
  expect scene.ticks_in(60) >= 57
}

test "the glinting path follows the jump, and is gone once you're back in the wok" {
  var scene = Scene(:evening(:bus_stop_lane))
  scene.aim(Toss { reach: 1, height: 10 })
  scene.go()
  scene.advance(0.5)
  expect scene.trail.footprints.size == 10
    and scene.trail.footprints[9].point == Point(205.0, -335.0)
  expect scene.hero_point() == scene.trail.footprints[9].point
  scene.advance(3.0)
  expect scene.game().place == :in_wok and scene.trail.footprints.is_empty()
}

test "after a fall, the steam carries the morning glory from the road to the wok without a skip" {
  var scene = Scene(:evening(:bus_stop_lane))
  scene.aim(Toss { reach: 1, height: 10 })
  scene.go()
  while scene.game().place is not :in_wok {
    before = scene.hero_point()
    scene.advance(1.0 / 64.0)
    step = scene.hero_point() - before
    expect step.x.hypot(step.y) < 12.0
  }

  expect scene.hero_point() == Point(190.0, -231.0)
}

test "a landing is only golden if it gets you somewhere" {
  var scene = Scene(:evening(:bus_stop_lane))
  scene.wait_for(:caught(0))
  expect scene.crossing.prospect() == :golden
  scene.go()
  for (ending, prospect) in [
    (Ending.served, Prospect.golden),
    (:caught(1), :safe),
    (:fell, :poor),
  ] {
    scene.wait_for(ending)
    expect scene.crossing.prospect() == prospect
  }
}

test "a hop from a bus to a bicycle and back again isn't golden both ways" {
  (tuk_tuk, bus, bicycle) = (0, 1, 6)
  var scene = aimed(:evening(:rush_hour), 20, 7), prospects = List<Prospect>()
  for tray in [tuk_tuk, bus, bicycle, bus] {
    scene.wait_for(:caught(tray))
    prospects.push(scene.crossing.prospect())
    scene.go()
  }

  // The plate is three jumps from the bus, and four from the bicycle.
  expect prospects == [:golden, :golden, :safe, :golden]
}

test "from Rush Hour's first tuk-tuk, the bus is golden, but the bicycle is a fluke" {
  (tuk_tuk, bus, bicycle) = (0, 1, 6)
  (tray, prospect) = each((bus, Prospect.golden), (bicycle, Prospect.safe))
  var scene = Scene(:evening(:rush_hour))
  scene.aim(Toss { reach: 15, height: 18 })
  scene.wait_for(:caught(tuk_tuk))
  scene.go()
  scene.wait_for(:caught(tray))
  expect scene.crossing.prospect() == prospect
  scene.go()
  scene.advance(3.0)
  expect scene.game().place == :riding(tray)
}

fn aimed(order: Order, reach: Notch, height: Notch) -> Scene {
  var scene = Scene(order)
  scene.aim(Toss { reach, height })
  scene.advance(1.0)
  scene
}

fn Scene.prospect_of(edit self, ending: Ending) -> Prospect {
  @wait_for(ending)
  @crossing.prospect()
}

test "from the wok, only a sure hop to a tray with a sure way on is golden" {
  (evening, reach, height, tray, prospect) = each(
    (Evening.grand_parade, 13, 22, 0, Prospect.golden),
    (Evening.bell_alley, 15, 15, 0, Prospect.safe),
    (Evening.bell_alley, 10, 22, 0, Prospect.golden),
    (Evening.bakers_hoist, 10, 16, each(0, 1), Prospect.golden),
    (Evening.bakers_hoist, 11, 12, each(0, 1), Prospect.safe),
    (Evening.bus_stop_lane, 10, 16, each(0, 1), Prospect.safe),
  )
  var scene = aimed(:evening(evening), reach, height)
  expect scene.prospect_of(:caught(tray)) == prospect
}

test "a new aim's landings are green until its own verdict, but the same aim keeps its gold" {
  var scene = aimed(:evening(:bell_alley), 10, 22)
  scene.wait_for(:caught(0))
  scene.advance(0.1)
  scene.aim(Toss { reach: 10, height: 22 })
  expect scene.crossing.prospect() == :golden
  scene.aim(Toss { reach: 11, height: 22 })
  expect scene.crossing.prospect() == :safe
  scene.advance(0.65)
  expect scene.crossing.prospect() == :golden
}

test "nine ticks from the hoist to the plate need no warning, and eight do but still serve supper" {
  (reach, height, is_sure) = each((10, 16, true), (11, 12, false))
  var scene = aimed(:evening(:bakers_hoist), reach, height)
  expect scene.crossing.is_hopeless() == not is_sure
  for tray in [0, 2] {
    expect (scene.prospect_of(:caught(tray)) == :golden) == is_sure
    scene.go()
  }

  expect scene.prospect_of(:served) == :golden and scene.crossing.is_stranded() == not is_sure
  scene.go()
  scene.advance(3.0)
  expect scene.game().place == :on_plate
}

test "a bus that's caught by a fluke has no warning, since it has a sure way on" {
  var scene = aimed(:evening(:bus_stop_lane), 10, 16)
  scene.wait_for(:caught(each(0, 1)))
  scene.go()
  expect scene.prospect_of(:served) == :golden
  expect scene.crossing.is_hopeless() and not scene.crossing.is_stranded()
}

test "the verdict comes within a second of the aim, even to someone who tosses at once" {
  var scene = Scene(each(whole_menu))
  scene.aim(Toss { reach: 1, height: 1 })
  expect not scene.crossing.is_hopeless()
  if each(false, true) { scene.go() }
  scene.advance(1.0)
  expect scene.crossing.is_hopeless()
}

test "the cook's toss is never called hopeless, even just after one that was" {
  order = each(whole_menu)
  var scene = aimed(order, 1, 1)
  scene.aim(recipe_for(order).toss)
  for _ in 0..100 {
    expect not scene.crossing.is_hopeless()
    scene.advance(1.0 / 64.0)
  }
}

test "whoever goes only on gold is served" (order: Order, toss: Toss, dawdles: [u8; 9]) {
  set_time_limit(120s)
  Toss { reach, height } = likely_toss(order, toss)
  var scene = aimed(order, reach, height)
  for ticks in dawdles {
    scene.advance(F64(ticks) / 60.0)
    deadline = scene.game().time + cycle
    while scene.crossing.prospect() != :golden and scene.game().time < deadline {
      scene.advance(1.0 / 64.0)
    }

    if scene.crossing.prospect() != :golden { break }
    scene.go()
    while scene.game().place is :flying(_) { scene.advance(1.0 / 64.0) }
  }

  expect scene.game().place
    == (if scene.crossing.survey.is_dead_end(:wok) { Place.in_wok } else { :on_plate })
}

test "with the cook's toss, going soon after the dots turn gold crosses every street" {
  order = each(whole_menu)
  var scene = Scene(order), golden_frames = 0
  scene.aim(recipe_for(order).toss)
  while scene.game().place is not :on_plate {
    expect scene.game().time < 120 * ticks_per_second
    scene.advance(1.0 / 60.0)
    golden_frames = if scene.crossing.prospect() == :golden { golden_frames + 1 } else { 0 }

    // This player takes half a second to react.
    if golden_frames == 30 { scene.go() }
  }
}

test "each thing that happens is heard once" {
  var scene = Scene(:evening(:bus_stop_lane))
  scene.aim(Toss { reach: 16, height: 22 })
  scene.wait_for(:caught(0))
  expect scene.take_cues().is_empty()
  scene.go()
  scene.go()
  scene.advance(2.0)
  scene.give_up()
  expect scene.take_cues().filter(cue => cue is not :glint(_)) == [:leap, :spice, :landing, :fall]
  expect scene.take_cues().is_empty()
}

type Move = aim(Toss) | go | go_on_gold | give_up | wait(frames: u8)

fn Scene.show_frame(edit self, screen: Point) {
  @advance(0.1)
  @move_camera(0.1, screen)
  expect @camera().scale > 0.0 and @camera().left().is_finite() and @camera().top().is_finite()
}

// A panic in a frame would stop the street for good.
test "no play in any window breaks the scene" (order: Order, moves: [Move; 8], size: (u16, u16)) {
  set_time_limit(120s)
  screen = Point(F64(size.0) + 1.0, F64(size.1) + 1.0)
  var scene = Scene(order)
  for move in moves {
    match move {
      :aim(toss) => scene.aim(toss)
      :go => scene.go()
      :go_on_gold => for _ in 0..100 {
        if scene.crossing.prospect() == :golden { scene.go() }
        scene.show_frame(screen)
      }
      :give_up => scene.give_up()
      :wait(frames) => for _ in 0..frames { scene.show_frame(screen) }
    }
  }
}
