import random
import ./body { Body }
import ./factory { arch, halls }
import ./game { Input, aboard_an_overhang, at_checkpoint }
import ./hall { Hall }
import ./helpers/playing {
  at_first_lamp, cross_gap, drawn, play, play_at_random, pull, toward, waited_out,
}
import ./helpers/scenes { long_hall }
import ./stroke { Stroke }
import ./vector { Vector, xy }

// Drags along a line until there's advice other than the hall's brief.
fn first_advice(hall: Hall, line: [Vector], is_clamping: Bool = false) -> Text {
  var game = Game(hall), stroke = drawn(line)
  for _ in 0..600 {
    pull(edit game, edit stroke, is_clamping: is_clamping)
    if advice_for(game).text != game.chasm().brief { break }
  }

  advice_for(game).text
}

test "an arch that isn't clamped is warned before it tips" {
  expect first_advice(halls[2], halls[2].chasms[0].route)
    .starts_with("One more step will tip the chain over.")
}

test "a bridge that's too weak is called out before the cart comes" {
  heavy = Hall { ..halls[0], cart_weight: 160 }
  expect first_advice(heavy, heavy.chasms[0].route).starts_with("This bridge won't bear the cart.")
  expect first_advice(heavy, heavy.chasms[0].route, is_clamping: true)
    .starts_with("That's a bridge!")
}

test "a bridge that climbs a wall is too steep" {
  up_the_wall = [xy(700.0, 565.0), xy(780.0, 500.0), xy(860.0, 500.0), xy(945.0, 570.0)]
  over_the_top = [xy(950.0, 480.0), xy(945.0, 440.0), xy(1010.0, 455.0)]
  advice = first_advice(halls[4], up_the_wall[..] + over_the_top, is_clamping: true)
  expect advice.starts_with("That's too steep for the cart.")
}

test "a head that's down the chasm is told how to get out" {
  expect first_advice(halls[0], [xy(760.0, 505.0), xy(790.0, 700.0)]).starts_with("To back out")
}

// The Loading Bay, with a cart that a straight bridge bears only while it's clamped.
const overladen_bay = Hall { ..halls[0], cart_weight: 130 }

test "a weak bridge is called out even while the head is still being led on" {
  var game = Game(overladen_bay)
  while game.danger() is none { game.tick(Input { target: xy(1500.0, 505.0) }) }
  expect game.danger() == :stranding_cart
  expect advice_for(game).text.starts_with("This bridge won't bear the cart.")
}

test "a bridge isn't called weak once the cart is past the worst of it" {
  var game = Game(overladen_bay)
  for _ in 0..300 {
    game.tick(Input { target: xy(1000.0, 505.0), is_clamping: true })
  }

  while game.cart.at.x < 900.0 { game.tick(Input { is_clamping: true }) }
  game.tick(Input {})
  expect advice_for(game).text == "Hold still. The cart is crossing."
}

test "a player who lets go of the far bank with the cart aboard is told to clamp" {
  // The head is too far down the far bank's corner to stand there, but can clamp to it.
  var game = Game(halls[0])
  for _ in 0..120 {
    game.tick(Input { target: xy(840.0, 550.0), is_clamping: true })
  }

  while game.bridge() == :missing {
    game.tick(Input { target: xy(1000.0, 505.0), is_clamping: true })
  }

  while not game.cart.is_aboard() { game.tick(Input { is_clamping: true }) }
  game.tick(Input {})
  expect game.bridge() == :missing and game.body.is_holding()
  expect advice_for(game).text == "This bridge won't bear the cart. Clamp now!"
}

test "at every point of a crossing, a bridge is called too weak just if it then fails" {
  set_time_limit(2m)
  hall = Hall { ..halls[each(0, 2, 5)], cart_weight: each(60, 130, 400, 900) }
  target = if each(false, true) { some(xy(1500.0, hall.chasms[0].far_edge.y)) } else { none }
  var game = Game(hall), stroke = drawn(hall.chasms[0].route), checks = 0
  while game.bridge() is not :ready(_) { pull(edit game, edit stroke) }
  while game.cart.stage is :waiting | :aboard(_, _) {
    game.tick(Input { target, is_clamping: true })
    if game.ticks % 50 != 1 { continue }
    for is_clamping in [true, false] {
      var trial = copy game
      trial.tick(Input { target, is_clamping })
      if not trial.body.is_holding() or trial.cart.stage is :across(_) | :thrown(_) { continue }
      if trial.danger() is some(danger) and danger != :stranding_cart { continue }
      is_delivered = waited_out(trial).cart.stage is :across(_)
      expect advice_for(trial).text.contains("won't bear") == not is_delivered
      checks += 1
    }
  }

  expect checks > 3
}

// An arch of any height over a chasm with steel edges, for a cart of any weight. It ends around the
// far corner, or else goes on until the tail is on the near one, so a foot may need its clamp.
fn arch_at_random(seed: Int) -> Game {
  var rng = random.new(seed)
  (index, bank) = [(0, 0), (1, 0), (2, 0), (7, 0), (7, 2), (8, 0)][seed % 6]
  var game = at_checkpoint(Hall { ..halls[index], cart_weight: u16(10 + rng.below(150)) }, bank)
  (near, far) = (game.chasm().near_edge, game.chasm().far_edge)
  landing = far + xy(25.0 * rng.float() - 15.0, 30.0 * rng.float() - 10.0)
  line = arch(near + xy(-30.0, -15.0), landing, 40.0 + 100.0 * rng.float())
  var stroke = drawn([game.body.chain.head()] + line)
  goes_on = rng.below(4) == 0
  for _ in 0..700 {
    if game.bridge() != :missing {
      if not goes_on or game.danger() is not none { break }
      stroke = Stroke(far + xy(600.0, -15.0))
    }

    pull(edit game, edit stroke)
  }

  game
}

test "whatever the bridge, and whenever the clamps let go, the advice foretells how the ride ends" {
  set_time_limit(4m)
  var deliveries = 0, tips = 0, breaks = 0
  for seed in 0..150 {
    var game = arch_at_random(seed)
    while game.bridge() is :ready(_) {
      for _ in 0..130 { game.tick(Input { is_clamping: true }) }
      if game.cart.stage is not :waiting | :aboard(_, _) { break }
      var trial = copy game
      trial.tick(Input {})
      if trial.cart_forecast() is none { continue }
      (advice, end) = (advice_for(trial), waited_out(trial))
      if end.outcome == :playing and end.body.is_holding() {
        expect advice.tone == :good
        deliveries += 1
      } else if advice.text.starts_with("This bridge won't bear the cart.") {
        breaks += 1
      } else {
        expect advice.text == "This bridge will tip under the cart. Clamp now!"
        expect end.outcome == :lost(:bridge_tipped) or end.cart.crossings() > trial.cart.crossings()
        tips += 1
      }
    }
  }

  expect deliveries > 10 and tips > 10 and breaks > 10
}

test "the warning of a tip says what's left to do, and isn't hidden by the one to keep still" {
  (input, rest) = each(
    (Input {}, "Clamp now!"),
    (Input { is_clamping: true }, "Start the hall again, and land on both banks."),
    (toward(500.0), "Clamp now! Keep still, or you'll throw the cart off!"),
  )

  var game = aboard_an_overhang(90)
  game.tick(input)
  expect advice_for(game) == urgent("This bridge will tip under the cart. {rest}")
}

test "however a short hall is played, no warning speaks of clamping while the clamps are on" {
  set_time_limit(2m)
  var heard = Set<Text>()
  for seed in 0..70 {
    play_at_random(seed, (_, game) => {
      if game.ticks % 10 != 0 or not game.body.chain.is_clamping { return }
      text = advice_for(game).text
      expect text == game.chasm().brief or not text.lower_ascii().contains("clamp")
      heard.add(text)
    })
  }

  for warning in ["gave way", "will break", "will tip", "won't bear"] {
    expect heard.any(text => text.contains(warning))
  }

  expect heard.count(text => text.contains("won't bear")) == 2
}

test "in a fall, the advice says to clamp whenever that would hold, and warns of being wedged" {
  set_time_limit(2m)
  var offers = 0, wedges = 0
  for seed in 0..210 {
    play_at_random(seed, (before, game) => {
      if game.outcome == :lost(:chain_wedged) {
        expect advice_for(before).text.contains("wedged")
        var clamped = copy before
        for _ in 0..1000 { clamped.tick(Input { is_clamping: true }) }
        expect clamped.outcome is :lost(_)
        wedges += 1
      }

      if game.outcome != :playing or game.body.is_holding() or game.ticks % 10 != 0 { return }
      chain = game.body.chain
      if not chain.is_clamping and Body(chain.with_clamps(true)).is_holding() {
        expect advice_for(game).text.contains("Clamp")
        offers += 1
      }
    })
  }

  expect offers > 100 and wedges > 0
}

fn has_settled(game: Game) -> Bool { game.body.motion is :falling(fall) and fall.has_settled() }

test "a chain that's only slow to tip isn't called wedged" {
  set_time_limit(2m)
  var slow_starts = 0
  for seed in 0..140 {
    play_at_random(seed, (before, game) => {
      if game.body.is_holding() { return }
      if has_settled(before) and not has_settled(game) { slow_starts += 1 }
      if advice_for(game).text.contains("wedged") and advice_for(before) != advice_for(game) {
        var later = copy game
        for _ in 0..901 {
          later.tick(Input { is_clamping: game.body.chain.is_clamping })
        }

        expect later.body.chain.head().distance_to(game.body.chain.head()) < 10.0
      }
    })
  }

  expect slow_starts > 10
}

test "after a crossing, the advice is about the next chasm, and only speaks of the door at the end" {
  var game = Game(long_hall)
  for brief in ["Gap 2", "Gap 3"] {
    cross_gap(edit game)
    expect advice_for(game).text == "The cart is across. It's fetching a crate."
    play(edit game, 3.0)
    expect advice_for(game).text == brief
  }

  cross_gap(edit game)
  expect advice_for(game).text == "The cart is across. Follow it out of the door."
}

test "a chain that has backed off the cart's bank is sent on to it, and not further back" {
  var game = Game(long_hall)
  cross_gap(edit game)
  play(edit game, 3.0, input: toward(600.0))
  expect advice_for(game).text == "The cart is up ahead, at the depot. Lead the chain across to it."
}

test "with a lamp lit, a player whose bridge is failing is sent back to the checkpoint" {
  var hall = long_hall
  hall.depots[0].crate_weight = 500
  var game = at_first_lamp(hall)
  while not game.cart.is_aboard() { game.tick(toward(1690.0, is_clamping: true)) }
  expect advice_for(game).text
    == "This bridge won't bear the cart. Go back to the checkpoint, and arch higher."
}
