import ./shoot { shoot_ending_at }
import ./trellis
import ./vector { Vector }

const supports = trellis.build(1)

pub fn vine_ending_at(species: Species, stem_end: Vector) -> Vine {
  Vine { shoot: shoot_ending_at(species, stem_end), ledger: Ledger() }
}

fn spend_time(edit vine: Vine, ticks: Int, light: Int, controls: Controls = Controls {}) {
  for tick in 0..ticks { vine.advance(light, controls, supports, tick) }
}

test "a vine's speed follows its light, up to its top pace" {
  (light, units) = each((0, 0), (200, 25), (800, 100), (9000, 300))
  var vine = Vine(:glory, :left, supports)
  spend_time(edit vine, 50, light)
  expect vine.ledger.spent == units
  expect vine.shoot.tip.y.is_near(1160.0 - 0.26 * F64(units), 0.001)
}

test "savings carry a vine through the shade until they run out" {
  var vine = Vine(:glory, :left, supports)
  spend_time(edit vine, 1, 8200)
  spend_time(edit vine, 100, 0)
  expect (vine.ledger.spent, vine.ledger.saved()) == (20, 0)
}

test "a vine in the sun saves up while it circles" {
  var vine = Vine(:glory, :left, supports)
  spend_time(edit vine, 1, 400, controls: Controls { lets_go: true })
  spend_time(edit vine, 10, 1200)
  expect (vine.ledger.spent, vine.ledger.saved()) == (11, 20)
}
