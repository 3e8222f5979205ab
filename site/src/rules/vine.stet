// A shoot and the ledger that pays for it. No other file can change either.
import ./ledger { Ledger, light_per_unit }
import ./plant { has_grown_from }
import ./pots { Pot }
import ./shoot { Activity, Controls, Shoot, has_same_shape, keeps_to_forecast }
import ./species { Species }
import ./support { Support }

pub const sprint_pace = 6

// The most units that a vine can spend in a tick. Circling is slow, so a vine in the sun saves up
// while it circles, and then sprints until its savings are gone.
table top_pace(activity: Activity) -> Size {
  :circling             => 1
  :crossing or :twining => sprint_pace
}

pub type Vine { pub readonly shoot: Shoot, pub readonly ledger: Ledger }
  // Each unit that the shoot has grown is in the ledger, and was paid for in light.
  claim @shoot.units_grown == @ledger.spent
  claim @shoot.units_grown * light_per_unit <= @ledger.light

pub fn Vine.new(species: Species, pot: Pot, trellis: [Support]) -> Vine {
  claim result.ledger.light == 0 and result.species() == species and result.shoot.is_planted_in(pot)

  Vine { shoot: Shoot(species, pot, trellis), ledger: Ledger() }
}

pub fn Vine.species(self) -> Species { @shoot.plant.species }

// Lives through one tick, in which the leaves gathered this much light.
pub fn Vine.advance(edit self, light: Int, controls: Controls, trellis: [Support], tick: Int) {
  require light >= 0
  claim @ledger.light == old @ledger.light + light and @species() == old @species()

  // It grows as fast as it can afford to, up to its top pace.
  spec affordable = (old @ledger.light + light) / light_per_unit - old @ledger.spent
  claim @ledger.spent == old @ledger.spent + min(affordable, top_pace(old @shoot.activity))

  // Stem and leaves are only added to, and each new node or leaf has cost a unit.
  claim has_grown_from(@shoot.plant, old @shoot.plant, @ledger.spent - old @ledger.spent)

  claim if old @shoot.activity == :circling {
    keeps_to_forecast(@shoot, old @shoot, controls.sweep, trellis)
  }

  // However it's steered, a vine that can't afford a unit stays exactly where it is.
  claim if affordable == 0 { has_same_shape(@shoot, old @shoot) }

  @shoot.steer(controls)
  @ledger.gather(light)
  units = @ledger.spend(top_pace(@shoot.activity))
  for _ in 0..units { @shoot.grow_one_unit(trellis, tick) }
}
