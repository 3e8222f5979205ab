// A vine's account of the light that its leaves have gathered, and the growth that it has bought.

pub const light_per_unit = 400

pub type Ledger { pub readonly light: Int, pub readonly spent: Int }
  // Every unit that was spent has been paid for in full, so a part of a unit buys nothing.
  claim 0 <= @spent and @spent * light_per_unit <= @light

// A seed has no savings. Even its first unit has to come from a leaf.
pub fn Ledger.new() -> Ledger {
  claim result.light == 0 and result.spent == 0

  Ledger { light: 0, spent: 0 }
}

// The whole units of growth that the light has earned so far.
pub fn Ledger.earned(self) -> Int {
  claim result * light_per_unit <= @light < (result + 1) * light_per_unit
  claim @spent <= result

  @light / light_per_unit
}

pub fn Ledger.saved(self) -> Int {
  claim result >= 0

  @earned() - @spent
}

pub fn Ledger.gather(edit self, light: Int) {
  require light >= 0
  claim @light == old @light + light and @spent == old @spent

  @light += light
}

// Spends as many of the wanted units as have been saved, and returns how many that is.
pub fn Ledger.spend(edit self, wanted: Size) -> Int {
  claim result == min(wanted, old @saved())
  claim @spent == old @spent + result and @light == old @light

  units = min(wanted, @saved())
  @spent += units
  units
}
