// How a master curve is built from a sample's sweeps.
import ./sweep { Celsius, Decades, Modulus, Sweep, log_kelvin }

pub type FittedModuli = both | storage | loss

// No two logarithms are further apart than this.
pub type VerticalShift = Decades where -800 <= it <= 800

// `fit` is none for sweeps with one modulus, or in a request that leaves it to the default.
pub data Method { fit: FittedModuli? = none, correct_for_temperature: Bool = false }

// Fills in the default, which is to fit both moduli if the sweeps have them.
pub fn Method.for_sweeps(self, sweeps: [Sweep]) -> Method {
  if @fit is none and sweeps.any(each => each.has_loss()) {
    Method { ..self, fit: :both }
  } else {
    self
  }
}

// The moduli that decide each pair's shift.
pub fn Method.fitted(self) -> List<Modulus> {
  match @fit {
    none | some(:storage) => [:storage]
    some(:loss) => [:loss]
    some(:both) => [:storage, :loss]
  }
}

// The modulus that moves with the other, and has no say in the shift.
pub fn Method.carried(self) -> Modulus? {
  match @fit {
    some(:storage) => :loss
    some(:loss) => :storage
    none | some(:both) => none
  }
}

// What to add to the log moduli that were measured at `from`, to compare them with those at `to`.
// Each logarithm is rounded by itself, so two sweeps end up exactly as far apart whatever `to` is.
pub fn Method.vertical_shift(self, from: Celsius, to: Celsius) -> VerticalShift {
  if @correct_for_temperature { log_kelvin(to) - log_kelvin(from) } else { 0 }
}
