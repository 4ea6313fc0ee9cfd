// How a master curve is built from a sample's sweeps.
import ./sweep { Modulus, Sweep }

pub type FittedModuli = both | storage | loss

// `fit` is none for sweeps with one modulus, or in a request that leaves it to the default.
pub data Method { fit: FittedModuli? = none }

// Fills in the default, which is to fit both moduli if the sweeps have them.
pub fn Method.for_sweeps(self, sweeps: [Sweep]) -> Method {
  if @fit is none and sweeps.any(each => each.has_loss()) {
    Method { ..self, fit: :both }
  } else {
    self
  }
}

// The moduli that decide each pair's shift.
pub fn Method.fitted(self) -> List<Modulus> {
  match @fit {
    none | some(:storage) => [:storage]
    some(:loss) => [:loss]
    some(:both) => [:storage, :loss]
  }
}
