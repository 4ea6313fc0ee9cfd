// The range of measured frequencies that one build uses.
import ./sweep { Logarithm, Sweep, logarithm }

// It's in the units of the sample's files.
pub type Frequency = F64 where it > 0.0 and it.is_finite(), "has to be a positive number"

// A bound that's none sets no limit.
pub data Window { min_frequency: Frequency? = none, max_frequency: Frequency? = none }

// Returns the sweep without its readings outside the window, or none if too few would be left.
pub fn Window.crop(self, measured: Sweep) -> Sweep? {
  measured.between(@min_frequency.map(log_frequency), @max_frequency.map(log_frequency))
}

fn log_frequency(bound: Frequency) -> Logarithm {
  logarithm(bound) else panic("a bound is positive and finite")
}
