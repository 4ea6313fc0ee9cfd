// The range of measured frequencies that one build uses.
import ./sweep { Logarithm, Point, Sweep, logarithm }

// It's in the units of the sample's files.
pub type Frequency = F64 where it > 0.0 and it.is_finite(), "has to be a positive number"

// A bound that's none sets no limit.
pub data Window { min_frequency: Frequency? = none, max_frequency: Frequency? = none }

// Whether a reading is at one of the bounds or between them.
pub spec fn Window.has(self, point: Point) -> Bool {
  (if @min_frequency is some(low) { log_frequency(low) <= point.log_frequency })
    and if @max_frequency is some(high) { point.log_frequency <= log_frequency(high) }
}

pub spec fn Window.readings_of(self, measured: Sweep) -> [Point] {
  measured.points.filter(point => @has(point))
}

// Returns the sweep without its readings outside the window, or none if too few would be left.
pub fn Window.crop(self, measured: Sweep) -> Sweep? {
  claim match result {
    some(kept) => kept.temperature == measured.temperature and kept.points == @readings_of(measured)
    none => @readings_of(measured).size < 5
  }

  claim if result is some(kept) { kept.has_loss() == measured.has_loss() }
  claim if @min_frequency is none and @max_frequency is none { result == some(measured) }

  measured.between(@min_frequency.map(log_frequency), @max_frequency.map(log_frequency))
}

fn log_frequency(bound: Frequency) -> Logarithm {
  logarithm(bound) else panic("a bound is positive and finite")
}
