// Checks what a technician is told to do about each pair that can't be joined.
import ./polymer
import ./sweep { Sweep }
import ./window { Window }

// Two sweeps whose heights differ by 3 or 4 share too few points, and by more have no common
// modulus.
type Height = Int where 0 <= it <= 6

// It has readings a decade apart from 10 Hz to 1e5 Hz, and may have one more at either end.
data Drawn { height: Height, is_flat: Bool, has_lowest: Bool, has_highest: Bool }

fn Drawn.sweep(self, temperature: Celsius) -> Sweep {
  (first, last) = (if @has_lowest { 0 } else { 1 }, if @has_highest { 6 } else { 5 })
  logs = List.filled_by(last - first + 1, i => {
    (F64(first + i), F64(@height + if @is_flat { 3 } else { first + i }))
  })

  polymer.sweep_of(temperature, logs)
}

// Returns the reply's body, or none if there's a curve.
fn refusal_of(drawn: [Drawn], window: Window) -> json.Doc? {
  sweeps = List.filled_by(drawn.size, i => drawn[i].sweep(Celsius(i * 10)))
  _ = master_curve.build(sweeps, 0, window: window) catch reason {
    return json.parse(respond(reason).bytes() else panic("a refusal has a body"))
  }

  none
}

test "a refusal is that of the edited files, but a pair that lost readings is to widen its window" (
  drawn: [Drawn; 4],
  has_min: Bool,
  has_max: Bool,
) {
  window = Window {
    min_frequency: if has_min { 10.0 } else { none },
    max_frequency: if has_max { 1e5 } else { none },
  }

  edited = drawn[..].map(each => Drawn {
    ..each,
    has_lowest: each.has_lowest and not has_min,
    has_highest: each.has_highest and not has_max,
  })

  plain = refusal_of(edited, Window {}) else return
  given = refusal_of(drawn, window) else panic("a window joins what editing the files wouldn't")
  expect given.at("pairs").json() == plain.at("pairs").json()

  // Each pair has a sentence that says why, and then one that says what to do.
  var sentences: List<Text> =
    plain.at("message").text().trim_suffix(".").split_text(". ").map(each => copy each)
  for i, pair in plain.at("pairs").items() {
    at = (pair.at("colder").float() / 10.0).to_int() else panic("it's a temperature")
    expect not sentences[i * 2 + 1].contains("window")
    if drawn[at..=at + 1] != edited[at..=at + 1] {
      sentences[i * 2 + 1] = "Try a wider window first"
    }
  }

  expect given.at("message").text() == sentences.join(". ") + "."
}
