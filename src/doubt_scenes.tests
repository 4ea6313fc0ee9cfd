import server/scenarios { Reply, kill, start }
import ./lab { Options, add_sample_of, build, numbers, one_modulus, sign_up, two_moduli }
import ./main
import ./sweep { Celsius }

with scenarios

// A melt's plateau with 2% of noise. Each sweep truly lies one decade from the next.
fn melt_files() -> List<Text> {
  [
    "194 199 204 204 202 213 220 217 243 254",
    "125 148 189 197 202 201 196 204 202 210",
    "12 30 75 125 148 189 197 202 201 196",
  ][..].map(moduli => one_modulus(moduli, frequencies: "0.1 0.2 0.5 1 2 5 10 20 50 100"))
}

const first_is_ambiguous = `[{"colder":20.000,"warmer":30.000,"reason":"ambiguous"}]`
const first_is_backward = `[{"colder":20.000,"warmer":30.000,"reason":"wrong_direction"}]`

// The second sweep's shift, and then any doubts.
fn shift_and_doubts(built: Reply) -> Text {
  reasons = List.filled_by(built.int_at("doubtful_pairs.size"), i => {
    built.text_at("doubtful_pairs.{i}.reason")
  })

  "{numbers(built, "shifts.1", "log_shift")} {reasons.join(" ")}".trim()
}

test "a noisy plateau keeps its shift and is doubted, at any reference and after a restart" {
  scenarios.run(main.main, () => {
    ann = sign_up("ann")
    sample = add_sample_of(ann, melt_files())
    built = build(ann, sample, 20)
    expect built.status() == 201
    expect numbers(built, "shifts", "0.log_shift 1.log_shift 2.log_shift")
      == "0.0000 -1.8474 -2.8474"
    expect numbers(built, "shifts.1", "pair.residual") == "0.0049"
    expect built.json_at("doubtful_pairs") == first_is_ambiguous
    expect build(ann, sample, 40).json_at("doubtful_pairs") == first_is_ambiguous

    kill()
    start([])
    expect ann.get("{sample}/curves/{built.text_at("id")}").body == built.body
  })
}

const from_1 = "1 10 100 1000 10000"

test "a pair is ambiguous just if a distant shift that's allowed fits within three times as well" {
  scenarios.run(main.main, () => {
    ann = sign_up("ann")
    for (colder, warmer, shift, residual, doubts) in [
      ("10 100 1000 10000 100000", from_1, "-1.0000", "0.0000", "[]"),
      (from_1, "1 10 300 1000 10000", "0.1218", "0.1549", first_is_backward),
      (from_1, "1 10 400 1000 10000", "0.1547", "0.1958", first_is_ambiguous),

      // At -3 the residual is 0.0721, but there they share only two points of each.
      ("10 1000 100 10 500", "10 1000 100 10 750", "0.0176", "0.0432", first_is_backward),
    ] {
      built = build(ann, add_sample_of(ann, [one_modulus(colder), one_modulus(warmer)]), 20)
      expect built.status() == 201 and numbers(built, "shifts.1", "log_shift") == shift
      expect numbers(built, "shifts.1", "pair.residual") == residual
      expect built.json_at("doubtful_pairs") == doubts
    }
  })
}

test "one sweep has no pair to doubt" {
  scenarios.run(main.main, () => {
    ann = sign_up("ann")
    sample = add_sample_of(ann, [one_modulus(from_1)])
    expect build(ann, sample, 20).json_at("doubtful_pairs") == "[]"
  })
}

test "doubted pairs are listed coldest first, each with its own reason" {
  scenarios.run(main.main, () => {
    ann = sign_up("ann")
    sample = add_sample_of(ann, [
      one_modulus("1 10 400 1000 10000"),
      one_modulus(from_1),
      one_modulus(from_1),

      // Two readings are at almost the same frequency.
      one_modulus("2 1 10 100 1000 10000", frequencies: "1 1.00000001 10 100 1000 10000"),
    ])

    for reference in [20, 40, 50] {
      expect build(ann, sample, Celsius(reference)).json_at("doubtful_pairs")
        == `[{"colder":20.000,"warmer":30.000,"reason":"ambiguous"},`
          + `{"colder":30.000,"warmer":40.000,"reason":"same_readings"},`
          + `{"colder":40.000,"warmer":50.000,"reason":"search_cut_short"}]`
    }
  })
}

// The files of README.md's first example.
const at_15: Str = embed "../examples/15.csv"
const at_25: Str = embed "../examples/25.csv"
const at_35: Str = embed "../examples/35.csv"
const at_45: Str = embed "../examples/45.csv"
const example_temperatures: List<Celsius> = [15, 25, 35, 45]

test "README.md's first example has no doubts, and the values that it shows" {
  scenarios.run(main.main, () => {
    ann = sign_up("ann")
    sample = add_sample_of(ann, [at_15, at_25, at_35, at_45], at: example_temperatures)
    built = build(ann, sample, 25)
    expect built.json_at("doubtful_pairs") == "[]" and built.int_at("points.size") == 40
    expect numbers(built, "shifts", "0.log_shift 1.log_shift 2.log_shift 3.log_shift")
      == "0.9673 0.0000 -0.7940 -1.4574"
    expect numbers(built, "wlf", "c1 c2") == "8.8627 101.6234"
  })
}

test "two swapped files keep their shifts and are doubted, at any reference and after a restart" {
  scenarios.run(main.main, () => {
    ann = sign_up("ann")
    sample = add_sample_of(ann, [at_15, at_25, at_45, at_35], at: example_temperatures)
    built = build(ann, sample, 25)
    expect numbers(built, "shifts", "0.log_shift 1.log_shift 2.log_shift 3.log_shift")
      == "0.9673 0.0000 -1.4573 -0.7938"
    for reply in [built, build(ann, sample, 45)] {
      expect reply.json_at("doubtful_pairs")
        == `[{"colder":35.000,"warmer":45.000,"reason":"wrong_direction"}]`
    }

    kill()
    start([])
    expect ann.get("{sample}/curves/{built.text_at("id")}").body == built.body
  })
}

test "one sweep at two temperatures is doubted, in any order and even with the correction" {
  scenarios.run(main.main, () => {
    ann = sign_up("ann")
    lines = at_35.lines()
    reversed = "{lines[0]}\n" + lines[1..].reversed().join("\n")
    sample = add_sample_of(ann, [at_15, at_25, at_35, reversed], at: example_temperatures)
    for (options, shift) in [
      (Options {}, "0.0000"),
      (Options { correct_for_temperature: true }, "-0.0388"),
    ] {
      built = build(ann, sample, 25, options)
      expect numbers(built, "shifts.3", "pair.log_shift") == shift
      expect built.json_at("doubtful_pairs")
        == `[{"colder":35.000,"warmer":45.000,"reason":"same_readings"}]`
    }
  })
}

test "one file at two temperatures is ambiguous instead, if it has a rival" {
  scenarios.run(main.main, () => {
    ann = sign_up("ann")
    for (moduli, expected) in [
      ("100 100.0001 100.0002 100.0003 100.0004", "0.0000 ambiguous"),
      ("100 101 102 103 104", "0.0000 same_readings"),
    ] {
      sample = add_sample_of(ann, [one_modulus(moduli), one_modulus(moduli)])
      expect shift_and_doubts(build(ann, sample, 20)) == expected
    }
  })
}

test "readings are the same just if all that's inside the window is" {
  scenarios.run(main.main, () => {
    ann = sign_up("ann")
    rows = "frequency,storage,loss\n1,1,2\n10,10,20\n100,100,200\n1e3,1e3,2e3\n1e4,1e4,2e4\n"
    for (last, max_frequency, reason) in [
      ("1e5,1e5,2e5", none, "same_readings"),
      ("1e5,1.00000000001e5,2e5", none, "same_readings"),
      ("1e5,1e5,3e5", none, "wrong_direction"),
      ("2e5,2e5,2e5", none, "wrong_direction"),
      ("1e5,1e5,3e5", some(1e4), "same_readings"),
    ] {
      sample = add_sample_of(ann, [rows + "1e5,1e5,2e5", rows + last])
      built = build(ann, sample, 20, Options { fit: "storage", max_frequency })
      expect built.text_at("doubtful_pairs.0.reason") == reason
    }
  })
}

test "a pair that's joined by one modulus is doubted if the other's ranges don't meet" {
  scenarios.run(main.main, () => {
    ann = sign_up("ann")

    // These truly lie 4.2 decades apart, with a loss peak in the gap.
    columns = [
      ("235 240 251 264 283 325 376", "20.4 23.4 35.6 52.4 78.7 136 206"),
      ("3.95 6.52 11.6 17.4 25.6 41.8 59.9", "5.99 8.5 13.3 18.4 25.3 37.6 49.4"),
    ]

    frequencies = "1 2 5 10 20 50 100"
    sample = add_sample_of(ann, columns[..].map(((a, b)) => two_moduli(a, b, frequencies)))
    expect shift_and_doubts(build(ann, sample, 20, Options { fit: "loss" }))
      == "-0.9814 other_modulus_apart"

    exchanged = add_sample_of(ann, columns[..].map(((a, b)) => two_moduli(b, a, frequencies)))
    expect shift_and_doubts(build(ann, exchanged, 20, Options { fit: "storage" }))
      == "-0.9814 other_modulus_apart"
  })
}

test "the other modulus is compared after any correction, and only if it's carried along" {
  scenarios.run(main.main, () => {
    ann = sign_up("ann")
    files = [
      two_moduli("303 306 309 312 315", "30 300 3000 3e4 3e5"),
      two_moduli("400 404 408 412 416", "4 40 400 4000 4e4"),
    ]

    sample = add_sample_of(ann, files, at: [26.85, 126.85])
    for (options, expected) in [
      (Options { fit: "loss" }, "-0.8751 other_modulus_apart"),
      (Options { fit: "loss", correct_for_temperature: true }, "-1.0000"),
      (Options { fit: "both" }, "-0.8745"),
    ] {
      expect shift_and_doubts(build(ann, sample, 26.85, options)) == expected
    }
  })
}

test "ranges that touch inside the window meet, and a wrong direction comes first" {
  scenarios.run(main.main, () => {
    ann = sign_up("ann")
    (low, high) = ("1 10 100 1e3 1e4 1e5", "10 100 1e3 1e4 1e5 1e6")
    (whole, cropped) = (Options { fit: "loss" }, Options { fit: "loss", max_frequency: 1e4 })
    for (storage, losses, options, expected) in [
      ("1 2 3 4 5 6", (high, low), whole, "-1.0000"),
      ("1 2 3 4 5 5.9999999", (high, low), whole, "-1.0000 other_modulus_apart"),
      ("1 2 3 4 5 6", (high, low), cropped, "-1.0000 other_modulus_apart"),
      ("1 2 3 4 5 6", (low, high), cropped, "1.0000 wrong_direction"),
    ] {
      files = [two_moduli("6 7 8 9 10 11", losses.0), two_moduli(storage, losses.1)]
      expect shift_and_doubts(build(ann, add_sample_of(ann, files), 20, options)) == expected
    }
  })
}
