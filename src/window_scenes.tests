// Builds from a window of frequencies.
import codec
import sha256
import tasks
import server/scenarios { Reply, kill, start, wait }
import ./lab {
  Options, add_sample_of, build, build_raw, float_at, gap_reason, numbers, one_modulus, pair_of,
  sign_up, two_moduli,
}
import ./main

with scenarios

// The last reading of each is spoiled.
const at_20 = one_modulus("10 100 1000 1e4 1e5 1e6 1e8")
const at_30 = one_modulus("1 10 100 1000 1e4 1e5 1e7")

const up_to_1e5 = Options { max_frequency: 1e5 }

fn bounds_of(built: Reply) -> Text {
  "{built.json_at("min_frequency")} to {built.json_at("max_frequency")}"
}

fn left_out(built: Reply) -> (Int, Int) {
  (built.int_at("shifts.0.points_left_out"), built.int_at("shifts.1.points_left_out"))
}

test "a window leaves out the spoiled readings, for its own build alone" {
  scenarios.run(main.main, () => {
    ann = sign_up("ann")
    sample = add_sample_of(ann, [at_20, at_30])
    built = build(ann, sample, 20, up_to_1e5)
    expect built.status() == 201 and built.json_at("doubtful_pairs") == "[]"
    expect numbers(built, "shifts.1", "log_shift pair.residual") == "-1.0000 0.0000"
    expect bounds_of(built) == "null to 100000" and left_out(built) == (1, 1)
    expect built.int_at("points.size") == 12
    expect numbers(built, "points", "0.log_frequency 0.log_modulus 11.log_frequency 11.log_modulus")
      == "-1.0000 0.0000 5.0000 6.0000"

    whole = build(ann, sample, 20)
    expect numbers(whole, "shifts.1", "log_shift pair.residual") == "-0.8822 0.2320"
    expect whole.text_at("doubtful_pairs.0.reason") == "ambiguous"
    expect bounds_of(whole) == "null to null" and left_out(whole) == (0, 0)
    expect whole.int_at("points.size") == 14
  })
}

// The files of README.md's soft rubber.
const rubber_at_15: Str = embed "../examples/both/15.csv"
const rubber_at_25: Str = embed "../examples/both/25.csv"
const rubber_at_35: Str = embed "../examples/both/35.csv"
const rubber_at_45: Str = embed "../examples/both/45.csv"

test "README.md's window keeps the soft rubber's WLF constants" {
  scenarios.run(main.main, () => {
    ann = sign_up("ann")
    files: List<Text> = [rubber_at_15, rubber_at_25, rubber_at_35, rubber_at_45]
    sample = add_sample_of(ann, files, at: [15, 25, 35, 45])
    built = build(ann, sample, 25, Options { correct_for_temperature: true, max_frequency: 16.0 })
    expect numbers(built, "shifts", "0.log_shift 1.log_shift 2.log_shift 3.log_shift")
      == "0.9672 0.0000 -0.7939 -1.4572"
    expect float_at(built, "wlf.c1").to_fixed(2) == "8.86"
    expect float_at(built, "wlf.c2").to_fixed(1) == "101.6"
    for i in 0..4 { expect built.int_at("shifts.{i}.points_left_out") == 3 }
    expect built.int_at("points.size") == 28 and built.json_at("doubtful_pairs") == "[]"
  })
}

test "the bounds are on the frequency as measured, and a reading at one is kept" {
  scenarios.run(main.main, () => {
    ann = sign_up("ann")
    sample = add_sample_of(ann, [at_20, at_30])
    for (window, bounds, shift, left, count, ends) in [
      (Options { max_frequency: 99_999.0 }, "null to 99999", "-1.0000", 2, 10, "-1.0000 4.0000"),
      (
        Options { min_frequency: 10.0, max_frequency: 1e5 },
        "10 to 100000",
        "-1.0000",
        2,
        10,
        "0.0000 5.0000",
      ),
      (Options { min_frequency: 100.0 }, "100 to null", "-0.8065", 2, 10, "1.1935 6.0000"),
      (
        Options { min_frequency: 0.5, max_frequency: 2e6 },
        "0.5 to 2000000",
        "-0.8822",
        0,
        14,
        "-0.8822 6.0000",
      ),
    ] {
      built = build(ann, sample, 20, window)
      expect bounds_of(built) == bounds and numbers(built, "shifts.1", "log_shift") == shift
      expect left_out(built) == (left, left) and built.int_at("points.size") == count
      expect numbers(built, "points", "0.log_frequency {count - 1}.log_frequency") == ends
      expect ann.get("{sample}/curves/{built.text_at("id")}").body == built.body
    }
  })
}

test "each sweep has its own count of readings left out" {
  scenarios.run(main.main, () => {
    ann = sign_up("ann")
    sample = add_sample_of(ann, [at_20, one_modulus("1 10 100 1000 1e4 1e5")])
    built = build(ann, sample, 20, up_to_1e5)
    expect numbers(built, "shifts.1", "log_shift") == "-1.0000"
    expect built.int_at("points.size") == 12 and left_out(built) == (1, 0)
  })
}

test "a pair is refused for the readings that remain" {
  scenarios.run(main.main, () => {
    ann = sign_up("ann")
    plateau = one_modulus("100 100 100 100 100 100 1000")
    sample = add_sample_of(ann, [plateau, plateau])
    whole = build(ann, sample, 20)
    expect numbers(whole, "shifts.1", "log_shift") == "0.0000"
    expect whole.text_at("doubtful_pairs.0.reason") == "same_readings"
    expect gap_reason(build(ann, sample, 20, up_to_1e5)) == "flat"
  })
}

test "a refused pair is told to try a wider window just if that left out one of its readings" {
  scenarios.run(main.main, () => {
    ann = sign_up("ann")
    (seven, six) =
      (one_modulus("100 100 100 100 100 100 1000"), one_modulus("100 100 100 100 100 100"))
    for (colder, warmer, advice) in [
      (seven, seven, "Try a wider window first."),
      (seven, six, "Try a wider window first."),
      (six, seven, "Try a wider window first."),
      (six, six, "Delete the flat sweep, or measure it over more frequencies."),
    ] {
      refused = build(ann, add_sample_of(ann, [colder, warmer]), 20, up_to_1e5)
      expect refused.status() == 422
      expect refused.body
        == `{"error":"no_overlap","message":"20 °C and 30 °C can't be joined: a curve is flat, so `
          + "no one shift fits best. {advice}"
          + `","pairs":[{"colder":20.000,"warmer":30.000,"reason":"flat"}]}`
    }
  })
}

test "in one refusal, only the pair that lost a reading is told to try a wider window" {
  scenarios.run(main.main, () => {
    ann = sign_up("ann")
    files = [
      one_modulus("1e10 1e11 1e12 1e13 1e14 1e15"),
      one_modulus("1e3 1e4 1e5 1e6 1e7"),
      one_modulus("1 10 100 1e3 1e4"),
    ]

    sample = add_sample_of(ann, files, at: [-5.5, 20, 30.25])
    refused = build(ann, sample, 20, Options { max_frequency: 1e4 })
    expect gap_reason(refused) == "no_common_modulus"
    expect refused.text_at("pairs.1.reason") == "too_few_shared_points"
    expect refused.text_at("message")
      == "-5.5 °C and 20 °C can't be joined: their curves never overlap. Try a wider window first. "
        + "20 °C and 30.25 °C can't be joined: where they agree best, they share fewer than three "
        + "points of each. Add a sweep between them."
  })
}

test "a window works with two moduli, any fit and the correction" {
  scenarios.run(main.main, () => {
    ann = sign_up("ann")
    files = [
      two_moduli("7 300 3e3 3e4 3e5 3e6 3e7", "7 30 300 3e3 3e4 3e5 3e6"),
      two_moduli("7 40 400 4e3 4e4 4e5 4e6", "7 4 40 400 4e3 4e4 4e5"),
    ]

    sample = add_sample_of(ann, files, at: [26.85, 126.85])
    for fit in [none, some("both"), some("storage"), some("loss")] {
      options = Options { fit, correct_for_temperature: true, min_frequency: 10.0 }
      cold = build(ann, sample, 26.85, options)
      expect pair_of(cold) == "-1.0000 0.0000 0.0000 0.0000" and cold.int_at("points.size") == 12
      expect numbers(cold, "shifts.1", "log_shift log_vertical_shift") == "-1.0000 -0.1249"
      expect numbers(cold, "points.0", "log_frequency log_modulus log_loss")
        == "0.0000 1.4771 0.4771"

      warm = build(ann, sample, 126.85, options)
      expect numbers(warm, "shifts", "0.log_shift 1.log_shift") == "1.0000 0.0000"
    }
  })
}

test "a bound that isn't a positive number gets 400, and so does a minimum above the maximum" {
  scenarios.run(main.main, () => {
    ann = sign_up("ann")
    sample = add_sample_of(ann, [at_20, at_30])
    for name in ["min_frequency", "max_frequency"] {
      for value in `0 -0.0 -1 1e999 null true [10] "high" "10" "NaN" "Infinity"`.words() {
        expect build_raw(ann, sample, 20, name, value).status() == 400
      }
    }

    for low in [1000.0, 10.00000000001] {
      backward = Options { min_frequency: low, max_frequency: 10.0 }
      expect build(ann, sample, 20, backward).status() == 400
    }

    expect ann.get("{sample}/curves").int_at("items.size") == 0
    expect build_raw(ann, sample, 20, "min_frequency", "10").status() == 201
  })
}

test "a window that leaves a sweep under five readings names it, and stores nothing" {
  scenarios.run(main.main, () => {
    ann = sign_up("ann")
    sample = add_sample_of(ann, [at_20, one_modulus("1 10 100 1000 1e4 1e5")])
    for (window, temperatures, named) in [
      (Options { min_frequency: 100.0 }, "[30.000]", "30 °C"),
      (Options { max_frequency: 1000.0 }, "[20.000,30.000]", "20 °C, 30 °C"),
      (Options { min_frequency: 10.0, max_frequency: 10.0 }, "[20.000,30.000]", "20 °C, 30 °C"),
      (Options { min_frequency: 1e300 }, "[20.000,30.000]", "20 °C, 30 °C"),
    ] {
      refused = build(ann, sample, 20, window)
      expect refused.status() == 422 and refused.text_at("error") == "too_few_points"
      expect refused.json_at("temperatures") == temperatures
      expect refused.text_at("message")
        == "A sweep needs at least 5 points, and the window leaves fewer at {named}. Widen it."
    }

    expect ann.get("{sample}/curves").int_at("items.size") == 0
  })
}

test "sweeps and files stay whole, and a windowed curve outlasts them" {
  scenarios.run(main.main, () => {
    ann = sign_up("ann")
    sample = add_sample_of(ann, [at_20, at_30])
    built = build(ann, sample, 20, up_to_1e5)
    listed = ann.get("{sample}/sweeps")
    for i in 0..2 {
      expect listed.int_at("items.{i}.points") == 7
      expect ann.delete("{sample}/sweeps/{listed.text_at("items.{i}.id")}").status() == 204
    }

    wait(1m)  // Files that nothing holds are removed meanwhile.
    kill()
    start([])
    curve = "{sample}/curves/{built.text_at("id")}"
    expect ann.get(curve).body == built.body
    for i, file in [at_20, at_30] {
      expect built.text_at("shifts.{i}.sha256") == codec.hex(sha256.sha256(file))
      expect ann.get("{curve}/sweeps/{built.text_at("shifts.{i}.sweep_id")}").body == file
    }
  })
}

test "builds at the same time each get their own window" {
  scenarios.run(main.main, () => {
    ann = sign_up("ann")
    sample = add_sample_of(ann, [at_20, at_30])
    (low, high, whole) = simulate(
      only: [],
      () => tasks.all(
        () => build(ann, sample, 20, up_to_1e5),
        () => build(ann, sample, 20, Options { min_frequency: 100.0 }),
        () => build(ann, sample, 20),
      ),
    )

    expect [low, high, whole][..].map(built => numbers(built, "shifts.1", "log_shift")).join(" ")
      == "-1.0000 -0.8065 -0.8822"
  })
}
