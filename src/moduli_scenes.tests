// Builds from storage and loss moduli, and with the correction for temperature.
import server/scenarios { kill, start }
import ./lab {
  Options, add_sample_of, build, build_raw, gap_reason, numbers, one_modulus, pair_of, sign_up,
  two_moduli, upload_file,
}
import ./main
import ./sweep { Celsius, Decades }

with scenarios

const plateau = "100 100 100 100 100"
const from_1 = "1 10 100 1000 1e4"
const from_10 = "10 100 1000 1e4 1e5"

test "the loss modulus places a sweep on a plateau" {
  scenarios.run(main.main, () => {
    ann = sign_up("ann")
    sample = add_sample_of(ann, [two_moduli(plateau, from_10), two_moduli(plateau, from_1)])
    built = build(ann, sample, 20)
    expect built.status() == 201 and built.text_at("fit") == "both"
    expect pair_of(built) == "-1.0000 0.0000 0.0000 0.0000"
    expect built.json_at("doubtful_pairs") == "[]" and built.int_at("points.size") == 10
    expect numbers(built, "points.0", "log_frequency log_modulus log_loss")
      == "-1.0000 2.0000 0.0000"

    by_loss = build(ann, sample, 20, Options { fit: "loss" })
    expect pair_of(by_loss) == pair_of(built)
      and by_loss.json_at("points") == built.json_at("points")
    expect gap_reason(build(ann, sample, 20, Options { fit: "storage" })) == "flat"
  })
}

test "a little drift between two plateaus doesn't part a pair whose losses meet" {
  scenarios.run(main.main, () => {
    ann = sign_up("ann")
    (colder, drifted) = (two_moduli(plateau, from_10), "102 102 102 102 102")
    sample = add_sample_of(ann, [colder, two_moduli(drifted, from_1)])
    expect pair_of(build(ann, sample, 20, Options { fit: "both" }))
      == "-1.0000 0.0061 0.0086 0.0000"
    expect gap_reason(build(ann, sample, 20, Options { fit: "storage" })) == "no_common_modulus"

    apart = add_sample_of(ann, [colder, two_moduli(drifted, "1 2 3 4 5")])
    expect gap_reason(build(ann, apart, 20, Options { fit: "both" })) == "no_common_modulus"
  })
}

test "each modulus's own residual shows when one shift can't suit both" {
  scenarios.run(main.main, () => {
    ann = sign_up("ann")
    sample = add_sample_of(ann, [
      two_moduli(from_10, "1e4 1e6 1e8 1e10 1e12"),
      two_moduli(from_1, "1 100 1e4 1e6 1e8"),
    ])

    for (fit, pair, doubts) in [
      (
        "both",
        "-1.8000 0.6325 0.8000 0.4000",
        `[{"colder":20.000,"warmer":30.000,"reason":"ambiguous"}]`,
      ),
      ("storage", "-1.0000 0.0000 0.0000 2.0000", "[]"),
      ("loss", "-2.0000 0.0000 1.0000 0.0000", "[]"),
    ] {
      built = build(ann, sample, 20, Options { fit })
      expect built.text_at("fit") == fit and pair_of(built) == pair
      expect built.json_at("doubtful_pairs") == doubts
      expect ann.get("{sample}/curves/{built.text_at("id")}").body == built.body
    }
  })
}

test "a sample can change its kind, which keeps its curves and decides whether it takes a fit" {
  scenarios.run(main.main, () => {
    ann = sign_up("ann")
    sample = add_sample_of(ann, [two_moduli(plateau, from_10), two_moduli(plateau, from_1)])
    built = build(ann, sample, 20)
    for (temperature, code) in [("40", "mixed_sweeps"), ("30", "duplicate_temperature")] {
      refused = upload_file(ann, sample, temperature, one_modulus(from_1))
      expect refused.status() == 409 and refused.text_at("error") == code
    }

    for i in 0..2 {
      expect ann.delete("{sample}/sweeps/{built.text_at("shifts.{i}.sweep_id")}").status() == 204
    }

    expect build(ann, sample, 20, Options { fit: "both" }).text_at("error") == "unknown_reference"
    expect upload_file(ann, sample, "40", one_modulus(from_1)).status() == 201
    expect ann.get("{sample}/curves/{built.text_at("id")}").body == built.body

    for fit in ["storage", "loss", "both"] {
      refused = build(ann, sample, 40, Options { fit })
      expect refused.status() == 422 and refused.text_at("error") == "no_loss_modulus"
      expect build(ann, sample, 20, Options { fit }).text_at("error") == "unknown_reference"
    }

    for fit in [`"tan"`, `"Both"`, `""`, "null", "0", `["both"]`, `{"both":null}`, `{"both":[]}`] {
      expect build_raw(ann, sample, 40, "fit", fit).status() == 400
    }

    expect build(ann, sample, 40).status() == 201
    expect ann.get("{sample}/curves").int_at("items.size") == 2
  })
}

// These are 300 K and 400 K.
const round_kelvins: List<Celsius> = [26.85, 126.85]
const at_300 = "30 300 3000 3e4 3e5"
const at_400 = "4 40 400 4000 4e4"

test "the correction moves each sweep by its temperature, and leaves the reference alone" {
  scenarios.run(main.main, () => {
    ann = sign_up("ann")
    sample = add_sample_of(ann, [one_modulus(at_300), one_modulus(at_400)], at: round_kelvins)
    shifts = "0.log_shift 1.log_shift 0.log_vertical_shift 1.log_vertical_shift"
    for options in [Options {}, Options { correct_for_temperature: false }] {
      plain = build(ann, sample, 26.85, options)
      expect plain.json_at("correct_for_temperature") == "false"
      expect numbers(plain, "shifts", shifts) == "0.0000 -0.8751 0.0000 0.0000"
    }

    cold = build(ann, sample, 26.85, Options { correct_for_temperature: true })
    expect cold.json_at("correct_for_temperature") == "true" and cold.json_at("fit") == "null"
    expect numbers(cold, "shifts", shifts) == "0.0000 -1.0000 0.0000 -0.1249"
    expect numbers(cold, "points.0", "log_frequency log_modulus") == "-1.0000 0.4771"
    expect cold.json_at("points.0.log_loss") == "null"

    warm = build(ann, sample, 126.85, Options { correct_for_temperature: true })
    expect numbers(warm, "shifts", shifts) == "1.0000 0.0000 0.1249 0.0000"

    for value in [`"true"`, "1", "null"] {
      expect build_raw(ann, sample, 26.85, "correct_for_temperature", value).status() == 400
    }
  })
}

test "both moduli are corrected before any rule about pairs, and stay so after a restart" {
  scenarios.run(main.main, () => {
    ann = sign_up("ann")
    files = [two_moduli("303 306 309 312 315", at_300), two_moduli("400 404 408 412 416", at_400)]
    sample = add_sample_of(ann, files, at: round_kelvins)
    expect gap_reason(build(ann, sample, 26.85, Options { fit: "storage" })) == "no_common_modulus"

    for fit in ["both", "storage", "loss"] {
      built = build(ann, sample, 26.85, Options { fit, correct_for_temperature: true })
      expect pair_of(built) == "-1.0000 0.0000 0.0000 0.0000"
      expect numbers(built, "points.0", "log_modulus") == "2.4771"
      storage = Decades.read(built.json_at("points.0.log_modulus")) else panic("a number")
      expect built.json_at("points.0.log_loss") == "{storage - 2}"

      kill()
      start([])
      curve = "{sample}/curves/{built.text_at("id")}"
      expect ann.get(curve).body == built.body
      for i, file in files {
        expect ann.get("{curve}/sweeps/{built.text_at("shifts.{i}.sweep_id")}").body == file
      }
    }
  })
}
