import tasks
import server/scenarios {
  set_disk_fault, Reply, becomes_true, count_files_containing, kill, start, wait,
}
import ./lab {
  add_measured_sample, add_sample, add_sample_of, build, float_at, numbers, one_modulus, sign_up,
  upload, upload_file,
}
import ./main
import ./polymer
import ./sweep

with scenarios

test "a build returns each shift with its upload and residual, and every point" {
  scenarios.run(main.main, () => {
    ann = sign_up("ann")
    sample = add_sample(ann)
    warm = upload_file(ann, sample, "30", one_modulus("1 10 100 1e3 1e4"))
    cold = upload_file(ann, sample, "20", one_modulus("10 100 1e3 1e4 1e5"))
    built = build(ann, sample, 30)
    expect built.status() == 201 and built.json_at("reference") == "30.000"

    for i, source in [cold, warm] {
      expect built.text_at("shifts.{i}.sweep_id") == source.text_at("id")
      expect built.text_at("shifts.{i}.sha256") == source.text_at("sha256")
      expect built.json_at("shifts.{i}.temperature") == source.json_at("temperature")
    }

    expect built.json_at("shifts.0.log_shift") == "1.000000000"
    expect built.json_at("shifts.0.pair")
      == `{"neighbor":30.000,"log_shift":1.000000000,"residual":0,`
        + `"storage_residual":null,"loss_residual":null}`
    expect built.json_at("shifts.1.log_shift") == "0.000000000"
    expect built.json_at("shifts.1.pair") == "null"
    expect built.json_at("fit") == "null"
    expect built.json_at("wlf") == "null"
      and built.text_at("no_wlf_reason") == "too_few_temperatures"
    expect built.int_at("points.size") == 10
    expect built.json_at("points.9")
      == `{"log_frequency":5.000000000,"log_modulus":5.000000000,"log_loss":null,"temperature":20.000}`
  })
}

test "a polymer's WLF constants are found, and the curve survives a crash" {
  scenarios.run(main.main, () => {
    ann = sign_up("ann")
    sample = add_measured_sample(ann, [40, 5, 25, -5, 15])
    built = build(ann, sample, 25)
    expect (float_at(built, "wlf.c1") - polymer.c1).abs() < 0.01
    expect (float_at(built, "wlf.c2") - polymer.c2).abs() < 0.1
    expect 0.0 < float_at(built, "shifts.0.wlf_residual").abs() < 0.001

    kill()
    start([])
    expect ann.get("{sample}/curves/{built.text_at("id")}").body == built.body
  })
}

test "a gap is named by its temperatures, and a sweep between them closes it" {
  scenarios.run(main.main, () => {
    ann = sign_up("ann")
    sample = add_measured_sample(ann, [-5, 25, 40])
    refused = build(ann, sample, 25)
    expect refused.status() == 422 and refused.text_at("error") == "no_overlap"
    expect refused.json_at("pairs")
      == `[{"colder":-5.000,"warmer":25.000,"reason":"no_common_modulus"}]`
    expect refused.text_at("message")
      == "-5 °C and 25 °C can't be joined: their curves never overlap. Add a sweep between them."

    expect upload(ann, sample, 10).status() == 201
    expect build(ann, sample, 25).status() == 201
  })
}

// A line with a slope of 1 that's at log modulus `from` at 1 Hz, and zigzags by `wobble`.
fn line_file(from: F64, wobble: F64 = 0.0) -> Text {
  moduli = List.filled_by(9, i => "{(10.0).pow(from + F64(i) + wobble * (-1.0).powi(i))}")
  one_modulus(moduli.join(" "))
}

test "a reply gives each sweep its own pair's residual and its own WLF residual" {
  scenarios.run(main.main, () => {
    ann = sign_up("ann")
    lines = [(9.0, 0.0), (7.0, 0.01), (5.0, 0.03), (5.0, 0.06), (5.0, 0.1)]
    files = lines[..].map(((from, wobble)) => line_file(from, wobble))
    sample = add_sample_of(ann, files, at: [0, 10, 20, 30, 40])
    built = build(ann, sample, 20)
    for (i, gap) in [(0, 0.01), (1, 0.02), (3, 0.03), (4, 0.04)] {
      expect float_at(built, "shifts.{i}.pair.residual").is_near(gap / (3.0).sqrt(), 1e-4)
    }

    (c1, c2) = (float_at(built, "wlf.c1"), float_at(built, "wlf.c2"))
    var squares = 0.0
    for i in 0..5 {
      offset = F64(i * 10 - 20)
      miss = float_at(built, "shifts.{i}.log_shift") + c1 * offset / (c2 + offset)
      expect float_at(built, "shifts.{i}.wlf_residual").is_near(miss, 1e-12)
      squares += miss * miss
    }

    expect squares > 0.01 and float_at(built, "wlf.residual").is_near((squares / 4.0).sqrt(), 1e-12)
  })
}

test "shifts that lie straight are stored, with no WLF constants or residuals" {
  scenarios.run(main.main, () => {
    ann = sign_up("ann")
    sample = add_sample_of(ann, [
      one_modulus("1e3 1e4 1e5 1e6 1e7"),
      one_modulus("100 1e3 1e4 1e5 1e6"),
      one_modulus("10 100 1e3 1e4 1e5"),
    ])

    built = build(ann, sample, 20)
    expect built.status() == 201 and built.json_at("doubtful_pairs") == "[]"
    expect numbers(built, "shifts", "0.log_shift 1.log_shift 2.log_shift")
      == "0.0000 -1.0000 -2.0000"
    expect built.json_at("wlf") == "null" and built.text_at("no_wlf_reason") == "not_wlf_shaped"
    for i in 0..3 { expect built.json_at("shifts.{i}.wlf_residual") == "null" }
    expect ann.get("{sample}/curves/{built.text_at("id")}").body == built.body
  })
}

test "a refusal names every gap with its reason, and stores nothing" {
  scenarios.run(main.main, () => {
    ann = sign_up("ann")
    flat = one_modulus("1e3 1e3 1e3 1e3 1e3", frequencies: "1 2 3 4 5")
    files = [line_file(30.0), line_file(9.0), line_file(8.0), line_file(1.0), flat]
    sample = add_sample_of(ann, files, at: [0, 10, 20, 30, 40])
    refused = build(ann, sample, 10)
    expect refused.status() == 422
    expect refused.json_at("pairs")
      == `[{"colder":0.000,"warmer":10.000,"reason":"no_common_modulus"},`
        + `{"colder":20.000,"warmer":30.000,"reason":"too_few_shared_points"},`
        + `{"colder":30.000,"warmer":40.000,"reason":"flat"}]`
    expect refused.text_at("message")
      == "0 °C and 10 °C can't be joined: their curves never overlap. Add a sweep between them. "
        + "20 °C and 30 °C can't be joined: where they agree best, they share fewer than three "
        + "points of each. Add a sweep between them. "
        + "30 °C and 40 °C can't be joined: a curve is flat, so no one shift fits best. "
        + "Delete the flat sweep, or measure it over more frequencies."
    expect ann.get("{sample}/curves").int_at("items.size") == 0
  })
}

test "a reference that wasn't measured is refused" {
  scenarios.run(main.main, () => {
    ann = sign_up("ann")
    for sample in [add_sample(ann), add_measured_sample(ann, [20, 30])] {
      refused = build(ann, sample, 25)
      expect refused.status() == 422 and refused.text_at("error") == "unknown_reference"
    }
  })
}

test "a retry gets the first curve, even if the sweeps can no longer be joined" {
  scenarios.run(main.main, () => {
    ann = sign_up("ann")
    sample = add_measured_sample(ann, [25, 40])
    retrying = ann.with_header("idempotency-key", "k")
    first = build(retrying, sample, 25)
    expect first.status() == 201 and upload(ann, sample, -20).status() == 201
    expect build(ann, sample, 25).status() == 422
    expect build(retrying, sample, 25).body == first.body
  })
}

test "a replaced sweep's file is kept for just as long as a curve names it" {
  scenarios.run(main.main, () => {
    ann = sign_up("ann")
    sample = add_measured_sample(ann, [25])
    file = polymer.file_at(35).replace("\n", ",first try\n")
    sweep_id = upload_file(ann, sample, "35", file).text_at("id")
    built = build(ann, sample, 25)
    curve = "{sample}/curves/{built.text_at("id")}"

    expect ann.delete("{sample}/sweeps/{sweep_id}").status() == 204
    new_id = upload_file(ann, sample, "35", polymer.file_at(36)).text_at("id")
    expect build(ann, sample, 25).text_at("shifts.1.sweep_id") == new_id
    wait(1m)
    kill()
    start([])

    expect ann.get("{sample}/curves").int_at("items.size") == 2
    expect ann.get(curve).body == built.body
    expect ann.get("{curve}/sweeps/{sweep_id}").body == file
    expect ann.get("{curve}/sweeps/{new_id}").status() == 404
    expect ann.get("{sample}/sweeps/{sweep_id}").status() == 404
    expect count_files_containing("first try") == 1

    expect ann.delete(curve).status() == 204 and ann.get(curve).status() == 404
    expect becomes_true(1m, () => count_files_containing("first try") == 0)
  })
}

test "deleting a sample never takes a curve with it" {
  scenarios.run(main.main, () => {
    ann = sign_up("ann")
    (sample, other) = (add_measured_sample(ann, [25, 35]), add_measured_sample(ann, [25]))
    curve = "{sample}/curves/{build(ann, sample, 25).text_at("id")}"
    expect ann.delete(sample).text_at("error") == "has_curves"

    expect ann.delete(curve).status() == 204 and ann.delete(sample).status() == 204
    expect ann.get("{sample}/sweeps").status() == 404 and ann.get("{sample}/curves").status() == 404
    expect ann.get("{other}/sweeps").int_at("items.size") == 1
  })
}

test "a build whose sweep is deleted meanwhile isn't stored" {
  scenarios.run(main.main, () => {
    ann = sign_up("ann")
    sample = add_measured_sample(ann, [25])
    sweep_id = upload(ann, sample, 35).text_at("id")

    // The build reads the sweeps while the deletion is still being saved.
    set_disk_fault(:slow(2s))
    (deleted, built) = tasks.all(
      () => ann.delete("{sample}/sweeps/{sweep_id}"),
      () => {
        wait(1s)
        build(ann, sample, 25)
      },
    )

    expect deleted.status() == 204
    expect built.status() == 409 and built.text_at("error") == "sweeps_changed"
    expect ann.get("{sample}/curves").int_at("items.size") == 0
  })
}

test "a build that races a deletion and an upload names just the files that it used" {
  scenarios.run(main.main, () => {
    ann = sign_up("ann")
    sample = add_measured_sample(ann, [25])
    sweep_id = upload(ann, sample, 35).text_at("id")
    (built, deleted, added) = simulate(
      only: [],
      () => tasks.all(
        () => build(ann, sample, 25),
        () => ann.delete("{sample}/sweeps/{sweep_id}"),
        () => upload(ann, sample, 15),
      ),
    )

    expect deleted.status() == 204 and added.status() == 201
    if built.status() != 201 {
      expect built.text_at("error") == "sweeps_changed"
      return
    }

    wait(1m)
    for i in 0..built.int_at("shifts.size") {
      temperature =
        sweep.Degrees.read(built.json_at("shifts.{i}.temperature")) else panic("a number")
      file = ann.get(
        "{sample}/curves/{built.text_at("id")}/sweeps/{built.text_at("shifts.{i}.sweep_id")}"
      )
      expect file.body == polymer.file_at(sweep.Celsius(temperature))
    }
  })
}

test "whatever fails, an acknowledged curve is kept and a retry doesn't save it twice" {
  scenarios.run(main.main, () => {
    ann = sign_up("ann")
    sample = add_measured_sample(ann, [25, 35])
    retrying = ann.with_header("idempotency-key", "k")
    first = simulate(() => build(retrying, sample, 25))

    if first.end is :status(201) {
      expect ann.get("{sample}/curves/{first.text_at("id")}").body == first.body
    }

    expect build(retrying, sample, 25).status() == 201
    expect ann.get("{sample}/curves").int_at("items.size") == 1
  })
}
