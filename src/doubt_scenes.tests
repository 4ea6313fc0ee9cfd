import server/scenarios { Reply, TestClient, kill, start }
import ./lab { add_sample, build, sign_up, upload_file }
import ./main
import ./sweep

with scenarios

// The readings are separated by spaces.
fn file_of(frequencies: Str, moduli: Str) -> Text {
  values = moduli.words().list()
  var file = "frequency,modulus\n"
  for i, frequency in frequencies.words().list() { file.add("{frequency},{values[i]}\n") }
  file
}

// Returns the path of a new sample that has these files, at 20 °C, 30 °C and so on.
fn add_sample_of(client: TestClient, files: [Text]) -> Text {
  sample = add_sample(client)
  for i, file in files {
    expect upload_file(client, sample, "{20 + i * 10}", file).status() == 201
  }

  sample
}

fn four_places(reply: Reply, path: Str) -> Text {
  (reply.json_at(path).to_float() else panic("{path} isn't a number")).to_fixed(4)
}

// A melt's plateau with 2% of noise. Each sweep truly lies one decade from the next.
fn melt_files() -> List<Text> {
  [
    "194 199 204 204 202 213 220 217 243 254",
    "125 148 189 197 202 201 196 204 202 210",
    "12 30 75 125 148 189 197 202 201 196",
  ][..].map(moduli => file_of("0.1 0.2 0.5 1 2 5 10 20 50 100", moduli))
}

const first_is_ambiguous = `[{"colder":20.000,"warmer":30.000,"reason":"ambiguous"}]`

test "a noisy plateau keeps its shift and is doubted, at any reference and after a restart" {
  scenarios.run(main.main, () => {
    ann = sign_up("ann")
    sample = add_sample_of(ann, melt_files())
    built = build(ann, sample, 20)
    expect built.status() == 201
    expect List.filled_by(3, i => four_places(built, "shifts.{i}.log_shift"))
      == ["0.0000", "-1.8474", "-2.8474"]
    expect four_places(built, "shifts.1.pair.residual") == "0.0049"
    expect built.json_at("doubtful_pairs") == first_is_ambiguous
    expect build(ann, sample, 40).json_at("doubtful_pairs") == first_is_ambiguous

    kill()
    start([])
    expect ann.get("{sample}/curves/{built.text_at("id")}").body == built.body
  })
}

const decades = "1 10 100 1000 10000"

test "a pair is doubted just if a distant shift that's allowed fits within three times as well" {
  scenarios.run(main.main, () => {
    ann = sign_up("ann")
    for (colder, warmer, shift, residual, doubts) in [
      ("10 100 1000 10000 100000", decades, "-1.0000", "0.0000", "[]"),
      (decades, "1 10 300 1000 10000", "0.1218", "0.1549", "[]"),
      (decades, "1 10 400 1000 10000", "0.1547", "0.1958", first_is_ambiguous),

      // At -3 the residual is 0.0721, but there they share only two points of each.
      ("10 1000 100 10 500", "10 1000 100 10 750", "0.0176", "0.0432", "[]"),
    ] {
      built =
        build(ann, add_sample_of(ann, [file_of(decades, colder), file_of(decades, warmer)]), 20)
      expect built.status() == 201 and four_places(built, "shifts.1.log_shift") == shift
      expect four_places(built, "shifts.1.pair.residual") == residual
      expect built.json_at("doubtful_pairs") == doubts
    }
  })
}

test "one sweep has no pair to doubt" {
  scenarios.run(main.main, () => {
    ann = sign_up("ann")
    sample = add_sample_of(ann, [file_of(decades, decades)])
    expect build(ann, sample, 20).json_at("doubtful_pairs") == "[]"
  })
}

test "doubted pairs are listed coldest first, each with its own reason" {
  scenarios.run(main.main, () => {
    ann = sign_up("ann")
    sample = add_sample_of(ann, [
      file_of(decades, "1 10 400 1000 10000"),
      file_of(decades, decades),
      file_of(decades, decades),

      // Two readings are at almost the same frequency.
      file_of("1 1.00000001 10 100 1000 10000", "2 1 10 100 1000 10000"),
    ])

    for reference in [20, 40, 50] {
      expect build(ann, sample, sweep.Celsius(reference)).json_at("doubtful_pairs")
        == `[{"colder":20.000,"warmer":30.000,"reason":"ambiguous"},`
          + `{"colder":40.000,"warmer":50.000,"reason":"search_cut_short"}]`
    }
  })
}
