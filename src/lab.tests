// What a technician does, for the tests that run the whole server.
import format
import json { Json }
import server/scenarios { Reply, TestClient, anonymous, as_user }
import ./polymer
import ./sweep { Celsius }

// A sweep's file. Each argument is a column, with spaces between its readings. If `frequencies` is
// left out, they're a decade apart from 1 Hz.
pub fn one_modulus(moduli: Str, frequencies: Str = "") -> Text {
  file_of("frequency,modulus", frequencies, [moduli])
}

pub fn two_moduli(storage: Str, loss: Str, frequencies: Str = "") -> Text {
  file_of("frequency,storage,loss", frequencies, [storage, loss])
}

fn file_of(header: Str, frequencies: Str, columns: [Str]) -> Text {
  rows = List.filled_by(columns[0].words().count(), i => {
    frequency = if frequencies.is_empty() { "1e{i}" } else { reading(frequencies, i) }
    "{frequency},{columns.map(column => reading(column, i)).join(",")}\n"
  })

  "{header}\n{rows.join("")}"
}

fn reading(column: Str, row: Int) -> Text {
  copy (column.words().get(row) else panic("a column is too short"))
}

pub fn sign_up(name: Str) -> TestClient {
  as_user(name).with_login(anonymous().post("/join", "name={name}&password={name}+password", :form))
}

// Returns the new sample's path.
pub fn add_sample(client: TestClient, name: Str = "rubber") -> Text {
  id = client.post("/samples", json.object().put("name", name).finish()).text_at("id")
  "/samples/{id}"
}

pub fn upload_file(client: TestClient, sample: Str, temperature: Str, file: Str) -> Reply {
  client.post("{sample}/sweeps?temperature={temperature}", file, :text)
}

// Uploads the test polymer's sweep at this temperature.
pub fn upload(client: TestClient, sample: Str, temperature: Celsius) -> Reply {
  upload_file(client, sample, "{temperature}", polymer.file_at(temperature))
}

// Returns the path of a new sample that has these files. They're at 20 °C, 30 °C and so on, unless
// `at` has their temperatures.
pub fn add_sample_of(client: TestClient, files: [Text], at: [Celsius] = []) -> Text {
  sample = add_sample(client)
  for i, file in files {
    temperature = if at.is_empty() { Celsius(20 + i * 10) } else { at[i] }
    added = upload_file(client, sample, "{temperature}", file)
    expect added.status() == 201 and added.int_at("points") == file.lines().size - 1
    expect added.json_at("has_loss") == "{file.contains("loss")}"
  }

  sample
}

// Returns the path of a new sample that has the test polymer's sweeps at these temperatures.
pub fn add_measured_sample(client: TestClient, temperatures: [Celsius]) -> Text {
  add_sample_of(client, temperatures.map(polymer.file_at), at: temperatures)
}

// What a build may ask for. Whatever is none is left out of the request.
pub data Options {
  fit: Text? = none,
  correct_for_temperature: Bool? = none,
  min_frequency: F64? = none,
  max_frequency: F64? = none,
}

data BuildRequest is Json { reference: Celsius, options: format.Flat<Options> }

pub fn build(
  client: TestClient,
  sample: Str,
  reference: Celsius,
  options: Options = Options {},
) -> Reply {
  client.post("{sample}/curves", json.encode(BuildRequest {
    reference,
    options: format.Flat(options),
  }))
}

// Asks for a build with one option whose value is any JSON, to try those that `Options` can't hold.
pub fn build_raw(
  client: TestClient,
  sample: Str,
  reference: Celsius,
  option: Str,
  value: Str,
) -> Reply {
  client.post(
    "{sample}/curves",
    json.object().put("reference", reference).raw(option, value).finish(),
  )
}

pub fn float_at(reply: Reply, path: Str) -> F64 {
  reply.json_at(path).to_float() else panic("{path} isn't a number")
}

// The numbers under `path` with these names, to four places and with spaces between them.
pub fn numbers(reply: Reply, path: Str, names: Str) -> Text {
  names.words().map(name => float_at(reply, "{path}.{name}").to_fixed(4)).join(" ")
}

// The second sweep's shift against the first, and that pair's three residuals.
pub fn pair_of(reply: Reply) -> Text {
  numbers(reply, "shifts.1.pair", "log_shift residual storage_residual loss_residual")
}

// Why the coldest pair that was refused couldn't be joined.
pub fn gap_reason(reply: Reply) -> Text {
  expect reply.status() == 422 and reply.text_at("error") == "no_overlap"
  reply.text_at("pairs.0.reason")
}
