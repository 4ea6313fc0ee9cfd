// What a technician does, for the tests that run the whole server.
import json
import server/scenarios { Reply, TestClient, anonymous, as_user }
import ./polymer
import ./sweep { Celsius }

pub fn sign_up(name: Str) -> TestClient {
  as_user(name).with_login(anonymous().post("/join", "name={name}&password={name}+password", :form))
}

// Returns the new sample's path.
pub fn add_sample(client: TestClient, name: Str = "rubber") -> Text {
  id = client.post("/samples", json.object().put("name", name).finish()).text_at("id")
  "/samples/{id}"
}

pub fn upload_file(client: TestClient, sample: Str, temperature: Str, file: Str) -> Reply {
  client.post("{sample}/sweeps?temperature={temperature}", file, :text)
}

// Uploads the test polymer's sweep at this temperature.
pub fn upload(client: TestClient, sample: Str, temperature: Celsius) -> Reply {
  upload_file(client, sample, "{temperature}", polymer.file_at(temperature))
}

// Returns the path of a new sample that has the test polymer's sweeps at these temperatures.
pub fn add_measured_sample(client: TestClient, temperatures: [Celsius]) -> Text {
  sample = add_sample(client)
  for temperature in temperatures { expect upload(client, sample, temperature).status() == 201 }
  sample
}

pub fn build(client: TestClient, sample: Str, reference: Celsius) -> Reply {
  client.post("{sample}/curves", json.object().put("reference", reference).finish())
}

// The numbers under `path` with these names, to four places.
pub fn numbers(reply: Reply, path: Str, names: Str) -> Text {
  names.words()
    .map(name => {
      value = reply.json_at("{path}.{name}").to_float() else panic("{path}.{name} isn't a number")
      value.to_fixed(4)
    })
    .join(" ")
}

pub fn pair_of(reply: Reply) -> Text {
  numbers(reply, "shifts.1.pair", "log_shift residual storage_residual loss_residual")
}

pub fn gap_reason(reply: Reply) -> Text {
  expect reply.status() == 422 and reply.text_at("error") == "no_overlap"
  reply.text_at("pairs.0.reason")
}
