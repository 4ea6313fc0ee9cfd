// What a technician does, for the tests that run the whole server.
import json
import server/scenarios { Reply, TestClient, anonymous, as_user }
import ./polymer
import ./sweep { Celsius }

pub fn sign_up(name: Str) -> TestClient {
  as_user(name).with_login(anonymous().post("/join", "name={name}&password={name}+password", :form))
}

// Returns the new sample's path.
pub fn add_sample(client: TestClient, name: Str = "rubber") -> Text {
  id = client.post("/samples", json.object().put("name", name).finish()).text_at("id")
  "/samples/{id}"
}

pub fn upload_file(client: TestClient, sample: Str, temperature: Str, file: Str) -> Reply {
  client.post("{sample}/sweeps?temperature={temperature}", file, :text)
}

// Uploads the test polymer's sweep at this temperature.
pub fn upload(client: TestClient, sample: Str, temperature: Celsius) -> Reply {
  upload_file(client, sample, "{temperature}", polymer.file_at(temperature))
}

// Returns the path of a new sample that has the test polymer's sweeps at these temperatures.
pub fn add_measured_sample(client: TestClient, temperatures: [Celsius]) -> Text {
  sample = add_sample(client)
  for temperature in temperatures { expect upload(client, sample, temperature).status() == 201 }
  sample
}

pub fn build(client: TestClient, sample: Str, reference: Celsius) -> Reply {
  client.post("{sample}/curves", json.object().put("reference", reference).finish())
}
