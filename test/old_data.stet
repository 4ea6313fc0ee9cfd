// A check that the built server opens data from before pairs were doubted. The release of that time
// made fixtures/before_doubts: its data folder, and its reply when it built the one curve there.
import codec
import exec
import io
import json { Json }
import settings
import sha256
import web

const old_files = embed "../fixtures/before_doubts/data/"
const old_reply: Str = embed "../fixtures/before_doubts/curve.json"

data LoggedIn is Json { token: Text }

// Starts the server, and waits until it says that it's ready.
fn start() -> exec.Child {
  program = settings.program("PROGRAM") else panic("PROGRAM isn't set")
  options = exec.Start { output: :pipe, error: :inherit, overrides: exec.any_environment() }
  :started(server) = exec.start(program, options) else panic("the server didn't start")
  if Exec.stream(server, :output)?.next() is none { panic("the server didn't start") }
  server
}

// Adds the fields that came with loss moduli, as they are for one that's uncorrected.
fn with_one_modulus(reply: Str) -> Text {
  reply
    .replace(`"wlf":`, `"fit":null,"correct_for_temperature":false,"wlf":`)
    .replace(`"pair":`, `"log_vertical_shift":0.000000000,"pair":`)
    .replace(`},"wlf_residual":`, `,"storage_residual":null,"loss_residual":null},"wlf_residual":`)
    .replace(`,"temperature":`, `,"log_loss":null,"temperature":`)
}

fn expect_old_curve(api: web.Client, sample: Str) {
  was = json.parse(old_reply)
  curve = was.at("id").text()
  expected = with_one_modulus(old_reply).replace(`"shifts":`, `"doubtful_pairs":null,"shifts":`)
  fetched = api.get("/samples/{sample}/curves/{curve}")
  if fetched.body.utf8_lossy() != expected { panic("the old curve has changed") }

  for shift in was.at("shifts").items() {
    file = api.get("/samples/{sample}/curves/{curve}/sweeps/{shift.at("sweep_id").text()}").body
    if codec.hex(sha256.sha256(file)) != shift.at("sha256").text() { panic("a file has changed") }
  }
}

fn main() {
  io.make_folders("data/blobs")
  for (name, contents) in old_files {
    if name.strip_prefix("blobs/") is some(blob) {
      io.save("data/blobs/{blob}", contents)
    } else {
      io.save("data/{name}", contents)
    }
  }

  url = settings.url("URL") else panic("URL isn't set")
  var api = web.Client { site: web.site(url) }, server = start()
  token = api.post_json<LoggedIn>("/login", `{"name":"ann","password":"ann password"}`).token
  api.auth = web.bearer_from_secret(copy token, url)
  samples = json.parse(api.get("/samples").body)
  sample = samples.at("items").item(0).at("id").text()
  expect_old_curve(api, sample)

  // A new build has all of the same values, and lists the pair.
  rebuilt = api.post("/samples/{sample}/curves", :bytes("application/json", `{"reference":20}`))
  doubts = `"doubtful_pairs":[{"colder":20.000,"warmer":30.000,"reason":"ambiguous"}],`
  updated = with_one_modulus(old_reply)
  values = updated.cut_text(`"reference":`).1 else panic("the old reply has a reference")
  if not rebuilt.body.ends_with(values.replace(`"shifts":`, doubts + `"shifts":`)) {
    panic("the new curve is wrong")
  }

  _ = exec.stop(server, :kill, 0s)
  server = start()
  expect_old_curve(api, sample)
  _ = exec.stop(server, :term, 10s)
}
