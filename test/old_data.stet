// A check that the built server opens data from before pairs were doubted, from before there were
// loss moduli, from before windows, and from before mixed-up files were doubted. The release of
// each time made a folder in fixtures/: its data, and its reply when it built each curve there.
import codec
import exec
import io
import json
import sha256
import web
import ./built_server

const files_before_doubts = embed "../fixtures/before_doubts/data/"
const reply_before_doubts: Str = embed "../fixtures/before_doubts/curve.json"
const files_before_loss = embed "../fixtures/before_loss/data/"
const reply_before_loss: Str = embed "../fixtures/before_loss/curve.json"
const files_before_windows = embed "../fixtures/before_windows/data/"
const reply_before_windows: Str = embed "../fixtures/before_windows/curve.json"
const files_before_mix_ups = embed "../fixtures/before_mix_ups/data/"
const reply_before_mix_ups: Str = embed "../fixtures/before_mix_ups/curve.json"
const reply_with_dittos: Str = embed "../fixtures/before_mix_ups/ditto_curve.json"

// Replies are compared as text, so that a change to the order of their fields or to a number's last
// digit is noticed too. So the next two functions put the newer fields into an old reply's text.
// Each step looks for some text that only one kind of object has.

// Adds the fields that came with loss moduli, as they are for one that's uncorrected.
fn with_one_modulus(reply: Str) -> Text {
  reply
    // The curve itself is the only object with `wlf`.
    .replace(`"wlf":`, `"fit":null,"correct_for_temperature":false,"wlf":`)
    // Each shift has a `pair`.
    .replace(`"pair":`, `"log_vertical_shift":0.000000000,"pair":`)
    // This brace closes a shift's pair. The reference's is null, so it's left alone.
    .replace(`},"wlf_residual":`, `,"storage_residual":null,"loss_residual":null},"wlf_residual":`)
    // Only a point has a comma before its `temperature`, since a shift begins with its own.
    .replace(`,"temperature":`, `,"log_loss":null,"temperature":`)
}

// Adds the fields that came with windows, as they are for a build with none.
fn with_no_window(reply: Str) -> Text {
  reply
    // This finds the curve itself.
    .replace(`"wlf":`, `"min_frequency":null,"max_frequency":null,"wlf":`)
    // This finds each shift, by the quote that closes its `sha256`. A pair has a `log_shift` too,
    // but that one follows a number.
    .replace(`","log_shift":`, `","points_left_out":0,"log_shift":`)
}

// `expected` is the reply that the curve should get today.
fn expect_old_curve(api: web.Client, sample: Str, expected: Str) {
  was = json.parse(expected)
  curve = was.at("id").text()
  fetched = api.get("/samples/{sample}/curves/{curve}")
  if fetched.body.utf8_lossy() != expected { panic("the old curve has changed") }

  for shift in was.at("shifts").items() {
    file = api.get("/samples/{sample}/curves/{curve}/sweeps/{shift.at("sweep_id").text()}").body
    if codec.hex(sha256.sha256(file)) != shift.at("sha256").text() { panic("a file has changed") }
  }

  listed = json.parse(api.get("/samples/{sample}/sweeps").body)
  kinds = listed.at("items").items().map(each => each.at("has_loss").bool())
  if kinds != was.at("shifts").items().map(_ => false) {
    panic("the old sweeps are listed wrongly")
  }
}

fn build(api: web.Client, sample: Str, request: Str) -> Text {
  api.post("/samples/{sample}/curves", :bytes("application/json", request)).body.utf8_lossy()
}

// A new curve has its own `id` and `built_at`. They come first, so all that's after them is
// compared.
fn expect_same_values(rebuilt: Str, expected: Str) {
  values = expected.cut_text(`"reference":`).1 else panic("a reply has a reference")
  if not rebuilt.ends_with(values) { panic("the new curve is wrong") }
}

// Opens an old data folder, and checks its first curve before `work` and again after a crash.
fn with_old_data<E>(files: [(Str, [u8])], expected: Str, work: fn(web.Client, Str) fails E) {
  io.make_folders("data/blobs")
  for (name, contents) in files {
    if name.strip_prefix("blobs/") is some(blob) {
      io.save("data/blobs/{blob}", contents)
    } else {
      io.save("data/{name}", contents)
    }
  }

  var server = built_server.start()
  api = built_server.sign_in("/login", "ann", "ann password")
  samples = json.parse(api.get("/samples").body)
  sample = samples.at("items").item(0).at("id").text()
  expect_old_curve(api, sample, expected)
  work(api, sample)

  server = built_server.crash_and_restart(server)
  expect_old_curve(api, sample, expected)
  _ = exec.stop(server, :term, 10s)
  io.remove_tree("data")
}

// The curve's `doubtful_pairs` goes just before its `shifts`.
fn check_before_doubts() {
  reply = with_no_window(with_one_modulus(reply_before_doubts))
  expected = reply.replace(`"shifts":`, `"doubtful_pairs":null,"shifts":`)
  with_old_data(files_before_doubts, expected, (api, sample) => {
    // A new build has all of the same values, and lists the pair.
    doubts = `"doubtful_pairs":[{"colder":20.000,"warmer":30.000,"reason":"ambiguous"}],`
    rebuilt = build(api, sample, `{"reference":20}`)
    expect_same_values(rebuilt, reply.replace(`"shifts":`, doubts + `"shifts":`))
  })
}

fn check_before_loss() {
  expected = with_no_window(with_one_modulus(reply_before_loss))
  with_old_data(files_before_loss, expected, (api, sample) => {
    expect_same_values(build(api, sample, `{"reference":26.85}`), expected)

    corrected = json.parse(build(api, sample, `{"reference":26.85,"correct_for_temperature":true}`))
    if corrected.at("shifts").item(1).at("log_shift").float() != -1.0 {
      panic("the corrected shift is wrong")
    }
  })
}

fn check_before_windows() {
  expected = with_no_window(reply_before_windows)
  with_old_data(files_before_windows, expected, (api, sample) => {
    cropped = json.parse(build(api, sample, `{"reference":20,"max_frequency":100000}`))
    if cropped.at("shifts").item(1).at("log_shift").float() != -1.0 {
      panic("the shift inside the window is wrong")
    }

    expect_same_values(build(api, sample, `{"reference":20}`), expected)
  })
}

// A file of nine rows with ditto marks, which would be refused today, was stored as five points.
fn expect_old_ditto_sweep(api: web.Client) {
  sample = json.parse(api.get("/samples").body).at("items").item(1).at("id").text()
  expect_old_curve(api, sample, reply_with_dittos)
  expect_same_values(build(api, sample, `{"reference":20}`), reply_with_dittos)

  listed = json.parse(api.get("/samples/{sample}/sweeps").body)
  stored = listed.at("items").item(0)
  if stored.at("points").int() != 5 { panic("the old sweep's points have changed") }

  sent =
    "frequency,note,modulus\n1,dry,10\n" + List.filled_by(8, i => "{i + 2},\",{i + 2}0\n").join("")
  file = api.get("/samples/{sample}/sweeps/{stored.at("id").text()}").body
  if file.utf8_lossy() != sent { panic("the old sweep's file has changed") }
}

// The first sample has the files for 35 °C and 45 °C swapped, and its curve has no doubts.
fn check_before_mix_ups() {
  with_old_data(files_before_mix_ups, reply_before_mix_ups, (api, sample) => {
    doubts = `"doubtful_pairs":[{"colder":35.000,"warmer":45.000,"reason":"wrong_direction"}]`
    rebuilt = build(api, sample, `{"reference":25}`)
    expect_same_values(rebuilt, reply_before_mix_ups.replace(`"doubtful_pairs":[]`, doubts))
    expect_old_ditto_sweep(api)
  })
}

fn main() {
  check_before_doubts()
  check_before_loss()
  check_before_windows()
  check_before_mix_ups()
}
