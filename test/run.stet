// A check of the built server, for what a simulation can't show: real sockets, files and signals,
// and the largest sample that the limits allow.
import exec
import json { Json }
import unix
import ./built_server

data Created is Json { id: Text }
data Wlf { c1: F64, c2: F64 }
data Point { log_frequency: F64, log_loss: F64? }
data Pair { reason: Text }
data Curve is Json { id: Text, wlf: Wlf, doubtful_pairs: List<Pair>, points: List<Point> }

const most_sweeps = 100
const most_points = 1_000
const largest_file = 1 << 20

// A sweep of a polymer whose WLF constants at 25 °C are 8.86 and 101.6. A last column pads the
// file to the largest size. If it has two moduli, they also rise with absolute temperature.
fn sweep_file(temperature: F64, has_loss: Bool) -> Text {
  shift = -8.86 * (temperature - 25.0) / (101.6 + temperature - 25.0)
  scale = (temperature + 273.15) / 298.15
  var file: Text = if has_loss {
    "frequency,storage,loss,remark"
  } else {
    "frequency,modulus,remark"
  }

  for i in 0..most_points {
    x = F64(i) * 0.003 - 1.0
    modulus = (10.0).pow(7.5 + 1.5 * ((x + shift) / 4.0).tanh())
    loss = (10.0).pow(6.5 + 1.0 / ((x + shift) / 3.0).cosh())
    moduli = if has_loss { "{modulus * scale},{loss * scale}" } else { "{modulus}" }
    file.add("\n{(10.0).pow(x)},{moduli},")
  }

  file + "x".repeat(largest_file - file.size)
}

fn expect_true_constants(wlf: Wlf) {
  if (wlf.c1 - 8.86).abs() > 1e-4 or (wlf.c2 - 101.6).abs() > 1e-3 {
    panic("the constants are wrong: {wlf}")
  }
}

fn check_largest_sample(name: Str, has_loss: Bool) {
  var server = built_server.start()
  api = built_server.sign_in("/join", name, "a long password")
  sample = api.post_json<Created>("/samples", `{"name":"rubber"}`).id

  var last_sweep = ""
  for temperature in 0..most_sweeps {
    file = sweep_file(F64(temperature), has_loss)
    sent = api.post("/samples/{sample}/sweeps?temperature={temperature}", :bytes("text/csv", file))
    last_sweep = json.decode<Created>(sent.body).id
  }

  request = if has_loss {
    `{"reference":25,"correct_for_temperature":true}`
  } else {
    `{"reference":25}`
  }

  curve = api.post_json<Curve>("/samples/{sample}/curves", request)
  if curve.points.size != most_sweeps * most_points { panic("points are missing") }
  if curve.points.any(point => (point.log_loss is none) == has_loss) { panic("a loss is wrong") }
  if not curve.doubtful_pairs.is_empty() { panic("a smooth pair is doubted") }
  expect_true_constants(curve.wlf)

  // A sweep's first 734 points reach 15.8 Hz.
  windowed = request.replace("}", `,"max_frequency":15.9}`)
  cropped = api.post_json<Curve>("/samples/{sample}/curves", windowed)
  if cropped.points.size != most_sweeps * 734 { panic("the window has the wrong points") }
  expect_true_constants(cropped.wlf)

  // The curve and its files are really on the disk.
  server = built_server.crash_and_restart(server)
  if api.get_json<Curve>("/samples/{sample}/curves/{curve.id}") != curve {
    panic("the curve is lost")
  }

  kept = api.get("/samples/{sample}/curves/{curve.id}/sweeps/{last_sweep}")
  if kept.body.utf8_lossy() != sweep_file(F64(most_sweeps - 1), has_loss) {
    panic("the file is lost")
  }

  // On Windows, :term is a kill.
  stopped = exec.stop(server, :term, 10s)
  if stopped is not :exited(0) and Process.system() is not :windows {
    panic("the server didn't stop cleanly")
  }
}

fn main() {
  check_largest_sample("ann", has_loss: false)
  check_largest_sample("bo", has_loss: true)
}
