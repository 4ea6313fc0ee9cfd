// These run the real server with clients that write raw HTTP, and send it SIGTERM at a set time.
import fake_net
import json
import sim
import system { FakeDisk, FakeEnv, FakeLog }
import tasks
import server/fakes { FakeSignal }
import ./main
import ./polymer
import ./sweep

with fake_net,
  Env = FakeEnv.new(),
  Log = FakeLog.new(),
  Fs, Disk, FileInfo, FileControl = FakeDisk.new()

// `status` is none if no response came.
data Answer { status: Int?, body: Text }

fn Answer.text_at(self, name: Str) -> Text { json.parse(@body).at(name).text() }

fn Answer.item_count(self) -> Int { json.parse(@body).at("items").items().count() }

fn request_text(token: Str, route: Str, body: Str = "") -> Text {
  credential = if token.is_empty() { "" } else { "authorization: Bearer {token}\r\n" }
  "{route} HTTP/1.1\r\nhost: localhost\r\nconnection: close\r\n{credential}"
    + "content-type: application/json\r\ncontent-length: {body.size}\r\n\r\n{body}"
}

fn send(text: Str, hangs_up: Bool = false) -> Answer {
  (reply, _) = fakes.send_request(8080, text, hangs_up, 0)
  Answer { status: reply.words().get(1)?.to_int(), body: reply.cut_text("\r\n\r\n").1 else "" }
}

data Lab { token: Text, sample: Text }

fn Lab.call(self, method: Str, path: Str, body: Str = "") -> Answer {
  send(request_text(@token, "{method} {@sample}{path}", body))
}

fn open_lab() -> Lab {
  joined = send(request_text("", "POST /join", `{"name":"ann","password":"a long password"}`))
  token = joined.text_at("token")
  id = send(request_text(token, "POST /samples", `{"name":"rubber"}`)).text_at("id")
  Lab { token, sample: "/samples/{id}" }
}

// Runs the server until SIGTERM, which comes `at_ms` into the test, and returns what its client
// did.
fn serve_until<T: Owned>(at_ms: Size, client: concurrent fn() -> T) -> T {
  sim.fast_hashes()
  fakes.reset_process()
  with Signal = FakeSignal { at_ms } {
    (code, outcome) = tasks.all(
      () => main.main(),
      () => {
        _ = tasks.sleep(1s)
        client()
      },
    )

    expect code == 0
    outcome
  }
}

test "an upload that's cut off isn't taken for a shorter sweep" {
  serve_until(5_000, () => {
    lab = open_lab()
    whole = request_text(lab.token, "POST {lab.sample}/sweeps?temperature=25", polymer.file_at(25))
    expect send(whole[..whole.size - 100], hangs_up: true).status != 201
    expect lab.call("GET", "/sweeps").item_count() == 0
    expect send(whole).status == 201
  })
}

// The build takes no simulated time, so the request is sent to arrive along with the signal, or
// just before or after it, and the simulation tries the orders of their steps.
test "a shutdown that races a build saves the whole curve and sends it, or saves nothing" {
  set_time_limit(120s)
  lead = 1ms * each(0, 10, 12)
  send_at = Clock.monotonic() + 5s - lead
  (lab, built) = simulate(only: [], () => serve_until(5_000, () => {
    lab = open_lab()
    for temperature in [15, 25, 35] {
      file = polymer.file_at(sweep.Celsius(temperature))
      expect lab.call("POST", "/sweeps?temperature={temperature}", file).status == 201
    }

    _ = tasks.sleep(send_at - Clock.monotonic())
    (lab, lab.call("POST", "/curves", `{"reference":25}`))
  }))

  serve_until(30_000, () => {
    expect lab.call("GET", "/sweeps").item_count() == 3
    if built.status == 201 {
      expect lab.call("GET", "/curves").item_count() == 1
      expect lab.call("GET", "/curves/{built.text_at("id")}").body == built.body
    } else {
      expect lab.call("GET", "/curves").item_count() == 0
    }
  })
}
