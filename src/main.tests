// These tests run the real server on a simulated network, disk and clock.
import server/access_test { Customer }
import server/request_search
import server/scenarios { TestClient, anonymous, as_user, day, kill, start, wait }
import server/two_worlds
import ./lab { add_sample, build, sign_up, upload_file }

fn with_server(scenario: fn()) { scenarios.run(main, scenario) }

fn log_in(name: Str) -> TestClient {
  as_user(name)
    .with_login(anonymous().post("/login", "name={name}&password={name}+password", :form))
}

test "a sample is saved once for each idempotency key, and survives a crash" with scenarios {
  with_server(() => {
    ann = sign_up("ann").with_header("idempotency-key", "k")
    for _ in 0..2 {
      expect ann.post("/samples", `{"name":"rubber"}`).status() == 201
    }

    kill()
    start([])
    expect ann.get("/samples").int_at("items.size") == 1
  })
}

// The name heads a column, so that a leak of the file is recognized.
fn small_file(name: Str) -> Text { "frequency,modulus,{name}\n1,1,\n2,2,\n3,3,\n4,4,\n5,5,\n" }

// The next two tests find each route by themselves. If one of them can't make a request work,
// send that route one here.
fn set_up_customer(name: Str) -> Customer {
  (owner, spare) = (sign_up(name), log_in(name))
  sample = add_sample(owner, "{name}'s rubber")

  // With its decimal places, the temperature is one that the access test varies in each copy of
  // this request.
  expect upload_file(owner, sample, "25.000", small_file(name)).status() == 201
  expect build(owner, sample, 25).status() == 201
  Customer { people: [owner], leavers: [(spare, spare.new_request("POST", "/logout", ""))] }
}

test "each route keeps technicians apart" with scenarios {
  set_time_limit(5m)
  access_test.run(with_server, set_up_customer)
}

// This sends thousands of generated requests, and fails if one breaks a rule in state.stet, causes
// a panic or gets a 500.
test "no sequence of requests breaks a rule" (seed: request_search.Seed) with scenarios {
  set_time_limit(5m)
  request_search.run(with_server, seed, set_up_customer)
}

// This runs in two worlds, and Ann does her work in only one. Then Bo and a guest try every route,
// and the test fails if they're sent anything different.
test "nobody else can tell that Ann has a sample, a sweep or a curve" with scenarios {
  set_time_limit(5m)
  two_worlds.run(with_server, worlds => {
    (ann, bo) = (sign_up("ann"), sign_up("bo"))
    outsiders = [bo, anonymous()]
    added = worlds.secretly(ann, outsiders, () => ann.post("/samples", `{"name":"rubber"}`))
    sample = "/samples/{added.text_at("id")}"
    sweep = worlds.secretly(ann, outsiders, () => upload_file(ann, sample, "25", small_file("ann")))
    curve = worlds.secretly(ann, outsiders, () => build(ann, sample, 25))

    for outsider in outsiders {
      _ = upload_file(outsider, sample, "25", small_file("bo"))
      _ = build(outsider, sample, 25)
      _ = outsider.delete("{sample}/curves/{curve.text_at("id")}")
      _ = outsider.delete("{sample}/sweeps/{sweep.text_at("id")}")
      _ = outsider.delete(sample)
    }
  })
}

// Bo has work of his own here, under the same name and temperatures, so each route succeeds for
// him.
test "Ann's work makes no difference to Bo's own" with scenarios {
  set_time_limit(5m)
  two_worlds.run(with_server, worlds => {
    (ann, bo) = (sign_up("ann"), sign_up("bo"))
    (anns, bos) = (add_sample(ann), add_sample(bo))

    // A server's first upload takes longer than the rest, and an id shows when it was made.
    expect upload_file(bo, bos, "15", small_file("bo")).status() == 201
    for temperature in ["25", "35"] {
      _ = worlds.secretly(ann, [bo], () => upload_file(ann, anns, temperature, small_file("ann")))
    }

    _ = worlds.secretly(ann, [bo], () => build(ann, anns, 25))
    expect upload_file(bo, bos, "25", small_file("bo")).status() == 201
    expect build(bo, bos, 25).status() == 201 and build(bo, bos, 35).status() == 422
    expect bo.delete(add_sample(bo)).status() == 204 and bo.delete(anns).status() == 404
  })
}

test "an old session needs the password to delete the account" with scenarios {
  with_server(() => {
    ann = sign_up("ann")
    wait(day)
    expect ann.delete("/me").status() == 403
    expect ann.call("DELETE", "/me", `{"password":"ann password"}`).status() == 204
  })
}
