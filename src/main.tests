// These tests run the real server on a simulated network, disk and clock.
import json
import server/access_test { Customer }
import server/request_search
import server/scenarios {
  TestClient, anonymous, as_user, becomes_true, checkpoint, count_files_containing, day, kill,
  start, wait,
}
import server/two_worlds
import ./lab { Options, add_sample, build, sign_up, upload_file }

fn with_server(scenario: fn()) { scenarios.run(main, scenario) }

fn log_in(name: Str) -> TestClient {
  as_user(name)
    .with_login(anonymous().post("/login", "name={name}&password={name}+password", :form))
}

test "a sample is saved once for each idempotency key, and survives a crash" with scenarios {
  with_server(() => {
    ann = sign_up("ann").with_header("idempotency-key", "k")
    for _ in 0..2 {
      expect ann.post("/samples", `{"name":"rubber"}`).status() == 201
    }

    kill()
    start([])
    expect ann.get("/samples").int_at("items.size") == 1
  })
}

// The name heads a column, so that a leak of the file is recognized.
fn small_file(name: Str) -> Text { "frequency,modulus,{name}\n1,1,\n2,2,\n3,3,\n4,4,\n5,5,\n" }

// The next two tests find each route by themselves. If one of them can't make a request work,
// send that route one here.
fn set_up_customer(name: Str) -> Customer {
  (owner, spare) = (sign_up(name), log_in(name))
  sample = add_sample(owner, "{name}'s rubber")

  // With its decimal places, the temperature is one that the access test varies in each copy of
  // this request.
  expect upload_file(owner, sample, "25.000", small_file(name)).status() == 201
  expect build(owner, sample, 25).status() == 201

  melt = add_sample(owner, "{name}'s melt")
  with_loss = "frequency,storage,loss,{name}\n1,1,5,\n2,2,4,\n3,3,3,\n4,4,2,\n5,5,1,\n"
  expect upload_file(owner, melt, "25.000", with_loss).status() == 201
  options = Options {
    fit: "loss",
    correct_for_temperature: true,
    min_frequency: 0.5,
    max_frequency: 5.0,
  }

  expect build(owner, melt, 25, options).status() == 201
  expect owner.delete(add_sample(owner, "{name}'s glass")).status() == 204
  Customer { people: [owner], leavers: [(spare, spare.new_request("POST", "/logout", ""))] }
}

test "each route keeps technicians apart" with scenarios {
  set_time_limit(5m)
  access_test.run(with_server, set_up_customer)
}

// This sends thousands of generated requests, and fails if one breaks a rule in state.stet, causes
// a panic or gets a 500.
test "no sequence of requests breaks a rule" (seed: request_search.Seed) with scenarios {
  set_time_limit(5m)
  request_search.run(with_server, seed, set_up_customer)
}

// This runs in two worlds, and Ann does her work in only one. Then Bo and a guest try every route,
// and the test fails if they're sent anything different.
test "nobody else can tell that Ann has a sample, a sweep or a curve" with scenarios {
  set_time_limit(5m)
  two_worlds.run(with_server, worlds => {
    (ann, bo) = (sign_up("ann"), sign_up("bo"))
    outsiders = [bo, anonymous()]
    added = worlds.secretly(ann, outsiders, () => ann.post("/samples", `{"name":"rubber"}`))
    sample = "/samples/{added.text_at("id")}"
    sweep = worlds.secretly(ann, outsiders, () => upload_file(ann, sample, "25", small_file("ann")))
    curve = worlds.secretly(ann, outsiders, () => build(ann, sample, 25))

    for outsider in outsiders {
      _ = upload_file(outsider, sample, "25", small_file("bo"))
      _ = build(outsider, sample, 25)
      _ = outsider.delete("{sample}/curves/{curve.text_at("id")}")
      _ = outsider.delete("{sample}/sweeps/{sweep.text_at("id")}")
      _ = outsider.delete(sample)
    }
  })
}

// Bo has work of his own here, under the same name and temperatures, so each route succeeds for
// him.
test "Ann's work makes no difference to Bo's own" with scenarios {
  set_time_limit(5m)
  two_worlds.run(with_server, worlds => {
    (ann, bo) = (sign_up("ann"), sign_up("bo"))
    (anns, bos) = (add_sample(ann), add_sample(bo))

    // A server's first upload takes longer than the rest, and an id shows when it was made.
    expect upload_file(bo, bos, "15", small_file("bo")).status() == 201
    for temperature in ["25", "35"] {
      _ = worlds.secretly(ann, [bo], () => upload_file(ann, anns, temperature, small_file("ann")))
    }

    _ = worlds.secretly(ann, [bo], () => build(ann, anns, 25))
    expect upload_file(bo, bos, "25", small_file("bo")).status() == 201
    expect build(bo, bos, 25).status() == 201 and build(bo, bos, 35).status() == 422
    expect bo.delete(add_sample(bo)).status() == 204 and bo.delete(anns).status() == 404
  })
}

test "an old session needs the password to delete the account" with scenarios {
  with_server(() => {
    ann = sign_up("ann")
    wait(day)
    expect ann.delete("/me").status() == 403
    expect ann.call("DELETE", "/me", `{"password":"ann password"}`).status() == 204
  })
}

test "deleting an account deletes its files, and nobody else's" with scenarios {
  with_server(() => {
    (ann, bo) = (set_up_customer("annabel").people[0], set_up_customer("boris").people[0])
    expect count_files_containing("modulus,annabel") == 1
    expect ann.delete("/me").status() == 204
    expect becomes_true(5m, () => count_files_containing("modulus,annabel") == 0)
    expect count_files_containing("modulus,boris") == 1
    expect bo.get("/samples").int_at("items.size") == 2
  })
}

// The store logs a change that's large enough to hold up other writers.
test "deleting a large account doesn't hold up other technicians" with scenarios {
  set_time_limit(5m)
  with_server(() => {
    ann = sign_up("ann")
    for _ in 0..20 {
      sample = add_sample(ann)
      for temperature in 0..100 {
        expect upload_file(ann, sample, "{temperature}", small_file("ann")).status() == 201
      }
    }

    since = checkpoint()
    expect ann.delete("/me").status() == 204
    wait(5m)
    expect count_files_containing("modulus,ann") == 0
    expect not since.was_logged("can make other changes wait")
  })
}

test "samples and curves are listed a page at a time, oldest first" with scenarios {
  with_server(() => {
    ann = sign_up("ann")
    samples = [add_sample(ann), add_sample(ann), add_sample(ann)]
    expect upload_file(ann, samples[0], "25", small_file("ann")).status() == 201
    curve_ids = List.filled_by(3, _ => build(ann, samples[0], 25).text_at("id"))
    sample_ids = samples[..].map(path => path.replace("/samples/", ""))

    for (path, ids) in [("/samples", sample_ids), ("{samples[0]}/curves", curve_ids)] {
      first = ann.get("{path}?limit=2")
      last = ann.get("{path}?limit=2&from={first.text_at("next")}")
      expect first.int_at("items.size") == 2 and last.int_at("items.size") == 1
      expect [first.text_at("items.0.id"), first.text_at("items.1.id"), last.text_at("items.0.id")]
        == ids
      expect last.json_at("next") == "null"
    }
  })
}

test "a page has 50 items, or a limit from 1 to 200" with scenarios {
  with_server(() => {
    ann = sign_up("ann")
    sample = add_sample(ann)
    expect upload_file(ann, sample, "25", small_file("ann")).status() == 201
    curves = List.filled_by(51, _ => build(ann, sample, 25))

    first = ann.get("{sample}/curves")
    last = ann.get("{sample}/curves?from={first.text_at("next")}")
    expect first.int_at("items.size") == 50
    expect last.int_at("items.size") == 1 and last.json_at("next") == "null"
    for i, curve in curves {
      listed = if i < 50 { first.json_at("items.{i}") } else { last.json_at("items.0") }
      expect listed
        == json.object()
          .put("id", curve.text_at("id"))
          .put("built_at", curve.text_at("built_at"))
          .raw("reference", "25.000")
          .finish()
    }

    for path in ["/samples", "{sample}/curves"] {
      for (limit, status) in [(0, 400), (1, 200), (200, 200), (201, 400)] {
        expect ann.get("{path}?limit={limit}").status() == status
      }
    }
  })
}

test "a sample's name has from 1 to 200 characters" with scenarios {
  with_server(() => {
    ann = sign_up("ann")
    for (size, status) in [(0, 400), (1, 201), (200, 201), (201, 400)] {
      expect ann.post("/samples", "\{\"name\":\"{"é".repeat(size)}\"}").status() == status
    }
  })
}
