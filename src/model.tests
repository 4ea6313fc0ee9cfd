// Runs generated actions on the real server and on plain lists, and compares them after each one.
import codec
import sha256
import server/scenarios { TestClient, kill, start, wait }
import ./lab { add_sample, sign_up, upload_file }
import ./main
import ./sweep { Celsius }

with scenarios

// Each degree shifts a sweep by two decades. So sweeps a degree apart share exactly three points,
// those two apart share one, and those further apart don't overlap.
type Degree = Int where 0 <= it <= 3

type Action = upload(Degree) | delete_sweep(Degree) | build(Degree) | delete_oldest_curve | crash
type Actions = List<Action> where it.size <= 16

data ModelSweep { degree: Degree, id: Text, file: Text }
data ModelCurve { id: Text, body: Text, reference: Degree, sources: List<ModelSweep> }
data Model { sample: Text, sweeps: List<ModelSweep> = [], curves: List<ModelCurve> = [] }

// `step` makes each upload's file different from an earlier one's at that temperature.
fn Model.upload(edit self, ann: TestClient, degree: Degree, step: Int) {
  rows = List.filled_by(5, i => "1e{i},1e{i - 2 * degree},\n")
  file = "frequency,modulus,step {step}\n" + rows.join("")
  reply = upload_file(ann, @sample, "{degree}", file)
  if @sweeps.any(each => each.degree == degree) {
    expect reply.status() == 409 and reply.text_at("error") == "duplicate_temperature"
  } else {
    @sweeps.push(ModelSweep { degree, id: reply.text_at("id"), file })
    @sweeps.sort_by(each => each.degree)
  }
}

fn Model.gaps(self) -> List<Text> {
  var gaps = List<Text>()
  for i in 1..@sweeps.size {
    (colder, warmer) = (@sweeps[i - 1].degree, @sweeps[i].degree)
    if warmer - colder == 1 { continue }
    reason = if warmer - colder == 2 { "too_few_shared_points" } else { "no_common_modulus" }
    gaps.push("\{\"colder\":{colder}.000,\"warmer\":{warmer}.000,\"reason\":\"{reason}\"}")
  }

  gaps
}

fn Model.build(edit self, ann: TestClient, reference: Degree) {
  reply = lab.build(ann, @sample, Celsius(reference))
  if not @sweeps.any(each => each.degree == reference) {
    expect reply.status() == 422 and reply.text_at("error") == "unknown_reference"
  } else if not @gaps().is_empty() {
    expect reply.status() == 422 and reply.json_at("pairs") == "[{@gaps().join(",")}]"
  } else {
    expect reply.status() == 201 and reply.int_at("shifts.size") == @sweeps.size
    for i, each in @sweeps {
      expect reply.json_at("shifts.{i}.log_shift") == "{2 * (reference - each.degree)}.000000000"
      expect reply.text_at("shifts.{i}.sweep_id") == each.id
      expect reply.text_at("shifts.{i}.sha256") == codec.hex(sha256.sha256(each.file))
    }

    @curves.push(ModelCurve {
      id: reply.text_at("id"),
      body: reply.body,
      reference,
      sources: @sweeps,
    })
  }
}

fn Model.expect_same(self, ann: TestClient) {
  sweeps = ann.get("{@sample}/sweeps")
  expect sweeps.int_at("items.size") == @sweeps.size
  for i, each in @sweeps {
    expect sweeps.text_at("items.{i}.id") == each.id
    expect ann.get("{@sample}/sweeps/{each.id}").body == each.file
  }

  curves = ann.get("{@sample}/curves")
  expect curves.int_at("items.size") == @curves.size
  for i, curve in @curves {
    expect curves.text_at("items.{i}.id") == curve.id
    expect curves.json_at("items.{i}.reference") == "{curve.reference}.000"
    expect ann.get("{@sample}/curves/{curve.id}").body == curve.body
    for source in curve.sources {
      expect ann.get("{@sample}/curves/{curve.id}/sweeps/{source.id}").body == source.file
    }
  }
}

fn play(actions: [Action]) {
  scenarios.run(main.main, () => {
    ann = sign_up("ann")
    var model = Model { sample: add_sample(ann) }
    for step, action in actions {
      match action {
        :upload(degree) => model.upload(ann, degree, step)
        :build(reference) => model.build(ann, reference)
        :delete_sweep(degree) => if model.sweeps.find_where(each => each.degree == degree)
            is some(at) {
          expect ann.delete("{model.sample}/sweeps/{model.sweeps.remove(at).id}").status() == 204
        }
        :delete_oldest_curve => if not model.curves.is_empty() {
          expect ann.delete("{model.sample}/curves/{model.curves.remove(0).id}").status() == 204
        }
        :crash => {
          wait(1m)  // Files that nothing holds are removed meanwhile.
          kill()
          start([])
        }
      }

      model.expect_same(ann)
    }
  })
}

test "the server agrees with plain lists of sweeps and curves" (actions: Actions) {
  set_time_limit(120s)
  play(actions)
}

test "two curves that share a file each keep it" {
  play([
    :upload(3),
    :upload(0),
    :build(0),
    :upload(1),
    :build(1),
    :upload(2),
    :build(1),
    :build(3),
    :delete_sweep(2),
    :upload(2),
    :build(2),
    :delete_oldest_curve,
    :crash,
  ])
}
