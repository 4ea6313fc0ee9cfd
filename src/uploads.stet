// The routes for a sample's sweeps.
import error
import json { Json }
import server/attachments
import server/http { Created, Reply, Request, Response, SignedIn }
import server/private_rows { Private }
import server/rules
import server/verbs { Verbs }
import ./access { Viewer }
import ./state { database, State, Upload }
import ./sweep { Celsius }
import ./sweep_file

const max_file_bytes = 1 << 20

pub fn add_routes(edit router: http.Router<Text>) {
  router.with(http.Options { max_body: max_file_bytes }, group => {
    group.write("POST /samples/:sample_id/sweeps", create)
  })

  router.read("GET /samples/:sample_id/sweeps", list)
  router.stream("GET /samples/:sample_id/sweeps/:sweep_id", download)
  router.write("DELETE /samples/:sample_id/sweeps/:sweep_id", delete)
}

pub data UploadView is Json {
  id: Text,
  temperature: Celsius,
  points: Int,
  has_loss: Bool,
  sha256: Text,
}

fn view(id: Str, upload: Upload) -> UploadView {
  Upload { sweep: measured, file } = upload
  UploadView {
    id,
    temperature: measured.temperature,
    points: measured.points.size,
    has_loss: measured.has_loss(),
    sha256: file.sha256,
  }
}

data Conditions is http.Query { temperature: Celsius }

// The file is read before it's stored, so a refused one never reaches the disk.
fn create(
  caller: SignedIn<Text>,
  request: Request,
  sample_id: Str,
  conditions: Conditions,
  body: http.Body,
) -> Response {
  _ = database.read(request, state => access.sample(state, access.viewer_for(caller), sample_id))
  measured = request.compute(() => sweep_file.parse(conditions.temperature, body.bytes))
  created = attachments.create_many(
    rules.caller(caller),
    caller.id,
    database.upload_folder(),
    [body.bytes],
    database,
    (state, tx, files) => {
      (id, upload) = (tx.new_id(), Upload { sweep: measured, file: files[0] })
      add(edit state, access.writer_for(tx), sample_id, id, upload)
      view(id, upload)
    },
  )

  Created(created).respond()
}

spec fn is_new_temperature(state: State, viewer: Viewer, sample_id: Str, at: Celsius) -> Bool {
  every id: Text {
    if state.uploads.row(viewer.part_key(sample_id, id)) is some(stored) {
      viewer.read(stored) is some(upload) and upload.sweep.temperature != at
    }
  }
}

fn add(edit state: State, viewer: Viewer, sample_id: Str, id: Str, upload: Upload) {
  // A sweep at a new temperature is accepted just if it's of its sample's kind, and no other is.
  claim if access.sample(old state, viewer, sample_id) succeeds
      and is_new_temperature(old state, viewer, sample_id, upload.sweep.temperature) {
    succeeds == (old state).has_only_kind(viewer, sample_id, upload.sweep.has_loss())
  }

  claim if succeeds {
    every other: Text {
      key = viewer.part_key(sample_id, other)
      not (old state).has_sweep_at(viewer, key, upload.sweep.temperature)
    }
  }

  claim if succeeds {
    state.uploads.row(viewer.part_key(sample_id, id)) == some(Private(viewer.owner(), upload))
  }

  _ = access.sample(state, viewer, sample_id)
  temperature = upload.sweep.temperature
  if state.uploads.find(it => it.temperature, (viewer.owner(), sample_id, temperature.units))
      is not none {
    fail error.conflict(
      "this sample already has a sweep at {temperature} °C",
      code: "duplicate_temperature",
    )
  }

  if state.has_other_kind(viewer, sample_id, upload.sweep.has_loss()) {
    fail error.conflict(
      "a sample's sweeps all have to have one modulus, or all storage and loss",
      code: "mixed_sweeps",
    )
  }

  state.uploads.insert(viewer.part_key(sample_id, id), Private(viewer.owner(), upload))
}

data UploadList is Json { items: List<UploadView> }

fn list(caller: SignedIn<Text>, request: Request, sample_id: Str) -> UploadList {
  database.read(request, state => {
    uploads = access.uploads_of(state, access.viewer_for(caller), sample_id)
    UploadList { items: uploads.map(((id, upload)) => view(id, upload)) }
  })
}

fn download(
  caller: SignedIn<Text>,
  edit out: http.Stream,
  request: Request,
  sample_id: Str,
  sweep_id: Str,
) {
  file = database.read(request, state => {
    access.upload(state, access.viewer_for(caller), sample_id, sweep_id).file
  })

  send_file(request, file, sweep_id, edit out)
}

pub fn send_file(request: Request, file: attachments.File, sweep_id: Str, edit out: http.Stream) {
  attachments.send(request, database.upload_folder(), file, "text/csv", "{sweep_id}.csv", edit out)
}

fn delete(caller: SignedIn<Text>, request: Request, sample_id: Str, sweep_id: Str) -> Response {
  database.write(request, caller, (state, tx) => {
    viewer = access.writer_for(tx)
    _ = access.upload(state, viewer, sample_id, sweep_id)
    state.uploads.remove(viewer.part_key(sample_id, sweep_id))
    http.empty(204)
  })
}
