// The routes for a sample's master curves.
import error
import json { Json }
import server/http { Request, Response, SignedIn }
import server/private_rows { Private }
import server/verbs { Verbs }
import ./access { Viewer }
import ./curve_view { CurveView }
import ./master_curve { MasterCurve, Refusal }
import ./method { FittedModuli, Method }
import ./paging { Page, PageQuery }
import ./refusal_view
import ./state { database, Source, State, StoredCurve, Upload }
import ./sweep { Celsius }
import ./uploads { send_file }
import ./window { Frequency, Window }

// The usual limit is 30 s, which is about what the largest sample with two moduli takes if every
// search runs out of probes.
const build_time_limit = 60s

// A request may use 40 times its `cpu` in all, and only `request.compute` can go on past that. The
// total has to be over the time limit, or a build that ends just short of it is stopped while it's
// being saved.
const build_cpu = 2s

pub fn add_routes(edit router: http.Router<Text>) {
  router.with(http.Options { time_limit: build_time_limit, cpu: build_cpu }, group => {
    group.write("POST /samples/:sample_id/curves", create)
  })

  router.read("GET /samples/:sample_id/curves", list)
  router.read("GET /samples/:sample_id/curves/:curve_id", show)
  router.stream("GET /samples/:sample_id/curves/:curve_id/sweeps/:sweep_id", download_source)
  router.write("DELETE /samples/:sample_id/curves/:curve_id", delete)
}

data NewCurve {
  reference: Celsius,
  fit: FittedModuli?,
  correct_for_temperature: Bool = false,
  min_frequency: Frequency?,
  max_frequency: Frequency?,
}
  where not (min_frequency is some(low) and max_frequency is some(high) and low > high),
    "min_frequency can't be above max_frequency"

NewCurve is Json { null_is_none = false }

type Outcome = built(MasterCurve) | refused(Refusal)

// What came of building a curve from some uploads, which are listed with their ids.
type Build { uploads: List<(Text, Upload)>, outcome: Outcome }
  claim if @outcome is :built(curve) {
    curve.placed.size == @uploads.size and every i, (_, upload) in @uploads {
      curve.placed[i].is_cropped_from(upload.sweep, curve.window)
    }
  }

fn Build.new(
  uploads: [(Text, Upload)],
  reference: Celsius,
  asked: Method,
  window: Window,
) -> Build {
  claim result.uploads == uploads
  claim {
    measured = uploads.map(((_, upload)) => upload.sweep)
    match result.outcome {
      :built(curve) => master_curve.build(measured, reference, asked, window) returns built
        and identical(curve, built)
      :refused(reason) =>
        master_curve.build(measured, reference, asked, window) fails failure and reason == failure
    }
  }

  sweeps = uploads.map(((_, upload)) => upload.sweep)
  curve = master_curve.build(sweeps, reference, asked, window) catch reason {
    return Build { uploads, outcome: :refused(reason) }
  }

  Build { uploads, outcome: :built(curve) }
}

// Building can take seconds, so it's done before the change, where it holds up no other writer.
fn create(caller: SignedIn<Text>, request: Request, sample_id: Str, new: NewCurve) -> Response {
  uploads = database.read(request, state => {
    access.uploads_of(state, access.viewer_for(caller), sample_id)
  })

  asked = Method { fit: new.fit, correct_for_temperature: new.correct_for_temperature }
  window = Window { min_frequency: new.min_frequency, max_frequency: new.max_frequency }
  build = request.compute(() => Build(uploads, new.reference, asked, window))

  // A refusal is also sent from inside the change. A retry of a build that was saved then gets its
  // first response, even if the sweeps can no longer be joined.
  database.write(request, caller, (state, tx) => {
    save(edit state, access.writer_for(tx), sample_id, tx.new_id(), tx.now, build)
  })
}

// Stores a curve under `id`, unless the uploads that it was built from have changed since.
fn save(
  edit state: State,
  viewer: Viewer,
  sample_id: Str,
  id: Str,
  now: Moment,
  build: Build,
) -> Response {
  claim if succeeds and build.outcome is :built(curve) {
    state.curves.row(viewer.part_key(sample_id, id)) is some(row)
      and viewer.read(row) is some(stored)
      and identical(stored.curve, curve)
      and state.has_just_the_sources(viewer, sample_id, stored)
      and result.status == 201
      and curve_view.has_curve(result, id, stored)
  }

  claim if build.outcome is :refused(reason) {
    identical(state, old state)
      and if succeeds {
        (reason is :gaps(gaps) and refusal_view.lists_gaps(result, gaps))
          or (reason is :too_few_points(short) and refusal_view.lists_too_few(result, short))
      }
  }

  // If the uploads haven't changed, the curve is stored, or the sweeps at fault are named.
  claim if access.uploads_of(old state, viewer, sample_id) returns current
      and current == build.uploads {
    succeeds or build.outcome is :refused(:unknown_reference | :no_loss_modulus)
  }

  if access.uploads_of(state, viewer, sample_id) != build.uploads {
    fail error.conflict("the sweeps changed during the fit, so try again", code: "sweeps_changed")
  }

  match build.outcome {
    :refused(reason) => refusal_view.respond(reason)
    :built(curve) => {
      sources = build.uploads.map(((upload_id, upload)) => Source { upload_id, file: upload.file })
      stored = StoredCurve { built_at: now, curve, sources }

      prove stored.sources.size == state.uploads.count_in(:under((viewer.owner(), sample_id)))
      prove every i, source in stored.sources {
        state.uploads.row(viewer.part_key(sample_id, source.upload_id)) is some(row)
          and viewer.read(row) is some(upload)
          and upload == build.uploads[i].1
      }

      prove state.has_just_the_sources(viewer, sample_id, stored)
      state.curves.insert(viewer.part_key(sample_id, id), Private(viewer.owner(), stored))
      curve_view.created(id, stored)
    }
  }
}

data Summary is Json { id: Text, built_at: Moment, reference: Celsius }

fn list(
  caller: SignedIn<Text>,
  request: Request,
  sample_id: Str,
  query: PageQuery,
) -> Page<Summary> {
  database.read(request, state => {
    viewer = access.viewer_for(caller)
    _ = access.sample(state, viewer, sample_id)
    rows = state.curves.all().under(viewer.key(sample_id))
    page = rows.page(query.from, query.limit, ((_, _, id), row) => {
      stored = try viewer.read(row)
      Summary { id, built_at: stored.built_at, reference: stored.curve.reference }
    })

    Page { items: page.items, next: page.next }
  })
}

fn show(caller: SignedIn<Text>, request: Request, sample_id: Str, curve_id: Str) -> CurveView {
  database.read(request, state => view(state, access.viewer_for(caller), sample_id, curve_id))
}

fn view(state: State, viewer: Viewer, sample_id: Str, curve_id: Str) -> CurveView {
  claim if state.curves.row(viewer.part_key(sample_id, curve_id)) is some(row)
      and viewer.read(row) is some(stored) {
    succeeds and curve_view.is_view_of(result, curve_id, stored)
  } else {
    fails
  }

  curve_view.of(curve_id, access.curve(state, viewer, sample_id, curve_id))
}

// Sends a file that the curve was built from, even if its sweep has since been deleted.
fn download_source(
  caller: SignedIn<Text>,
  edit out: http.Stream,
  request: Request,
  sample_id: Str,
  curve_id: Str,
  sweep_id: Str,
) {
  file = database.read(request, state => {
    stored = access.curve(state, access.viewer_for(caller), sample_id, curve_id)
    error.found(stored.sources.first_where(source => source.upload_id == sweep_id)).file
  })

  send_file(request, file, sweep_id, edit out)
}

fn delete(caller: SignedIn<Text>, request: Request, sample_id: Str, curve_id: Str) -> Response {
  database.write(request, caller, (state, tx) => {
    viewer = access.writer_for(tx)
    _ = access.curve(state, viewer, sample_id, curve_id)
    state.curves.remove(viewer.part_key(sample_id, curve_id))
    http.empty(204)
  })
}
