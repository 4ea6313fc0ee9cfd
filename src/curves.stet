// The routes for a sample's master curves.
import error
import json { Json }
import server/http { Created, Reply, Request, Response, SignedIn }
import server/private_rows { Private }
import server/verbs { Verbs }
import ./access
import ./curve_view { CurveView }
import ./master_curve { MasterCurve, Refusal }
import ./paging { Page, PageQuery }
import ./state { database, Source, StoredCurve, Upload }
import ./sweep { Celsius }
import ./uploads { send_file }

pub fn add_routes(edit router: http.Router<Text>) {
  router.write("POST /samples/:sample_id/curves", create)
  router.read("GET /samples/:sample_id/curves", list)
  router.read("GET /samples/:sample_id/curves/:curve_id", show)
  router.stream("GET /samples/:sample_id/curves/:curve_id/sweeps/:sweep_id", download_source)
  router.write("DELETE /samples/:sample_id/curves/:curve_id", delete)
}

data NewCurve is Json { reference: Celsius }

type Outcome = built(MasterCurve) | refused(Refusal)

// Fitting can take a second, so it's done before the change, where it holds up no other writer.
fn create(caller: SignedIn<Text>, request: Request, sample_id: Str, new: NewCurve) -> Response {
  uploads = database.read(request, state => {
    access.uploads_of(state, access.viewer_for(caller), sample_id)
  })

  outcome = request.compute(() => fit(uploads, new.reference))
  sources = uploads.map(((upload_id, upload)) => Source { upload_id, file: upload.file })

  // A refusal is also sent from inside the change. A retry of a build that was saved then gets its
  // first response, even if the sweeps no longer fit.
  database.write(request, caller, (state, tx) => {
    viewer = access.writer_for(tx)
    current_ids = access.uploads_of(state, viewer, sample_id).map(((id, _)) => id)
    if current_ids != sources.map(source => source.upload_id) {
      fail error.conflict("the sweeps changed during the fit, so try again", code: "sweeps_changed")
    }

    match outcome {
      :refused(reason) => curve_view.refusal(reason)
      :built(curve) => {
        id = tx.new_id()
        stored = StoredCurve { built_at: tx.now, curve, sources }
        state.curves.insert(viewer.part_key(sample_id, id), Private(tx.user_id, stored))
        Created(curve_view.of(id, stored)).respond()
      }
    }
  })
}

fn fit(uploads: [(Text, Upload)], reference: Celsius) -> Outcome {
  sweeps = uploads.map(((_, upload)) => upload.sweep)
  :built(master_curve.build(sweeps, reference) catch reason { return :refused(reason) })
}

data Summary is Json { id: Text, built_at: Moment, reference: Celsius }

fn list(
  caller: SignedIn<Text>,
  request: Request,
  sample_id: Str,
  query: PageQuery,
) -> Page<Summary> {
  database.read(request, state => {
    viewer = access.viewer_for(caller)
    _ = access.sample(state, viewer, sample_id)
    rows = state.curves.all().under(viewer.key(sample_id))
    page = rows.page(query.from, query.limit, ((_, _, id), row) => {
      stored = try viewer.read(row)
      Summary { id, built_at: stored.built_at, reference: stored.curve.reference }
    })

    Page { items: page.items, next: page.next }
  })
}

fn show(caller: SignedIn<Text>, request: Request, sample_id: Str, curve_id: Str) -> CurveView {
  database.read(request, state => {
    curve_view.of(curve_id, access.curve(state, access.viewer_for(caller), sample_id, curve_id))
  })
}

// Sends a file that the curve was built from, even if its sweep has since been deleted.
fn download_source(
  caller: SignedIn<Text>,
  edit out: http.Stream,
  request: Request,
  sample_id: Str,
  curve_id: Str,
  sweep_id: Str,
) {
  file = database.read(request, state => {
    stored = access.curve(state, access.viewer_for(caller), sample_id, curve_id)
    error.found(stored.sources.first_where(source => source.upload_id == sweep_id)).file
  })

  send_file(request, file, sweep_id, edit out)
}

fn delete(caller: SignedIn<Text>, request: Request, sample_id: Str, curve_id: Str) -> Response {
  database.write(request, caller, (state, tx) => {
    viewer = access.writer_for(tx)
    _ = access.curve(state, viewer, sample_id, curve_id)
    state.curves.remove(viewer.part_key(sample_id, curve_id))
    http.empty(204)
  })
}
