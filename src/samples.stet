// The routes for samples. A sample is one material, and groups the sweeps that were measured on it.
import error
import json { Json }
import server/http { Created, Reply, Request, Response, SignedIn }
import server/private_rows { Private }
import server/verbs { Verbs }
import ./access
import ./paging { Page, PageQuery }
import ./state { database, Sample, SampleName }

pub fn add_routes(edit router: http.Router<Text>) {
  router.write("POST /samples", create)
  router.read("GET /samples", list)
  router.write("DELETE /samples/:sample_id", delete)
}

data NewSample is Json { name: SampleName }
data SampleView is Json { id: Text, name: Text }

fn create(caller: SignedIn<Text>, request: Request, new: NewSample) -> Response {
  database.write(request, caller, (state, tx) => {
    viewer = access.writer_for(tx)
    id = tx.new_id()
    state.samples.insert(viewer.key(id), Private(tx.user_id, Sample { name: new.name }))
    Created(SampleView { id, name: new.name }).respond()
  })
}

fn list(caller: SignedIn<Text>, request: Request, query: PageQuery) -> Page<SampleView> {
  database.read(request, state => {
    viewer = access.viewer_for(caller)
    rows = state.samples.all().under(viewer.owner())
    page = rows.page(query.from, query.limit, ((_, id), stored) => {
      sample = try viewer.read(stored)
      SampleView { id, name: sample.name }
    })

    Page { items: page.items, next: page.next }
  })
}

// Deletes a sample and its sweeps. A curve is only ever deleted by name, so a sample that still
// has one is refused.
fn delete(caller: SignedIn<Text>, request: Request, sample_id: Str) -> Response {
  database.write(request, caller, (state, tx) => {
    viewer = access.writer_for(tx)
    _ = access.sample(state, viewer, sample_id)
    key = viewer.key(sample_id)
    if state.curves.count_under(key) > 0 {
      fail error.conflict("delete this sample's curves first", code: "has_curves")
    }

    _ = state.uploads.remove_range(:under(key))
    state.samples.remove(key)
    http.empty(204)
  })
}
