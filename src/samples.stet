// The routes for samples. A sample is one material, and groups the sweeps that were measured on it.
import json { Json }
import server/http { Created, Reply, Request, Response, SignedIn }
import server/private_rows { Private }
import server/verbs { Verbs }
import ./access
import ./paging { Page, PageQuery }
import ./state { database, Sample, SampleName }

pub fn add_routes(edit router: http.Router<Text>) {
  router.write("POST /samples", create)
  router.read("GET /samples", list)
}

data NewSample is Json { name: SampleName }
data SampleView is Json { id: Text, name: Text }

fn create(caller: SignedIn<Text>, request: Request, new: NewSample) -> Response {
  database.write(request, caller, (state, tx) => {
    viewer = access.writer_for(tx)
    id = tx.new_id()
    state.samples.insert(viewer.key(id), Private(tx.user_id, Sample { name: new.name }))
    Created(SampleView { id, name: new.name }).respond()
  })
}

fn list(caller: SignedIn<Text>, request: Request, query: PageQuery) -> Page<SampleView> {
  database.read(request, state => {
    viewer = access.viewer_for(caller)
    rows = state.samples.all().under(viewer.owner())
    page = rows.page(query.from, query.limit, ((_, id), stored) => {
      sample = try viewer.read(stored)
      SampleView { id, name: sample.name }
    })

    Page { items: page.items, next: page.next }
  })
}
