// The routes that list retirements, and give out each one's file of evidence.
import error
import json { Json }
import server/http { Request, Response, SignedIn }
import server/verbs { Verbs }
import ./inventory { Wanted }
import ./state { database }

pub fn add_routes(edit router: http.Router<Text>) {
  router.read("GET /retirements", list)
  router.read("GET /services/:name/evidence/:number", download)
}

data RetirementView is Json { service: Text, retired_at: Moment, restored: Bool, evidence: Text }
data RetirementPage is Json { retirements: List<RetirementView>, next: Text? }

fn list(_: SignedIn<Text>, request: Request, wanted: Wanted) -> RetirementPage {
  database.read(request, state => {
    rows = state.retirements.all()
    page = rows.page(wanted.from, wanted.limit, ((name, number), retirement) => RetirementView {
      service: name,
      retired_at: retirement.retired_at,
      restored: state.service(name).phase is not :retired
        or state.retirements.has((name, number + 1)),
      evidence: "/services/{name}/evidence/{number}",
    })

    RetirementPage { retirements: page.items, next: page.next }
  })
}

fn download(_: SignedIn<Text>, request: Request, name: Str, number: Int) -> Response {
  file = database.read(request, state => {
    retirement = error.found(state.retirements.get((name, number)))
    history = state.history.all().under(name).limit(retirement.history_size).values()
    retirement.write_up(name, history)
  })

  http.text(200, file).as_attachment("{name}-evidence-{number}.txt")
}
