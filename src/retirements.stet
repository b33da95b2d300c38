// The routes that list retirements, and give out each one's file of evidence.
import error
import json { Json }
import server/http { Request, Response, SignedIn }
import server/saved_state
import server/verbs { Verbs }
import ./inventory { Wanted }
import ./state { State, database }

pub fn add_routes(edit router: http.Router<Text>) {
  router.read("GET /retirements", list)
  router.read("GET /services/:name/evidence/:number", download)
}

data RetirementView is Json { service: Text, retired_at: Moment, restored: Bool, evidence: Text }
data RetirementPage is Json { retirements: List<RetirementView>, next: Text? }

fn list(_: SignedIn<Text>, request: Request, wanted: Wanted) -> RetirementPage {
  database.read(request, state => {
    rows = state.retirements.all()
    page = rows.page(wanted.from, wanted.limit, ((name, number), retirement) => RetirementView {
      service: name,
      retired_at: retirement.retired_at,
      restored: state.service(name).phase is not :retired
        or state.retirements.has((name, number + 1)),
      evidence: "/services/{name}/evidence/{number}",
    })

    RetirementPage { retirements: page.items, next: page.next }
  })
}

fn download(_: SignedIn<Text>, request: Request, name: Str, number: Int) -> Response {
  claim if succeeds { http.text called }
  claim before http.text(_, body) {
    last saved_state.Database<State>.read<Text> returned saved and body == saved
  }

  file = database.read(request, state => {
    claim if succeeds { state.evidence_files.row((name, number)) == result }

    error.found(state.evidence_files.get((name, number)))
  })

  http.text(200, file).as_attachment("{name}-evidence-{number}.txt")
}
