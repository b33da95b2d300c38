// The routes that add services and show them.
import error
import json { Json }
import server/http { Created, Reply, Request, Response, Staff }
import server/verbs { Verbs }
import ./service { CheckInSeconds, Description, Name, Service }
import ./state { database }

pub fn add_routes(edit router: http.Router<Text>) { router.write("POST /services", register) }

data NewService is Json {
  name: Name,
  description: Description = "",
  check_in_seconds: CheckInSeconds = 60,
}

fn register(successor: Staff<Text>, request: Request, new: NewService) -> Response {
  database.write(request, successor, (state, _) => {
    if state.services.has(new.name) {
      fail error.conflict("a service already has that name", code: "name_taken")
    }

    service = Service { description: new.description, check_in_seconds: new.check_in_seconds }
    state.services.insert(new.name, service)
    Created(new).respond()
  })
}
