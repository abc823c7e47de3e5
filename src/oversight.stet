// The routes for the oversight office's policy. Reports are worked out when they're asked for, so a
// new policy applies at once, to old evidence too.
import server/http { Request, Response, SignedIn, Staff }
import server/verbs { Verbs }
import ./policy { Policy }
import ./state { database }

pub fn add_routes(edit router: http.Router<Text>) {
  router.read("GET /policy", show_policy)

  // allow(mass-assignment): the office is meant to set every field.
  router.write("PUT /policy", set_policy)
}

fn show_policy(_: SignedIn<Text>) -> Policy { database.state().policy }

fn set_policy(office: Staff<Text>, request: Request, policy: Policy) -> Response {
  database.write(request, office, (state, _) => {
    state.policy = policy
    http.json_of(200, policy)
  })
}
