// The routes for the oversight office's policy. Reports are worked out when they're asked for, so a
// new policy applies at once, to old evidence too.
import json { Json }
import server/http { Request, Response, SignedIn, Staff }
import server/verbs { Verbs }
import ./policy { Days, Percent, Points, Policy }
import ./state { database }

pub fn add_routes(edit router: http.Router<Text>) {
  router.read("GET /policy", show_policy)
  router.write("PUT /policy", set_policy)
}

data NewPolicy {
  max_age_days: Days,
  max_drift: Points,
  points_per_growth_percent: Points,
  points_per_new_feature: Points,
  points_per_upgrade_unit: Points,
  min_sample_percent: Percent? = none,
}

NewPolicy is Json { null_is_none = false }

fn show_policy(_: SignedIn<Text>) -> Policy { database.state().policy }

fn set_policy(office: Staff<Text>, request: Request, new: NewPolicy) -> Response {
  database.write(request, office, (state, _) => {
    state.policy = Policy {
      max_age_days: new.max_age_days,
      max_drift: new.max_drift,
      points_per_growth_percent: new.points_per_growth_percent,
      points_per_new_feature: new.points_per_new_feature,
      points_per_upgrade_unit: new.points_per_upgrade_unit,
      min_sample_percent: new.min_sample_percent else state.policy.min_sample_percent,
    }

    http.json_of(200, state.policy)
  })
}
