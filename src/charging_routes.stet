// The charger's limit, and the plan behind it.
import server/http { Request, SignedIn }
import server/verbs { Verbs }
import ./access
import ./limit_reply { LimitReply, limit_at }
import ./plan_reply { PlanReply, describe_plan }
import ./situation { situation_at }
import ./state { database }

pub fn add_routes(edit router: http.Router<Text>) {
  router.read("GET /limit", show_limit)
  router.read("GET /plan", show_plan)
}

fn show_limit(caller: SignedIn<Text>, request: Request) -> LimitReply {
  claim if succeeds {
    any limit_at(_, _, time) returned limit { result == limit and Clock.now returned time }
  }

  now = Clock.now()
  database.read(
    request,
    state => limit_at(state, access.viewer_for(state, caller, :see_limit), now),
  )
}

fn show_plan(caller: SignedIn<Text>, request: Request) -> PlanReply {
  now = Clock.now()
  database.read(request, state => {
    describe_plan(situation_at(state, access.viewer_for(state, caller, :see_usage), now))
  })
}
