// The reply to a write that has an `idempotency-key` header is kept for a day, in memory that all
// households share. The store limits that for each caller, which is enough for the owner. But a
// household can make new keys without end, so every write that a key may make has to be
// `unremembered`, or to call `count` first.
import server/http { Request, SignedIn }
import server/rate
import server/rules
import ./access { Action }
import ./state { database }

pub const max_per_day = 1_000

const per_household = rate.Rate {
  name: "kept replies",
  n: max_per_day,
  per: 24h,
  burst: max_per_day,
}

// For a write that changes nothing if it's done twice, so that its reply needn't be kept.
pub fn unremembered(caller: SignedIn<Text>) -> rules.Actor<Text> {
  rules.caller(caller).ignore_idempotency_key()
}

// Fails with 429 if the household has had too many replies kept. A caller who may not do `action`
// is refused first, so that they can't use up the others' allowance.
pub fn count(request: Request, caller: SignedIn<Text>, action: Action) {
  if request.header("idempotency-key") is none { return }
  rate.enforce(per_household, access.viewer_for(database.state(), caller, action).home())
}
