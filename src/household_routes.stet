// The owner's settings.
import error
import json { Json }
import server/http { Request, Response, SignedIn }
import server/private_rows { Private }
import server/verbs { Verbs }
import ./access { Viewer }
import ./state { Household, State, database }
import ./tariff { TierNumber, Tiers }
import ./units { Kw, Margin, WattsPerAmp, default_margin }
import ./waits

pub fn add_routes(edit router: http.Router<Text>) {
  router.read("GET /household", show)
  router.write("PUT /household", set_up)
}

pub data Settings {
  tiers: Tiers,
  target_tier: TierNumber,
  charger_kw: Kw,
  house_kw: Kw,
  usual_peak_kw: Kw,
  margin_kwh: Margin = default_margin,
  watts_per_amp: WattsPerAmp? = none,
}

pub Settings is Json { writes_null = true }

pub fn describe(state: State, viewer: Viewer) -> Settings {
  Household { tiers, target_tier, charger_kw, house_kw, usual_peak_kw, margin_kwh, watts_per_amp } =
    viewer.household(state)
  Settings { tiers, target_tier, charger_kw, house_kw, usual_peak_kw, margin_kwh, watts_per_amp }
}

fn show(caller: SignedIn<Text>, request: Request) -> Settings {
  database.read(request, state => describe(state, access.viewer_for(state, caller, :see_usage)))
}

fn set_up(caller: SignedIn<Text>, request: Request, settings: Settings) -> Response {
  Settings { tiers, target_tier, charger_kw, house_kw, usual_peak_kw, margin_kwh, watts_per_amp } =
    settings
  error.check(target_tier <= tiers.size, "there's no such tier", code: "no_such_tier")
  household = Household {
    tiers,
    target_tier,
    charger_kw,
    house_kw,
    usual_peak_kw,
    margin_kwh,
    watts_per_amp,
  }

  database.write(request, caller, (state, tx) => {
    viewer = access.writer_for(state, tx, :manage)

    // An agreement is to a tier at its price, and other tiers would give its number a new meaning.
    has_new_tiers = state.households.has(viewer.home()) and viewer.household(state).tiers != tiers
    waits.start_if_lowered(edit state, viewer, tx.now, changed => {
      if has_new_tiers { _ = changed.agreements.remove_range(:under(viewer.home())) }
      changed.households.put(viewer.home(), Private(viewer.home(), household))
    })

    http.json_of(200, settings)
  })
}
