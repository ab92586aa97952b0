// What drivers need, and how much of it the charger has delivered.
import error
import json { Json }
import server/http { Request, Response, SignedIn }
import server/private_rows { Private }
import server/verbs { Verbs }
import ./access
import ./needs { CarName, Need, max_open_needs }
import ./retries
import ./saved_needs { AnyNeed }
import ./state { database }
import ./units { Kilo, Kwh }

pub fn add_routes(edit router: http.Router<Text>) {
  router.read("GET /needs", list)
  router.write("POST /needs", create)
  router.write("DELETE /needs/:id", cancel)
  router.write("PUT /needs/:id/delivered", report_delivery)
}

data NeedReply {
  id: Text,
  car: Text,
  kwh: Kilo,
  from: Moment?,
  by: Moment,
  delivered_kwh: Kilo,
  routine_id: Text?,
}

NeedReply is Json { writes_null = true }

data NeedsReply is Json { needs: List<NeedReply> }

fn describe(listed: AnyNeed) -> NeedReply {
  need = listed.need()
  NeedReply {
    id: listed.id(),
    car: need.car,
    kwh: Kilo.units(need.wh),
    from: listed.begins_at(),
    by: need.due,
    delivered_kwh: Kilo.units(need.delivered),
    routine_id: if listed is :booked(booking) { booking.routine_id } else { none },
  }
}

fn list(caller: SignedIn<Text>, request: Request) -> NeedsReply {
  now = Clock.now()
  database.read(request, state => {
    open = saved_needs.open(state, access.viewer_for(state, caller, :see_needs), now)
    NeedsReply { needs: open.map(describe) }
  })
}

data NewNeed is Json { kwh: Kwh, by: Moment, car: CarName = "" }

fn create(caller: SignedIn<Text>, request: Request, new: NewNeed) -> Response {
  retries.count(request, caller, :ask_for_charge)
  database.write(request, caller, (state, tx) => {
    viewer = access.writer_for(state, tx, :ask_for_charge)
    error.check(
      needs.is_valid_deadline(new.by, tx.now),
      "`by` must be later today or tomorrow",
      code: "bad_deadline",
    )

    saved_needs.remove_one_offs(edit state, viewer, need => not need.is_open(tx.now))
    if state.needs.count_under(viewer.home()) >= max_open_needs {
      fail error.conflict("the household has too many open needs", code: "too_many_needs")
    }

    id = tx.new_id()
    need = Need { driver: tx.user_id, car: new.car, wh: new.kwh.units, due: new.by }
    state.needs.insert((viewer.home(), id), Private(viewer.home(), need))
    http.json_of(201, describe(:one_off(id, need)))
  })
}

fn cancel(caller: SignedIn<Text>, request: Request, id: Str) -> Response {
  retries.count(request, caller, :ask_for_charge)
  database.write(request, caller, (state, tx) => {
    viewer = access.writer_for(state, tx, :ask_for_charge)
    found = saved_needs.find(state, viewer, id, tx.now)
    viewer.permit_canceling(found.need())
    saved_needs.cancel(edit state, viewer, found, tx.now)
    http.empty(204)
  })
}

data Delivery is Json { kwh: Kwh }

fn report_delivery(caller: SignedIn<Text>, request: Request, id: Str, sent: Delivery) -> Response {
  database.write(request, retries.unremembered(caller), (state, tx) => {
    viewer = access.writer_for(state, tx, :report_delivery)
    var found = saved_needs.find(state, viewer, id, tx.now)
    saved_needs.record_delivery(edit state, viewer, edit found, sent.kwh.units, tx.now)
    http.json_of(200, describe(found))
  })
}
