// The drivers' weekly routines.
import error
import json { Json }
import server/http { Request, Response, SignedIn }
import server/private_rows { Private }
import server/verbs { Verbs }
import ./access
import ./calendar { ClockTime }
import ./needs { CarName }
import ./retries
import ./routines { Routine, Weekdays, max_routines }
import ./saved_routines
import ./state { database }
import ./units { Kilo, Kwh }

pub fn add_routes(edit router: http.Router<Text>) {
  router.read("GET /routines", list)
  router.write("POST /routines", create)
  router.write("DELETE /routines/:id", end)
}

data RoutineReply is Json {
  id: Text,
  car: Text,
  kwh: Kilo,
  days: Weekdays,
  from: ClockTime,
  by: ClockTime,
}

data RoutinesReply is Json { routines: List<RoutineReply> }

fn describe(id: Str, routine: Routine) -> RoutineReply {
  Routine { car, wh, days, from, by, .. } = routine
  RoutineReply { id, car, kwh: Kilo.units(wh), days, from, by }
}

fn list(caller: SignedIn<Text>, request: Request) -> RoutinesReply {
  database.read(request, state => {
    all = access.viewer_for(state, caller, :see_usage).routines(state)
    RoutinesReply { routines: all.map(((id, routine)) => describe(id, routine)) }
  })
}

data NewRoutine is Json {
  kwh: Kwh,
  days: Weekdays,
  from: ClockTime,
  by: ClockTime,
  car: CarName = "",
}

fn create(caller: SignedIn<Text>, request: Request, new: NewRoutine) -> Response {
  NewRoutine { kwh, days, from, by, car } = new
  retries.count(request, caller, :ask_for_charge)
  database.write(request, caller, (state, tx) => {
    viewer = access.writer_for(state, tx, :ask_for_charge)
    if state.routines.count_under(viewer.home()) >= max_routines {
      fail error.conflict("the household has too many routines", code: "too_many_routines")
    }

    id = tx.new_id()
    routine = Routine { driver: tx.user_id, car, wh: kwh.units, days, from, by, made: tx.now }
    state.routines.insert((viewer.home(), id), Private(viewer.home(), routine))
    http.json_of(201, describe(id, routine))
  })
}

fn end(caller: SignedIn<Text>, request: Request, id: Str) -> Response {
  retries.count(request, caller, :ask_for_charge)
  database.write(request, caller, (state, tx) => {
    viewer = access.writer_for(state, tx, :ask_for_charge)
    viewer.permit_ending(viewer.routine(state, id))
    saved_routines.remove(edit state, viewer, id)
    http.empty(204)
  })
}
