// Who may do what. Handlers look inside rows only through these functions, and don't test the
// caller themselves.
import error
import time { Date, YearMonth }
import server/http
import server/private_rows { Private, Reader }
import server/saved_state { Tx }
import ./calendar
import ./peaks { Peaks }
import ./readings { Day }
import ./state { Household, State }

// Who is asking. The field is private, so that handlers can't read a row themselves.
pub check Viewer { reader: Reader }

pub fn viewer_for(caller: http.SignedIn<Text>) -> Viewer {
  claim result.reader.owner == caller.id

  Viewer { reader: private_rows.read_as(caller.id) }
}

// Who a change is for, which a handler can't set.
pub fn writer_for(tx: Tx) -> Viewer {
  claim result.reader.owner == tx.user_id

  Viewer { reader: private_rows.read_as(tx.user_id) }
}

pub fn Viewer.home(self) -> Str { @reader.owner }

pub fn Viewer.household(self, state: State) -> Household {
  stored = state.households.get(@home())
    else fail error.conflict("the owner hasn't set up the household yet", code: "not_set_up")
  @open(stored)
}

// A day that has no readings has used nothing, so far as anyone knows.
pub fn Viewer.day(self, state: State, date: Date) -> Day {
  if state.days.get((@home(), date)) is some(stored) { @open(stored) } else { Day {} }
}

pub fn Viewer.peaks(self, state: State, month: YearMonth) -> Peaks {
  calendar.dates_in(month).map(date => @day(state, date).peak())
}

fn Viewer.open<T: Copy>(self, stored: Private<T>) -> T {
  stored.read(@reader) else panic("a row belongs to the household in its key")
}
