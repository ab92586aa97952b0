// Who may do what. Handlers look inside rows only through these functions, and don't test the
// caller themselves.
import error
import server/http
import server/private_rows { Reader }
import server/saved_state { Tx }
import ./state { Household, State }

// Who is asking. The field is private, so that handlers can't read a row themselves.
pub check Viewer { reader: Reader }

pub fn viewer_for(caller: http.SignedIn<Text>) -> Viewer {
  claim result.reader.owner == caller.id

  Viewer { reader: private_rows.read_as(caller.id) }
}

// Who a change is for, which a handler can't set.
pub fn writer_for(tx: Tx) -> Viewer {
  claim result.reader.owner == tx.user_id

  Viewer { reader: private_rows.read_as(tx.user_id) }
}

pub fn Viewer.home(self) -> Str { @reader.owner }

pub fn Viewer.household(self, state: State) -> Household {
  stored = state.households.get(@home())
    else fail error.conflict("the owner hasn't set up the household yet", code: "not_set_up")
  stored.read(@reader) else panic("a row belongs to the household in its key")
}
