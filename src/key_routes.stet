// The keys that an owner gives to the meter, the charger and each driver.
import error
import json { Json }
import server/account
import server/api_keys
import server/http { Request, Response, SignedIn }
import server/members
import server/verbs { Verbs }
import ./access
import ./saved_needs
import ./saved_routines
import ./state { Role, Seat, database, key_prefix }

pub fn add_routes(edit router: http.Router<Text>) {
  router.read("GET /keys", list)
  router.with(members.slow, group => group.write("POST /keys", create))
  router.write("DELETE /keys/:id", revoke)
}

data NewKey is Json { label: Text, role: Role, password: account.Password? }
data KeyReply is Json { id: Text, label: Text, role: Role }
data KeysReply is Json { keys: List<KeyReply> }

// Ten minutes after logging in, the owner has to send their password to do this.
fn create(caller: SignedIn<Text>, request: Request, new: NewKey) -> Response {
  error.check(new.role is not :owner, "a key can't be an owner", code: "bad_role")
  home = access.viewer_for(database.state(), caller, :manage).home()
  api_keys.create(
    request,
    caller,
    new.password,
    new.label,
    database,
    password_grace: 10m,
    (state, tx, key) => {
      seat = Seat { home: access.writer_for(state, tx, :manage).home(), role: new.role }
      state.keys.insert("{key_prefix}{key.id}", seat)
      http.json_of(201, KeyReply { id: key.id, label: key.label, role: new.role })
    },
    rights: :team(home),
  )
}

fn list(caller: SignedIn<Text>, request: Request) -> KeysReply {
  all_members = database.members()
  database.read(request, state => {
    viewer = access.viewer_for(state, caller, :manage)
    keys = api_keys.list(all_members, :team(viewer.home())).filter_map(key => {
      seat = try state.keys.get("{key_prefix}{key.id}")  // It may just have been revoked.
      KeyReply { id: key.id, label: key.label, role: seat.role }
    })

    KeysReply { keys }
  })
}

fn revoke(caller: SignedIn<Text>, request: Request, id: Str) -> Response {
  database.write(request, caller, (state, tx) => {
    viewer = access.writer_for(state, tx, :manage)
    api_keys.revoke(edit tx, :team(viewer.home()), id)  // This fails for another household's key.
    caller_id = "{key_prefix}{id}"
    if state.keys.get(caller_id)?.home == viewer.home() { state.keys.remove(caller_id) }
    saved_needs.remove_one_offs(edit state, viewer, need => need.driver == caller_id)
    saved_routines.remove_all_of(edit state, viewer, caller_id)
    tx.log_after_commit("key {id} was revoked")
    http.empty(204)
  })
}
