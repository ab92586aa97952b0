// The stored data, and the rules that it follows. Rows are kept in memory, and each change is
// synced to a log on disk before its response is sent.
import time { Date, YearMonth }
import server/api_keys
import server/private_rows { Private, Reader }
import server/saved_state { Tx }
import server/store
import ./bookings { Progress }
import ./charging { Loads }
import ./needs { Need, max_open_needs }
import ./readings { Day }
import ./routines { Routine, max_routines }
import ./tariff { TierNumber, Tiers }
import ./units { Kw, Margin, WattsPerAmp, default_margin }

pub data Household {
  tiers: Tiers,
  target_tier: TierNumber,
  charger_kw: Kw,     // The most that the charger can draw.
  house_kw: Kw,       // What the rest of the house is expected to draw at night.
  usual_peak_kw: Kw,  // What it may draw in the daytime, and so its peak on each day to come.
  margin_kwh: Margin = default_margin,
  watts_per_amp: WattsPerAmp? = none,
} where target_tier <= tiers.size

pub fn Household.night_loads(self) -> Loads {
  Loads { charger: @charger_kw.units, house: @house_kw.units }
}

// The owner's leave to go up to this tier in one month.
pub data Agreement { tier: TierNumber }

// When the owner last lowered an hour's room. It means nothing once that hour has ended.
pub data Wait { since: Moment }

pub type Role = owner | driver | meter | charger

// A caller's place in a household.
pub data Seat { home: Text, role: Role }

// The id of a caller who sends a key is this, followed by the key's id.
pub const key_prefix = "key:"

pub data SeatIndexes { home: store.Index<Text> }

pub SeatIndexes is store.Indexes<Text, Seat> {
  fn add_keys(edit self, _caller_id: Text, seat: Seat) { @home.add(seat.home) }
}

// A household's id is its owner's member id, and is called `home` in keys.
pub type State {
  pub households: store.Table<Text, Private<Household>> = store.Table(),
  pub keys: store.Table<Text, Seat, store.InMemory, SeatIndexes> = store.Table(),  // by caller id
  pub agreements: store.Table<(Text, YearMonth), Private<Agreement>> = store.Table(),
  pub days: store.Table<(Text, Date), Private<Day>> = store.Table(),
  pub needs: store.Table<(Text, Text), Private<Need>> = store.Table(),
  pub waits: store.Table<Text, Private<Wait>> = store.Table(),
  pub routines: store.Table<(Text, Text), Private<Routine>> = store.Table(),

  // This goes by household, routine and the date that the booking is due.
  pub booking_progress: store.Table<(Text, Text, Date), Private<Progress>> = store.Table(),
}

pub State is store.Tables { booking_progress as "bookings" }

pub const database = saved_state.Database<State>.new()

// Every member owns one household. Returns none for a key that has been revoked.
pub fn State.seat_of(self, caller_id: Str) -> Seat? {
  if caller_id.starts_with(key_prefix) { return @keys.get(caller_id) }
  if caller_id.is_empty() { return none }
  Seat { home: caller_id, role: :owner }
}

// Deletes a removed member's household. The library calls it as that member.
pub fn State.remove_member(edit self, edit tx: Tx, _member_id: Str) {
  // A new table won't compile until it's listed here.
  State {
    households: _,
    keys: _,
    agreements: _,
    days: _,
    needs: _,
    waits: _,
    routines: _,
    booking_progress: _,
  } = self

  if not acts_as(@seat_of(tx.user_id), tx.user_id, :owner) { panic("a member is an owner") }
  @households.remove(tx.user_id)
  api_keys.revoke_team_keys(edit tx, tx.user_id)
  for id in @keys.all_with_key(it => it.home, tx.user_id).keys() { @keys.remove(id) }
  _ = @agreements.remove_range(:under(tx.user_id))
  _ = @days.remove_range(:under(tx.user_id))
  _ = @needs.remove_range(:under(tx.user_id))
  @waits.remove(tx.user_id)
  _ = @routines.remove_range(:under(tx.user_id))
  _ = @booking_progress.remove_range(:under(tx.user_id))
}

pub State is saved_state.Stored {
  keeps_members = true

  // This runs after every change, whichever route made it. If a rule is broken, nothing is saved.
  fn rules(before: State, after: State, edit tx: Tx) {
    // A new table won't compile until it's listed here.
    State { households, keys, agreements, days, needs, waits, routines, booking_progress } = after
    seat = before.seat_of(tx.user_id)

    only_owner = households.all_changes(before.households, (home, _, row) => {
      acts_as(seat, home, :owner) and is_kept_for(row, home)
    })

    kept_only_owner = tx.keeps_rule("only the owner changes a household's settings", only_owner)
    proved require kept_only_owner

    owner_agrees = agreements.all_changes(before.agreements, ((home, _), _, row) => {
      acts_as(seat, home, :owner) and is_kept_for(row, home)
    })

    kept_owner_agrees = tx.keeps_rule("only the owner agrees to a higher tier", owner_agrees)
    proved require kept_owner_agrees

    own_waits = waits.all_changes(before.waits, (home, _, row) => {
      acts_as(seat, home, :owner) and is_kept_for(row, home)
    })

    kept_own_waits = tx.keeps_rule("only the owner changes what the charger waits for", own_waits)
    proved require kept_own_waits

    owner_gives_keys = keys.all_old_rows(before.keys, key => acts_as(seat, key.home, :owner))
      and keys.all_new_values(
        before.keys,
        key => key,
        key => acts_as(seat, key.home, :owner) and key.role is not :owner,
      )
    kept_owner_gives_keys = tx.keeps_rule(
      "only the owner gives or revokes a key, and no key is an owner",
      owner_gives_keys,
    )
    proved require kept_owner_gives_keys

    own_readings = days.all_changes(before.days, ((home, _), _, row) => {
      (acts_as(seat, home, :owner) or acts_as(seat, home, :meter)) and is_kept_for(row, home)
    })

    kept_own_readings =
      tx.keeps_rule("readings come from the household's meter or owner", own_readings)
    proved require kept_own_readings

    owner_lowers = days.all_changes(before.days, ((home, _), old_row, row) => {
      reader = private_rows.read_as(home)
      acts_as(seat, home, :owner) or day_in(row, reader).covers(day_in(old_row, reader))
    })

    kept_owner_lowers = tx.keeps_rule("only the owner lowers an hour", owner_lowers)
    proved require kept_owner_lowers

    owner_corrects = days.all_changes(before.days, ((home, _), old_row, row) => {
      reader = private_rows.read_as(home)
      acts_as(seat, home, :owner) or day_in(row, reader).keeps_final_hours(day_in(old_row, reader))
    })

    kept_owner_corrects =
      tx.keeps_rule("only the owner makes an hour final, or changes one that is", owner_corrects)
    proved require kept_owner_corrects

    own_needs = needs.all_changes(before.needs, ((home, _), _, row) => {
      seat?.home == home and not acts_as(seat, home, :meter) and is_kept_for(row, home)
    })

    kept_own_needs =
      tx.keeps_rule("needs are changed by the household's owner, drivers or charger", own_needs)
    proved require kept_own_needs

    within_quota = needs.all_changes(before.needs, ((home, _), old_row, _) => {
      old_row is not none or needs.count_under(home) <= max_open_needs
    })

    kept_within_quota = tx.keeps_rule("a household's needs are within its quota", within_quota)
    proved require kept_within_quota

    own_routines = routines.all_changes(before.routines, ((home, _), _, row) => {
      (acts_as(seat, home, :owner) or acts_as(seat, home, :driver)) and is_kept_for(row, home)
    })

    kept_own_routines =
      tx.keeps_rule("routines are changed by the household's owner or drivers", own_routines)
    proved require kept_own_routines

    few_routines = routines.all_changes(before.routines, ((home, _), old_row, _) => {
      old_row is not none or routines.count_under(home) <= max_routines
    })

    kept_few_routines = tx.keeps_rule("a household's routines are within its quota", few_routines)
    proved require kept_few_routines

    own_bookings = booking_progress.all_changes(before.booking_progress, ((home, _, _), _, row) => {
      seat?.home == home and not acts_as(seat, home, :meter) and is_kept_for(row, home)
    })

    kept_own_bookings = tx.keeps_rule(
      "bookings are changed by the household's owner, drivers or charger",
      own_bookings,
    )
    proved require kept_own_bookings
  }
}

fn acts_as(seat: Seat?, home: Str, role: Role) -> Bool { seat == some(Seat { home, role }) }

// A row's owner decides who can read it, so it has to be the household in the row's key.
fn is_kept_for<T>(row: Private<T>?, home: Str) -> Bool {
  if row is some(saved) { saved.owner == home } else { true }
}

// A day that has no row has no readings.
fn day_in(row: Private<Day>?, reader: Reader) -> Day {
  stored = row else return Day {}
  stored.read(reader) else Day {}
}
