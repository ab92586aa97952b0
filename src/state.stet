// The stored data, and the rules that it follows. Rows are kept in memory, and each change is
// synced to a log on disk before its response is sent.
import time { Date }
import server/private_rows { Private }
import server/saved_state { Tx }
import server/store
import ./readings { Day }
import ./tariff { TierNumber, Tiers }
import ./units { Kw }

pub data Household {
  tiers: Tiers,
  target_tier: TierNumber,
  charger_kw: Kw,     // The most that the charger can draw.
  house_kw: Kw,       // What the rest of the house is expected to draw while a car charges.
  usual_peak_kw: Kw,  // The peak that the house is expected to reach by itself on each day to come.
} where target_tier <= tiers.size

// A household's id is its owner's member id, and is called `home` in keys.
pub type State {
  pub households: store.Table<Text, Private<Household>> = store.Table(),
  pub days: store.Table<(Text, Date), Private<Day>> = store.Table(),
}

pub State is store.Tables

pub const database = saved_state.Database<State>.new()

// Deletes a removed member's household. The library calls it as that member.
pub fn State.remove_member(edit self, edit tx: Tx, _member_id: Str) {
  State { households: _, days: _ } = self  // A new table won't compile until it's listed here.
  @households.remove(tx.user_id)
  _ = @days.remove_range(:under(tx.user_id))
}

pub State is saved_state.Stored {
  keeps_members = true

  // This runs after every change, whichever route made it. If a rule is broken, nothing is saved.
  fn rules(before: State, after: State, edit tx: Tx) {
    State { households, days } = after  // A new table won't compile until it's listed here.

    only_owner = households.all_changes(before.households, (home, _, row) => {
      home == tx.user_id and is_kept_for(row, home)
    })

    tx.guard_rule("only the owner changes a household's settings", only_owner)

    own_readings = days.all_changes(before.days, ((home, _), _, row) => {
      home == tx.user_id and is_kept_for(row, home)
    })

    tx.guard_rule("readings come from their own household", own_readings)
  }
}

// A row's owner decides who can read it, so it has to be the household in the row's key.
fn is_kept_for<T>(row: Private<T>?, home: Str) -> Bool {
  if row is some(saved) { saved.owner == home } else { true }
}
