// The stored data, and the rules that every change to it has to pass.
import server/saved_state { Tx }
import server/store
import ./access
import ./drawing { Power }
import ./pricing { Settings }

pub data Material { max_power: Power }

pub type Minutes = Int where 0 <= it <= 1_000_000
pub data Allowance { monthly_minutes: Minutes }

pub type State {
  pub settings: Settings = Settings {},
  pub materials: store.Table<Text, Material> = store.Table(),    // by name
  pub allowances: store.Table<Text, Allowance> = store.Table(),  // by member
}

pub State is store.Tables

pub const database = saved_state.Database<State>.new()

pub State is saved_state.Stored {
  keeps_members = true

  // This runs after every change, whichever route made it. If a rule is broken, nothing is saved.
  fn rules(before: State, after: State, edit tx: Tx) {
    // A new table won't compile until it's listed here.
    State { settings, materials, allowances } = after

    by_steward = access.is_steward(tx.role)
    settings_kept = by_steward or settings == before.settings
    tx.guard_rule("only a steward changes the settings", settings_kept)

    limits_kept = materials.all_changes(before.materials, (_, _, _) => by_steward)
    tx.guard_rule("only a steward changes a material", limits_kept)

    allowances_kept = allowances.all_changes(before.allowances, (_, _, _) => by_steward)
    tx.guard_rule("only a steward changes an allowance", allowances_kept)
  }
}
