// The stored data, and the rules that every change to it has to pass.
import server/private_rows { Private }
import server/saved_state { Tx }
import server/store
import ./access
import ./drawing { Power }
import ./job { Job, Plan }
import ./pricing { Settings }

pub data Material { max_power: Power }

pub type Minutes = Int where 0 <= it <= 1_000_000
pub data Allowance { monthly_minutes: Minutes }

pub data JobIndexes { member: store.Index<Text> }

pub JobIndexes is store.Indexes<Text, Private<Job>> {
  fn add_keys(edit self, _id: Text, stored: Private<Job>) { @member.add(stored.owner) }
}

pub type State {
  pub settings: Settings = Settings {},
  pub materials: store.Table<Text, Material> = store.Table(),  // by name
  pub allowances: store.Table<Text, Allowance> = store.Table(),  // by member
  pub jobs: store.Table<Text, Private<Job>, store.InMemory, JobIndexes> = store.Table(),  // by id
  pub plans: store.Table<Text, Private<Plan>> = store.Table(),  // by the job's id
}

pub State is store.Tables

pub const database = saved_state.Database<State>.new()

pub State is saved_state.Stored {
  keeps_members = true

  // This runs after every change, whichever route made it. If a rule is broken, nothing is saved.
  fn rules(before: State, after: State, edit tx: Tx) {
    // A new table won't compile until it's listed here.
    State { settings, materials, allowances, jobs, plans } = after

    by_steward = access.is_steward(tx.role)
    settings_kept = by_steward or settings == before.settings
    tx.guard_rule("only a steward changes the settings", settings_kept)

    limits_kept = materials.all_changes(before.materials, (_, _, _) => by_steward)
    tx.guard_rule("only a steward changes a material", limits_kept)

    allowances_kept = allowances.all_changes(before.allowances, (_, _, _) => by_steward)
    tx.guard_rule("only a steward changes an allowance", allowances_kept)

    plans_kept =
      plans.all_changes(before.plans, (id, was, _) => was is none and not before.jobs.has(id))
    tx.guard_rule("a job's plan never changes", plans_kept)

    within_limit = jobs.all_changes(before.jobs, (_, _, row) => {
      row is some(stored)
        and stored.read(private_rows.read_as(stored.owner)) is some(job)
        and after.allows(job)
    })

    tx.guard_rule("a job is within its material's power limit", within_limit)
  }
}

fn State.allows(self, job: Job) -> Bool {
  @materials.get(job.material) is some(material) and job.power <= material.max_power
}
