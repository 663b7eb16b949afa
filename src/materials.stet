// The materials that may be cut, and the stewards' power limit for each.
import error
import json { Json }
import server/http { Request, Response, SignedIn, Staff }
import server/verbs { Verbs }
import ./drawing { Power }
import ./job { Job }
import ./state { database, Material, State }

// Only one spelling is allowed, so that "Plywood" can't have a different limit from "plywood".
pub type MaterialName = Text
  where 1 <= it.size <= 64 and it.bytes.all(byte => byte is 'a'..='z' | '0'..='9' | '-' | '.'),
    "must be 1 to 64 lower-case letters, digits, hyphens or dots"

pub fn add_routes(edit router: http.Router<Text>) {
  router.read("GET /materials", list)
  router.write("PUT /materials/:name", set_limit)
  router.write("DELETE /materials/:name", withdraw)
}

// Fails unless the job may be cut under today's limits.
pub fn check_power(state: State, job: Job) {
  claim succeeds
    == (state.materials.row(job.material) is some(material) and job.power <= material.max_power)

  material = state.materials.get(job.material)
    else fail error.new(422, "No steward has allowed that material.", code: "unknown_material")

  if job.power > material.max_power {
    fail error.new(
      422,
      "The job uses {job.power}% power, and its material's limit is {material.max_power}%.",
      code: "power_over_limit",
    )
  }
}

data MaterialView is Json { name: Text, max_power: Power }
data MaterialList is Json { materials: List<MaterialView> }

fn list(_: SignedIn<Text>, request: Request) -> MaterialList {
  database.read(request, state => {
    rows = state.materials.all().to_list()
    MaterialList {
      materials: rows.map(((name, material)) => MaterialView {
        name,
        max_power: material.max_power,
      }),
    }
  })
}

data NewLimit is Json { max_power: Power }

fn set_limit(steward: Staff<Text>, request: Request, name: Str, limit: NewLimit) -> Response {
  checked_name = error.check_field(
    "name",
    MaterialName.of(name),
    "must be 1 to 64 lower-case letters, digits, hyphens or dots",
  )

  database.write(request, steward, (state, _) => {
    state.materials.put(checked_name, Material { max_power: limit.max_power })
    http.json_of(200, MaterialView { name: checked_name, max_power: limit.max_power })
  })
}

fn withdraw(steward: Staff<Text>, request: Request, name: Str) -> Response {
  database.write(request, steward, (state, _) => {
    _ = error.found(state.materials.get(name))
    state.materials.remove(name)
    http.empty(204)
  })
}
