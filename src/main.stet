// A service that divides a spacecraft's parameter changes into small uploads, in an order that's
// safe to break off anywhere. NOTES.md lists the rules that must always hold.

import cores
import settings
import system
import server/auth
import server/config
import server/http
import server/members
import server/saved_state
import server/slots
import ./accounts
import ./batches
import ./refusals
import ./releases
import ./roles { Role }
import ./room
import ./spacecraft
import ./state { database }
import ./ways_back

fn add_routes(edit router: http.Router<Text>) {
  accounts.add_routes(edit router)
  spacecraft.add_routes(edit router)
  batches.add_routes(edit router)
  releases.add_routes(edit router)
  ways_back.add_routes(edit router)
  router.health("/healthz", () => true)
}

fn sign_in(request: http.SignInRequest) -> auth.SignIn<Text> {
  members.identify_caller(request, database.members())
}

fn main() {
  system.private_file_modes()  // so that this machine's other users can't read what it saves
  host = settings.host("HOST") else "127.0.0.1"
  port = settings.port("PORT") else 8080
  http_config = http.Config {
    max_body: 131_072,
    time_limit: 120s,  // A close may have to wait for a search to end.
    max_body_memory: room.max_body_memory(),
    staff_role: Role.admin.level,
    logged_params: ["id", "name"],
  }

  // Check the settings first, since opening the data may upgrade it, and that can't be undone.
  http_config.validate(host)
  with saved_state.Store = database.open(), slots.Slots = slots.SlotTable.new() {
    members.add_admin_from_env("ADMIN_NAME", "ADMIN_PASSWORD", database, roles.first_admin_level)
    cores.each(config.core_count(port), _ => {
      http.serve(
        host,
        port,
        http_config,
        sign_in,
        refusals.respond,
        add_routes,
        store: database.upkeep(),
      )
    })
  }
}
