// Releases a new city's delivery invitations only as fast as its couriers can cope. NOTES.md lists
// the rules that must always hold, and README.md says what checks each of them.

import cores
import settings
import system
import server/config
import server/http
import server/saved_state
import ./access
import ./couriers
import ./forecast
import ./health
import ./hiring
import ./invitations
import ./lapses
import ./neighborhoods
import ./people
import ./periods
import ./policy
import ./reports
import ./state { database }
import ./waves
import ./withdraw_restore

// No job, and no other route, can say that someone asked to withdraw or to be restored.
claim never uses withdraw_restore.Wishes.note except [
  withdraw_restore.withdraw,
  withdraw_restore.restore,
]

fn add_routes(edit router: http.Router<Text>) {
  periods.add_routes(edit router)
  neighborhoods.add_routes(edit router)
  couriers.add_routes(edit router)
  people.add_routes(edit router)
  lapses.add_job(edit router)
  withdraw_restore.add_withdraw_route(edit router)
  withdraw_restore.add_restore_route(edit router)
  policy.add_routes(edit router)
  waves.add_routes(edit router)
  invitations.add_routes(edit router)
  reports.add_routes(edit router)
  hiring.add_routes(edit router)
  health.add_routes(edit router)
}

pub fn main() {
  system.private_file_modes()  // so that this machine's other users can't read what it saves
  host = settings.host("HOST") else "127.0.0.1"
  port = settings.port("PORT") else 8080
  callers = access.Callers.from_settings()
  http_config = http.Config {
    max_body: 65_536,
    staff_role: access.manager_role,
    max_background_slice: forecast.planning_time,  // for an automatic wave
  }

  // The app acts for the whole city, so a quota on one caller would turn customers away.
  store_options = saved_state.Options { max_idempotency_keys_per_caller: system.no_limit }

  // Check the settings first, since opening the data may upgrade it, and that can't be undone.
  http_config.validate(host)
  with saved_state.Store = database.open(store_options), health.Disk = health.DiskRecord {} {
    cores.each(config.core_count(port), _ => {
      http.serve(
        host,
        port,
        http_config,
        request => callers.sign_in(request),
        health.errors,
        add_routes,
        store: database.upkeep(),
      )
    })
  }
}
