// The health check, which fails while the disk won't take writes.
//
// The store doesn't say how its disk is, and callers may send nothing for hours. So a small change
// of our own, a probe, is saved at regular times.
import error
import tasks
import server/http
import server/rules
import ./state { database }

const probe_interval = 10s
const longest_probe = 30s  // The store makes a change give way once others have waited 10 s.

// A disk that's nearly full, or fails now and then, may take a probe just after it refused a
// caller. Waiting for several keeps the check failing for long enough to be seen.
const probes_to_recover = 3

pub locked port Disk = DiskRecord { note_trouble, note_probe_saved, is_sound }

pub data DiskRecord { probes_needed: Size = 0 }

pub fn DiskRecord.note_trouble(edit self) { @probes_needed = probes_to_recover }

pub fn DiskRecord.note_probe_saved(edit self) {
  if @probes_needed > 0 { @probes_needed -= 1 }
}

pub fn DiskRecord.is_sound(self) -> Bool { @probes_needed == 0 }

pub fn add_routes(edit router: http.Router<Text>) {
  router.health("/healthz", () => Disk.is_sound())
  router.background(keep_probing)
}

// Makes the reply to any failure, and notes those of the disk, which a probe could miss.
pub fn errors(request: http.Request, failure: error.Error) -> http.Response {
  if failure.cause is :full or (failure.cause is :unknown and failure.source is :store) {
    Disk.note_trouble()
  }

  http.coded_errors(request, failure)
}

fn keep_probing() {
  while not http.is_stopping() {
    // On a disk that has hung, a probe neither fails nor ends.
    _ = tasks.race(
      () => http.finish_before_shutdown(probe),
      () => {
        if tasks.sleep(longest_probe) is :woke { Disk.note_trouble() }
      },
    )

    if tasks.sleep(probe_interval) is not :woke { return }
  }
}

// It's made for no caller, since the store keeps some room on a full disk for managers' changes.
fn probe() {
  database.change(rules.no_caller(), (state, _) => { state.probes += 1 }) catch failure {
    if failure.cause is not :no_memory { Disk.note_trouble() }
    return
  }

  Disk.note_probe_saved()
}
