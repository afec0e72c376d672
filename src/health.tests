import tasks
import server/scenarios { DiskFault, Reply, anonymous, becomes_true, set_disk_fault, wait }
import ./scenes {
  accept_for, add_courier, app, fill_docks, import_to_docks, invited_so_far, join_line, manager,
  position, release_wave, set_policy, status_of, with_server, withdraw_for,
}

fn health() -> Int { anonymous().get("/healthz").status() }

test "the health check fails while the disk is full or failing, and recovers by itself"
    with scenarios {
  (fault, refusal) = each((DiskFault.full, 507), (DiskFault.error, 503))
  with_server(() => {
    set_policy(`{"invitation_hours":1}`)
    fill_docks(2, ["ann", "bo", "cat"])
    deadline = app().get("/people/bo").text_at("expires_at")
    expect health() == 200

    set_disk_fault(fault)
    expect accept_for("ann").status() == refusal
    for pause in [1m, 9m] {
      wait(pause)
      expect health() == 503
      expect status_of("ann") == "invited" and invited_so_far() == ["ann", "bo"]
    }

    set_disk_fault(:ok)
    wait(1m)
    expect health() == 200
    expect accept_for("ann").text_at("status") == "member"
    expect status_of("bo") == "invited" and position("cat") == 1
    expect app().get("/people/bo").text_at("expires_at") == deadline
  })
}

test "deadlines run on while nothing can be saved" with scenarios {
  with_server(() => {
    set_policy(`{"invitation_hours":1}`)
    fill_docks(2, ["ann", "bo", "cat"])
    set_disk_fault(:full)
    expect accept_for("ann").status() == 507
    wait(2h)
    expect health() == 503

    set_disk_fault(:ok)
    wait(1m)
    expect health() == 200
    late = accept_for("ann")
    expect late.status() == 409 and late.text_at("error") == "lapsed"
    expect release_wave() == 1 and invited_so_far() == ["ann", "bo", "cat"]
  })
}

test "other refusals, and a day with no writes, leave the service healthy" with scenarios {
  with_server(() => {
    set_policy(`{"invitation_hours":1}`)
    fill_docks(2, ["ann", "bo", "cat"])
    early = accept_for("cat")
    expect early.status() == 409 and early.text_at("error") == "not_invited"
    expect join_line("nowhere", "dev").status() == 400
    expect anonymous().post("/waves", "").status() == 401
    for pause in [0s, 1m, 24h] {
      wait(pause)
      expect health() == 200
    }
  })
}

type Write = accept | join | withdraw | import_people | change_policy | wave

fn Write.send(self) -> Reply {
  match self {
    :accept => accept_for("ann")
    :join => join_line("docks", "dev")
    :withdraw => withdraw_for("bo")
    :import_people => import_to_docks(["dev"])
    :change_policy => manager().patch("/policy", `{"referral_percent":50}`)
    :wave => manager().post("/waves", "")
  }
}

type Trouble = full | failing
type Seconds = Int where 0 <= it <= 150

// The trouble goes on after a caller's write has met it, ends at once, or is met by no caller.
type Outage = lasting(Write, Seconds) | brief(Write) | only_jobs_write

test "whichever write the disk refuses, the health check says so until it can save again" (
  trouble: Trouble,
  begins_after: Seconds,
  outage: Outage,
) with scenarios {
  with_server(() => {
    set_policy(`{"invitation_hours":1}`)
    fill_docks(2, ["ann", "bo", "cat"])
    add_courier("di", 1, ["docks"])  // so that a wave has something to save
    wait(1s * begins_after)
    expect health() == 200

    set_disk_fault(if trouble is :full { :full } else { :error })
    refusal = if trouble is :full { 507 } else { 503 }
    match outage {
      :lasting(write, seconds) => {
        expect write.send().status() == refusal
        expect becomes_true(1m, () => health() == 503)
        for _ in 0..seconds by 10 {
          wait(10s)
          expect health() == 503
        }
      }
      :brief(write) => {
        expect write.send().status() == refusal
        set_disk_fault(:ok)
        expect becomes_true(1m, () => health() == 503)
      }
      :only_jobs_write => {
        wait(62m)  // The invitations can't be marked as lapsed.
        expect health() == 503
      }
    }

    set_disk_fault(:ok)
    wait(1m)
    expect health() == 200 and join_line("docks", "eve").status() == 201
  })
}

test "callers who are refused at the same time leave the check failing until the disk is freed"
    with scenarios {
  with_server(() => {
    set_policy(`{"invitation_hours":1}`)
    fill_docks(2, ["ann", "bo", "cat"])
    set_disk_fault(:full)
    simulate(only: [], () => tasks.map_index(3, at => {
      expect join_line("docks", "p{at}").status() == 507 and health() == 503
    }))

    set_disk_fault(:ok)
    wait(1m)
    expect health() == 200
  })
}
