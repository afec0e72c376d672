// Every change that plans, in cities of the kinds that are known to be hardest. A scene measures
// CPU time by counting steps, so these don't depend on the machine.
import json
import random
import server/scenarios { wait }
import ./scenes {
  app, capacity, import_crowd, manager, release_wave, restore_for, set_periods, set_policy,
  with_server, withdraw_for,
}

type Hundredths = Decimal(2)

const periods: List<Text> = ["breakfast", "lunch", "tea", "dinner", "late", "night"]

fn split(edit rng: random.Rng, total: Int) -> List<(Text, Int)> {
  cuts = [0, total] + List.filled_by(periods.size - 1, _ => rng.below(total + 1))
  ends = cuts.sorted()
  List.filled_by(periods.size, at => (copy periods[at], ends[at + 1] - ends[at]))
}

// Couriers have nearly all their hours in shifts, and go to a few neighborhoods. The first
// `far_reaching` of them go to many instead, for a few minutes.
fn build_city(seed: Int, far_reaching: Int) {
  var rng = random.new(seed)
  set_periods(json.encode(Map.of_pairs(split(edit rng, 100))))
  for at in 0..200 {
    form = json.object()
      .put("orders_per_member", Hundredths.units(500 + rng.below(68) * rng.below(68)))
      .put("shares", Map.of_pairs(split(edit rng, 100)))
    expect manager().put("/neighborhoods/n{at}", form.finish()).status() == 200
  }

  for at in 0..2_000 {
    (hours, stops) = if at < far_reaching {
      (14, 25)
    } else {
      (100 + rng.below(3_500), 1 + rng.below(3))
    }

    shifts = split(edit rng, hours - rng.below(4 + hours / 100))
    reach = Set.of(List.filled_by(stops, _ => "n{rng.below(200)}"))
    form = json.object()
      .put("hours", Hundredths.units(hours))
      .put("orders_per_hour", Hundredths.units(150 + rng.below(151)))
      .put("neighborhoods", reach.keys())
      .put(
        "shifts",
        Map.of_pairs(shifts.map(((period, time)) => (copy period, Hundredths.units(time)))),
      )
    expect manager().put("/couriers/c{at}", form.finish()).status() == 200
  }

  import_crowd(12_000, List.filled_by(200, at => "n{at}"))
}

type Sender = manager | timer

test "a wave goes out whole however hard it is to plan, and a decline can be taken back"
    with scenarios {
  set_time_limit(5m)
  (seed, far_reaching) = each((1, 0), (2, 700), (3, 1_300))
  with_server(() => {
    build_city(seed, far_reaching)
    planned = capacity().neighborhoods.map(it => it.next_wave)
    expect 0 < planned.sum() < 5_000

    match each(Sender.all) {
      :manager => expect release_wave() == planned.sum()
      :timer => {
        set_policy(`{"automatic_waves":true}`)
        wait(11m)
      }
    }

    expect capacity().neighborhoods.map(it => (it.invited, it.next_wave))
      == planned.map(invited => (invited, 0))
    person = app().get("/invitations?limit=1").text_at("invitations.0.person")
    expect withdraw_for(person).status() == 200
    expect restore_for(person).text_at("status") == "invited"
  })
}
