# Reviews

## 2027-01-09, at a486d1e
One small bug, in a hard city of the largest size. No wrong answer was found.

### What was tried, on the built server
- 600 random launches of 300 steps, with periods, shifts, referrals, restores and restarts, against a model written for this review. Every wave, position, restore, capacity report and piece of hiring advice agreed with it.
- Twelve callers racing for 20 places, with the server killed twelve times. Nobody was invited beyond the room, and no answered request was lost.
- Strangers, repeated and reused idempotency keys, and odd ids, numbers, bodies and queries.
- A restore just before and just after a real deadline, and an outage in which 300,000 invitations expired. Waves worked again within 7 s.
- A second server on the same data, and a journal cut short after a clean stop. Both were refused. A journal cut short after a kill opened with no warning, which is up to the store library.
- About 1,600 generated cities of 200 neighborhoods, most of them in a search for slow ones, and one under heavy traffic. The slowest hiring advice took 15 s.

### Bug: a manager's wave can run out of time in a city that's within the limits
**Input:** the script below, run as those in test/ are. It has 200 neighborhoods with their own shares of six periods, and a million people. Each of 2,000 couriers goes to up to three neighborhoods, and has nearly all of their hours in shifts.

**Right answer:** 200, with 4,950 invited. The city is within README.md's limits, there's room for them (rule 7), and README.md gives `recycling` as the only refusal of a wave.

**What it did:** in 6 of 46 runs, with nothing else running, `POST /waves` held up other writes for a second, invited nobody, and got 422 `over_cpu`: "this needs more CPU time than a request's limit of 250 ms: nothing was saved, so ask for less at once". The other runs took 0.7 to 1.06 s, so **it depends on the machine's speed, and the script may not fail for you:** all six were among the first ten runs. On saved copies of nearly the same city, 18 of 30 waves were refused while the machine was slow, and none of 20 later. Two other cities were refused too. README.md gives 0.5 s for planning the hardest city, and here `GET /capacity`, which plans the same wave, took 0.76 s.

**How bad:** nothing is lost. It took up to five tries to get the wave, an automatic wave went out, and so did waves with `max_wave_size` 1,000. Members here order 5 to 50 times a week, which is allowed but unlikely. A city with 0.1 to 5 orders a week and couriers of 1 to 3 hours took up to 0.99 s, and wasn't refused.

```python
import random, uuid
from service import call, start, timed

r = random.Random(221671)
P, N = "breakfast lunch tea dinner late night".split(), [f"n{i}" for i in range(200)]

def split(total, periods):
    cuts = [0, *sorted(r.randint(0, total) for _ in range(5)), total]
    return {p: b - a for p, a, b in zip(periods, cuts, cuts[1:])}

server = start()
try:
    call("PUT", "/periods", {"shares": split(100, P)})
    for n in N:
        order, rate = r.sample(P, 6), round(500 * 10 ** r.random()) / 100
        call("PUT", f"/neighborhoods/{n}", {"orders_per_member": rate, "shares": split(100, order)})
    for i in range(2000):
        reach, hours = r.sample(N, r.randint(1, 3)), r.randint(1, 40)
        r.random()  # The draws that are thrown away keep this the city that was found.
        free, order, rate = int(hours * r.random()), r.sample(P, 6), r.randint(150, 300) / 100
        shifts = {p: h / 100 for p, h in split(100 * hours - free, order).items()}
        offer = {"hours": hours, "orders_per_hour": rate, "neighborhoods": reach, "shifts": shifts}
        call("PUT", f"/couriers/c{i}", offer)
    places = r.choices(N, [r.random() ** 0 for _ in N], k=1_000_000)
    for at in range(0, 1_000_000, 2000):
        people = [{"id": str(uuid.uuid4()), "neighborhood": n} for n in places[at : at + 2000]]
        call("POST", "/imports", {"people": people})
    print(timed("POST", "/waves")["invited"])
finally:
    server.kill()
```

### For the owner to decide
README.md or NOTES.md names each of these, so they aren't bugs. Each was seen, and could hurt someone.
1. **The undo fails where it's most wanted.** In a full neighborhood, someone declined, a wave invited the next in line, and the restore got 409 `no_room` with its deadline still far off. With automatic waves, that leaves at most ten minutes to undo. This is NOTES.md's open question.
2. **The first in the city can wait for ever.** One courier served a neighborhood at 2 orders a member and another at 1, and added an hour before each of 20 waves. All 20 invitations went to the second, and the person who had joined before any of them still waited.
3. **A period has no length.** With all orders at lunch, one courier's 168 free hours, at an order an hour, admitted 168 people. A week has far fewer lunch hours.
4. **An `acceptance_percent` under 100 can overload the couriers for good.** At 50, room for 10 orders invited 20 people. All accepted, which left 10 orders with no courier.
5. **A member can't leave.** Withdrawing gets 409 `is_member`, so someone who closes their account holds their room for ever.
6. **The million is never freed.** The next person to join gets 409 `conflict`, and no route removes anyone, so false sign-ups could close the list for good.

## 2027-01-09, a second review, at efd79ea
No new bug was found. The code is the same as in the review above, so its bug is still open. Its wave took about 0.9 s in three more runs, and wasn't refused.

### What was tried, where the first review didn't look
- **Upgrades.** Twelve launches were begun on builds of four earlier commits, and carried on by this one, after a kill or a clean stop. People, places, invitations, reports and an idempotency key came through unchanged, and old declines got `not_declined`. Going back to the build before restores was refused at startup.
- **Periods without shifts.** In 40 cities of 30 or 200 neighborhoods, with random shares, the waves, pauses and hiring advice were just those of the build from before periods.
- **A launch to its end.** With 64-character ids, six periods and a quarter of the line referred, 200 waves listed each of a million people once, and none took over 0.35 s. Then 600,000 accepted, the couriers' hours were cut, and the server was killed. Every neighborhood paused, and no member was lost. Memory peaked at 620 MB, so README.md's 230 MB is too little to size a machine by.
- **Cities shaped like real ones.** There were 100 towns, roads and rings with 2,000 couriers. Most were filled by waves, and then lost couriers. The slowest wave took 0.26 s, and the slowest advice 3.4 s. Eight requests for advice at once didn't hold up the app.
- **Automatic waves.** One went out for each ten minutes, on a real clock with four cores, and in a simulation that killed the server every three minutes. They went on after the clock was moved either way.
- **Running out.** At a memory limit, joining got 507, while accepting and waves still worked. On a simulated full or failing disk, writes got 507 or 503, and the server recovered by itself.
- README.md's commands as written, a manager and an app with the same name and idempotency key, repeated JSON names, and bad patches of the policy.

### More for the owner to decide
These follow from the rules as they stand, so they aren't bugs. Each was seen, and could hurt someone. The last two were simulated.

7. **One member can take all the referrals' share.** A member referred 100 people, who got all 20 referral turns of the next wave. Another member's only referral, who had joined later, got none.
8. **A slip of the thumb in the line has no undo.** The same route declines and leaves the line. Someone at position 11 withdrew, got `not_declined` from a restore, and joined again at 101.
9. **Deadlines run on while nobody can accept.** With the disk full for two hours, someone who accepted a one-hour invitation in time got 507. When the disk was freed he lapsed, and the next in line was invited. `/healthz` still answered 200 at the end of those two hours.
10. **A wrong clock does lasting harm.** Set 30 days ahead for a minute, it lapsed every open invitation. The automatic wave that followed sent invitations that were good for 33 days once the clock was put right. Set back an hour, it let a restore succeed that had already got `lapsed`.
