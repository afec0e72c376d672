# Invitations for a Launch

A food delivery company that opens in a new city has a long waiting list and few couriers. This HTTP service decides who can be invited, so that the company lets people in only as fast as its couriers can serve them.

## How it works

People wait in one line for each neighborhood. Someone who is invited has until a deadline to accept, and then becomes a **member** for good. An invitation that isn't answered in time **lapses**.

The service estimates each neighborhood's weekly orders from its members and its unanswered invitations, and matches those orders to the hours that couriers offer. A neighborhood has **room** if the couriers could carry one more person's orders there, without dropping any that are expected elsewhere. Most couriers go to several neighborhoods, so the room in one depends on the orders in the others.

A **wave** is one batch of invitations, which goes to the people at the front of each line that has room. A member may refer someone who is waiting, and a fixed share of the invitations is kept for people who were referred. An invitation that lapses or is declined frees its room for the next wave.

If couriers leave, the rest may not be able to carry all of a neighborhood's orders. That neighborhood is then **paused**, which means that nobody more is invited there until they can. Its members stay members.

The service has two kinds of caller. **Managers** describe the city and release waves, and may use every route. The company's **app** signs its customers in, acts for them here by their ids, and tells them of their invitations. This service sends no mail.

NOTES.md lists the rules that must always hold, and the finer ones that this page leaves out.

## Running a launch

1. A manager records the neighborhoods, and the hours that each courier offers in them.
2. The app puts people in line as they sign up. A manager can also import an existing waiting list.
3. A manager releases a wave, or turns on automatic waves.
4. The app reads the new invitations, tells each person, and passes on their answer.
5. Managers watch the capacity report, and ask where another courier would help most.

Here is a whole launch, with one courier and two people. Run `stet build`, and then paste this into bash in the project's folder. Each reply is shown as a comment, and only the invitation's id and times will differ.

```sh
# Start a server with no data, and give a manager and the app a token each.
export MANAGER=$(openssl rand -hex 16) APP=$(openssl rand -hex 16)
DATA=$(mktemp -d) MANAGER_TOKENS=mia:$MANAGER APP_TOKENS=app:$APP tmp/main > server.log 2>&1 &
sleep 2
manager() { curl -s -H "Authorization: Bearer $MANAGER" "127.0.0.1:8080$@"; echo; }
app() { curl -s -H "Authorization: Bearer $APP" "127.0.0.1:8080$@"; echo; }

# A member in the docks orders 1.5 times a week, and Cy can carry 2 orders a week.
manager /neighborhoods/docks -X PUT --json '{"orders_per_member": 1.5}'
# {"id":"docks","orders_per_member":1.50}
manager /couriers/cy -X PUT --json '{"hours": 1, "orders_per_hour": 2, "neighborhoods": ["docks"]}'
# {"id":"cy","hours":1.00,"orders_per_hour":2.00,"neighborhoods":["docks"]}

# Ann and Bo join the line.
app /people --json '{"id": "ann", "neighborhood": "docks"}'
# {"id":"ann","neighborhood":"docks","status":"waiting","position":1}
app /people --json '{"id": "bo", "neighborhood": "docks"}'
# {"id":"bo","neighborhood":"docks","status":"waiting","position":2}

# The wave has room for one of them.
manager /waves -X POST
# {"invited":1,"neighborhoods":{"docks":1}}

# The app learns whom to tell. Next time it adds ?after= and the last id that it saw.
app /invitations
# {"invitations":[{"id":"06649d75e390b840220d745b0a64b672","person":"ann","neighborhood":"docks","sent_at":"2027-01-09T06:48:30.755Z","expires_at":"2027-01-12T06:48:30.755Z"}]}

# Ann accepts, and Bo is now first in line.
app /people/ann/accept -X POST
# {"id":"ann","neighborhood":"docks","status":"member"}
app /people/bo
# {"id":"bo","neighborhood":"docks","status":"waiting","position":1}

# Another courier in the docks would admit one more person.
manager /hiring
# {"placements":[{"neighborhood":"docks","admits":1,"covers_unmatched_orders":0.000000,"waiting":1}]}

kill $!
```

## Routes

Each of these needs a token, as in the example. Periods, shares and shifts are optional, and are explained [below](#periods).

| For the app | |
|-|-|
| `GET /neighborhoods` | Lists the neighborhoods. |
| `POST /people` | Puts `{id, neighborhood}` at the back of that line. |
| `GET /people/:id` | Shows their `status`: `waiting` (with `position`), `invited` (with `expires_at`), `member`, `lapsed` or `withdrawn`. |
| `POST /people/:id/referral` | Records that the member `{by}` refers this waiting person. |
| `POST /people/:id/accept` | Accepts an invitation, which makes them a member. |
| `POST /people/:id/withdraw` | Leaves the line, or declines an invitation. |
| `POST /people/:id/restore` | Takes back a decline, or gets 409 with one of the codes [below](#taking-back-a-decline). |
| `GET /invitations?after=ID&limit=100` | Lists the invitations sent since that one, oldest first, up to 1,000. With no `after`, or an empty one, it starts at the beginning. An invitation's id stays good for ever, and anything else gets 400 `unknown_invitation`. |

| For managers | |
|-|-|
| `GET /periods`, `PUT /periods` | Shows or replaces `{shares}`, which names the city's periods and gives the percentage of orders in each. |
| `PUT /neighborhoods/:id` | Sets `{orders_per_member}` a week, from 0.1 to 50, and any `shares` of its own. |
| `PUT /couriers/:id` | Sets `{hours, orders_per_hour, neighborhoods}`: up to 168 hours a week, at 0.1 to 10 orders each, in up to 25 neighborhoods. Any `shifts` tie some of those hours to periods. |
| `GET /couriers`, `DELETE /couriers/:id` | Lists the couriers, or removes one. |
| `POST /imports` | Adds `{people: [{id, neighborhood}, …]}` in order, up to 2,000 at a time, all or none. |
| `GET /policy`, `PATCH /policy` | Shows or changes the settings below. |
| `POST /waves` | Releases a wave now. Just after an outage it may get 503 `recycling`, while expired invitations are being marked as lapsed, so try again in a few seconds. |
| `GET /capacity` | Shows each neighborhood's people, expected orders and couriers, whether it's paused, and its part of the next wave. Its `periods` has each one's `expected_orders`, `couriers` and whether it `is_short`. |
| `GET /hiring?hours=20&orders_per_hour=2` | Ranks the neighborhoods by how many more people such a courier there would admit across the city, once today's room is used. With `&period=dinner`, all their hours are in that period, and otherwise they're free. |

Managers tune a launch with these settings, which together are its policy.

| Setting | Default | |
|-|-|-|
| `automatic_waves` | false | Whether a wave goes out every ten minutes. Turn it on once the city is set up. |
| `referral_percent` | 20 | The share of each neighborhood's invitations that's kept for referrals. |
| `invitation_hours` | 72 | How long an invitation lasts, up to a year. |
| `acceptance_percent` | 100 | How much of a member an unanswered invitation counts for. A lower one fills the city sooner, but if more than that accept, the couriers can be overloaded. |
| `max_wave_size` | 5,000 | The most invitations in one wave, up to 5,000. |

An id is 1 to 64 letters, digits, hyphens or underscores, and hours and orders are given to at most two decimal places. A city may have 200 neighborhoods, 2,000 couriers and a million people. A refusal has an `error` code and a `message`. A write that's repeated within a day with the same `Idempotency-Key` header is done once.

### Taking back a decline

Someone who declined an invitation by mistake can be **restored**. The request takes no body. It makes them `invited` again, with the same `expires_at` and `referred_by`, and shows them as `GET /people/:id` does. It adds nothing to the list of invitations, moves nobody in line, and doesn't count toward the referrals' share or anyone's turn. Someone who's already invited gets 200, and an unknown person 404. A refusal gets 409, and changes nothing:

| Code | |
|-|-|
| `not_declined` | They're waiting, a member or lapsed, or withdrew from the line. Joining again gives up a declined invitation, and a decline that was saved before this route existed can't be taken back. |
| `lapsed` | The declined invitation's deadline has come. |
| `no_room` | The couriers can't carry its orders now. **A decline frees its room at once,** so a wave may have given it away, or couriers may have left. It can be tried again until the deadline. |
| `recycling` | Just after an outage, expired invitations may still be holding the room. Try again in a few seconds. |

### Periods

Orders bunch up at mealtimes, so a manager may divide the day into **periods**, and give the **share** of the orders that comes in each, as in `{"shares": {"lunch": 25, "dinner": 75}}`. A city starts with no periods, and may have up to six, whose names are ids. Shares are whole percentages that add up to 100, and `{"shares": {}}` means no periods. A neighborhood follows the city's shares unless it has its own, and has no orders in a period that those leave out.

A **shift** is the hours that a courier offers for one period, as in `"shifts": {"lunch": 11, "dinner": 6}`. It can be used only in that period, in any of the courier's neighborhoods. Shifts are part of `hours`, and the rest are free hours, which may be split in any way among periods and neighborhoods. **A period has no length,** so nothing checks that a shift would fit in it, and all of a courier's free hours may be counted toward one period.

Someone is invited only if their orders in every period can be carried at once. A neighborhood is paused if it's **short** of couriers in any period. Orders are never rounded, so they're shown to six decimal places.

Naming a period that the city doesn't have gets 400 `unknown_period`. Dropping one that a neighborhood or a courier still names, even with a zero, gets 409 `period_in_use`.

## Running the server

`stet build` writes the server to tmp/main, which is for trying it, and `stet release --scripts` makes one to ship. It takes these settings from its environment.

| Setting | |
|-|-|
| `MANAGER_TOKENS`, `APP_TOKENS` | Each is a list of `name:token`, with commas between. A token that's in both lists counts only as the app's. |
| `HOST`, `PORT` | The server listens here, which is 127.0.0.1 and 8080 by default. |
| `DATA` | The data is kept in this folder, which is data/ by default. |

### Memory

**Give the server 2 GB of memory** for the largest city. In a launch that ran to its end, a million people with 64-character ids joined, were referred, were invited and accepted, and the server peaked at about 700 MB. With an idempotency key on each acceptance, all in one day, it peaked at about 1 GB (slow/whole_launch.py). The rest is headroom, since writes that add data get 507 once three quarters of the memory is in use. Keys are limited only by memory, and a million of them take about 300 MB, so add 600 MB for each further million in a day.

### The clock

**The machine's clock is trusted,** so keep it right. The service can't tell a clock that jumps ahead from an outage. Even a minute of that lapses for good every invitation whose deadline it passes, and one that's sent meanwhile keeps its late deadline, so it holds its room for that much longer. If the clock is set back, a deadline that had passed is in time again, unless its invitation was already marked as lapsed.

### The health check

`GET /healthz` needs no token, and tells nothing of the city. It gets 200 while the service can save, and 503 within a minute of the disk filling up, failing or hanging. It gets 200 again within a minute of the disk working, with no restart. It also gets 503 while the server shuts down. A write that's refused for another reason, such as a 507 for lack of memory, doesn't count.

The service finds out by saving a small change of its own every 10 s, so it needs no caller to write. A disk that's nearly full may take those and refuse a large write, and the check then fails for about half a minute after each caller that's refused.

Have it call a person, and don't route requests by it, since reads still work on a full disk. **Deadlines run on while the service is down or can't save,** so someone whose acceptance was refused may have lapsed by the time that it's mended.

### How long it takes

These times are for cities of the largest size, with six periods and shifts for every courier, on four cores. The last is the hardest of some five thousand that were generated in a search for slow waves. slow/hard_waves.py times the last two. For the last column it stops the server for four fifths of the time, and checks that the wave takes four to six times as long.

| City | A wave | With eight busy processes | About five times slower |
|-|-|-|-|
| An ordinary one | 0.2 s | | |
| A hard one | 0.8 to 0.9 s | 1.8 to 2.5 s | 3.6 to 4.6 s |
| The hardest known | 1.3 to 1.4 s | 3 to 3.6 s | 6.5 to 7.6 s |

**Other writes wait for the whole of a wave,** whether it's manual or automatic, and reads don't. A write waits at most 10 s for any one wave. The store then drops the wave, which invites nobody, and gets 503 or is tried again if it's automatic. The hardest known city would need a machine that's about seven times slower for that. A lower `max_wave_size` makes a wave quicker.

Writes wait for a restore too, which took up to 0.15 s. The hiring advice is a read, and gets 30 s. It took 4 to 8 s in an ordinary city, and 26 s in the hardest.

## What is proved, and what is only tested

A proof shows that a promise holds in every case, where a test tries only some. In short, these things are proved:
- A wave never takes a neighborhood's expected orders beyond what the couriers can carry, and no courier is counted on for more than they offer.
- Unless it has reached its size limit, a wave leaves nobody waiting where there's room.
- Within a neighborhood, people are invited in the order that they joined, apart from the referrals' share.
- A member is never removed, a deadline never moves, and each invitation is listed for the app exactly once.

Other things are only tested. They include that requests get the right replies in good time, that only the right callers can use each route, that data survives a crash, and that the reports and the hiring advice are right. So is the count of people who are waiting, which a wave relies on. The proofs trust the library that stores the data, and they're about estimates: real orders may be higher, and more people may accept than the policy expects. The rest of this section gives each promise exactly, with its limits.

### What the proofs assume

The proofs take the store library on trust. They say what may be saved, and not that a request succeeds: one that panics or runs out of time saves nothing. A proof about orders is about those that are expected, where an unanswered invitation counts for `acceptance_percent` of a member.

### Proved

**Proved of every route and job,** including any that's added later, and also checked before each change is saved (src/promises.stet):
- A member is never removed or changed, and nobody becomes one without an invitation that's still in time.
- An invitation's deadline never moves, even if it's declined and taken back. An unanswered one doesn't lapse before then.
- Someone who waits keeps their neighborhood and their ticket, which is their number in the order of joining. They only leave the line as invited or as withdrawn. Whoever joins, or joins again, gets a later ticket than any before. A neighborhood is never removed.
- Nobody is withdrawn, from the line or from an invitation, without a request to withdraw them.
- Someone who isn't waiting only becomes invited by a request to restore them. What they get is the invitation that they declined, before its deadline, with the same neighborhood and referral.
- Nobody is invited ahead of someone who joined their line earlier, unless they were referred. A referral names a member.
- The list of invitations is only added to. Each new invitation is on it exactly once, with the right person, neighborhood and deadline, and nothing else is added, so a restore adds nothing.
- Any shares or shifts that are saved name only the city's periods, and a period isn't dropped while it's named. A neighborhood's shares add up to 100, so that no order is left out, and shifts fit in `hours`. The routes share the rule's helpers for these checks, and those helpers are only tested.

A request to withdraw or restore someone means a call, with their id, of that route's handler in src/withdraw_restore.stet. The proofs wouldn't notice another route that used the same handler. The app and any manager may make the request, so it's up to them to check that the person asked.

Two things are proved only of data that this code has kept from an empty store: that a restore passes nobody in line, and that no two waiting people share a ticket. The second isn't checked as the server runs.

**Proved of the wave that's saved,** whether it's manual or automatic (`release` in src/waves.stet):
- The couriers can carry all the orders expected in every period of each neighborhood that gets invitations, and no other neighborhood has fewer orders covered in any period than before. No courier is counted on where they don't go. Those orders and offers are proved to follow from the headcounts and the stored rates, shares, hours, shifts and policy (src/estimates.stet).
- No courier is counted on for more hours than they offer, so free hours are never counted twice. Hours offered for one period are never counted toward another (src/overwork.stet).
- No invitation that has reached its deadline is still holding room, and none lapses early to make room.
- A wave never exceeds its size limit. Short of that, it invites as many as were counted in each line, or goes on until that neighborhood has no room. There's room if some way of using the couriers carries its orders with one more invitation, in every period at once, and drops none elsewhere (src/room.stet).
- Nobody who's left waiting was passed by more people than the referrals' share of their neighborhood's invitations. A referred person is only left waiting if all of that share went to other referred people (src/fairness.stet). Under one policy, the share of any run of invitations is less than one away from its exact percentage (src/line.stet).

**Proved of a restore's check for room** (`check_room` in src/withdraw_restore.stet): it passes just when there's room in that sense, counting everyone who's still marked as invited. That no restore is saved without room isn't proved, but is checked at run time.

**Proved of every plan,** which is the matching of orders to couriers behind a wave or a report: an order is only unmatched if there's no room for it, and its neighborhood is then short in that period, and paused (src/planning.stet). No group of invited neighborhoods expects more orders, in any of their periods, than the hours that can be used there and then can carry (src/overload.stet).

**Proved of each page of invitations** (`read_on` in src/invitations.stet): it's refused just when `after` is neither empty nor an id on the list. Otherwise it has the next invitations in the order of their ids, with none twice and none skipped. That new invitations get later ids is checked at run time, and turning the page or the refusal into a reply is only tested.

### Checked at run time

- The proofs rely on three checks that are made on every call: that each step of the search for room uses a courier where and when they offered to work, that rounds of turns which are taken together do fit, and that each invitation adds one to its neighborhood's count of turns.
- Before any change is saved, even one that doesn't go through `release`: a fresh matching finds no shortfall where someone was just invited or restored, referrals had their share and no more, new invitations are listed after the old ones, and the quotas hold.

### Only tested

These are tested against a plain model under changing policies, rates, shares and shifts, and by brute force, simulated crashes and the largest city.
- The headcounts. The store counts people by its indexes. It's proved that members and invited people are filed under the right ones, but not that the count of those waiting is right.
- That the search for room comes to an end, and that valid requests are accepted and get the right replies.
- That a wave is planned in time, in the hardest known cities. No bound is proved for every city.
- That a decline can still be taken back until its deadline, if there's room. The proofs would allow a route or job to mark it as lapsed early, or a restore not to free the room of expired invitations.
- How neighborhoods take turns, and which others a shortfall makes short or pauses.
- That people are only made members by a request about them. The proofs would allow any route or job to accept an invitation that's in time.
- That the `position` which someone is shown never gets worse, through days of automatic waves while couriers come and go (src/places.tests).
- That a due invitation lapses between waves too, and that automatic waves go out.
- The capacity report and the hiring advice.
- The health check, on a simulated disk that's full or failing. A disk that hangs was only tried by hand.
- Who may call each route, and that saved data survives a crash.
