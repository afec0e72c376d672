# Invitations for a Launch

An HTTP service that releases a new city's delivery invitations, neighborhood by neighborhood, only as fast as the couriers can cope. It estimates each neighborhood's weekly orders from its members and unanswered invitations, matches them to couriers' hours as a flow, and invites more people where there's room. NOTES.md has its rules, and the questions that the spec leaves open.

## Running it

    stet build
    export MANAGER=$(openssl rand -hex 16) APP=$(openssl rand -hex 16)
    MANAGER_TOKENS=mia:$MANAGER APP_TOKENS=app:$APP tmp/main &

Both settings are lists of `name:token`, with commas between. Managers may use every route. The company's app signs its customers in, acts for them here by their ids, and tells them of their invitations: this service sends no mail. `HOST` and `PORT` default to 127.0.0.1 and 8080, and the data is kept in the folder `DATA`, or else in data/.

    manager() { curl -H "Authorization: Bearer $MANAGER" "127.0.0.1:8080$@"; echo; }
    app() { curl -H "Authorization: Bearer $APP" "127.0.0.1:8080$@"; echo; }

    manager /neighborhoods/docks -X PUT --json '{"orders_per_member": 1.5}'
    manager /couriers/cy -X PUT --json '{"hours": 1, "orders_per_hour": 2, "neighborhoods": ["docks"]}'
    app /people --json '{"id": "ann", "neighborhood": "docks"}'
    app /people --json '{"id": "bo", "neighborhood": "docks"}'
    manager /waves -X POST            # There's only room for Ann.
    app /people/ann/accept -X POST
    manager /hiring                   # Another courier in the docks would admit one more.

## Routes

| For the app | |
|-|-|
| `GET /neighborhoods` | Lists the neighborhoods. |
| `POST /people` | Puts `{id, neighborhood}` at the back of that line. |
| `GET /people/:id` | Shows their `status`: `waiting` (with `position`), `invited` (with `expires_at`), `member`, `lapsed` or `withdrawn`. |
| `POST /people/:id/referral` | Records that the member `{by}` refers this waiting person. |
| `POST /people/:id/accept` | Accepts an invitation, which makes them a member. |
| `POST /people/:id/withdraw` | Leaves the line, or declines an invitation. |
| `GET /invitations?after=ID&limit=100` | Lists the invitations sent since that one, oldest first, up to 1,000. |

| For managers | |
|-|-|
| `PUT /neighborhoods/:id` | Sets `{orders_per_member}` a week, from 0.1 to 50. |
| `PUT /couriers/:id` | Sets `{hours, orders_per_hour, neighborhoods}`: up to 168 hours a week, at 0.1 to 10 orders each, in up to 25 neighborhoods. |
| `GET /couriers`, `DELETE /couriers/:id` | Lists the couriers, or removes one. |
| `POST /imports` | Adds `{people: [{id, neighborhood}, …]}` in order, up to 2,000 at a time, all or none. |
| `GET /policy`, `PATCH /policy` | Shows or changes the settings below. |
| `POST /waves` | Releases a wave now. |
| `GET /capacity` | Shows each neighborhood's people, expected orders and couriers, whether it's paused, and its part of the next wave. |
| `GET /hiring?hours=20&orders_per_hour=2` | Ranks the neighborhoods by how many more people such a courier there would admit across the city, once today's room is used. |

| Policy | Default | |
|-|-|-|
| `automatic_waves` | false | Whether a wave goes out every ten minutes. Turn it on once the city is set up. |
| `referral_percent` | 20 | The share of each neighborhood's invitations that's kept for referrals. |
| `invitation_hours` | 72 | How long an invitation lasts, up to a year. |
| `acceptance_percent` | 100 | How much of a member an unanswered invitation counts for. A lower one fills the city sooner, but if more than that accept, the couriers can be overloaded. |
| `max_wave_size` | 5,000 | The most invitations in one wave. It can only be lowered. |

An id is 1 to 64 letters, digits, hyphens or underscores, and hours and orders are given to at most two decimal places. A city may have 200 neighborhoods, 2,000 couriers and a million people. At that size a wave took about 0.2 s, the hiring advice up to 6 s, and the server under 200 MB. A refusal has an `error` code and a `message`. A write that's repeated with the same `Idempotency-Key` header is done once.

## How we know that it works

**Proved,** taking the store library on trust:
- In a wave's plan, every neighborhood that gets invitations has a courier for all of its expected orders, including the new ones, and no other neighborhood has fewer orders covered than before (src/planning.stet).
- A plan never counts on a courier for more than they offer, or where they don't go (src/matching.stet). So no group of invited neighborhoods expects more orders than the couriers who go there can carry (src/overload.stet).
- The person picked for a turn has waited longest in their neighborhood. The exception is a referral's turn, when it may be the referred person who has waited longest. In any run of turns under one policy, the referrals' are less than one away from their share (src/line.stet).
- No route or job removes or changes a member, or makes someone a member without an invitation that's still in time (src/state.stet).

The search for room isn't proved. That each of its steps keeps orders in their own neighborhood is checked on every call, and the first of those proofs relies on that check.

**Checked on every change,** before it's saved (src/promises.stet): a fresh matching of the stored data finds no shortfall where someone was just invited, only referred people jump the line, and no invitation lapses early.

**Only tested,** against a plain model, brute force, simulated crashes and the largest city:
- Turning the stored people and hours into a plan's numbers, and a plan into invitations. That includes numbering people as they join, and counting a neighborhood's turns.
- That a wave leaves no usable room, and which neighborhoods are paused.
- Lapsing and recycling, automatic waves, the capacity report and the hiring advice.
- Who may call each route, and that saved data survives a crash.
