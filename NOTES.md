# Notes

## Open questions
None.

## Rules that must always hold
1. Nobody is invited unless the couriers can carry all the orders expected in their neighborhood, without taking a courier from orders that were already expected elsewhere.
2. No courier is counted on for more hours than they offer, or in a neighborhood that they don't go to.
3. Nobody who joined my neighborhood's line after me is invited before me, unless they were referred.
4. Referrals never jump the line more often than their fixed share allows.
5. Once I'm a member I stay one, however many couriers leave.
6. My invitation is good until its deadline, and no later. After that its room goes to someone else.
7. A wave doesn't leave me waiting when there's room for me, unless it has reached its size limit.
8. Referrals get their share: if I'm referred and left waiting, my neighborhood's referral turns went to other referred people.
9. While I wait, my place in line is mine. Whoever joins after me, or comes back, goes behind me.
10. If I'm invited, I'm on the list of invitations exactly once, and the list has nobody who wasn't.
11. If the app reads on from the last invitation that it saw, it gets every later one exactly once. If it asks from a place that isn't on the list, it's told so.
12. I'm only withdrawn when a request to withdraw me is made.

## Other rules
- Losing couriers pauses only the neighborhoods whose orders can no longer all be matched, and those that compete with them for couriers.
- A courier's hours are a weekly total, for now, to be split in any way among their neighborhoods. They have no time of day.
- A lapse recycles the room. The person who didn't answer leaves the line, and may join again at the back.
- Any member may refer people, as often as they like.
- Members don't leave or move.
- Room isn't saved up for a neighborhood whose members order more, since couriers shouldn't stand idle while someone who fits is waiting. So room that comes a little at a time may all go to those that order less.
- People who have lapsed or withdrawn stay on record, and count toward the city's million. Keeping out false sign-ups is the app's job.
- Neighborhoods that share couriers take turns, one invitation each. The first turn of a wave goes to the one whose first person has waited longest.
- An invitation that was sent stays good when couriers leave, and keeps its deadline when the policy changes.
- An invitation can't be accepted from its deadline on, and any wave from then on gets its room. If more than 5,000 have expired and aren't yet marked as lapsed, as after an outage, a manager's wave gets 503 `recycling` for the few seconds that marking them takes, and an automatic wave is tried again.
- Until it's marked, an expired invitation still shows as `invited`, counts in the reports, and stops its person from joining again.
- Accepting or withdrawing a second time changes nothing, and isn't an error.
- A referred person keeps their ordinary place too, and is invited by whichever comes first. A referral's turn that nobody can use goes to the front of the line, and isn't saved up.
- When the referrals' share is changed, the new one applies from each neighborhood's next invitation, and doesn't make up for earlier ones.
- The first member to refer someone is the one on record. A referral is lost when its person leaves the line and joins again.
- The list of invitations has each wave's together, one neighborhood after another.
- Where two places for a new courier would admit as many people, the advice prefers the one that covers more unmatched orders, and then the one with the longer line.
- A query that can't be read, as when `after` is sent twice or isn't UTF-8, gets 400 `bad_request` and not `unknown_invitation`.
- A neighborhood can't be removed.
