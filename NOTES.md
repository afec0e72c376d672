# Notes

## Open questions
- Is a ceiling of 10 s on a wave acceptable? The store drops any change that keeps another writer waiting that long, so rule 18 depends on the machine's speed. README.md gives the margin. Removing the ceiling would mean planning outside the change, and planning again whenever the city changed meanwhile.

## Rules that must always hold
1. Nobody is invited, by a wave or by a restore, unless the couriers can carry all the orders expected in their neighborhood, in every period, without taking a courier from orders that were already expected elsewhere.
2. No courier is counted on for more hours than they offer, or in a neighborhood that they don't go to.
3. Nobody who joined my neighborhood's line after me is invited before me, unless they were referred.
4. Referrals never jump the line more often than their fixed share allows.
5. Once I'm a member I stay one, however many couriers leave, and however shares and shifts change.
6. My invitation is good until its deadline, and no later. After that its room goes to someone else.
7. A wave doesn't leave me waiting when there's room for me, unless it has reached its size limit. There's room if my orders in every period can be carried at once, and an invitation that doesn't fit holds no hours.
8. Referrals get their share: if I'm referred and left waiting, my neighborhood's referral turns went to other referred people.
9. While I wait, my place in line is mine. Whoever joins after me, or comes back, goes behind me.
10. If I'm invited, I'm on the list of invitations exactly once, and the list has nobody who wasn't.
11. If the app reads on from the last invitation that it saw, it gets every later one exactly once. If it asks from a place that isn't on the list, it's told so.
12. I'm only withdrawn when a request to withdraw me is made.
13. Hours that I offer for one period are never counted toward another, and my free hours are never counted twice.
14. Shares and shifts only name periods that the city has.
15. An invitation that I take back has the deadline that it always had.
16. I only get back an invitation that I declined myself, and only when a request to restore me is made.
17. If the service has been refusing writes because of its disk, its health check says so, until it can save again.
18. In a city that's within the limits, a manager's wave invites everyone for whom there's room, up to its size limit, and isn't refused for being hard to plan.

## Other rules
- A neighborhood is short in a period when its orders then can't all be matched, or compete for hours with orders that can't. It's paused just when it's short in some period. Where it expects no orders, it's never short.
- A city with no periods is planned as if the whole week were one, and its reports list none.
- A neighborhood's `shares` can't be empty, since they have to add up to 100. A courier's `shifts` can. Either may be null, which is the same as leaving it out.
- Shares or shifts that name an unknown period get `unknown_period` even if they don't add up. A value that's out of range gets `bad_request` first.
- In `GET /hiring`, an empty `period` is the same as none.
- A lapse recycles the room. The person who didn't answer leaves the line, and may join again at the back.
- Any member may refer people, as often as they like.
- Members don't leave or move.
- Room isn't saved up for a neighborhood whose members order more, since couriers shouldn't stand idle while someone who fits is waiting. So room that comes a little at a time may all go to those that order less.
- People who have lapsed or withdrawn stay on record, and count toward the city's million. Keeping out false sign-ups is the app's job.
- Neighborhoods that share couriers take turns, one invitation each. The first turn of a wave goes to the one whose first person has waited longest.
- An invitation that was sent stays good when couriers leave, and keeps its deadline when the policy changes.
- An invitation can't be accepted from its deadline on, and any wave from then on gets its room. If more than 5,000 have expired and aren't yet marked as lapsed, as after an outage, a manager's wave gets 503 `recycling` for the few seconds that marking them takes, and an automatic wave is tried again.
- Until it's marked, an expired invitation still shows as `invited`, counts in the reports, and stops its person from joining again. Restoring them gets 200 and changes nothing.
- A decline doesn't hold its room, so taking it back may get `no_room`, however soon that's tried.
- A restore needs the room that a wave would need for one more invitation there, under today's policy, so it's refused in a paused neighborhood. After `no_room` it may be tried again until the deadline, but no room is kept for it.
- From a declined invitation's deadline on, a restore gets `lapsed`, whether or not there's room.
- A restore gets the room of expired invitations, as a wave does. If it finds none while more than 5,000 are still to be marked, it gets 409 `recycling` and not `no_room`.
- Accepting or withdrawing a second time changes nothing, and isn't an error.
- A referred person keeps their ordinary place too, and is invited by whichever comes first. A referral's turn that nobody can use goes to the front of the line, and isn't saved up.
- When the referrals' share is changed, the new one applies from each neighborhood's next invitation, and doesn't make up for earlier ones.
- The first member to refer someone is the one on record. A referral is lost when its person leaves the line and joins again.
- The list of invitations has each wave's together, one neighborhood after another.
- Where two places for a new courier would admit as many people, the advice prefers the one that covers more unmatched orders, and then the one with the longer line.
- A query that can't be read, as when `after` is sent twice or isn't UTF-8, gets 400 `bad_request` and not `unknown_invitation`.
- A neighborhood can't be removed.
