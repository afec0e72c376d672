# Notes

## Rules that must always hold
1. Nobody is invited, by a wave or by a restore, unless the couriers can carry all the orders expected in their neighborhood, in every period, without taking a courier from orders that were already expected elsewhere.
2. No courier is counted on for more hours than they offer, or in a neighborhood that they don't go to. Hours that they offer for one period are never counted toward another, and their free hours are never counted twice.
3. While I wait, my place in line is mine. Whoever joins my neighborhood's line after me, or comes back to it, goes behind me, and isn't invited before me unless they were referred.
4. Referrals get their fixed share, and never jump the line more often than it allows. If I'm referred and left waiting, my neighborhood's referral turns went to other referred people.
5. Once I'm a member I stay one, however many couriers leave, and however shares and shifts change.
6. My invitation is good until its deadline, and no later. After that its room goes to someone else. If I decline it and take that back, it has the deadline that it always had.
7. A wave doesn't leave me waiting when there's room for me, unless it has reached its size limit. There's room if my orders in every period can be carried at once, and an invitation that doesn't fit holds no hours. In a city that's within the limits, a manager's wave isn't refused for being hard to plan. That has one limit: a wave that keeps another write waiting for 10 s is dropped. It then invites nobody, and can be sent again.
8. If I'm invited, I'm on the list of invitations exactly once, and the list has nobody who wasn't. If the app reads on from the last invitation that it saw, it gets every later one exactly once, and if it reads on from an id that isn't on the list, it's told so.
9. I'm only withdrawn when a request to withdraw me is made.
10. I only get back an invitation that I declined myself, and only when a request to restore me is made.
11. Shares and shifts only name periods that the city has.
12. If the service has been refusing writes because of its disk, its health check says so, until it can save again.

## Other rules
- People who have lapsed or withdrawn stay on record, and count toward the city's million. Keeping out false sign-ups is the app's job.
- Someone whose invitation has lapsed may join again, at the back of a line.
- Accepting or withdrawing a second time changes nothing, and isn't an error.
- Any member may refer people, as often as they like. The first member to refer someone is the one on record. A referral is lost when its person leaves the line and joins again.
- A referred person keeps their ordinary place too, and is invited by whichever comes first. A referral's turn that nobody can use goes to the front of the line, and isn't saved up.
- When the referrals' share is changed, the new one applies from each neighborhood's next invitation, and doesn't make up for earlier ones.
- Neighborhoods that share couriers take turns, one invitation each. The first turn of a wave goes to the one whose first person has waited longest.
- Room isn't saved up for a neighborhood whose members order more, since couriers shouldn't stand idle while someone who fits is waiting. So room that comes a little at a time may all go to those that order less.
- The list of invitations has each wave's together, one neighborhood after another.
- Until it's marked as lapsed, an expired invitation still shows as `invited`, counts in the reports, and stops its person from joining again. Restoring them gets 200 and changes nothing.
- A wave or a restore marks up to 5,000 expired invitations itself, and gets their room. If there are more, a manager's wave gets 503 `recycling` for the few seconds that marking them takes, and an automatic wave is tried again. A restore that finds no room then gets 409 `recycling` and not `no_room`.
- A restore needs the room that a wave would need for one more invitation there, under today's policy, so it's refused in a paused neighborhood. No room is kept for one that was refused.
- From a declined invitation's deadline on, a restore gets `lapsed`, whether or not there's room.
- A neighborhood is short in a period when its orders then can't all be matched, or compete for hours with orders that can't. It's paused just when it's short in some period. Where it expects no orders, it's never short.
- A city with no periods is planned as if the whole week were one, and its reports list none.
- A neighborhood's `shares` can't be empty, since they have to add up to 100. A courier's `shifts` can. Either may be null, which is the same as leaving it out.
- Shares or shifts that name an unknown period get `unknown_period` even if they don't add up. A value that's out of range gets `bad_request` first.
- Where two neighborhoods would admit as many people with a new courier, the hiring advice prefers the one that covers more unmatched orders, and then the one with the longer line.
- In `GET /hiring`, an empty `period` is the same as none.
- A query that can't be read, as when `after` is sent twice or isn't UTF-8, gets 400 `bad_request` and not `unknown_invitation`.
