# Notes

## Open questions
- **Does losing couriers pause the whole city?** Here it pauses the neighborhoods whose orders can no longer all be matched, and those that compete with them for couriers. A neighborhood with enough couriers of its own goes on.
- **Do hours have a time of day?** Here a courier offers so many hours a week, to be split in any way among their neighborhoods. Nothing models the dinner rush, so managers should allow for it in a courier's orders per hour.
- **What's recycled when an invitation lapses?** Here it's the room, which goes to the next wave. The person who didn't answer leaves the line, and may join again at the back.
- **Who may refer someone?** Here any member may, as often as they like.
- **Can a member leave or move?** The spec doesn't say, so nothing removes or moves a member. If members drift away, managers can lower a neighborhood's orders per member.
- **Should room be saved up for a neighborhood whose members order more?** Here it isn't, so room that comes a little at a time all goes to those that order less. When a shared courier's offer grew by 2 orders between waves, a neighborhood at 1 order a member got 40 invitations, and one at 3 got none, though its people had waited longer. Saving room would be fairer, but would leave couriers idle, against rule 7.
- **May an unanswered invitation count for less than a member?** Here managers may choose that, though it's off by default. At 50%, a wave invites 20 people for 10 orders' worth of couriers, and all 20 may accept. The alternatives are to drop the setting, or to refuse an acceptance when there's no room.
- **Should people who have left be forgotten?** Here nobody is ever erased, and those who lapsed or withdrew count toward the city's million. So a million sign-ups, even false ones, close the list for good, and it's up to the app to keep those out.

## Rules that must always hold
1. Nobody is invited unless the couriers can carry all the orders expected in their neighborhood, without taking a courier from orders that were already expected elsewhere.
2. No courier is counted on for more hours than they offer, or in a neighborhood that they don't go to.
3. Nobody who joined my neighborhood's line after me is invited before me, unless they were referred.
4. Referrals never jump the line more often than their fixed share allows.
5. Once I'm a member I stay one, however many couriers leave.
6. My invitation is good until its deadline, and no later. After that its room goes to someone else.
7. A wave doesn't leave me waiting when there's room for me, unless it has reached its size limit.
8. Referrals get their share: if I'm referred and left waiting, my neighborhood's referral turns went to other referred people.
9. While I wait, my place in line is mine. Whoever joins after me, or comes back, goes behind me.
10. If I'm invited, I'm on the list of invitations exactly once, and the list has nobody who wasn't.

## Other rules
- Neighborhoods that share couriers take turns, one invitation each. The first turn of a wave goes to the one whose first person has waited longest.
- An invitation that was sent stays good when couriers leave, and keeps its deadline when the policy changes.
- An invitation can't be accepted from its deadline on, and any wave from then on gets its room. If more than 5,000 have expired and aren't yet marked as lapsed, as after an outage, a manager's wave gets 503 `recycling` for the few seconds that marking them takes, and an automatic wave is tried again.
- Until it's marked, an expired invitation still shows as `invited`, counts in the reports, and stops its person from joining again.
- Accepting or withdrawing a second time changes nothing, and isn't an error.
- A referred person keeps their ordinary place too, and is invited by whichever comes first. A referral's turn that nobody can use goes to the front of the line, and isn't saved up.
- When the referrals' share is changed, the new one applies from each neighborhood's next invitation, and doesn't make up for earlier ones.
- The first member to refer someone is the one on record. A referral is lost when its person leaves the line and joins again.
- The list of invitations has each wave's together, one neighborhood after another.
- Where two places for a new courier would admit as many people, the advice prefers the one that covers more unmatched orders, and then the one with the longer line.
- The list of invitations doesn't check that `after` is one of its ids. Other text is compared with them as it is, and may give an empty list.
- A neighborhood can't be removed.
