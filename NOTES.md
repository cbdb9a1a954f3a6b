# Notes

## Open questions
None.

## Rules that must always hold
Who may do what:
- A visitor can only sign in or create an account. Someone who is signed in can create a league, or join one by its invitation link. They see nothing of any other league, even if they're the site's staff or admin.
- A manager sees their league's teams, rosters, allowances, priority and log, and can place, change and withdraw only their own claims.
- Only the commissioner can change the league, start its season or close a week. The job only changes hands when they give it away, or when another manager takes over an overdue week.

Secrecy:
- Only its manager can see a claim that's pending or has failed, and only its two managers can see an offer that hasn't been accepted. Nobody else, not even the commissioner, can tell that there is one, whether from a screen, a mark, a refusal, a trade, a change of commissioner or when an answer comes. README.md gives the two exceptions, which are ties and how long an answer takes.

Deadlines, which bind the commissioner too:
- Once a week's deadline has passed or the week has closed, none of its claims or offers can be made, changed, withdrawn or answered. A deadline that has passed never moves.
- No week closes before its deadline.
- A manager who has been shown a deadline can bid until that time or for the next 24 hours, whichever ends first.

Rosters and allowances:
- No athlete lands on two rosters, no roster goes over its limit, and nobody goes below $0.
- A manager only loses an athlete or a dollar by their own winning claim, or by a trade that they agreed to.
- What the teams have left, plus all winning bids, is what the league started with.
- During a season, rosters, allowances and priority change only as the log says.

Settling a week:
- The highest valid bid is awarded first. The rest are then checked again, and so on until none is left.
- Of equal bids, that of the manager with better priority at that moment goes first, and one manager's go in the order that they chose.
- The winner of a tie moves to the back, and no other winner moves. A tie is two or more equal bids for the same athlete that are all still valid when that athlete is awarded.
- A winner pays exactly what they bid, and drops only the athlete whom they named. Every other claim fails with a reason, and costs nothing.
- A week is settled once, and its results are never rewritten.

Trades and marks:
- A trade happens whole or not at all, once, and on just the terms that its two managers agreed to. The commissioner has no veto.
- A trade never changes a claim, and is never refused because of one.
- A mark is only shown while what it says is true, and never stops or changes an offer, a trade or a claim.

Names:
- A name never changes how anything beside it reads, on any screen or in any message.
- A saved name keeps working even if it would now be refused.

## Other rules
Leagues and seasons:
- Whoever creates a league is its commissioner, and manages a team in it. An account can be in a hundred leagues, counting finished ones.
- A league has 2 to 12 teams. The commissioner can add computer teams, which bid as the week closes without seeing anyone's claims, and don't trade.
- Only before the season can a team join, leave or be removed, the league be deleted, or its allowance, roster limit and length be changed. A setting that was typed but not saved by then is forgotten. Names can change at any time.
- Priority is drawn by lot when the season starts. Each team is then dealt six athletes for nothing, and the worst priority picks first.
- After a week's claims are settled, every athlete plays an invented game. A team scores the points of the best QB, two RBs, two WRs and TE that it has then. The most points wins the season, and teams that are level share their place.
- A league has one season, and can still be read after its last week.

Claims:
- A bid is in whole dollars, from $0 to $1,000. A manager has at most one claim for each athlete in a week.
- A manager's bids may add up to more than they have left, but each has to be affordable by itself when it's placed or changed.
- A new or raised claim goes behind its manager's equal bids, and a lowered one goes ahead of them. A claim can only be moved among its equals. Results lists a manager's claims in that same order.
- A valid claim is marked as a fallback if it would fail with nobody else bidding. One that isn't marked can still fail because a fallback above it wins.
- An athlete who is dropped, by a claim or in a trade, isn't a free agent until the next week.

Deadlines and the commissioner's job:
- The commissioner may set a deadline for any time in the next 365 days. They're first told that it can't be removed, and that no week will close before it. Until it passes, they can put it off any number of times, or bring it forward to a time at least 24 hours away.
- A deadline locks claims but doesn't close the week. Until it passes, the commissioner's screen says when the week can be closed.
- A deadline repeats every 168 hours, so it shifts by an hour when the clocks change. It skips a week if the new week would otherwise get less than a day.
- An open week is overdue from 72 hours after its deadline, however far off that is, or with no deadline from 336 hours after it opened. If the job has changed hands since that wait began, it's counted from the latest such change.
- Week 1 opens when the season starts, and each later week when the one before it closes. Older releases didn't record a start, so a week 1 that one of them opened is only ever overdue if it has a deadline.
- While a week is overdue, the Claims screen tells every manager so, and offers the job to all but the commissioner.
- The commissioner can hand the job to another manager at any time, but handing it to themselves does nothing. However the job changes hands, nothing else in the league changes.

Offers and trades:
- A manager can have one open offer to each other manager, even to one who has an open offer to them.
- Each side gives up to three athletes, and one side may add up to $1,000 of what it has left. At least one athlete changes teams, so a gift or a sale is allowed. A team can end up with more than it started with.
- A team that would go over its roster limit drops exactly enough of the athletes whom it has and isn't giving. The sender names theirs in the offer, where the receiver sees them. The receiver names theirs on accepting.
- An offer reserves nothing. It's checked when it's made and when it's accepted, and a refusal leaves it open. So it's refused while another trade has left its sender needing more drops than they named, or fewer.
- An answer is to the offer that was on the screen. It's refused if another has taken that one's place, even on the same terms.
- An open offer lapses when claims lock or the week closes. Its sender sees how their latest to each team ended, until the week closes. Its receiver only sees it while it's open, on the Trades and Claims screens.
- A team can complete five trades a week. After that, no offer from it or to it can be made or accepted.
- A trade happens at once, and is in the log with everything that moved. It moves no points and no priority.
- An offer's card and its review show the projection of each athlete whom it names.
- Before offering or accepting, a manager is told which of their valid claims the trade would make invalid.
- A claim that a trade has made invalid stays, marked with why, and counts again if a later trade makes it valid. It can be moved, withdrawn, or changed to a valid one. If it's still invalid at the close, it fails before anything is awarded. If it has too few dollars and another fault too, the reason is the dollars.
- A manager is warned if a trade or a claim would take them below one QB, two RBs, two WRs or one TE, or further below, counting the athletes who arrive. Each claim is judged by itself, against the roster as it is now.

Marks on athletes:
- An athlete is marked "In an offer" while an open offer would trade or drop them from the team that they're on, even if another trade has made that offer invalid. Both of its managers see that, on both rosters.
- An athlete is marked "Named as a drop" while one of their team's pending claims would drop them, even a fallback, an invalid one or one that's locked.
- An athlete can have both marks, and has each at most once. A mark is just its words, with no count, team or amount.
- Marks are shown only on the rosters of the Claims and Teams screens, in the form for a new offer, and in the choice of whom to drop for a claim or a trade.

Names and screens:
- A new name for a team, a league or an account is refused if nothing in it can be seen, or if it has a character that controls the text around it, such as a line break or a right-to-left override. In a saved name, such a character is shown as a space. Any script is welcome.
- A team can't join with another's name or be renamed to it, ignoring case and every space, blank and invisible character. The names of leagues and accounts needn't be unique.
- A league's open screen keeps up without a reload, and may be about two seconds behind.
- The header fits every width from 320 pixels up, with a long name shortened by an ellipsis. On a phone or an upright tablet, a league's header shows only the account's initials.
