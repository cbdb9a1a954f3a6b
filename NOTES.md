# Notes

## Open questions
None.

## Rules that must always hold
Who may see and do what:
- A visitor can only sign in or create an account.
- Someone who is signed in can create a league, or join one by its invitation link. They see nothing of any other league. That goes for the site's staff and admins too.
- A manager sees their league's teams, rosters, allowances, priority and log. They can place, change and withdraw their own claims, and nobody else's.
- Only the commissioner can change the league, start its season or close a week. The one exception is that another of its managers can take over as commissioner while a week is overdue.
- The job only changes hands in that way, or when the commissioner gives it away. Neither shows anybody another's claims.
- Nobody can tell from their screens, or from when those change, that someone else has bid or made an offer. That goes for a script too, so the server never holds an answer until something changes. A busy server may answer a little more slowly.

Names:
- A name never changes how anything beside it reads, on any screen or in any message.
- Names that are already saved stay, and their accounts and leagues keep working. The rules for names only apply to one that's new or changed.

Claims:
- Nobody else can see a pending claim, or tell that there is one. That includes the commissioner.
- Only its manager is shown a failed claim, and the reason for it. The league only learns that there was a tie. If only one team was behind the winner, as in any league of two, that gives away whose bid lost and what it was, which the owner accepts.
- A claim can't be placed, changed or withdrawn once its week has closed, or its deadline has passed.

Deadlines, which bind the commissioner too:
- No week closes before its deadline.
- A deadline that has passed is final, so a week that has locked never takes another change to a claim, whoever asks.
- A manager who has been shown a deadline can bid until that time or for the next 24 hours, whichever ends first.

Trades:
- A trade happens whole or not at all, once, and on just the terms that its two managers agreed to. The commissioner has no veto.
- Trading makes and loses no dollars. What the teams have left, plus all winning bids, is what the league started with.
- Only its two managers can see an offer, or tell that there was one, until it's accepted. That includes the commissioner.
- Nothing about trading shows anybody another's claims. A trade never changes a claim, and is never refused because of one.
- No offer is made, withdrawn, declined or accepted once its week has closed, or its deadline has passed.

Marks:
- A mark never stops or changes an offer, a trade or a claim.
- A mark is only shown while what it says is true.
- A manager's marks come only from their own claims, and from offers that they sent or received. That holds on every team's roster, and for the commissioner too, since any other mark would give a claim or an offer away.

Rosters and allowances:
- No athlete lands on two rosters.
- No roster goes over its limit.
- Nobody goes below $0.
- A manager only loses an athlete or a dollar by their own winning claim, or by a trade that they agreed to.
- During a season, rosters, allowances and priority change only as the log says.

Settling a week:
- The highest valid bid is awarded first. The rest are then checked again, and so on until none is left.
- A tied bid goes to the manager with better priority, who then moves to the back. No other winner moves. A tie is two or more equal bids for the same athlete that are all still valid when that athlete is awarded.
- Of equal bids for different athletes, that of the manager who has better priority at that moment goes first.
- One manager's equal bids are tried in the order that they chose.
- A manager pays exactly what they bid, and only if they win. A winning claim only drops the athlete whom it names.
- Every claim either wins or fails with a reason.
- A week is settled once, and its results are never rewritten.

## Other rules
- A league's open screen keeps up without a reload, and may be about two seconds behind.
- The header fits every width from 320 pixels up, with any names. A long name is shortened with an ellipsis. On a phone or an upright tablet, a league's header shows only the account's initials.
- Whoever creates a league is its commissioner, and manages a team in it.
- An account can be in a hundred leagues, counting finished ones.
- A bid is in whole dollars, from $0 to $1,000.
- A manager's bids may add up to more than they have left, so that they can place fallbacks. Each bid has to be affordable by itself when it's placed or changed.
- A manager has at most one claim for each athlete in a week.
- A new or raised claim goes behind its manager's equal bids, and a lowered one goes ahead of them. A claim can only be moved among its equals.
- A valid claim is marked as a fallback if it would fail with nobody else bidding. One that isn't marked can still fail because a fallback above it wins.
- Results lists a manager's claims from the highest down, with equal bids in the order that they chose.
- An athlete who is dropped, by a claim or in a trade, can be claimed from the next week on. Until then they aren't listed as a free agent.
- A league has 2 to 12 teams, with different names. Nobody joins once its season has started.
- Two team names are the same if they match once case is ignored and every space, blank and invisible character is removed. That goes for joining and renaming alike.
- A new name for a team, a league or an account is refused if nothing in it can be seen, or if it has a character that controls the text around it, such as a line break or a right-to-left override. Any script is welcome. The names of leagues and accounts needn't be unique.
- If a saved name has such a character, it's shown as a space.
- Priority is drawn by lot when the season starts. Each team is then dealt six athletes for nothing, and the worst priority picks first.
- After a week's claims are settled, every athlete plays an invented game. A team scores the points of its best QB, two RBs, two WRs and TE. The most points wins the season, and teams that are level share their place.
- A league has one season, and can still be read after its last week.
- The commissioner may set a league's first deadline for any time in the next year (365 days). They're first told that it can't be removed, and that no week will close before its deadline.
- A deadline locks claims but doesn't close the week. Until it passes, the commissioner's screen says when the week can be closed. With no deadline, they can close it at any time.
- A deadline that hasn't passed can be put off to any later time, up to a year ahead. It can be brought forward only to a time at least 24 hours from now. It can't be removed.
- A commissioner may keep putting a week off, or passing the job around, with no limit. One who sets a deadline a year ahead and then leaves can't be replaced until three days after it.
- A deadline repeats every 168 hours, so it shifts by an hour when the clocks change. It skips a week if the new week would otherwise get less than a day.
- Once a season has started, its allowance, roster limit and length are fixed. Names can still change, and a setting that was typed but not saved before then is forgotten.
- The commissioner can hand the job to another manager at any time. Handing it to themselves changes nothing.
- An open week is overdue from 72 hours after its deadline. With no deadline, it's overdue from 336 hours after it opened. If the job has changed hands since that wait began, it's counted from the latest such change instead.
- Week 1 opens when the season starts, and each later week when the one before it closes. Older releases recorded each closing, but no start and no handing over. So a week 1 that one of them opened is only ever overdue if it has a deadline.
- While a week is overdue, the Claims screen tells every manager so, and offers the job to all but the commissioner.
- After a takeover, the old commissioner is an ordinary manager, with their team and pending claims. The week stays open, and its deadline doesn't move.
- Before the season, a manager can leave, and the commissioner can remove a team or delete the league. After that, none of those is possible.
- The commissioner can fill a league with computer teams. Those bid as the week closes, without seeing anyone's claims.

Offers and trades:
- While claims are open, a manager can have one open offer to each other manager. Two managers can each have one to the other. Computer teams don't trade.
- Each side gives up to three athletes, and one side may add up to $1,000 of what it has left. At least one athlete changes teams, so a gift or a sale is allowed. A team can end up with more than it started with.
- A team that would go over its roster limit drops exactly enough of the athletes whom it has and isn't giving. The sender names theirs in the offer, where the receiver sees them. The receiver names theirs on accepting.
- An offer reserves nothing. It's checked when it's made and when it's accepted, and a refusal leaves it open. So it's refused while another trade has left its sender needing more drops than they named, or fewer.
- An answer is to the offer that was on the screen. It's refused if another has taken that one's place, even on the same terms.
- An open offer lapses when claims lock or the week closes. Its sender sees how their latest to each team ended, until the week closes. Its receiver only sees it while it's open, on the Trades and Claims screens.
- A team can complete five trades a week. After that, no offer from it or to it can be made or accepted.
- A trade happens at once, and is in the log with everything that moved. An athlete scores for their new team from that week's games. Earlier points and priority stay as they were.
- Before offering or accepting, a manager is told which of their valid claims the trade would make invalid.
- A claim that a trade has made invalid stays, marked with why, and counts again if a later trade makes it valid. It can be moved, withdrawn, or changed to a valid one. If it's still invalid at the close, it fails before anything is awarded, and makes no tie. If it has too few dollars and another fault too, the reason is the dollars.
- A manager is warned if a trade or a claim would take them below one QB, two RBs, two WRs or one TE, or further below. Athletes who arrive count, so swapping one QB for another gives no warning. Each claim is judged by itself, against the roster as it is now.
- An offer's card and its review show each athlete's projection, for those who would be dropped too. The log shows none.

Marks on athletes:
- An athlete is marked "In an offer" while an open offer would trade or drop them from the team that they're on, even if another trade has made that offer invalid. Both of its managers see that, on both rosters. It goes when the offer is withdrawn, declined or accepted, or lapses.
- An athlete is marked "Named as a drop" while one of their team's pending claims would drop them, even a fallback or an invalid one. It stays while claims are locked. It goes when the claim is withdrawn, changed to name someone else or settled, or when the athlete leaves the team.
- An athlete can have both marks, and has each at most once. A mark is just its words, with no count, team or amount.
- Marks are shown on the rosters of the Claims and Teams screens, on both rosters in the form for a new offer, and in the choice of whom to drop for a claim or a trade. They keep up to date without a reload. The free agents, Results and the log have none.
