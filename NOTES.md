# Notes

## Open questions
Each line says what the app does today.

- **Should a commissioner be able to hold a week open for good?** They can. A deadline that hasn't passed can be put off again and again, and two people can keep handing the job to each other. One who sets a deadline a year ahead and then leaves can't be replaced until three days after it.

## Rules that must always hold
Who may see and do what:
- A visitor can only sign in or create an account.
- Someone who is signed in can create a league, or join one by its invitation link. They see nothing of any other league. That goes for the site's staff and admins too.
- A manager sees their league's teams, rosters, allowances, priority and log. They can place, change and withdraw their own claims, and nobody else's.
- Only the commissioner can change the league, start its season or close a week. The one exception is that another of its managers can take over as commissioner while a week is overdue.
- The job only changes hands in that way, or when the commissioner gives it away. Neither shows anybody another's claims.

Claims:
- Nobody else can see a pending claim, or tell that there is one. That includes the commissioner.
- Only its manager is shown a failed claim, and the reason for it. The league only learns that there was a tie. If only one team was behind the winner, as in any league of two, that gives away whose bid lost and what it was, which the owner accepts.
- A claim can't be placed, changed or withdrawn once its week has closed, or its deadline has passed.

Deadlines, which bind the commissioner too:
- No week closes before its deadline.
- A deadline that has passed is final, so a week that has locked never takes another change to a claim, whoever asks.
- A manager who has been shown a deadline can bid until that time or for the next 24 hours, whichever ends first.

Settling a week:
- The highest valid bid is awarded first. The rest are then checked again, and so on until none is left.
- A tied bid goes to the manager with better priority, who then moves to the back. No other winner moves. A tie is two or more equal bids for the same athlete that are all still valid when that athlete is awarded.
- Of equal bids for different athletes, that of the manager who has better priority at that moment goes first.
- One manager's equal bids are tried in the order that they chose.
- No athlete lands on two rosters.
- No roster goes over its limit.
- Nobody spends more than their allowance.
- A manager pays exactly what they bid, and only if they win. Nobody loses an athlete whom they didn't name in a winning claim.
- Every claim either wins or fails with a reason.
- A week is settled once, and its results are never rewritten.
- During a season, rosters, allowances and priority change only as the log says.

## Other rules
- Whoever creates a league is its commissioner, and manages a team in it.
- An account can be in a hundred leagues, counting finished ones.
- A bid is in whole dollars, and may be $0.
- A manager's bids may add up to more than they have left, so that they can place fallbacks. Each bid has to be affordable by itself.
- A manager has at most one claim for each athlete in a week.
- A new or raised claim goes behind its manager's equal bids, and a lowered one goes ahead of them. A claim can only be moved among its equals.
- A claim is marked as a fallback if it would fail with nobody else bidding. One that isn't marked can still fail because a fallback above it wins.
- An athlete who is dropped can be claimed from the next week on.
- A league has 2 to 12 teams, with different names. Nobody joins once its season has started.
- Team names that only differ in case, spacing or invisible characters count as the same. A name can't be all invisible, or have a character that controls the text around it. Letters of different scripts count as different, even if they look alike.
- Priority is drawn by lot when the season starts. Each team is then dealt six athletes for nothing, and the worst priority picks first.
- After a week's claims are settled, every athlete plays an invented game. A team scores the points of its best QB, two RBs, two WRs and TE. The most points wins the season, and teams that are level share their place.
- A league has one season, and can still be read after its last week.
- The commissioner may set a league's first deadline for any time in the next year (365 days). They're first told that it can't be removed, and that no week will close before its deadline.
- A deadline locks claims but doesn't close the week. Until it passes, the commissioner's screen says when the week can be closed. With no deadline, they can close it at any time.
- A deadline that hasn't passed can be put off to any later time, up to a year ahead. It can be brought forward only to a time at least 24 hours from now. It can't be removed.
- A deadline repeats every 168 hours, so it shifts by an hour when the clocks change. It skips a week if the new week would otherwise get less than a day.
- Once a season has started, its allowance, roster limit and length are fixed. Names can still change.
- The commissioner can hand the job to another manager at any time. Handing it to themselves changes nothing.
- An open week is overdue from 72 hours after its deadline. With no deadline, it's overdue from 336 hours after it opened. If the job has changed hands since that wait began, it's counted from the latest such change instead.
- Week 1 opens when the season starts, and each later week when the one before it closes. Older releases recorded each closing, but no start and no handing over. So a week 1 that one of them opened is only ever overdue if it has a deadline.
- While a week is overdue, the Claims screen tells every manager so, and offers the job to all but the commissioner.
- After a takeover, the old commissioner is an ordinary manager, with their team and pending claims. The week stays open, and its deadline doesn't move.
- Before the season, a manager can leave, and the commissioner can remove a team or delete the league. After that, none of those is possible.
- The commissioner can fill a league with computer teams. Those bid as the week closes, without seeing anyone's claims.
