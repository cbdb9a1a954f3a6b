# Notes

## Open questions
The brief leaves these open. Each line says what the app does today.

- **Does every winner move to the back, or only the winner of a tie?** Only the winner of a tie. A tie is two or more equal bids for the same athlete that are all still valid when that athlete is awarded.
- **Which goes first, of equal bids for different athletes?** That of the manager who has better priority at that moment. One manager's equal bids go in the order that they chose.
- **Are losing bids shown once the week has closed?** No. Only their own manager ever sees them. The log does say when a move won a tie, since the change of priority would show that anyway. If only one team was behind the winner, as in any league of two, that tells everyone whose bid lost and what it was.
- **May a manager's bids add up to more than they have left?** Yes, so that they can place fallbacks. Each bid has to be affordable by itself.
- **Does the commissioner play?** Yes. Whoever creates a league is its commissioner, and manages a team in it.
- **Should a deadline bind the commissioner too?** It doesn't. They can reopen a locked week, bid on what the others have since let slip, and close it. They can also close a week before anyone else has had time to bid. Nothing records a reopening. The alternative is that a deadline is final once it has passed, and that no week closes before it.
- **What if the commissioner stops playing, or their account is disabled?** Their league waits for them, since nobody else can close a week or take the job. The alternative is to let an admin or the other managers replace them.
- **How many leagues may one account be in?** A hundred, counting finished ones, which can't be left or deleted. That keeps one account from filling the server. Someone with many accounts still could, unless share/joining.stet closes the sign-up.

## Rules that must always hold
Who may see and do what:
- A visitor can only sign in or create an account.
- Someone who is signed in can create a league, or join one by its invitation link. They see nothing of any other league. That goes for the site's staff and admins too.
- A manager sees their league's teams, rosters, allowances, priority and log. They can place, change and withdraw their own claims, and nobody else's.
- Only the commissioner can change the league, start its season or close a week.

Claims:
- Nobody else can see a pending claim, or tell that there is one. That includes the commissioner.
- Only its manager is shown a failed claim, and the reason for it. The league only learns that there was a tie.
- A claim can't be placed, changed or withdrawn once its week has closed, or its deadline has passed.

Settling a week:
- The highest valid bid is awarded first. The rest are then checked again, and so on until none is left.
- A tied bid goes to the manager with better priority, who then moves to the back.
- One manager's equal bids are tried in the order that they chose.
- No athlete lands on two rosters.
- No roster goes over its limit.
- Nobody spends more than their allowance.
- A manager pays exactly what they bid, and only if they win. Nobody loses an athlete whom they didn't name in a winning claim.
- Every claim either wins or fails with a reason.
- A week is settled once, and its results are never rewritten.
- During a season, rosters, allowances and priority change only as the log says.

## Other rules
- A bid is in whole dollars, and may be $0.
- A manager has at most one claim for each athlete in a week.
- A new or raised claim goes behind its manager's equal bids, and a lowered one goes ahead of them. A claim can only be moved among its equals.
- A claim is marked as a fallback if it would fail with nobody else bidding. One that isn't marked can still fail because a fallback above it wins.
- An athlete who is dropped can be claimed from the next week on.
- A league has 2 to 12 teams, with different names. Nobody joins once its season has started.
- Team names that only differ in case, spacing or invisible characters count as the same. A name can't be all invisible, or have a character that controls the text around it. Letters of different scripts count as different, even if they look alike.
- Priority is drawn by lot when the season starts. Each team is then dealt six athletes for nothing, and the worst priority picks first.
- After a week's claims are settled, every athlete plays an invented game. A team scores the points of its best QB, two RBs, two WRs and TE. The most points wins the season, and teams that are level share their place.
- A league has one season, and can still be read after its last week.
- The commissioner may set a deadline, up to a year ahead. It locks claims but doesn't close the week. They can move or remove it even after it has passed, and can close early after a warning.
- A deadline repeats every 168 hours, so it shifts by an hour when the clocks change. It skips a week if the new week would otherwise get less than a day.
- Once a season has started, its allowance, roster limit and length are fixed. Names can still change.
- The commissioner can hand the job to another manager at any time.
- Before the season, a manager can leave, and the commissioner can remove a team or delete the league. After that, none of those is possible.
- The commissioner can fill a league with computer teams. Those bid as the week closes, without seeing anyone's claims.
