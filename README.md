# Blind Claims

A fantasy league's weekly hidden bidding, as a web app in Stet. Managers place sealed claims for invented athletes from a season's allowance, and name whom to drop. When the commissioner closes the week, the highest valid bid is awarded, the rest are checked again, and so on. The league gets a log of moves, and each manager learns why their other claims failed. The athletes then play invented games, which decide the standings. While claims are open, managers can also trade athletes and dollars with each other. Each sees a mark beside any athlete whom their own offers or claims have spoken for. NOTES.md has the rules, and any open questions.

    stet run --watch    # serves it at http://127.0.0.1:8081, and prints the mail that it would send
    stet prove
    stet test --scripts

Those need Node 22.15 or later, and the tests also use Chromium and Python 3. Create an account with the printed code, start a league and share its link. To try it alone, add a few computer teams.

Each league is run by its own commissioner, who also plays. A deadline binds them like everyone else. A league with no deadline has to trust its commissioner, who can close a week at any time, or set a first deadline that's only moments away. If they leave a week open until it's overdue, another manager can take over the job.

A team can't take another's name by changing its case, or its spaces, blanks or invisible characters. But letters of different scripts count as different even if they look alike, so `Bears` with a Cyrillic а can still pass for `Bears`.

The site's staff and admins only look after accounts, at /people, and admins can demote or disable each other. Staff who also play could disable a rival just before a deadline, which signs them out and keeps them from bidding, so give those roles to people who aren't playing. The server's log has sign-ins and the staff's changes, and nothing of the bidding or trading. Whoever can read its disk can still read the bids and offers, so it's best hosted by someone who isn't playing.

## What's proved
These rules are about the server, and hold for every input. What the page shows and sends is only tested. The proofs take Stet's store and sign-in on trust, and that the server's clock isn't set back. Only the settlement is proved never to panic. Any other call could still fail by a panic, by a check in the next section, or for lack of memory or disk, and then it saves nothing.

A claim is *valid* if its athlete is free, its team can afford it, and the team has the athlete whom it would drop, or else an open spot. NOTES.md says which offers are valid. A call is *in time* if its week is open and any deadline hasn't passed.

Limits:
- No roster goes over its limit, and no team goes below $0, counting what it has paid and been paid in trades. Each athlete is saved with one owner, so none can be on two rosters.
- The draft charges nothing. It keeps to the roster limit by checking each pick.
- A season starts with its league's allowance, roster limit and length, and they never change after that. No team joins or leaves during it.
- Nobody is in over a hundred leagues, and a league's commissioner always has a team in it.

Claims:
- A new claim is accepted just when it's in time, valid, and its team's first for that athlete. It's saved as it was made, behind that team's equal bids.
- A manager who is in time, and whose screen is up to date, can withdraw a claim, change it to any valid one, or move it among their equal bids. A change is saved as it was made, and none of the three loses another claim. The order in which they leave equal bids is only tested.
- Only its manager can change a team's claims, and only in time.
- A week's results are never rewritten.

Trades:
- An offer is made just when it's in time, valid, and its sender's only open one to that team. Both teams must have trades left that week, and neither can be a computer team. It's saved as it was made, and reserves nothing.
- An offer is withdrawn or declined just when that's in time, and it's still the open offer that was on the screen. To be accepted, it must also still be valid, with the receiver's drops, and both teams must have trades left. A refused acceptance changes nothing.
- An acceptance moves just the athletes and dollars that the offer names, and drops just those whom the two managers named. It leaves the priority and every claim as they were.
- Only its sender can make or withdraw an offer, and only its receiver can answer it, each in time. Its terms never change, and it can't end twice.
- Until a week closes, a roster or an allowance only changes when an open offer is accepted. The acceptance, the whole trade and its entry in the log are saved together or not at all.
- What teams have gained by trading always adds up to $0, and a trade doesn't change what any has spent on bids.
- An athlete whom a trade drops is put on hold. While they are, a claim for them is refused, and can't win. That the hold ends with the week is only tested.

Marks:
- A manager is sent "In an offer" for an athlete just when one of that manager's own open offers, sent or received, would trade or drop the athlete from the team that has them. An offer that has lapsed doesn't count, but one that another trade has made invalid does.
- They're sent "Named as a drop" just when the athlete is theirs, and one of their claims this week would drop that athlete.
- No free agent has either mark, and a mark never stops a claim, an offer or a trade.

Deadlines:
- No week closes before its deadline. A deadline that has passed never moves, and a season never goes back a week. So a week that has locked never takes another change to a claim.
- A deadline is never removed, or brought forward to less than 24 hours away. So a manager who sees a deadline can bid until then or for the next 24 hours, whichever ends first.
- The open week's deadline is set just when the commissioner asks, from a screen that's up to date, for a time in the next year that those rules allow. It's saved as it was chosen. The time at which it repeats is only tested.

The commissioner's job:
- Only the commissioner can change a league or its season, with two exceptions. Another of its managers can take the job while a week is overdue, and a trade changes rosters and allowances.
- A takeover is accepted just when another of the league's managers asks for it, and the open week is overdue. It changes who has the job and since when, and leaves the season, the teams and every claim as they were.
- The wait until a week is overdue runs from its deadline, or with none from when it opened. It starts again if the job changes hands, but not if the commissioner hands it to themselves.

Settling a week:
- A week closes just when it's open, any deadline has passed, and its commissioner asks, from a screen that shows the current deadline.
- The settlement gets every saved bid, each team's in their saved order, and no others but the computer teams'. Its moves are saved as the log, and each team's failed claims are saved for that team.
- Each move awards the highest bid that's still valid, until none is left. Each bid wins or fails exactly once.
- Of equal bids, that of the team with the best priority at that moment goes first, and one team's go in its own order. The winner of a tie moves to the back, and nothing else in a settlement changes the priority.
- A valid bid only fails because of a win that's at least as high, which either took its athlete or was the same team's. The saved reason names the win that ruled it out.
- A settlement charges each team exactly its winning bids, and gives it just those athletes, whom nobody owned. Nobody loses an athlete whom they didn't name in a winning bid.

Two steps of closing a week aren't proved, but are checked on every save: that no team is left out, and that the rosters, allowances and priority which are saved are those that the settlement worked out.

Secrecy:
- Nothing that the server tells someone, even in a refusal or a mark, depends on anyone else's claims, or on whether there are any. That holds for the commissioner too, before and after a deadline.
- The same goes for an offer between two others, until it's accepted. Nor does an offer tell either of its managers anything of the other's claims.
- Someone with no team in a league is refused whatever they ask to see of it, apart from an invitation whose link they have.

**Those rules leave out what closing a week makes public.** That's meant to be the winning claims, and that one of them won a tie. So a tie does show that someone else bid the same amount, and it can show who. That closing gives nothing else away is only tested.

The proofs of secrecy also leave out sign-in, passwords, /people and how long an answer takes. Where a call draws something at random first, they start after the draw. They cover every call about leagues, as listed in src/secrecy.stet, and a script in test/ fails if a new one is left out.

## What timing can still show
The server answers each call as soon as it can, and never waits for something to change. An open screen asks again every two seconds, by its own clock. So nothing is sent because someone else has bid or made an offer. Only how long an answer takes can differ, in two ways:
- Everyone shares the server's processors and disk, and saves are made one at a time. So an answer can be a little slower while someone else's call is being handled, most of all if both save. A script that times its own calls on a quiet server could tell that somebody did something just then. It couldn't tell who, in which league, or whether that was a bid, an offer or any other save, though with few users it could guess.
- Closing a week takes a little longer the more claims it settles, counting those that fail. So a commissioner who times it could guess roughly how many there were, once it's too late to bid.

## What's checked
- The compiler checks that the server doesn't use Stet's route for live changes, which answers a page as soon as anyone saves. Stet's `public_page` comes with that route, so the page is served without it, and the browser draws the first screen.
- The compiler checks that only state.stet and its two parts can touch the tables of claims, losses and offers, even to ask whether a row exists. Other code reaches only the rows of the manager who is calling, and only the closing of a week may open everyone's bids.
- On every save, the server checks that closing a week has changed rosters, allowances and priority just as the log says, that every team has one place in the priority, and that a team's bids are in its own name.

## What's only tested
- That closing a week shows nothing of a failed claim, beyond that there was a tie, and that computer teams bid blind. Generated weeks are closed with those claims and without.
- Secrecy through the whole server. Scenes are played with a manager's claims and without, before a deadline, after it, after a takeover and after closing, and all that the others are sent is compared. So is a scene with an offer and without.
- That a page or a script hears of a deadline at the same time whether or not a rival bids, withdraws or offers just after it, that no route can be made to wait, and that an open screen keeps up. Those tests use a simulated clock, so they don't see the server's load.
- That bidding and trading add nothing to the server's log.
- That a manager's desk and results show the claims and reasons that were saved, in the manager's order.
- That the offers and the log on the screen are those that were saved, and that a manager is warned of just the claims that a trade then makes invalid. What a trade does to one claim is proved to be as foretold, but not the list.
- That each screen puts the marks beside the right athletes, once each, and fits a phone. An open screen follows the server, so a mark can outlast its offer or claim by about two seconds, or for as long as the connection is down.
- That what the teams have left, plus all the winning bids in the log, is what the league started with. Its parts are proved above. Generated series of offers, claims and closings are added up, and compared with a model.
- That the desk shows the saved deadline, and says when a week is overdue. Generated series of calls are compared with a model of those rules.
- The rules for names, and that no name reorders what's beside it. One scene looks at every screen and message that has a name, and two measure a card in Chromium, one with names that an older release could save.
- That the header fits, which is measured in Chromium at many widths, with the longest and widest names.
- Invitations, and that someone's list of leagues has only their own.
- The wording of the reasons, the draw for priority, the draft's picks, the games, the computer teams' choices and everything on the page.
- Races, lost replies, screens that are out of date, crashes and the largest possible week and season of trades.

## Reading the code
Start with ledger.stet, trade.stet and settlement.stet in src/game/, whose code is all plain functions. In src/, state.stet and rules.stet say what's saved and how it may change, access.stet says who may see and do what, sealed.stet has the only ways to the saved claims and offers, secrecy.stet proves that they stay hidden, and most other files export what the screens in site/src/ call.

The page uses Stet's look, data_table, sortable, dialog, toasts, tabs, menus, tooltips, avatar, relative_time and icons. It leaves out combobox, since a drop is chosen from at most twelve athletes, which suits a plain select. A trade's athletes are ticked in place of its MultiSelect, so that both rosters can be compared. It has no shortcuts, since nothing in it is done often enough to need one.

## Putting it online
Stet's pages are experimental, and `stet doc KNOWN.pages` lists their known bugs.

For a hosting service, run `stet release --verify --target x86_64-linux-gnu` and then `stet deploy docker`, which adds a Dockerfile and out/backup. Ship everything in out/, and give it these settings. `stet doc DEPLOY BACKUPS` has the rest. Take a backup before you upgrade from a release that had no trades, since that won't start on the data once anyone has made an offer. One that had no takeovers won't once a season has started or a job has changed hands.
- HOST=0.0.0.0 serves other machines, and PORT is 8080 by default. HOSTS lists the names that people call it by, separated by commas, such as notes.example.com or a router's nas.lan or nas.fritz.box. The server refuses any other, apart from an address or a local name such as localhost.
- STET_BEHIND_PROXY=https says that a proxy in front of it handles TLS. With no proxy, as on a local network, set it to `none`. Passwords and cookies then travel unencrypted.
- STET_MEMORY limits its memory, as in 2G. Every league is held there, and once it's three quarters full nobody can bid. A new season of twelve teams takes about 50 KB, and an account that sets out to can take about 100 MB.
- DATA is the folder that it saves in, which has to be on a disk that lasts. After the first start, set DATA_THERE=1, so that it won't start empty if that disk is missing. Back it up with `out/backup --from FOLDER --to NEW_FOLDER`, and never with cp.
- ADMIN_EMAIL and ADMIN_PASSWORD add an admin. Use an address that's yours, since its mail can reset the password. If no admin can sign in, a new address adds another.
- SMTP is the mail relay's HOST:PORT, and SMTP_LOGIN is user:password@HOST if it needs a login. MAIL_FROM is the sender's address, and SITE_URL is where a mail's links lead.
