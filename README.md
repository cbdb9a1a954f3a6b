# Blind Claims

A fantasy league's weekly hidden bidding, as a web app in Stet. Managers place sealed claims for invented athletes from a season's allowance, and name whom to drop. When the commissioner closes the week, the highest valid bid is awarded, the rest are checked again, and so on. The league gets a log of moves, and each manager learns why their other claims failed. The athletes then play invented games, which decide the standings. NOTES.md has the rules, and the questions that the brief left open.

    stet run --watch    # serves it at http://127.0.0.1:8081, and prints the mail that it would send
    stet prove
    stet test --scripts

Those need Node 22.15 or later, and the tests also use Chromium and Python 3. Create an account with the printed code, start a league and share its link. To try it alone, add a few computer teams.

Each league is run by its own commissioner. The site's staff and admins only look after accounts, at /people, and admins can demote or disable each other. Whoever can read the server's disk can read the bids, and its log shows who has placed some. So it's best hosted by someone who isn't playing.

## What's proved
These hold for every input, taking Stet's store on trust.

- No roster goes over its limit, and no team spends more than its allowance. The draft keeps to that by checking each pick. That a season starts with the limits that the commissioner chose is only tested. Each athlete is saved with one owner, so none can be on two rosters.
- Of the bids that a settlement is given, each wins or fails exactly once. Gathering those bids and saving the outcome are only tested.
- Higher bids are awarded first. A valid bid only fails because of a win that's at least as high, which either took its athlete or was the same team's.
- A settlement charges each team exactly its winning bids, and gives it those athletes, whom nobody owned. Nobody loses an athlete whom they didn't name in a winning bid.
- No mutation lets anyone but the commissioner change a league or its season, or anyone but its manager change a team's claims.
- No mutation changes a claim after its week or its deadline, rewrites a week's results, or adds or removes a team during a season.

## What's checked
- The compiler checks that only two functions can open saved claims or the reasons that they failed. One is proved to open only the viewer's own. The other closes a week, and returns nothing.
- On every save, the server checks that rosters, allowances and priority have changed just as the log says.

## What's only tested
- That no reply gives away a pending or failed claim. Scenes are played with one and without, and all that the others are sent is compared. Timing isn't.
- Ties, from start to finish. Choosing the better rank and moving a team to the back are each proved, but working out ranks and noticing a tie are compared with a plain model.
- That strangers read nothing of a league.
- The wording of the reasons, the draft, the games, the computer teams and everything on the page.
- Races, lost replies, screens that are out of date, crashes and the largest possible week.

## Reading the code
Start with ledger.stet and settlement.stet in src/game/, whose code is all plain functions. In src/, state.stet and rules.stet say what's saved and how it may change, access.stet says who may see and do what, and most other files export what the screens in site/src/ call.

The page uses Stet's look, data_table, sortable, dialog, toasts, tabs, menus, tooltips, avatar, relative_time and icons. It leaves out combobox, since a drop is chosen from at most twelve athletes, which suits a plain select. It has no shortcuts, since nothing in it is done often enough to need one.

## Putting it online
Stet's pages are experimental, and `stet doc KNOWN.pages` lists their known bugs.

For a hosting service, run `stet release --verify --target x86_64-linux-gnu` and then `stet deploy docker`, which adds a Dockerfile and out/backup. Ship everything in out/, and give it these settings. `stet doc DEPLOY BACKUPS` has the rest.
- HOST=0.0.0.0 serves other machines, and PORT is 8080 by default. HOSTS lists the names that people call it by, separated by commas, such as notes.example.com or a router's nas.lan or nas.fritz.box. The server refuses any other, apart from an address or a local name such as localhost.
- STET_BEHIND_PROXY=https says that a proxy in front of it handles TLS. With no proxy, as on a local network, set it to `none`. Passwords and cookies then travel unencrypted.
- DATA is the folder that it saves in, which has to be on a disk that lasts. After the first start, set DATA_THERE=1, so that it won't start empty if that disk is missing. Back it up with `out/backup --from FOLDER --to NEW_FOLDER`, and never with cp.
- ADMIN_EMAIL and ADMIN_PASSWORD add an admin. Use an address that's yours, since its mail can reset the password. If no admin can sign in, a new address adds another.
- SMTP is the mail relay's HOST:PORT, and SMTP_LOGIN is user:password@HOST if it needs a login. MAIL_FROM is the sender's address, and SITE_URL is where a mail's links lead.
