# Prize Baskets

A charity drawing for a school fundraiser. Volunteers list the prizes and give out numbered entries. Guests privately drop theirs in the baskets that they want, and rank those prizes. At closing every basket is shuffled once, anyone drawn too often keeps their favorites, and the rest pass down the lists. Results appear on each guest's phone and on a big screen, and the pickup desk hands each prize over or passes it to the next alternate. NOTES.md has the rules and the open questions.

    ADMIN_EMAIL=you@example.com ADMIN_PASSWORD=… stet run --watch

That serves it at http://127.0.0.1:8081, with you as the organizer, and prints the mail that it would send. It needs Node 22.15 or later. Guests create their own accounts, and you choose volunteers under People. Any organizer can demote or disable another.

## What's proved
These are proved of every mutation, and checked again on every save (`State.rules`). The proofs take Stet's store and sign-in on trust.
- Nobody holds more prizes than the win limit.
- A basket's list never changes once it's drawn, its prize never moves back up, and a collected prize is never taken back.
- After the draw, the prizes, the entries and the win limit don't change.
- A guest changes only their own picks, and only before the lock time and the draw.
- A guest places only entries that were found to be theirs, in baskets that were found in that drawing. Finding those is only tested. An entry can't be in two baskets, since picks are a map from its number to one prize.
- Only volunteers change drawings, prizes, entries given and results. No number is given out twice, entries never change hands, and nobody gives them to their own account.

The code that settles the winners (src/outcome.stet) has these proved too.
- At closing, a guest is skipped only if they end up with as many prizes as they may win.
- The prize that's picked for a guest to give up is the uncollected one that they ranked lowest. Copying their ranking into the draw is only tested.
- Passing a prize on from one guest leaves nobody else with fewer.

The compiler checks that only the five functions listed in src/main.stet can open a saved row of picks or a draw's lists.

## What's only tested
- Every entry in a basket has the same chance, and unused or voided ones never win.
- The draw ends, and it agrees with a plain version over random evenings of passes and pickups.
- Before the draw, no reply to anyone else depends on a guest's picks. After it, guests are sent no names.
- Allowed calls succeed and refused ones say why, including with races, stale screens, lost replies and crashes.
- The figures and lists on each screen.
- A drawing of 200 prizes and 20,000 entries runs on the built server. Its draw takes about a second.

`stet prove --thorough` and `stet test --thorough --scripts` run all of that.

## Reading the code
Start with src/state.stet, which has the tables and their rules, and src/access.stet, which says who may see what. The draw is in basket.stet, shuffle.stet and outcome.stet. The screens are in site/src/, and share/ has what both sides use.

The page uses Stet's look, data tables, sortable list, combobox, dialogs, menus, tabs, toasts and icons. A drawing's sections are links and not the tabs widget, so that each has an address. The pickup desk has cards and not a data table, since each holds a history that unfolds. Prizes have themed pictures and not uploaded photos, since this copy of Stet has no extra/thumbnail to shrink a photo for guests' phones.

## Putting it online
Stet's pages are experimental.

For a hosting service, run `stet release --verify --target x86_64-linux-gnu` and then `stet deploy docker`, which adds a Dockerfile and out/backup. Ship everything in out/, and give it these settings. `stet doc DEPLOY BACKUPS` has the rest.
- HOST=0.0.0.0 serves other machines, and PORT is 8080 by default. HOSTS lists the names that people call it by, separated by commas, such as notes.example.com or a router's nas.lan or nas.fritz.box. The server refuses any other, apart from an address or a local name such as localhost.
- STET_BEHIND_PROXY=https says that a proxy in front of it handles TLS. With no proxy, as on a local network, set it to `none`. Passwords and cookies then travel unencrypted.
- DATA is the folder that it saves in, which has to be on a disk that lasts. After the first start, set DATA_THERE=1, so that it won't start empty if that disk is missing. Back it up with `out/backup --from FOLDER --to NEW_FOLDER`, and never with cp.
- ADMIN_EMAIL and ADMIN_PASSWORD add an organizer. Use an address that's yours, since its mail can reset the password. If no organizer can sign in, a new address adds another.
- SMTP is the mail relay's HOST:PORT, and SMTP_LOGIN is user:password@HOST if it needs a login. MAIL_FROM is the sender's address, and SITE_URL is where a mail's links lead.
