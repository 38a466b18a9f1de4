# Prize Baskets

A charity drawing for a school fundraiser. Volunteers list the prizes and give out numbered entries. Guests privately drop theirs in the baskets that they want, and rank those prizes. At closing every basket is shuffled once, anyone drawn too often keeps their favorites, and the rest pass down the lists. Results appear on each guest's phone and on a big screen, and the pickup desk hands each prize over, passes it to the next alternate, or gives it away if it's left unclaimed. NOTES.md has the rules.

    ADMIN_EMAIL=you@example.com ADMIN_PASSWORD=… stet run --watch

That serves it at http://127.0.0.1:8081, with you as the organizer, and prints the mail that it would send. It needs Node 22.15 or later. Guests create their own accounts or are handed a paper slip, and you choose volunteers under People. Only an organizer can disable or enable an account, and any organizer can demote or disable another.

Volunteers may take part. While one has an entry in a drawing that isn't voided, they're *playing* in it, and can't change its prizes or its win limit, void anyone else's entries, replace a slip, pass anyone else's prize, give a prize away or hand a prize to themselves. That rule and the win limit go by account, since the app can't know that two accounts are one person or one family. **Keep one volunteer out of the drawing,** so that someone can change the prizes, void mistakes, replace slips, pass prizes on and give leftovers away. An organizer can appoint one at any time.

## Leftover prizes
If nobody entered a basket or its list runs out, its prize is under “Unclaimed” at the desk. Press “Give away”, find the guest by name or slip number, and confirm. They need an entry in that drawing that isn't voided, but needn't have used it. The prize is collected at once, and **counts toward their win limit,** so a guest who is already at the limit is refused.

## Paper slips
For a guest with no email or phone, make a slip on a drawing's Entries screen, and print it or copy it by hand. Its holder presses “I have a slip” on the hall's tablet or any phone, types its code and chooses a PIN. Leave the tablet on the sign-in page: a slip is signed out after two minutes without a touch, but an account isn't. If a slip is lost or its PIN forgotten, replace it on the same screen while the baskets are open.

**The app can't know who holds a slip.** One person could hold several, each with its own win limit. A volunteer could keep one, without counting as playing, or use its code first and choose its PIN. So a guest who is asked for a PIN that they never chose should have their slip replaced. The record says who made and replaced each one.

**Someone who has seen a code can guess at its PIN,** five times every 15 minutes, for as long as they like. If the PIN is any of the 10,000, their chance is about 1 in 120 over a four-hour evening and 1 in 3 over a week, and they can try them all in three weeks. It's better for a PIN like 1234, and each sign-in by the holder gives them up to four more guesses. A stop stays at 15 minutes, since a longer one would shut out the holder too. Replace a slip whose code has been seen.

## Known limits
These stay as they are, along with those of paper slips above.
- No screen shows who changed a prize or the settings, or who closed a drawing. A volunteer who isn't playing can change a prize and draw at once, so guests may get no time to respond.
- A playing organizer can disable a rival, draw, and enable them again, and no screen shows it.
- A volunteer who keeps a slip doesn't count as playing.
- A leftover can use up the win limit of a guest who is in line for something better, and the desk doesn't warn of that.
- Picks made on an offline tablet are lost if the holder presses “Done” and it stays offline. The next person gets the notice.
- Whoever has seen a slip's code can keep its holder out with wrong PINs, and it can't be replaced once the baskets are locked.
- Inviting someone again before they've chosen a password renames them in the record.
- A volunteer can undo the disabling of an invited guest, by withdrawing the invitation and sending another.
- Guests with the same name look alike in the record and at the desk, and an account can be named like a slip.
- “Add all” doesn't ask first, and is undone one entry at a time.
- A projector smaller than 960 by 576, such as 800 by 600, can cut off winning numbers.
- A new slip's code can still be lost if a phone's browser reloads without asking, or if the volunteer's session or role ends before the reply arrives. Replace that slip.

## What's proved
The proofs are about the server, so what the screens show and send is only tested. They take Stet's store and sign-in on trust, and say nothing of a call that panics, which saves nothing. A guest is one account or one slip, so no rule here can tell that a volunteer has kept a slip, or that two guests are one person.

### Of every change to the saved data
These cover any mutation that's added later, and are checked again on every save (`State.rules`). They're about this build's changes, and not about rows that another build saved.
- Only volunteers change drawings, prizes, slips, entries given and results. Entries never change hands, and nobody gives them to their own account.
- Entries are given only while the baskets are open. Giving or voiding them is recorded under the volunteer who did it.
- No entry number is given out twice in a drawing.
- A guest changes only their own picks, and only before the lock time and the draw.
- A guest places only entries that were given to them and aren't voided, in that drawing's baskets. An entry is never in two baskets.
- An unvoided entry that has come back from a removed prize counts as such until its guest places it, and nothing that they do makes another count.
- Each prize's list has every guest with an unvoided entry in its basket, once, and nobody else. It has one of those entries for each guest, and their own rank for the prize. So an unused or voided entry never wins. That the list is fairly shuffled is only tested.
- The prizes and the win limit change only while the baskets are open or being reopened, unless the drawing is deleted.
- Nobody who is playing in a drawing adds, edits or removes its prizes, or changes its win limit.
- From the draw on, the prizes, the entries and the win limit don't change.
- Nobody holds more prizes than the win limit, counting those that they've collected or been given.
- A prize moves past a guest only if a volunteer passes it, or if that guest's limit is filled by prizes that they've collected, been given or ranked at least as high. The draw itself passes and collects nothing.
- A basket's list and size never change, its record of passes is only added to, and a collected prize is never taken back. A prize with no holder can't be handed over or passed.
- Only an unclaimed prize is given away, and only once. Its list and its record of passes stay as they were, and it's never taken back. Its guest has an unvoided entry in that drawing, and the volunteer has none.
- A pass, a pickup or a prize that's given away is recorded under the volunteer who did it.
- Nobody who is playing in a drawing voids another guest's entries in it, or passes another guest's prize. Nobody hands a prize to their own account.
- A slip is made together with its first entries, whose number it takes. Its name and its code never change, and one that's been replaced stays so.
- A slip is given entries only in its own drawing, and none once it's replaced. Its limit of 500 unvoided entries is checked on every call.
- Replacing a slip leaves it no unvoided entry, and doesn't change how many there are in all.
- A PIN is never changed or cleared. No save under a volunteer's or a guest's name sets a PIN, clears the count of wrong ones or signs in to a slip. But “I have a slip” saves under nobody's name, so anyone who has the code, even a volunteer who is signed in, can be the first to choose its PIN.
- A slip's sign-in never has over two minutes left, unless it's marked as being on the holder's own phone. Only that slip can extend it, and not once it has ended. That the mark follows the “This is my own phone” box is only tested.

### Of today's code
That giving entries, voiding, passing and handing over save just what was asked for is only tested. Whatever they save keeps the rules above.
- A move is accepted just when the baskets are open, the entries are the guest's and are where they saw them, and any prize that they chose exists. Those entries then move, and their others don't. A basket that's new to them is ranked last, and no other rank changes. The entries, baskets and ranking that a guest is sent are the saved ones, with the number of their own unvoided entries that have come back (src/choosing.stet). Showing that notice is only tested.
- A ranking that's accepted puts the prize where the guest asked, keeps the others in order, and moves no entry. When a guest changes their picks, the app drops only their voided entries and any removed prizes (share/picks.stet).
- When a pass is worked out, only one guest is passed. If the next alternate has room, they get the prize and nothing else moves. Nobody else ends up with fewer prizes, or with worse ones. A pickup marks that prize collected, and changes nothing else. Working out the winners always ends (src/outcome.stet).
- Until the draw, a volunteer can void any batch that isn't voided yet, unless they're playing and it's someone else's (src/entries.stet).
- While a prize is waiting for the number that a volunteer saw, they can pass it, unless they're playing and it's someone else's. They can hand it over, unless it's their own (src/pickup.stet).
- Giving a prize away is accepted just when it's unclaimed, the volunteer isn't playing, and the guest has an unvoided entry in that drawing and room under the win limit. It's then saved with that guest, the volunteer and the time, and no other prize changes (src/pickup.stet). Finding the guest is only tested.
- A sign-in to a slip is saved only for that slip's code, and for its PIN if it has one, and not while it's stopped or once it's replaced (src/visits.stet). The fifth wrong PIN in a row stops it for 15 minutes, and a right one starts the count again (src/slip.stet). Codes and PINs are compared by their hashes. Working those out, and saving the count, are only tested.
- A slip's sign-in works only until its time is up or the slip is replaced (`State.live_visit`). That each request's cookie is checked against it is only tested.
- Replacing is accepted just when the baskets are open, the volunteer isn't playing, and the slip is in that drawing, hasn't been replaced and has an unvoided entry. So whether it's refused doesn't depend on anyone's picks. The drawing's next numbers go to a new slip with the same name, and nobody else's entries change (src/slips.stet).
- If a guest's results show that they've collected or been given all that they may win, they don't also call them an alternate for a prize that's waiting. Only then do they say “You've reached the win limit” (src/results.stet). That the results show the right winning numbers, places and pickups is only tested.
- Each draw takes 64 fresh bits from the system's random source. That the shuffle uses them is only tested.

### Of privacy
src/privacy.stet covers just the replies and refusals below, and not how long they take. That nothing else gives away a guest's picks is only tested.
- The entries, the ranking and the count of entries that came back, which a guest is sent, don't depend on anyone else's picks.
- From the lists, a guest's results give only each basket's size, its winning number, whether it's collected, their own place, and whether it was given to them. So they don't say who else a prize was given to.
- The volunteers' desk doesn't depend on the ranks in the lists, or on anyone after the third alternate. Which prizes a guest keeps still says something about their ranking.
- Whether a volunteer is refused, and why, doesn't depend on anyone's picks. That covers voiding, passing, handing over, giving away, changing the settings, and adding, editing or removing a prize.
- Nor does a refusal to pass, hand over or give away a prize depend on the ranks in the lists, or on anyone after the third alternate.

The compiler checks that saved picks and a draw's lists are opened only through the five functions listed in src/main.stet. That doesn't stop new code from saying whether a guest has made any picks, or from showing a volunteer a whole list.

Three things aren't hidden. The server's log has the account or slip behind each move, though not its basket. Whoever knows a slip's code can tell whether its PIN has been chosen. And anyone who is signed in can tell from the page's live updates when something was saved, though not what or by whom.

## What's only checked at run time
- Only a volunteer can set someone else's name. That's checked on every save.

## What's only tested
- Every entry in a basket counts once and has the same chance, for first place and for the order of alternates. The baskets of one draw are shuffled independently.
- No prize moves further than it has to, as it would if two winners swapped. The winners agree with a plain version over random evenings of passes, pickups and prizes given away.
- In scenes that are played twice with a different secret, no route tells anyone else a guest's picks before the draw, whose entries came back from a removed prize, or their ranking after it. None tells an entrant who else is on a list, or a guest another's name or address, or who a prize was given away to.
- Other allowed calls succeed and refused ones say why, including with races, stale screens, lost replies and crashes.
- A slip's code is random, and isn't in the server's files or its log. The right code and PIN get in. A slip has no role or mail, isn't under People, and is printed alone.
- Each slip that's saved is shown until it's closed, through outages, restarts and changes of screen, and leaving the page asks first.
- “Done”, two minutes without a touch and a replacement each take a slip's screen back to the sign-in page, with nothing left for the next person. If the tablet is offline, it hides the screen at once, and the server is told when it's back.
- Only an organizer disables or enables an account.
- The figures and lists on each screen. Only a prize's holder has the screen that the desk asks for, a guest is told of entries that they've lost, the tally and the notice of a removed prize stay in view, the desk's search finds what it should, and the big screen's numbers fit a projector and grow to fill it.
- The screens say why in place of a button that a playing volunteer or locked baskets would have refused.
- A draw is stopped if the settings have changed since the volunteer saw them, and its confirmation says when it's early.
- A drawing that was saved before prizes could be given away opens as it was, and its leftovers can be given.
- A drawing of 200 prizes and 20,000 entries runs on the built server, which gives 100 of them away. Its draw takes about a second. That grows with the square of the guests in a basket: by hand, 600 guests who were each in all 200 took 3.7 s, and a request is stopped at 10 s. A drawing with 500 slips of 500 entries each runs there too, and so does one where a guest gets 20,000 entries back.

`stet prove --thorough` and `stet test --thorough --scripts` run all of that.

## Reading the code
Start with src/state.stet, which has the tables and their rules, and src/access.stet, which says who may see what. The draw is in basket.stet, shuffle.stet and outcome.stet, and the desk in pickup.stet. Slips are made and replaced in slips.stet, and signed in to in visits.stet. The screens are in site/src/, where new_slips.stet holds each new code until it's been seen, and share/ has what both sides use.

The page uses Stet's look, data tables, sortable list, combobox, dialogs, menus, tabs, toasts and icons. A drawing's sections are links and not the tabs widget, so that each has an address. The pickup desk has cards and not a data table, since each holds a history that unfolds. A new slip is in a plain `<dialog>`, since the widget's closes at Escape, which would lose the code. Prizes have themed pictures and not uploaded photos, since this copy of Stet has no extra/thumbnail to shrink a photo for guests' phones.

## Putting it online
Stet's pages are experimental.

For a hosting service, run `stet release --verify --target x86_64-linux-gnu` and then `stet deploy docker`, which adds a Dockerfile and out/backup. Ship everything in out/, and give it these settings. `stet doc DEPLOY BACKUPS` has the rest.
- HOST=0.0.0.0 serves other machines, and PORT is 8080 by default. HOSTS lists the names that people call it by, separated by commas, such as notes.example.com or a router's nas.lan or nas.fritz.box. The server refuses any other, apart from an address or a local name such as localhost.
- STET_BEHIND_PROXY=https says that a proxy in front of it handles TLS. With no proxy, as on a local network, set it to `none`. Passwords and cookies then travel unencrypted.
- DATA is the folder that it saves in, which has to be on a disk that lasts. After the first start, set DATA_THERE=1, so that it won't start empty if that disk is missing. Back it up with `out/backup --from FOLDER --to NEW_FOLDER`, and never with cp.
- ADMIN_EMAIL and ADMIN_PASSWORD add an organizer. Use an address that's yours, since its mail can reset the password. If no organizer can sign in, a new address adds another.
- SMTP is the mail relay's HOST:PORT, and SMTP_LOGIN is user:password@HOST if it needs a login. MAIL_FROM is the sender's address, and SITE_URL is where a mail's links lead. It's also the address on each slip. Without it, a slip has the address that the volunteer's browser is at.
