# Prize Baskets

This web app runs a prize basket drawing at a school fundraiser. Volunteers list the prizes and give each guest some numbered entries. Guests privately drop theirs in the baskets that they want, and rank those prizes. At closing, every basket is shuffled once. Anyone who is drawn for more prizes than the win limit keeps their favorites, and the rest pass to the next guests in line.

## Run an evening
You need Stet, and Node 22.15 or later. Start the app from this folder:

    ADMIN_EMAIL=organizer@example.com ADMIN_PASSWORD=spring-fair-trial stet run --watch

That makes you the organizer, and prints any mail in the terminal in place of sending it. Choose your own address and password for a real evening.

1. **Sign in.** Open http://127.0.0.1:8081, and use the address and the password above.
2. **List the prizes.** Press “New drawing”, name it Spring Fair, and press “Create drawing”. Press “Add a prize”, name it Bike, and press “Save prize”. Add Books in the same way.
3. **Let a guest join.** Open the same address in a private window, and press “Create an account”. Enter ann@example.com, the name Ann and a password, and press “Join”. Type the code that's printed in the terminal, and press “Join” again.
4. **Give entries.** In your own window, go to “Entries”, choose Ann as the guest, and press “Give”. She gets #1 to #10.
5. **Pick.** In Ann's window, open Spring Fair, and press + on the bike and then on the books. “Your favorites” has the bike first, and she can drag them into another order.
6. **Draw.** In your window, go to “Draw & pickup”, and press “Close and draw” and then “Draw the winners”. Ann is drawn for both prizes, but the win limit is 1, so she keeps the bike. “Big screen” shows the winning numbers for a projector.
7. **Hand over a prize.** Ann's screen says “Your #1 won”. Press “Hand over” on the bike, and then “Mark collected”.

If a winner doesn't come, “Pass on” offers their prize to the next alternate. A prize with nobody left in line, like the books here, is under “Unclaimed”. “Give away” gives it to a guest who has an entry and room under the win limit, and it counts toward that limit. NOTES.md has the full rules.

### Volunteers
The organizer chooses volunteers under “People”. Volunteers may take part, but one who has an entry that isn't voided is *playing* in that drawing, and can't change its prizes or its win limit, void anyone else's entries, replace a slip, pass anyone else's prize, give a prize away or hand a prize to themselves. That rule and the win limit go by account, since the app can't know that two accounts are one person or one family. **Keep one volunteer out of the drawing,** so that someone can change the prizes, void mistakes, replace slips, pass prizes on and give unclaimed ones away. An organizer can appoint one at any time.

### Guests with no email or phone
Make them a paper slip on the “Entries” screen, and print it or copy it by hand. They press “I have a slip” on the hall's tablet or any phone, type its code and choose a PIN. Leave the tablet on the sign-in page, since a slip is signed out after two minutes without a touch, but an account isn't. If a slip is lost or its PIN is forgotten, replace it on the same screen while the baskets are open.

## Known limits
**The app can't know who holds a slip.** One person could hold several, each with its own win limit. A volunteer could keep one, without counting as playing, or use its code first and choose its PIN. So a guest who is asked for a PIN that they never chose should have their slip replaced. The record says who made and replaced each one.

**Someone who has seen a code can guess at its PIN,** five times every 15 minutes, for as long as they like. If the PIN is any of the 10,000, their chance is about 1 in 120 over a four-hour evening and 1 in 3 over a week, and they can try them all in three weeks. It's better for a PIN like 1234, and each sign-in by the holder gives them up to four more guesses. A stop stays at 15 minutes, since a longer one would shut out the holder too. Replace a slip whose code has been seen.

- Any organizer can demote or disable another.
- No screen shows who changed a prize or the settings, or who closed a drawing. A volunteer who isn't playing can change a prize and draw at once, so guests may get no time to respond.
- A playing organizer can disable a rival, draw, and enable them again, and no screen shows it.
- A volunteer who keeps a slip doesn't count as playing.
- Giving a prize away can use up the win limit of a guest who is in line for something better, and the desk doesn't warn of that.
- Picks made on an offline tablet are lost if the holder presses “Done” and it stays offline. The next person gets the notice.
- Whoever has seen a slip's code can keep its holder out with wrong PINs, and it can't be replaced once the baskets are locked.
- Inviting someone again before they've chosen a password renames them in the record.
- A volunteer can undo the disabling of an invited guest, by withdrawing the invitation and sending another.
- Guests with the same name look alike in the record and at the desk, and an account can be named like a slip.
- “Add all” doesn't ask first, and is undone one entry at a time.
- A projector smaller than 960 by 576, such as 800 by 600, can cut off winning numbers.
- A new slip's code can still be lost if a phone's browser reloads without asking, or if the volunteer's session or role ends before the reply arrives. Replace that slip.
- Three things aren't hidden. The server's log has the account or slip behind each move, though not its basket. Whoever knows a slip's code can tell whether its PIN has been chosen. And anyone who is signed in can tell from the page's live updates when something was saved, though not what or by whom.

## What's proved
`stet prove --thorough` checks the proofs, which are all about the server. They take Stet's store and sign-in on trust, and say nothing of a call that panics, which saves nothing. In them, a guest is one account or one slip.

No change that this build saves can break these rules, even through a call that's added later. They don't cover rows that another build saved.
- Only volunteers change drawings, prizes, slips, entries given and results. Giving or voiding entries, and passing, handing over or giving away a prize, are recorded under the volunteer who did it.
- No entry number is given out twice in a drawing. An entry never changes hands, and is never in two baskets.
- A guest places only their own unvoided entries, and only while the baskets are open. One that has come back from a removed prize counts as such until it's placed or voided.
- The prizes and the win limit change only while the baskets are open or being reopened, unless the drawing is deleted. From the draw on, they and the entries are fixed.
- Each prize's list has every guest with an unvoided entry in its basket, once, and nobody else. A list is never reshuffled, and a collected prize is never taken back.
- Nobody holds more prizes than the win limit. A prize moves past a guest only if a volunteer passes it, or if that guest's limit is filled by prizes that they've collected, been given or ranked at least as high.
- Only an unclaimed prize is given away, only once, and only to a guest with an unvoided entry.
- A playing volunteer doesn't change the prizes or the win limit, void another guest's entries, pass another's prize or give one away. Nobody gives entries or hands a prize to their own account.
- A slip's code and PIN never change. Replacing a slip leaves it no unvoided entry, and keeps the total the same. Its sign-in never has over two minutes left, unless it's marked as being on the holder's own phone.

These are proved of today's calls.
- Moving an entry, voiding, passing, handing over, giving away and replacing a slip are each accepted just when the rules allow. A move or a ranking that's accepted saves what the guest asked for, and the picks that they're sent are the saved ones.
- Working out the winners always ends, and working out a pass leaves nobody else with fewer prizes or worse ones.
- A sign-in to a slip is saved only for its code, and its PIN once it has one, and not while it's stopped or once it's replaced.
- The picks that a guest is sent don't depend on anyone else's. From the lists, their results give only each basket's size, its winning number, whether it's collected, their own place, and whether it was given to them.
- The desk doesn't depend on the ranks in the lists, or on anyone after the third alternate. Whether a volunteer is refused, and why, doesn't depend on anyone's picks when they void, pass, hand over, give away, or change the settings or the prizes. How long a reply takes isn't covered.

Two rules are only checked on every save: a slip has at most 500 unvoided entries, and only a volunteer sets someone else's name.

## What's only tested
`stet test --thorough --scripts` runs the tests. These are the main things that rest on them alone.
- The shuffle is fair and uses the draw's random seed, and no prize moves further than it has to.
- Every screen shows and sends what it should. That includes the example above, the desk's search, the notice of a removed prize, showing each new slip's code, and signing a slip out.
- Giving entries, voiding, passing and handing over save just what was asked for, and a guest's results have the right numbers and places.
- Calls hold up under races, stale screens, lost replies and crashes.
- No other reply gives away a guest's picks, or tells a guest another's name.
- A slip's code is random, and isn't saved or logged. The right code and PIN get in, wrong PINs are counted, “This is my own phone” marks the sign-in, and each request's cookie is checked against it.
- Only an organizer disables or enables an account.
- A drawing that was saved before prizes could be given away still opens.
- The built server runs a drawing of 200 prizes and 20,000 entries, and one of 500 slips with 500 entries each. The first draw takes about a second. That grows with the square of the guests in a basket: by hand, 600 guests who were each in all 200 took 3.7 s, and a request is stopped at 10 s.

## Reading the code
The server is in src/, the screens are in site/src/, and share/ has what both use. Start with src/state.stet, which has the tables, and src/rules/, which says how they may change. src/access.stet says who may see and do what, and src/privacy.stet has the proofs of privacy. The draw is in basket.stet, shuffle.stet and outcome.stet, and the desk is in pickup.stet and pickup/. Slips are made and replaced in slips.stet, and signed in to in visits.stet.

The compiler checks that saved picks and a draw's lists are opened only through the five functions that src/main.stet lists. That doesn't stop new code from saying whether a guest has made any picks, or from showing a volunteer a whole list.

The page uses Stet's look, data tables, sortable list, combobox, dialogs, menus, tabs, toasts and icons. A drawing's sections are links and not the tabs widget, so that each has an address. The pickup desk has cards and not a data table, since each holds a history that unfolds. A new slip is in a plain `<dialog>`, since the widget's closes at Escape, which would lose the code. Prizes have themed pictures and not uploaded photos, since this copy of Stet has no extra/thumbnail to shrink a photo for guests' phones.

## Putting it online
Stet's pages are experimental.

For a hosting service, run `stet release --verify --target x86_64-linux-gnu` and then `stet deploy docker`, which adds a Dockerfile and out/backup. Ship everything in out/, and give it these settings. `stet doc DEPLOY BACKUPS` has the rest.
- HOST=0.0.0.0 serves other machines, and PORT is 8080 by default. HOSTS lists the names that people call it by, separated by commas, such as notes.example.com or a router's nas.lan or nas.fritz.box. The server refuses any other, apart from an address or a local name such as localhost.
- STET_BEHIND_PROXY=https says that a proxy in front of it handles TLS. With no proxy, as on a local network, set it to `none`. Passwords and cookies then travel unencrypted.
- DATA is the folder that it saves in, which has to be on a disk that lasts. After the first start, set DATA_THERE=1, so that it won't start empty if that disk is missing. Back it up with `out/backup --from FOLDER --to NEW_FOLDER`, and never with cp.
- ADMIN_EMAIL and ADMIN_PASSWORD add an organizer. Use an address that's yours, since its mail can reset the password. If no organizer can sign in, a new address adds another.
- SMTP is the mail relay's HOST:PORT, and SMTP_LOGIN is user:password@HOST if it needs a login. MAIL_FROM is the sender's address, and SITE_URL is where a mail's links lead. It's also the address on each slip. Without it, a slip has the address that the volunteer's browser is at.
