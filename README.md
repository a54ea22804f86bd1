# Host Family Turns

A Spanish school's app that offers each arriving student to the suitable host family that has waited through the most empty nights. A booked guest uses up a turn, so students who are placed ahead of time go round the families too. Families mark their dates and diets, answer offers, and see why they were chosen or skipped each time. The coordinator enters students and makes the offers, but the app picks the family. A family that needs longer to decide can be given more time, until its deadline passes. If a student wants to stay longer, the coordinator sends a request to their own family, or lists them again for another. It's in Spanish and English, and fits a phone. NOTES.md has its rules.

    ADMIN_EMAIL=you@example.com ADMIN_PASSWORD=… stet run --watch    # needs Node 22.15 or later

Then sign in at http://127.0.0.1:8081, and invite the families and the coordinator under People. `stet run` prints the mail that it would send. Any admin can demote or disable another.

## What's proved, and what's only tested
`stet prove --thorough` proves that nothing a user or a timer does can break these rules. The server also checks them at each change. A *listing* is one entry in the office's list of students. A student who moves, or is listed again for extra nights, has several, which are linked. A *request* asks a student's own family for extra nights.

Turns:
- Each offer goes to the suitable family with the most waiting nights, where a booked turn counts as 0. NOTES.md says when a turn is booked, and how a tie is settled.
- No offer goes to a family that has left the line. Nor does it go to one that declined or missed the same offer, or that the student is recorded as moving out of, unless the office has asked it again. That's proved for each listing by itself, from the moves that are recorded on it. A decline on one listing can be missed by another.
- A family with two guests to come gets no third while a suitable family has no nights offered or booked.
- No change takes a waiting night from any family, skipped or not. None opens or closes a night that has passed.
- Each offer is saved with the line as it stood and the families that were out of it, and those are never rewritten.

Rooms and homes:
- No open offer, open request or accepted stay includes a night when the room is unavailable, or is held for another of them.
- A listing has only one open or accepted offer.
- A student gets no offer while any of their linked listings has an open one. Requests don't count, and offers that were open together before this rule may stay so.
- A student never has two homes offered, requested or booked for one night, across their linked listings. A link stays for as long as its listing does.
- When a listing's name or notes are corrected, all of the student's linked listings get the new wording.
- A stay gets longer only when its own family accepts an open request before the deadline, and then by just that request's nights.
- A request only goes to a family that's in line and cooks the diets. No family accepts an offer or a request unless it has all of its diets ticked at that moment.

Deadlines, for offers and requests alike:
- Whenever a deadline is set or moved, it's at most 72 hours away, and never past the midnight that ends the first night. It's at least an hour away, unless that midnight comes sooner.
- An offer doesn't expire before its deadline, and isn't accepted at or after it. One that was declined, withdrawn, canceled or left to expire never comes back.
- Only the office moves a deadline, only to a later time, and only while the offer is open and that deadline hasn't passed. Nothing else about the offer changes with it.

Who may change what:
- Only a family answers its own offers and requests, sets its diets and contact details, and opens its room. While it's in line nobody else closes its nights, and once it has left none are opened.
- Only the office enters students, makes offers and requests, puts a family back in line, and cancels or shortens a stay. Nobody cancels or shortens a stay after the day of leaving.
- A family changes nothing about a student, apart from their day of leaving when it accepts a request.

The next rules are proved of the functions that work out each answer. That the app calls those functions, and shows what they return, is only tested.
- A family's waiting nights are exactly its available nights that have passed, with no guest then or since.
- A student's line has every family that's in line, in order, with its real wait, whether its turn is booked, and exactly the reasons that it's unsuitable. Someone is chosen if anyone suits. A family whose turn is booked isn't chosen while a suitable one has no nights offered or booked.
- A family's history has an entry for just the offers that were saved with it in line or out of the line, and for its own requests, with their extra nights. Each reason is true to the saved line. It never says "skipped" without saying why, or that no suitable family had waited more when one had. The status beside an entry, such as "Declined", is only tested.
- The check on an acceptance passes only if the nights and diets that the family's screen sends back are those of the offer.
- The check on a request finds exactly the reasons that its family has: it's out of the line, it doesn't cook a diet, or its room is unavailable or taken.
- More time sets the deadline to the chosen hours from now, or to the first night's midnight if that's sooner, and changes nothing else. There's a new deadline exactly when the offer is still open and it would be later.
- Recording a move adds that family to each of the student's other listings, and to nobody else's. The new listing starts with that move, and with every other that's recorded on the listing it was made from.
- Asking a family again puts back that family, for that listing, and no other.
- Passing on a correction changes only the name or notes that were corrected, and only on the student's linked listings.
- A held-up cancellation is judged untrue exactly when that family has an accepted stay of the student for any of its nights, on any linked listing. So is a withdrawal, for which an open offer is enough. A request's withdrawal is also dropped for a newer request, and finding that one is only tested.
- A family's list of guests only names students whom it has accepted, or can still accept. That it lists all of those, and keeps a guest through the day of leaving and no longer, is only tested.
- A family's other screens never depend on a student's name or notes, or on anyone else's name, phone or address. That its mail, and the replies to its changes, give nothing away is only tested.

The proofs take the word of Stet's store for how rows are kept and found. They also take it as given which night it is, which families are in line, and which listings are linked. So it's only tested when midnight is in Guatemala, that disabling an account takes its family out of the line, and that moving a student or listing them again records the move and the link.

Three rules are checked at each change, but aren't proved:
- A student's dates and diets match their open offer or accepted stay. The proofs above are about the dates and diets on the offer, so they rely on this.
- A stay has at most one open request, which is to its own family, for the nights straight after it. So shortening or canceling the stay can't leave one open.
- A family that has left the line has no free nights to come.

The rest is only tested. That includes all that the screens, refusals and mail say, who can read the office's screens, and that what's allowed does succeed, such as accepting from a screen that shows an earlier deadline. Run the tests with `stet test --thorough --scripts`.
- src/seasons.tests plays generated seasons, and compares the waits, lines, guests, days of deadlines, refusals and histories with a ledger that's kept by hand. It also gives one student many listings, by moves, cancellations and removals, and compares each listing's line.
- src/shares.tests plays a year at a school of 20 families, and weekly intakes at small ones, and expects equal families to get equal shares. Most students there are placed on the day that they arrive, and some up to eight weeks ahead, or twelve on one day, or a few in any order. test/large_school.py books a year for as many through the built server, lengthens a stay at each, gives more time for every offer and request, and corrects a student who has 200 more listings, but no night passes there.
- src/races.tests plays sixteen races, each with 19 timings and a few orders for each. That's a sample of the possible orders.
- src/notices.tests holds up the mail while accounts and offers change, and checks who gets it and that it's still true. It also has the relay fail for up to 330 days. That mail is tried until it's sent is only tested.
- Making an offer, giving more time, accepting an offer and accepting a request are each tried with every single crash and disk fault that the simulator has. Mailing an answer to the whole office is tried with most of them.
- The test that a refusal clears a phone's menu runs in Chromium.
- src/access.tests tries each route as an outsider. The summary lists `make_offer` as untested by its first test, since the second one tries it.

## The code
Start with src/room.stet, which counts the nights, and src/line.stet, which picks the family. A request is saved as an offer of just the extra nights (src/offers.stet), src/placing.stet makes offers and gives more time, and src/listings.stet links a student's listings and records their moves. src/state.stet has the saved data and lists the rules, and src/access.stet says who may see what. src/fairness.stet states the main rule apart from the code that picks, and src/privacy.stet has the proof about what's hidden. The page is in site/src/, and its Spanish in site/catalogs/es.json. After changing a saved type, run `stet accept`.

The page uses Stet's look, data table, dialogs, menus, tabs, toasts, avatars and icons. The calendar and the line's bars are drawn here, since there's no part for either. Deadlines don't use widgets/relative_time, since a family needs the exact hour. A student's past requests and other listings are plain lists, like their earlier offers, and not tables.

## Putting it online
Stet's pages are experimental, and `stet doc KNOWN.pages` lists their known bugs.

For a hosting service, run `stet release --verify --target x86_64-linux-gnu` and then `stet deploy docker`, which adds a Dockerfile and out/backup. Ship everything in out/, and give it these settings. `stet doc DEPLOY BACKUPS` has the rest.
- HOST=0.0.0.0 serves other machines, and PORT is 8080 by default. HOSTS lists the names that people call it by, separated by commas, such as notes.example.com or a router's nas.lan or nas.fritz.box. The server refuses any other, apart from an address or a local name such as localhost.
- STET_BEHIND_PROXY=https says that a proxy in front of it handles TLS. With no proxy, as on a local network, set it to `none`. Passwords and cookies then travel unencrypted.
- DATA is the folder that it saves in, which has to be on a disk that lasts. After the first start, set DATA_THERE=1, so that it won't start empty if that disk is missing. Back it up with `out/backup --from FOLDER --to NEW_FOLDER`, and never with cp.
- ADMIN_EMAIL and ADMIN_PASSWORD add an admin. Use an address that's yours, since its mail can reset the password. If no admin can sign in, a new address adds another.
- SMTP is the mail relay's HOST:PORT, and SMTP_LOGIN is user:password@HOST if it needs a login. MAIL_FROM is the sender's address, and SITE_URL is where a mail's links lead.

Mail about offers, requests and stays is tried again, about every ten minutes, however long the relay is down. So is mail that the relay refuses, since a full mailbox or a sending limit can look like a bad address. If it's still refused after the day that the student was to leave, it's given up, and the log says so. Mail that was given up in the last 30 days is tried once more at each start. An invitation or a password link is only tried for three days, and is given up at once if its address is refused, so send another.
