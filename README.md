# Host Family Turns

This is a web app for a Spanish school in Guatemala that places its students with host families. The families rely on the school for a fair share of its students, so the app offers each one to the suitable family that has waited through the most empty nights.

Families mark the nights that their room is available and the diets that they cook, answer offers, and see why they were chosen or skipped each time. The school's office enters students and makes the offers, but the app picks the family. A booked guest uses up a turn, so students who are placed ahead of time go round the families too. The app is in Spanish and English, and fits a phone.

Three words come up throughout:
- A *listing* is one entry in the office's list of students, for one run of nights.
- A *move* is a student's leaving one family for another. It gives them a new listing, which is linked to their others.
- A *request* asks a student's own family to host them for extra nights.

NOTES.md has the rules in full.

## Placing a first student
You need Stet, and Node 22.15 or later. Start the server from this folder:

    ADMIN_EMAIL=you@example.com ADMIN_PASSWORD=try-it-at-home stet run

The first build takes a minute or so, and then it prints that it's listening. It saves its data in the folder data/, and prints each mail in the terminal instead of sending it.

1. Open http://127.0.0.1:8080, and sign in as `you@example.com` with the password `try-it-at-home`. You're now the school's office.
2. Go to **People**. Enter the name `Ana` and the email `ana@example.com`, leave the role as Family, and press **Invite**.
3. Copy the link from the invitation in the terminal, without its quotes, and open it in a private window, so that the office stays signed in. Enter the password `ana-hosts-too`, and press **Set password**. Then press **Sign in with it**, and sign in as `ana@example.com`.
4. As Ana, go to **Our dates**. Under "Change many nights at once", choose tomorrow as the first night and a date a month later as the last, and press **Save these nights**.
5. As the office, go to **Students** and press **Add a student**. Enter the name `Maya`, have her arrive tomorrow and leave the day after, and press **Save**.
6. Maya's page says "Next in turn: Ana". Press **Make the offer**.
7. As Ana, go to **Our turn**, which asks "Will you host Maya?", and press **Accept**. Maya is now listed under "Our guests", and the office sees her as booked.

From a student's page, the office can also give a family more time to answer, withdraw an offer, and cancel, shorten or ask to lengthen a stay. Invite the rest of the families and the coordinators under People. Any admin can demote or disable another.

Stop the server with Ctrl-C, and delete data/ to start afresh.

## Known limits
- A family that declined or missed one listing can be offered the same nights on another linked listing.
- "You don't have permission to do that." and "There's nothing here." are in English on the Spanish screens.

## Putting it online
Stet's pages are experimental, and `stet doc KNOWN.pages` lists their known bugs.

For a hosting service, run `stet release --verify --target x86_64-linux-gnu` and then `stet deploy docker`, which adds a Dockerfile and out/backup. Ship everything in out/, and give it these settings. `stet doc DEPLOY BACKUPS` has the rest.
- HOST=0.0.0.0 serves other machines, and PORT is 8080 by default. HOSTS lists the names that people call it by, separated by commas, such as notes.example.com or a router's nas.lan or nas.fritz.box. The server refuses any other, apart from an address or a local name such as localhost.
- STET_BEHIND_PROXY=https says that a proxy in front of it handles TLS. With no proxy, as on a local network, set it to `none`. Passwords and cookies then travel unencrypted.
- DATA is the folder that it saves in, which has to be on a disk that lasts. After the first start, set DATA_THERE=1, so that it won't start empty if that disk is missing. Back it up with `out/backup --from FOLDER --to NEW_FOLDER`, and never with cp.
- ADMIN_EMAIL and ADMIN_PASSWORD add an admin, whose password needs at least 8 characters. Use an address that's yours, since its mail can reset the password. If no admin can sign in, a new address adds another.
- SMTP is the mail relay's HOST:PORT, and SMTP_LOGIN is user:password@HOST if it needs a login. MAIL_FROM is the sender's address, and SITE_URL is where a mail's links lead.

### Limits on mail
Mail about offers, requests and stays is tried again, about every ten minutes, however long the relay is down. So is mail that the relay refuses, since a full mailbox or a sending limit can look like a bad address. If it's still refused after the day that the student was to leave, it's given up, and the log says so. Mail that was given up in the last 30 days is tried once more at each start. An invitation or a password link is only tried for three days, and is given up at once if its address is refused, so send another.

## What's proved, and what's only tested
`stet prove --thorough` proves that nothing a user or a timer does can break these rules, and the server also checks them at each change.
- **Turns.** Each offer goes to the suitable family in line with the most waiting nights, where a booked turn counts as 0. That goes by the declines and moves that are recorded on its own listing. A family with two guests to come gets no third while a suitable one has no nights offered or booked. No change takes away a waiting night, or opens or closes a night that has passed. Each offer is saved with the line as it stood, which is never rewritten.
- **Rooms.** No open offer, open request or stay includes a night when the room is unavailable or taken. A request only goes to a family that's in line and cooks the diets, and no family accepts a student whose diets it doesn't have ticked.
- **Students.** A student gets no offer while they have an open one, and never has two homes for one night. A corrected name or note reaches all of their listings. A stay gets longer only when its own family accepts a request.
- **Deadlines.** A deadline is at most 72 hours away, and only the office moves one, to a later time. An offer doesn't expire early, isn't accepted late, and never comes back once it's over.
- **Who may change what.** Only a family answers its offers, opens its room, and sets its diets and contact details. Only the office enters students, makes offers and requests, and cancels or shortens a stay.

Some answers are proved of the functions that work them out. That the app calls those functions, and shows what they return, is only tested.
- A family's waiting nights, its place in a student's line, and the reasons that it's skipped or can't be sent a request are exact. The reasons in its history are true to the saved line.
- A move is recorded on each of the student's other listings, and asking a family again puts back just that family.
- A held-up cancellation or withdrawal is judged untrue as NOTES.md says. For a request's withdrawal, finding the newer request is only tested.
- A family's list of guests only names students whom it has accepted or can still accept. Its other screens never depend on a student's name or notes, or on anyone else's name, phone or address.

The proofs take the word of Stet's store for how rows are kept. They also take it as given which night it is, which families are in line, and which listings are linked, so keeping those right is only tested. Three more rules are checked at each change, but aren't proved. A listing's dates and diets match its open offer or stay, which the proofs above rely on. A stay has at most one open request, for the nights straight after it. A family that has left the line has no free nights to come.

Everything else is only tested, by `stet test --thorough --scripts`. That includes what the screens, refusals and mail say, that mail is tried until it's sent, who can read the office's screens, and that what's allowed does succeed. The tests compare generated seasons with a ledger that's kept by hand, and play a year at a school of 20 families. They also try each route as an outsider, and a sample of races, crashes, disk faults and mail outages. Their summary lists `make_offer` as untested by the first test in src/access.tests, since the second one tries it.

## The code
The server is in src/, the page is in site/src/, and share/ has what both use. While you work, `stet run --watch` takes the same settings as above, and serves each edit at http://127.0.0.1:8081. AGENTS.md has the conventions.
- Start with src/room.stet, which counts the nights, and src/line.stet, which picks the family.
- src/placing.stet makes offers, src/hosting.stet answers them, and src/stays.stet changes a stay. A request is saved as an offer of just the extra nights.
- src/listings.stet links a student's listings, and src/moves.stet says when a move counts.
- src/notices.stet queues and sends the mail about offers, with the help of the files in src/notices/.
- src/state.stet has the saved data and lists its rules, and src/access.stet says who may see what.

The page uses Stet's look, data table, dialogs, menus, tabs, toasts, avatars and icons. The calendar and the line's bars are drawn here, since there's no part for either. Deadlines don't use widgets/relative_time, since a family needs the exact hour. A student's past requests and other listings are plain lists, like their earlier offers, and not tables.
