# Host Family Turns

A Spanish school's app that offers each arriving student to the suitable host family that has waited through the most empty nights. Families mark their dates and diets, answer offers, and see why they were chosen or skipped each time. The coordinator enters students and makes the offers, but the app picks the family. It's in Spanish and English, and fits a phone. NOTES.md has its rules and the open questions.

    ADMIN_EMAIL=you@example.com ADMIN_PASSWORD=… stet run --watch    # needs Node 22.15 or later

Then sign in at http://127.0.0.1:8081, and invite the families and the coordinator under People. `stet run` prints the mail that it would send. Any admin can demote or disable another.

## What's proved, and what's only tested
`stet prove --thorough` proves that no mutation or job can break these rules. The server also checks them at each change.
- No change takes a waiting night from any family, skipped or not, and none opens or closes a night that has passed.
- A student has only one open or accepted offer.
- An offer isn't accepted at or after its deadline, and one that's over stays over.
- Only a family answers its offers, sets its diets and contact details, and opens its room. Only the office enters students and makes offers.
- The line that was saved with an offer is never rewritten.

These are proved of the functions that decide:
- A family's waiting nights are exactly its available nights that have passed, with no guest then or since.
- Of the families that are lined up, the chosen one is suitable, no suitable one has waited longer, and someone is chosen if anyone suits. That each offer goes to that family is checked at each change. Finding who is active and who has already declined, and settling ties, are only tested.
- A room is never held for a night that's unavailable or already held, and saving an offer holds its nights. That nothing else moves a hold, and that a student's dates and diets match their offer, are checked at each change.

The rest is only tested: all that the screens and the mail say, when midnight is in Guatemala, who can read what, and that fair requests succeed. The tests include old screens, races, lost replies and crashes, and compare generated seasons with a tally kept by hand. Run them with `stet test --thorough --scripts`.

## The code
Start with src/room.stet, which counts the nights, and src/line.stet, which picks the family. src/state.stet has the saved data and lists the rules, and src/access.stet says who may see what. The page is in site/src/, and its Spanish in site/catalogs/es.json. After changing a saved type, run `stet accept`.

The page uses Stet's look, data table, dialogs, menus, tabs, toasts, avatars and icons. The calendar and the line's bars are drawn here, since there's no part for either. Deadlines don't use widgets/relative_time, since a family needs the exact hour.

## Putting it online
Stet's pages are experimental, and `stet doc KNOWN.pages` lists their known bugs.

For a hosting service, run `stet release --verify --target x86_64-linux-gnu` and then `stet deploy docker`, which adds a Dockerfile and out/backup. Ship everything in out/, and give it these settings. `stet doc DEPLOY BACKUPS` has the rest.
- HOST=0.0.0.0 serves other machines, and PORT is 8080 by default. HOSTS lists the names that people call it by, separated by commas, such as notes.example.com or a router's nas.lan or nas.fritz.box. The server refuses any other, apart from an address or a local name such as localhost.
- STET_BEHIND_PROXY=https says that a proxy in front of it handles TLS. With no proxy, as on a local network, set it to `none`. Passwords and cookies then travel unencrypted.
- DATA is the folder that it saves in, which has to be on a disk that lasts. After the first start, set DATA_THERE=1, so that it won't start empty if that disk is missing. Back it up with `out/backup --from FOLDER --to NEW_FOLDER`, and never with cp.
- ADMIN_EMAIL and ADMIN_PASSWORD add an admin. Use an address that's yours, since its mail can reset the password. If no admin can sign in, a new address adds another.
- SMTP is the mail relay's HOST:PORT, and SMTP_LOGIN is user:password@HOST if it needs a login. MAIL_FROM is the sender's address, and SITE_URL is where a mail's links lead.
