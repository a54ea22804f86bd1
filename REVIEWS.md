# Reviews

## 2027-01-08, at 8e63f59
**Tried.** On the built server: visitors, other families and coordinators calling what isn't theirs,
two coordinators offering at once, dates from year 0 to 9999, a mail relay that refuses one mailbox,
a kill and restart, and 2,805 booked stays at 60 families (about 20 ms each, and no entry missing
from the history that I paged through). In scenes: moves and extra nights across linked listings,
dialogs left open during a change, accepting after midnight from an old screen, odd names, and the
Spanish screens at a phone's size. Only what's below went wrong.

The cases begin on April 5 at 10:00. Maya is staying with A from April 1 to April 8. A, B and C have
waited 0, 25 and 15 nights, and are available all year.

### Bugs, worst first
1. **A student is offered back to a family that she has just moved out of.**
   - Input: list Maya again for extra nights, until April 22, and don't offer that listing yet.
     Shorten her stay to April 5 as a move, and B accepts her. On April 6, shorten that stay to
     April 6 as a move, and C accepts her. Now open her listing for April 8 to April 22.
   - Right: B is unsuitable, and the offer goes to C. NOTES.md says that a student isn't offered to a
     family that they've moved out of, unless the coordinator asks it again. Nobody did.
   - Seen: the page says "Next in turn: bea", with no warning, and B gets "Will you host Maya?" for
     those 14 nights. Her listing for April 6 to April 8 does show B as a home that she's leaving.
2. **A family is offered the very stay that it has just declined.**
   - Input: two coordinators each have "Staying longer" open for Maya, to list her again until
     April 15. The first saves and makes the offer, and B declines. Then the second saves, and makes
     the offer.
   - Right: it goes to C. NOTES.md puts a family that declined a student back in line only if the
     dates or diets change, or the coordinator asks it again.
   - Seen: Maya has two linked listings for April 8 to April 15. The first says that B has declined,
     and the second goes to B. B's history has the same stay twice, as declined and as waiting.
3. **Two refusals are in English on the Spanish screens.**
   - Input: a family opens /students?lang=es. A coordinator opens /families/zz?lang=es.
   - Right: Spanish, like the other refusals. README.md says that the app is in both languages.
   - Seen: "You don't have permission to do that." and "There's nothing here."

### For the owner to decide
Each of these follows NOTES.md, and could still hurt someone.
- **Should an expired offer get more time?** This is the open question in NOTES.md. The ticket's words
  allow it. Today a family that asks an hour late is shown as having missed the student, and C is
  next. The office has to put it back in line and make a new offer, which adds to every history.
- **Should a correction reach a student's other listings?** List Maya again, and then change her first
  listing's notes to "Severe peanut allergy." B is offered her with the old notes, and nobody is
  warned. A diet can't be added to an accepted stay at all, without canceling it.
- **Should the office be able to undo a shortening to a past day?** Enter April 2 for April 7, and
  Maya's stay is over at once, so it can't be lengthened or canceled. A has 3 waiting nights that it
  didn't wait, and its room counts as free while she's still in it.
- **Should a student be able to move before their first night?** That can't be entered as a move. If
  the office cancels the stay instead, the same family is next in turn for them.
- **Should a few seconds count as more time?** The dialog starts at 24 hours. Saving it just after a
  24-hour offer mails the family "You have more time to answer", with the same deadline as before.

## 2027-01-08, second review, at e4a8548
The code hasn't changed since the review above, so its bugs and questions still stand.

**Tried,** where that review didn't look:
- On the built server: invitations that are repeated, deleted, disabled or given another role,
  ADMIN_EMAIL set to a member's address, upgrades from the data of three earlier versions, a data
  file that's cut short, damaged or missing, two servers on one folder, a relay with a sending limit
  or a full mailbox, and ten tabs at once in Chromium.
- In scenes: mail that's held up for minutes or days, calendar taps on a slow or lost connection, a
  session that ends or a coordinator who's demoted with a page open, pages left open for two days,
  sorting and searching the students, other time zones, and random clicks on eight screens.

Only what's below went wrong. **Not tried:** the Dockerfile and out/backup, since `stet deploy docker`
needs a tool that wasn't installed. The cases begin as those above do.

### Bugs, worst first
1. **A family is mailed "Stay canceled" for a guest that it has accepted again.**
   - Input: list Maya again until April 15, and B accepts. The mail relay goes down. Cancel that
     stay, remove its listing, and list her again until April 15. B sees the offer on its page, and
     accepts. A minute after it went down, the relay is back.
   - Right: no such mail. NOTES.md says that a family's mail that has been held up is dropped if it's
     no longer true. It is dropped if the same listing is offered again.
   - Seen: B's only mail is "Stay canceled", for April 8 to April 15, while Maya is booked with B for
     just those nights. Withdrawing an open offer goes the same way. B gets "You have an offer", and
     then "Offer withdrawn" with the same dates, while the new offer is open.
2. **A family is never told of a cancellation if mail is down for more than three days.**
   - Input: B accepts Tom for April 20 to April 27, and the office later disables B. The relay goes
     down, and the office cancels Tom's stay. The relay is back after 74 hours.
   - Right: B is mailed then, with 12 days to spare. NOTES.md says that a family is mailed a
     cancellation even if it has left the line. The only held-up mail that it drops is what's no
     longer true, and it gives no time limit.
   - Seen: no mail, even after a restart. B can't sign in to look, so it keeps its room for a guest
     who isn't coming. If the relay is back after 70 hours, the mail arrives.

### For the owner to decide
Each of these follows NOTES.md, and could still hurt someone.
- **Should the order of the offers decide who gets a season's students?** Enter six students for four
  weeks each, who arrive five weeks apart from April 12. Offer them from the last to the first, and
  all six go to B. That's 168 nights, and none for A or C. Each arrives more than 28 days before
  B's next guest, so B's turn is never booked.
- **Should a night count if it was opened too late for anyone to use?** A new family opens only
  tonight, at 23:55, for ten days. It has then waited 10 nights, like one that kept its room free.
- **Should the office be warned of a student who's entered twice?** Enter Tom twice, with the same name
  and dates, as two coordinators might. Both offers are open together, and B and C both book him.
- **Should a family be told that its dates were erased?** Disable B and enable it at once, as after a
  slip. All its free nights are closed, and it gets no mail. Ten days later it still has 25 waiting
  nights, and not 35. Only B can reopen its dates, and nobody can give those ten back.
- **Should the office hear when a family stops cooking its guest's diet?** A unticks vegetarian while
  Maya is there. Nobody is mailed, and her page shows no warning. Nut-free is a diet like any other.
