# Reviews

## 2027-01-08, at 8e63f59
**Tried.** On the built server: visitors, other families and coordinators calling what isn't theirs,
two coordinators offering at once, dates from year 0 to 9999, a mail relay that refuses one mailbox,
a kill and restart, and 2,805 booked stays at 60 families (about 20 ms each, and no entry missing
from the history that I paged through). In scenes: moves and extra nights across linked listings,
dialogs left open during a change, accepting after midnight from an old screen, odd names, and the
Spanish screens at a phone's size. Only what's below went wrong.

The cases begin on April 5 at 10:00. Maya is staying with A from April 1 to April 8. A, B and C have
waited 0, 25 and 15 nights, and are available all year.

### Bugs, worst first
1. **A student is offered back to a family that she has just moved out of.**
   - Input: list Maya again for extra nights, until April 22, and don't offer that listing yet.
     Shorten her stay to April 5 as a move, and B accepts her. On April 6, shorten that stay to
     April 6 as a move, and C accepts her. Now open her listing for April 8 to April 22.
   - Right: B is unsuitable, and the offer goes to C. NOTES.md says that a student isn't offered to a
     family that they've moved out of, unless the coordinator asks it again. Nobody did.
   - Seen: the page says "Next in turn: bea", with no warning, and B gets "Will you host Maya?" for
     those 14 nights. Her listing for April 6 to April 8 does show B as a home that she's leaving.
2. **A family is offered the very stay that it has just declined.**
   - Input: two coordinators each have "Staying longer" open for Maya, to list her again until
     April 15. The first saves and makes the offer, and B declines. Then the second saves, and makes
     the offer.
   - Right: it goes to C. NOTES.md puts a family that declined a student back in line only if the
     dates or diets change, or the coordinator asks it again.
   - Seen: Maya has two linked listings for April 8 to April 15. The first says that B has declined,
     and the second goes to B. B's history has the same stay twice, as declined and as waiting.
3. **Two refusals are in English on the Spanish screens.**
   - Input: a family opens /students?lang=es. A coordinator opens /families/zz?lang=es.
   - Right: Spanish, like the other refusals. README.md says that the app is in both languages.
   - Seen: "You don't have permission to do that." and "There's nothing here."

### For the owner to decide
Each of these follows NOTES.md, and could still hurt someone.
- **Should an expired offer get more time?** This is the open question in NOTES.md. The ticket's words
  allow it. Today a family that asks an hour late is shown as having missed the student, and C is
  next. The office has to put it back in line and make a new offer, which adds to every history.
- **Should a correction reach a student's other listings?** List Maya again, and then change her first
  listing's notes to "Severe peanut allergy." B is offered her with the old notes, and nobody is
  warned. A diet can't be added to an accepted stay at all, without canceling it.
- **Should the office be able to undo a shortening to a past day?** Enter April 2 for April 7, and
  Maya's stay is over at once, so it can't be lengthened or canceled. A has 3 waiting nights that it
  didn't wait, and its room counts as free while she's still in it.
- **Should a student be able to move before their first night?** That can't be entered as a move. If
  the office cancels the stay instead, the same family is next in turn for them.
- **Should a few seconds count as more time?** The dialog starts at 24 hours. Saving it just after a
  24-hour offer mails the family "You have more time to answer", with the same deadline as before.
