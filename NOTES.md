# Notes

## Open questions for the owner
1. **Should a guest who is booked, but hasn't come yet, use up a family's turn?** The brief counts
   empty nights "since its last guest", so today a wait only starts again once a guest has slept
   there. The family at the front can therefore be offered several students for different weeks,
   if they're all placed before the first one arrives. With six equal families and a student a week,
   booked four weeks ahead, each family gets five in a row, and then none for about half a year. The
   coordinator is warned before making such an offer. The other choice has a cost too: a short stay
   that's months away would send a family to the back while its room is still empty.
2. **Is this the right way to settle a tie?** The brief doesn't say, and families whose guests leave
   on the same day are tied every week. Today the nights hosted in the past year settle it, which
   gives equal families equal shares. It also lets a new family win those ties until it catches up.
3. **Should declining, or not answering, cost a family anything?** The brief doesn't say. Today it
   costs nothing, so a family that never answers stays at the front until the office disables it,
   and each student waits for its offer to expire. A family can also gather nights that it could
   never have been offered, by opening each one just before midnight.
4. **Does any family have two rooms?** The brief says "its room", so an account has one room, for
   one student at a time.
5. **Should the office be able to move a family forward or aside?** It can't name the family, but it
   can disable the one in front, make the offer, and enable it again. That family loses its free
   dates, and its history doesn't show the offer. The office can also cancel a stay that really took
   place, up to the day of leaving, which gives that family its old wait and those nights too.
   Today the office is trusted. It could be made to give a reason, which the families would see.
6. **How late may the office record that a student never came?** After the day of leaving it can't,
   so that family loses its wait for a guest who never paid.
7. **Should a family be able to accept a student whose diet it has unticked since the offer?** Today
   it can, with the diet shown on the offer. For an allergy, refusing might be safer.
8. **Who should hear of an answer if the coordinator who made the offer has left?** Today nobody is
   mailed, and a student who was declined just shows as having no family.

## Rules that must always hold
Who may see and do what:
- **A visitor** can only sign in, or choose a password by a mailed link. Nobody joins uninvited.
- **A family** sets its own dates, diets and contact details, and answers its own offers. It sees
  why it was chosen or skipped each time. It sees how long others have waited, but never who they
  are. It sees a student's name and notes only while it has their offer, or has accepted it.
- **A coordinator** sees everything, enters students, makes and withdraws offers, cancels or
  shortens stays, and invites or disables families. A coordinator can't name the family (but see
  question 5), answer for one, or make its room available.
- **An admin** is a coordinator who also gives out roles.

Turns:
- An offer goes to the suitable family with the most waiting nights. Those are the nights since its
  last guest when its room was available but empty.
- A family that's skipped keeps all its waiting nights. Nothing that anyone does takes one away.
  Only a night with a guest starts the count again.
- Nobody can add or remove an available night that has already passed.
- A family that has left the line has no free nights to come.
- The reasons for each offer are saved with it, and are never rewritten.

Offers:
- No offer includes a night when the room is unavailable or taken.
- A student has only one open offer at a time, and none once a family has accepted them.
- An offer doesn't expire before its deadline, and can't be accepted after it, whatever the screen
  shows.
- An offer that was declined, withdrawn, canceled or left to expire never comes back.
- A student's dates and diets can't change behind the back of the family that has their offer.

## Other rules that a user would notice
- Dates are Guatemala's. A night has the date of its evening, and has passed at midnight. The day
  that a student leaves isn't one of their nights, so another can arrive that day.
- A family is suitable if it cooks for all of the student's diets, its room is available and free
  on all of their nights, it hasn't already declined or missed the same offer, and the student
  hasn't moved out of it.
- An open offer holds its nights, so they count as taken.
- A tie goes to the family with fewer nights already offered or booked, then to the one that hosted
  fewer of the last 365 nights, and then to the one that was invited first.
- No diet implies another, so a family ticks both vegan and vegetarian if it cooks both. Unticking
  one doesn't undo an offer that it already has.
- Dates can be entered up to a year ahead.
- A family has up to 72 hours to answer, as the coordinator chooses, but never past the midnight
  of the student's first night.
- A family that declined or missed a student is back in line for them if their dates or diets
  change, or if the coordinator asks it again. Withdrawing an offer doesn't skip the family. What
  counts is its last answer for the same dates and diets, so it's skipped again if they change back.
- Only the office can undo an acceptance, up to the day that the student leaves. A canceled stay
  counts as if it had never been booked. One that's shortened counts up to its new last night,
  which may be in the past.
- A student who moves to another family is listed again for the nights that are left. They aren't
  offered to a family that they've moved out of, unless the coordinator asks it again.
- A stay can't be made longer. The extra nights are entered as a new student, and go by turns.
- A student can be removed unless they have an open or accepted offer. Families keep their history.
- A family that's disabled, or given an office role, leaves the line. Its open offers are withdrawn
  and its free nights are closed, as are any to come that a canceled or shortened stay frees later.
  It keeps its accepted guests and the nights that it has waited. Freed nights that have already
  passed count as waited, as for any family.
- A family is mailed when it gets an offer, and when the office withdraws, shortens or cancels
  one, even if it has left the line. The coordinator who made an offer is mailed when it's accepted,
  declined or expires, if they still work in the office. If they don't, nobody is.
- A family's mail that has been held up is dropped if it's no longer true.
- A sign-in lasts for 30 days.
