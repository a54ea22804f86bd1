# Notes
README.md explains the words *listing*, *move* and *request*. What's said here of an offer's nights,
deadline, answer and mail goes for a request too.

## Rules that must always hold
Who may see and do what:
- **A visitor** can only sign in, or choose a password by a mailed link. Nobody joins uninvited.
- **A family** sets its own dates, diets and contact details, and answers its own offers and
  requests. It sees why it was chosen or skipped each time. It sees how long others have waited, but
  never who they are, or their requests. It sees a student's name and notes only while it has their
  offer, or has accepted it.
- **A coordinator** sees everything, enters students, makes and withdraws offers and requests,
  gives more time to answer them, cancels or shortens stays, and invites or disables families. A
  coordinator can't name the family, answer for one, or make its room available.
- **An admin** is a coordinator who also gives out roles.

Turns:
- An offer goes to the suitable family with the most waiting nights, where a booked turn counts as
  0. Waiting nights are those since its last guest when its room was available but empty.
- For a given student, a family's turn is booked if it has an open or accepted offer whose first
  night hasn't passed, and whose guest arrives no later than 28 days after this student does. It's
  booked for every student while it has two or more open or accepted offers whose first night hasn't
  passed. Requests don't count, and nor do the nights that they add to a stay.
- A family with two guests to come gets no third while a suitable family has no nights offered or
  booked.
- Nothing that anyone does takes away a waiting night, whether it's offering, booking, skipping,
  declining or not answering. Only a night with a guest starts the count again.
- Nobody can add or remove an available night that has already passed.
- A family that has left the line has no free nights to come.
- The reasons for each offer are saved with it, and are never rewritten. Each is true: nobody is
  told that no suitable family had waited more when one with a booked turn had.

Offers and requests:
- No offer, request or longer stay includes a night when the room is unavailable or taken.
- No family accepts a student whose diets it doesn't all cook at that moment.
- A deadline is never more than 72 hours away. Only the office moves one, and that never makes it
  earlier or changes anything else. An offer doesn't expire before its deadline, and can't be
  accepted after it, whatever the screen shows.
- An offer that was declined, withdrawn, canceled or left to expire never comes back.
- A student's dates and diets can't change behind the back of the family that has their offer.
- A request goes to the student's own family, and not by turns, and a stay has only one open at a
  time. A stay gets longer only when that family accepts an open request before the deadline, and
  only by the nights that it was shown.

A student's listings:
- A listing has only one open offer at a time, and none once a family has accepted it. A student
  gets no offer while any of their listings has an open one. Requests and accepted stays on other
  listings don't count.
- A student never has two homes offered, requested or booked for one night.
- A correction to a student's name or notes reaches all of their listings.
- A move out of a family counts on each of the student's other listings, whenever they were made,
  unless the office has since asked that family again. It doesn't count on the listing that it was
  made from, and leaves alone any offer or stay that the family already has.

Mail:
- Within the limits in README.md, a family's mail that's still true is sent however long it was held
  up, and mail that's no longer true is dropped. So a true cancellation is never lost, and an untrue
  one is never delivered. These are no longer true:
  - an offer, once it isn't open;
  - more time, once the offer isn't open or has been given more still;
  - a cancellation, once that family has accepted the student for any of its nights, on any listing;
  - a withdrawal, in the same way, for which an open offer is enough but an open request isn't;
  - a request's withdrawal, also once a newer request is open or accepted;
  - a shortening, once that stay ends later again or is canceled. It's still sent if the family has
    accepted the student for the freed nights on another listing, since that stay did get shorter.

## Other rules that a user would notice
Dates and rooms:
- Dates are Guatemala's. A night has the date of its evening, and has passed at midnight. The day
  that a student leaves isn't one of their nights, so another can arrive that day.
- Dates can be entered up to a year ahead. A night counts however late it was opened.
- An account has one room, for one student at a time. An open offer holds its nights, so they count
  as taken, and as offered in a tie.

The line:
- A family is suitable if it cooks for all of the student's diets, its room is available and free
  on all of their nights, it hasn't already declined or missed the same offer, and the student
  hasn't moved out of it. It's suitable even if its turn is booked.
- No diet implies another, so a family ticks both vegan and vegetarian if it cooks both.
- A tie goes to the family with fewer nights already offered or booked, then to the one that hosted
  fewer of the last 365 nights, and then to the one that was invited first. So a new family wins
  ties until it catches up. A booked turn ties with any other, and with a wait of 0 nights.
- A family that declined or missed a student keeps its place in line. It's skipped while its last
  answer for the same dates and diets stands, so it's back if those change, and skipped again if
  they change back. Withdrawing an offer doesn't skip the family.
- The office can ask a family again that declined or missed a listing, or that the student moved out
  of. After a move, that counts for the listing and those that are later made from it, until the
  student next moves out of that family on another listing.
- A family that's disabled, or given an office role, leaves the line. Its open offers and requests
  are withdrawn and its free nights are closed, as are any to come that a canceled or shortened stay
  frees later. It keeps its accepted guests and the nights that it has waited. Freed nights that have
  already passed count as waited, as for any family.

Answering:
- A family has up to 72 hours to answer, as the coordinator chooses, but never past the midnight of
  the first night, or of a request's first extra night. Until the deadline, any coordinator can set
  it again in the same way, counted from now, as often as they like. If that's no later, it's
  refused with the reason. It's still the same offer, so no history gains an entry, and the family
  can answer from a screen that shows the earlier deadline.
- While any of a student's diets is unticked, accepting them is refused, with the names of those
  diets and where to tick them. The offer stays open until its deadline, and can be declined.
  Unticking a diet doesn't affect a stay that's already accepted.

Changes of plan:
- Only the office can undo an acceptance, up to the day that the student leaves, even if they never
  came. A canceled stay counts as if it had never been booked. One that's shortened counts up to its
  new last night, which may be in the past. Either withdraws an open request.
- The office gives no reason for canceling a stay or disabling a family.
- Up to and including the day of leaving, the office can request a later one, within a year. That's
  refused, with every reason, unless the family is in line, cooks the student's diets, and has its
  room available and free on all the extra nights.
- An accepted request makes the same stay end later. That can be lengthened again, and is shortened
  or canceled as a whole, and the request is still listed as accepted. One that's declined, expires
  or is withdrawn frees its nights, costs the family nothing, and can be made again.
- A student who moves is listed again for the nights that are left. On the days that it could make a
  request, if none is open, the office can list them again for the extra nights instead, which is a
  move too. The new listing goes by turns.

Listings:
- The listings that come from moves are linked as one student's, even once one of them is removed.
  A student who's entered afresh isn't linked.
- Each listing has its own dates and diets, and the edit form says so. Their dates may overlap.
- An offer or a request that's refused for another listing's nights, or its open offer, names that
  one's family and dates, including any extra nights that are being requested.
- A listing can be removed unless it has an open or accepted offer. Families keep their history.

What people are shown:
- Every screen shows real waits. The office's line for a student, and a family's history, chosen or
  not, also say if its turn was booked. The office's list of families and a family's own page show
  real places. That page explains booked turns while the family has an open or accepted offer whose
  first night hasn't passed, and with two or more says that it's booked whenever a student arrives.
- A family's history has each offer since it was invited as a family or became one. For one that was
  made while it was out of the line, it gives the dates and says that the office had taken it out.
  It also has its own requests, with the extra nights and what came of each. An entry keeps the dates
  that were offered. One that names a diet links to "Our home", except where the office reads it.
- The office sends a booked student their family's phone and address, and "Our home" says so.
- A sign-in lasts for 30 days.

Who is mailed:
- A family is mailed when it gets an offer or more time, with the deadline, and when the office
  withdraws, shortens or cancels one, even if it has left the line. A request's mail says that it's
  about staying longer.
- The coordinator who made an offer is mailed when it's accepted, declined or expires, however late.
  If they no longer work in the office when that mail is due to go, every enabled coordinator and
  admin gets it, including one who hasn't yet chosen a password.

Data from earlier releases:
- Moves from before the app linked listings aren't linked, and those from before a move counted on
  every listing count only where they were recorded.
- Linked listings with different names or notes keep each until it's next corrected, so a new name
  leaves their notes.
- Offers that were already open together on one student's listings run their course, and can be
  given more time.
- A history leaves out offers made while the family was out, from before the app recorded who was.
