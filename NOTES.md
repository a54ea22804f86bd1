# Notes

## Open question
- Should a held-up "Stay shortened" be dropped once the same family has accepted the student for the
  freed nights on another listing? It's sent today, since that stay did get shorter, and only
  cancellations and withdrawals are compared across listings.

## Rules that must always hold
Who may see and do what:
- **A visitor** can only sign in, or choose a password by a mailed link. Nobody joins uninvited.
- **A family** sets its own dates, diets and contact details, and answers its own offers and
  requests. It sees why it was chosen or skipped each time. It sees how long others have waited, but
  never who they are, or their requests. It sees a student's name and notes only while it has their
  offer, or has accepted it.
- **A coordinator** sees everything, enters students, makes and withdraws offers and requests,
  gives more time to answer them, cancels or shortens stays, and invites or disables families. A
  coordinator can't name the family, answer for one, or make its room available.
- **An admin** is a coordinator who also gives out roles.

Turns:
- An offer goes to the suitable family with the most waiting nights, where a booked turn counts as
  0. Waiting nights are those since its last guest when its room was available but empty.
- For a given student, a family's turn is booked if it has an open or accepted offer whose first
  night hasn't passed, and whose guest arrives no later than 28 days after this student does. It's
  booked for every student while it has two or more open or accepted offers whose first night hasn't
  passed. Requests don't count.
- A family with two guests to come gets no third while a suitable family has no nights offered or
  booked.
- Offering, booking or skipping takes away no waiting night, and nor does anything else that anyone
  does. Only a night with a guest starts the count again.
- Nobody can add or remove an available night that has already passed.
- A family that has left the line has no free nights to come.
- The reasons for each offer are saved with it, and are never rewritten. Each is true: nobody is
  told that no suitable family had waited more when one with a booked turn had.

Offers:
- No offer includes a night when the room is unavailable or taken.
- A student's listing has only one open offer at a time, and none once a family has accepted it.
- A student gets no offer while any of their linked listings has an open one. Requests and accepted
  stays don't count.
- Only the office gives more time. That changes only the deadline, and never makes it earlier.
- A deadline is never more than 72 hours away.
- An offer doesn't expire before its deadline, and can't be accepted after it, whatever the screen
  shows.
- No family accepts a student whose diets it doesn't all cook at that moment.
- An offer that was declined, withdrawn, canceled or left to expire never comes back.
- A student's dates and diets can't change behind the back of the family that has their offer.
- A correction to a student's name or notes reaches all of their linked listings.
- A move out of a family counts on each of the student's other listings, whenever they were made,
  unless the coordinator has since asked that family again.

Staying longer:
- A *request* asks a student's own family for extra nights, and doesn't go by turns. A stay gets
  longer only when that family accepts an open request before the deadline, and only by the nights
  that it was shown.
- No request or longer stay includes a night when the room is unavailable, or is taken by another
  student.
- A stay has only one open request at a time. It's answered by the same rules as an offer.
- A student never has two homes offered, requested or booked for one night, counting all of their
  linked listings.

Mail:
- A family's mail that's still true is sent however long mail was down. README.md gives the limit
  for mail that the relay refuses.
- Within that limit, holding up mail never loses a true cancellation, or delivers an untrue one. One
  is untrue once that family has accepted the student for any of its nights, on any linked listing.

## Other rules that a user would notice
- Dates are Guatemala's. A night has the date of its evening, and has passed at midnight. The day
  that a student leaves isn't one of their nights, so another can arrive that day.
- An account has one room, for one student at a time.
- A family is suitable if it cooks for all of the student's diets, its room is available and free
  on all of their nights, it hasn't already declined or missed the same offer, and the student
  hasn't moved out of it.
- An open offer or request holds its nights, so they count as taken, and as offered in a tie. A
  request doesn't book a turn, and nor do the nights that it adds to a stay.
- A family whose turn is booked is still suitable. The office's line for that student, and the
  family's history, chosen or not, say that its turn was booked and give its real wait.
- A family's own page, and the office's list of families, show real waits and places. The family's
  page explains booked turns while it has an open or accepted offer whose first night hasn't passed.
  With two or more, it says that the turn is booked whenever a student arrives.
- A tie goes to the family with fewer nights already offered or booked, then to the one that hosted
  fewer of the last 365 nights, and then to the one that was invited first. So a new family wins
  ties until it catches up. A booked turn ties with any other, and with a wait of 0 nights.
- No diet implies another, so a family ticks both vegan and vegetarian if it cooks both.
- While any of a student's diets is unticked, accepting them is refused, with the names of those
  diets and where to tick them. The offer stays open until its deadline, and can be declined.
  Unticking a diet doesn't affect a stay that's already accepted.
- Dates can be entered up to a year ahead. A night counts however late it was opened.
- A family has up to 72 hours to answer, as the coordinator chooses, but never past the midnight
  of the student's first night, or of a request's first extra night.
- Until an open offer's or request's deadline, any coordinator can give more time, with the same
  choices and the same midnight, counted from now. If that's no later than the present deadline,
  it's refused with the reason. It can be done again, so an offer may be open for over 72 hours.
  An offer or request that has expired gets no more time.
- With more time it's the same offer or request, and no history gains an entry. The family can answer
  from a screen that shows the earlier deadline. The coordinator who made it still hears how it ends.
- Declining, or not answering, costs a family no waiting night and no place in line.
- A family that declined or missed a student is back in line for them if their dates or diets
  change, or if the coordinator asks it again. Withdrawing an offer doesn't skip the family. What
  counts is its last answer for the same dates and diets, so it's skipped again if they change back.
- Only the office can undo an acceptance, up to the day that the student leaves, even if they never
  came. A canceled stay counts as if it had never been booked. One that's shortened counts up to its
  new last night, which may be in the past.
- A student who moves to another family is listed again for the nights that are left. The move
  doesn't count on the listing that it was made from, and leaves alone any offer or stay that the
  family already has. Moves from before they counted on every listing stay as they were recorded.
- Asking a family again counts for that listing, and for those that are later made from it. After a
  move, it lasts until the student next moves out of that family on another listing.
- The office can ask for a later day of leaving, within a year, up to and including the present one.
  It's refused, with every reason, unless the family is in line, cooks the student's diets, and has
  its room available and free on all the extra nights.
- An accepted request makes the same stay end later. That can be lengthened again, and is shortened
  or canceled as a whole. The request is still listed as accepted after that.
- A request that's declined, expires or is withdrawn frees its nights, costs the family nothing, and
  can be made again. Shortening or canceling the stay withdraws an open one.
- On the same days, if no request is open, the office can list the student again for the extra
  nights. That listing goes by turns, and counts as a move out of the present family.
- Listings that come from one student, in that way or by a move, are linked, even once one of them is
  removed. Moves from before the app linked them aren't, and nor is a student who's entered afresh.
  Their dates may overlap, but an offer or request for a night that another of them holds is refused.
  That names the other's family and dates, including any extra nights that are being requested.
- Each listing has its own dates and diets, and the edit form says so. Listings that were saved with
  different names or notes keep each until it's next corrected, so a new name leaves their notes.
- While one listing has an open offer, an offer for another is refused, naming the open one's family
  and dates. Offers that were open together before this rule run their course, and can be given more
  time.
- The office sends a booked student their family's phone and address, and "Our home" says so.
- A student can be removed unless they have an open or accepted offer. Families keep their history.
- A family that's disabled, or given an office role, leaves the line. Its open offers and requests
  are withdrawn and its free nights are closed, as are any to come that a canceled or shortened stay
  frees later. It keeps its accepted guests and the nights that it has waited. Freed nights that have
  already passed count as waited, as for any family.
- A family's history lists each offer that was made while it was out of the line, with the dates,
  and says that the office had taken it out. It leaves out offers from before it was invited as a
  family or became one, and those from before the app began to record who was out.
- A family's history also lists its own requests, with the extra nights and what came of each. The
  entry for the first offer keeps its dates. An entry that names a diet links to "Our home", except
  where the office reads it.
- Otherwise the office is trusted. It gives no reason for disabling a family or canceling a stay.
- A family is mailed when it gets an offer, and when the office withdraws, shortens or cancels
  one, even if it has left the line. The coordinator who made an offer is mailed when it's accepted,
  declined or expires. If they no longer work in the office when that mail is due to go, every
  enabled coordinator and admin gets it, including one who hasn't yet chosen a password.
- The office's mail about answers waits out an outage, as a family's does.
- Requests are mailed as offers are, and the mail says that it's about staying longer.
- A family that's given more time is mailed that, with the new deadline.
- A family's mail that has been held up is dropped if it's no longer true. That includes a
  shortening once the stay ends later again, a request's withdrawal once a newer one is open or
  accepted, and more time once the offer is no longer open or has been given more still.
- The withdrawal of an offer or a request is dropped once that family has an open or accepted offer
  of the student for any of its nights, on any linked listing. An open request isn't such an offer.
  News about other nights is still sent, even if it's the same listing with new dates.
- A sign-in lasts for 30 days.
