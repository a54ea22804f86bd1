// Who gets a notice. That's decided when it's sent, since accounts can change while it waits.
import server/members { Member }
import ../notices { Notice }
import ../offers { Offer }
import ../roles
import ../state { database }

// A disabled family is still mailed, since it keeps its guests and can't sign in to look. An answer
// names its family, so it only goes to someone who still works in the office.
pub fn reader_of(offer: Offer, notice: Notice) -> Member? {
  if notice.news.is_for_family { return database.members().get(offer.family_id) }
  member = try database.members().get(notice.stand_in else offer.made_by)
  if works_in_office(member) { member } else { none }
}

// The whole office hears an answer in place of a maker who has left. A copy isn't passed on again.
pub fn stand_ins_for(notice: Notice) -> List<Text> {
  if notice.news.is_for_family or notice.stand_in is not none { return [] }
  database.members().list().items.filter(works_in_office).map(member => member.id)
}

fn works_in_office(member: Member) -> Bool {
  not member.disabled and roles.with_rank(member.role) is not :family
}
