// Keeps the families in step with the accounts.
import server/backend { Tx }
import ./roles
import ./state { Family, State }

// Call this after any change to an account. A family takes turns for as long as its account is
// enabled and has the family's role.
pub fn follow_account(edit db: State, edit tx: Tx, id: Str) {
  is_active = tx.members.get(id) is some(member)
    and not member.disabled
    and roles.with_rank(member.role) is :family

  if db.families.get(id) is some(family) {
    db.families.put(id, Family { ..family, is_active })
  } else if is_active {
    db.families.insert(id, Family { number: db.families.size() + 1 })
  }
}
