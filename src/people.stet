// What coordinators do to other people's accounts. They can disable each other, but nobody can
// change their own account, so a coordinator is always left.
//
// Nothing here sets a password or an address, since whoever can do that can sign in as anyone, and
// read their threads. People choose their own passwords, by a link that's mailed to them.
import calls
import fields
import server/backend { Staff, Tx }
import server/members
import server/password_reset
import ./access
import ./account
import ./account { UserName }
import ./mail_settings
import ./roles { Role }
import ./state { database, State }

// If the role went to whoever came first, a stranger could take over a new server. If no
// coordinator can sign in, a new ADMIN_EMAIL adds another, who can then disable the old ones.
pub fn add_first_coordinator() {
  members.add_admin_from_env_with(
    "ADMIN_EMAIL",
    "ADMIN_PASSWORD",
    database,
    Role.coordinator.rank(),
    (draft, coordinator) => { draft.state.names.insert(coordinator.id, "Coordinator") },
  )
}

pub type Status = active | invited | disabled

// A coordinator has no `shop_id`, and their `works_for` says so.
pub data Person {
  key id: Text,
  name: Text,
  email: Text,
  shop_id: Text?,
  works_for: Text,
  status: Status,
  is_me: Bool,
}

pub Person is fields.Fields

export query list(coordinator: Staff) -> List<Person> {
  db = database.state()
  database.members().list().items.map(member => {
    shop_id = db.owners.get(member.id)
    Person {
      id: member.id,
      name: account.name_of(db, member.id),
      email: member.name,
      works_for: if shop_id is some(id) { db.shop(id).label() } else { "Coordinator" },
      shop_id,
      status: if member.disabled { :disabled } else if member.invited { :invited } else { :active },
      is_me: member.id == coordinator.id,
    }
  })
}

// An invitation mails someone a link. Until they've used it, inviting them again sends a new one.
export mutation invite_owner(
  coordinator: Staff,
  edit db: State,
  edit tx: Tx,
  shop_id: Text,
  name: UserName,
  email: Text,
) {
  id = invite(coordinator, edit db, edit tx, name, email, shop_id)
  _ = access.shop(db, coordinator, shop_id)
  if not db.owners.has(id) { db.owners.insert(id, shop_id) }
}

export mutation invite_coordinator(
  coordinator: Staff,
  edit db: State,
  edit tx: Tx,
  name: UserName,
  email: Text,
) {
  id = invite(coordinator, edit db, edit tx, name, email, none)
  members.set_role(edit tx, id, Role.coordinator.rank(), members.as_staff(coordinator), database)
}

// Returns their account's id. A coordinator's invitation has no `shop_id`.
fn invite(
  coordinator: Staff,
  edit db: State,
  edit tx: Tx,
  name: UserName,
  email: Str,
  shop_id: Text?,
) -> Text {
  mail_settings.check_can_send()
  member = password_reset.invite(edit tx, email, members.as_staff(coordinator), database)

  // An account has a name from its first invitation on, so one that has none yet is new.
  was_invited = db.names.has(member.id)
  if was_invited and db.owners.get(member.id) != shop_id {
    fail calls.invalid(
      "They've already been invited to something else. Withdraw that invitation first.",
      field: "email",
    )
  }

  if not was_invited { db.inviters.insert(member.id, coordinator.id) }
  db.names.put(member.id, name)
  member.id
}

// This takes an id and not an address, so it can't bring back an invitation that was withdrawn.
export mutation resend(coordinator: Staff, edit _db: State, edit tx: Tx, id: Text) {
  mail_settings.check_can_send()
  member = tx.members.get(id) else fail calls.not_found("That invitation has been withdrawn.")
  if not member.invited { fail calls.invalid("They've already accepted.") }
  _ = password_reset.invite(edit tx, member.name, members.as_staff(coordinator), database)
}

// Removes someone who hasn't accepted, which ends their link and frees their address.
export mutation withdraw(coordinator: Staff, edit db: State, edit tx: Tx, id: Text) {
  members.withdraw_invitation(edit tx, id, members.as_staff(coordinator), database)
  db.names.remove(id)
  db.inviters.remove(id)
}

// For someone who has left. They're signed out and can't sign in, and their posts stay. Their
// invitations that haven't been accepted are withdrawn, and this returns those addresses.
export mutation set_disabled(
  coordinator: Staff,
  edit db: State,
  edit tx: Tx,
  id: Text,
  is_disabled: Bool,
) -> List<Text> {
  if not is_disabled {
    members.enable(edit tx, id, members.as_staff(coordinator), database)
    return []
  }

  members.disable(edit tx, id, members.as_staff(coordinator), database)
  waiting = tx.members.list().items.filter(it => it.invited and db.inviters.get(it.id) == id)
  for member in waiting { withdraw(coordinator, edit db, edit tx, member.id) }

  waiting.map(member => copy member.name).sorted()
}
