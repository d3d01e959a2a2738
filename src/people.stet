// What leads do to other people's accounts. Leads can demote or disable each other. Nobody can
// change their own account, so a lead is always left.
//
// Nothing here sets a password or an address, since whoever can do that can sign in as anyone, and
// read what's private to them. People choose their own passwords, by a link that's mailed to them.
import fields
import server/backend { After, Staff, Tx }
import server/members
import server/password_reset
import ./account
import ./account { UserName }
import ./account_mail
import ./closing_warning
import ./roles
import ./roles { Role }
import ./settling
import ./state { database, State }

// If the role went to whoever joined first, a stranger could take over a new server. If no lead
// can sign in, a new ADMIN_EMAIL adds another, who can then disable the old ones.
pub fn add_first_lead() {
  members.add_admin_from_env_with(
    "ADMIN_EMAIL",
    "ADMIN_PASSWORD",
    database,
    Role.lead.rank(),
    (draft, lead) => name_new_lead(edit draft.state, lead.id),
  )
}

// There's nobody to ask for another name, and refusing would leave the project without its lead.
fn name_new_lead(edit db: State, id: Str) {
  var name: UserName = "Project lead", number = 1
  while db.is_anothers_name(id, name) {
    number += 1
    name = "Project lead {number}"
  }

  account.set_name(edit db, id, name)
}

pub data Person {
  key id: Text,
  name: Text,
  email: Text,
  role: Role,
  is_invited: Bool,
  is_disabled: Bool,
  may_change: Bool,
}

pub Person is fields.Fields

export query list(lead: Staff) -> List<Person> {
  database.members().list().items.map(member => Person {
    id: member.id,
    name: account.name_of(database.state(), member.id),
    email: member.name,
    role: roles.with_rank(member.role),
    is_invited: member.invited,
    is_disabled: member.disabled,
    may_change: member.id != lead.id,
  })
}

// Adds a member, and mails them a link. Until they've used it, inviting them again sends a new one.
// Checking the mail settings needs a port, which a transaction can't use. So this returns `After`,
// and Invitation's `save` is the transaction.
export mutation invite(_: Staff, name: UserName, email: Text, role: Role) -> After<Invitation, ()> {
  account_mail.check_can_send()
  After(Invitation { name, email, role })
}

data Invitation { name: UserName, email: Text, role: Role }

Invitation is backend.Change {
  fn save(self, lead: Staff, edit db: State, edit tx: Tx) {
    member = password_reset.invite(edit tx, @email, members.as_staff(lead), database)
    give_role(lead, edit db, edit tx, member.id, @role)
    account.set_name(edit db, member.id, @name)
  }
}

// Removes someone who hasn't accepted, which ends their link and frees their address. Their name
// stays, since the history may mention them.
export mutation withdraw(lead: Staff, edit db: State, edit tx: Tx, id: Text) {
  claim if succeeds { closing_warning.retires_as_foretold(old db, db, id, tx.now) }

  members.withdraw_invitation(edit tx, id, members.as_staff(lead), database)
  db.closed_accounts.put(id, :withdrawn)
  settling.settle_all(edit db, edit tx)
}

export mutation set_role(lead: Staff, edit db: State, edit tx: Tx, id: Text, role: Role) {
  give_role(lead, edit db, edit tx, id, role)
}

fn give_role(lead: Staff, edit db: State, edit tx: Tx, id: Str, role: Role) {
  was_lead = roles.is_lead(tx.members.get(id))
  members.set_role(edit tx, id, role.rank(), members.as_staff(lead), database)
  if role is :lead {
    db.made_lead_by.put(id, tx.user_id)
  } else if was_lead {
    demote_invitations(lead, db, edit tx, id)
  }
}

// Otherwise a former lead could come back by inviting another address of their own. An earlier
// release didn't save who gave a role, so any invitation of that age may be theirs.
fn demote_invitations(lead: Staff, db: State, edit tx: Tx, former_id: Str) {
  invitations = tx.members.list().items.filter(member => roles.is_invited_lead(member))
  for member in invitations {
    if db.made_lead_by.get(member.id) is some(giver_id) and giver_id != former_id { continue }
    members.set_role(edit tx, member.id, Role.contributor.rank(), members.as_staff(lead), database)
  }
}

// For someone who has left. They're signed out and can't sign in, and their rows stay.
export mutation set_disabled(
  lead: Staff,
  edit db: State,
  edit tx: Tx,
  id: Text,
  is_disabled: Bool,
) {
  claim if succeeds and is_disabled { closing_warning.retires_as_foretold(old db, db, id, tx.now) }

  if is_disabled {
    members.disable(edit tx, id, members.as_staff(lead), database)
    db.closed_accounts.put(id, :disabled)
    if roles.is_lead(tx.members.get(id)) { demote_invitations(lead, db, edit tx, id) }
  } else {
    members.enable(edit tx, id, members.as_staff(lead), database)
    db.closed_accounts.remove(id)
  }

  settling.settle_all(edit db, edit tx)
}
