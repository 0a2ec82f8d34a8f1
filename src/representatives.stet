// The office names the people who may act for each owner. Nobody can claim to by themselves.
import calls
import server/backend { After, Staff, Tx }
import server/members
import server/password_reset
import ./access
import ./account { UserName }
import ./account_mail
import ./owners
import ./roles { Role }
import ./state { database, Representative, State }

// Someone who has no account yet is invited by mail. Otherwise they keep the name that they have.
export mutation add(_: Staff, owner_id: Text, name: UserName, email: Text) -> After<Naming, ()> {
  account_mail.check_can_send()
  After(Naming { owner_id, name, email })
}

data Naming { owner_id: Text, name: UserName, email: Text }

Naming is backend.Change {
  fn save(self, officer: Staff, edit db: State, edit tx: Tx) {
    _ = owners.get(db, @owner_id)
    member = tx.members.by_name(@email.trim()) else {
      invitee = password_reset.invite(edit tx, @email.trim(), members.as_staff(officer), database)
      db.names.put(invitee.id, @name)
      invitee
    }

    access.check_may_represent(tx, member.id)
    db.representatives.put((member.id, @owner_id), Representative {
      named_by: officer.id,
      since: tx.now,
    })
  }
}

export mutation remove(_: Staff, edit db: State, edit tx: Tx, owner_id: Text, user_id: Text) {
  access.check_may_take_off(tx, user_id)
  db.representatives.remove((user_id, owner_id))
}
