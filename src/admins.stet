// Removing an admin, which takes a setting and a restart, since no admin outranks another.
import logging
import settings
import server/members
import server/rules
import ./expiry
import ./state { admin_role, database }

// Removes the admin's account, which ends their sessions, and cancels their unsent commands. It
// fails, and removes nobody, if they're the only admin.
pub fn remove(email: Str) {
  was_admin = database.change(rules.no_caller(), (state, tx) => {
    admins = tx.members.list().items.filter(member => member.role >= admin_role)
    leaver = admins.first_where(admin => admin.name.equals_no_case_ascii(email)) else return false
    if admins.size == 1 {
      fail settings.invalid("REMOVE_ADMIN", "names the only admin, so add another with ADMIN_EMAIL")
    }

    expiry.expire_all_of(edit state, edit tx, leaver.name)
    state.cancel_all_of(leaver.name)
    members.remove_account(edit tx, leaver.id, members.allowed_by_app(), database)
    tx.allow_when_full()
    true
  })

  if was_admin {
    logging.info("admin removed", [("admin", "{email}")])
  } else {
    logging.warn("REMOVE_ADMIN isn't an admin's address, so nobody was removed", [
      ("email", "{email}"),
    ])
  }
}
