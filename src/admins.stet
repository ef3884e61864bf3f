// Adding an admin, changing their password and removing them. Each takes a setting and a restart,
// since no admin outranks another.
import logging
import settings
import server/account
import server/members
import server/rules
import ./expiry
import ./state { admin_role, database }

fn find_admin(accounts: members.Members, email: Str) -> members.Member? {
  accounts.list().items.first_where(member => {
    member.role >= admin_role and member.name.equals_no_case_ascii(email)
  })
}

// Acts on ADMIN_EMAIL and ADMIN_PASSWORD.
pub fn add_or_set_password() {
  email = settings.text("ADMIN_EMAIL") else ""
  if find_admin(database.members(), email) is some(admin) {
    set_password(admin)
  } else {
    add(email)
  }
}

// This adds nobody if the address is an operator's, or was a removed admin's.
fn add(email: Str) {
  members.add_admin_from_env("ADMIN_EMAIL", "ADMIN_PASSWORD", database, role: admin_role)
  if find_admin(database.members(), email) is some(admin) {
    hash = account.hash_env_password("ADMIN_PASSWORD", account.PasswordRules {})
    database.change(rules.no_caller(), (state, tx) => {
      state.admin_passwords.put(admin.id, hash)
      tx.allow_when_full()
    })
  } else if settings.has("ADMIN_PASSWORD") {
    logging.warn("ADMIN_PASSWORD wasn't used, since ADMIN_EMAIL isn't an admin's address")
  }
}

// Gives the admin ADMIN_PASSWORD and ends their sessions, unless it's empty or they already have
// it. It fails, and the old password stays, if a new admin couldn't have this one.
fn set_password(admin: members.Member) {
  if not settings.has("ADMIN_PASSWORD") { return }

  // Earlier releases kept no hash, so there any password counts as a new one.
  hash = if database.state().admin_passwords.get(admin.id) is some(last) {
    account.hash_env_password_if_changed("ADMIN_PASSWORD", account.PasswordRules {}, last)
      else return
  } else {
    account.hash_env_password("ADMIN_PASSWORD", account.PasswordRules {})
  }

  secret = settings.secret("ADMIN_PASSWORD") else panic("it has just been hashed")
  password = members.hash_password(secret.expose(), database)
  database.change(rules.no_caller(), (state, tx) => {
    members.set_password(edit tx, admin.id, password, members.allowed_by_app(), database)
    state.admin_passwords.put(admin.id, hash)
    tx.allow_when_full()
  })

  logging.info("admin password set, and sessions ended", [("admin", "{admin.name}")])
}

// Removes the admin's account, which ends their sessions, and cancels their unsent commands. It
// fails, and removes nobody, if they're the only admin.
pub fn remove(email: Str) {
  was_admin = database.change(rules.no_caller(), (state, tx) => {
    leaver = find_admin(tx.members, email) else return false
    if tx.members.list().items.count(member => member.role >= admin_role) == 1 {
      fail settings.invalid("REMOVE_ADMIN", "names the only admin, so add another with ADMIN_EMAIL")
    }

    expiry.expire_all_of(edit state, edit tx, leaver.name)
    state.cancel_all_of(leaver.name)
    state.admin_passwords.remove(leaver.id)
    members.remove_account(edit tx, leaver.id, members.allowed_by_app(), database)
    tx.allow_when_full()
    true
  })

  if was_admin {
    logging.info("admin removed", [("admin", "{email}")])
  } else {
    logging.warn("REMOVE_ADMIN isn't an admin's address, so nobody was removed", [
      ("email", "{email}"),
    ])
  }
}
