// Clerks' accounts.
import error
import json { Json }
import server/account
import server/db { Tx }
import server/http { Created, Staff }
import server/session
import server/verbs { Verbs }
import ./access { AnyClerk }
import ./names
import ./password

pub fn add_routes(edit router: http.Router<Text>) {
  router.with(access.password_routes, group => {
    group.write("POST /clerks", create_clerk)
    group.write("PUT /password", change_password)
  })

  router.write("POST /clerks/rename", rename_clerk)
}

// A name has only one spelling, so that "Ann" can't pass for a second clerk beside "ann".
const name_characters = ascii_set("abcdefghijklmnopqrstuvwxyz0123456789._-")

type Name = Text
  where 1 <= it.size <= 64 and it.bytes.all(byte => name_characters.has(byte)),
    "must be 1 to 64 lower-case letters, digits, dots, underscores or hyphens"

data NewClerk is Json { name: Name, password: account.Password }
data Named is Json { name: Text }

fn create_clerk(
  administrator: Staff<Text>,
  request: http.Request,
  new: NewClerk,
) -> Created<Named> {
  clerks = access.all_clerks(administrator)
  rules = account.PasswordRules {}
  added = account.sign_up_with_rules(request, new.name, new.password, rules, (name, hash) => {
    db.transaction(tx => {
      if not take_name(edit tx, administrator, name, clerk_id: name) { fail name_taken() }
      tx.execute("insert into {clerks} (id, name, password_hash) values ({name}, {name}, {hash})")
    })
  })

  Created(Named { name: added.user })
}

data Rename is Json { name: Name, new_name: Name }

// Sessions and keys go by the clerk's id, and batches keep the names that they have.
fn rename_clerk(administrator: Staff<Text>, rename: Rename) -> Named {
  (clerks, clerk_names) = (access.all_clerks(administrator), access.all_names(administrator))
  Rename { name, new_name } = rename

  db.transaction(tx => {
    // A second rename waits for this lock, and then finds that nobody has the name.
    id = error.found(tx.one<Text>("select id from {clerks} where name = {name} for update"))
    if not take_name(edit tx, administrator, new_name, clerk_id: id) {
      holder = tx.one<Text>("select clerk_id from {clerk_names} where name = {new_name}")
      if holder != id { fail name_taken() }
    }

    tx.must_change("update {clerks} set name = {new_name} where id = {id}")
  })

  Named { name: new_name }
}

// Makes the name that clerk's for good, unless anyone has ever had it. If another request is taking
// it, this waits to see whether that commits.
fn take_name(edit tx: Tx, administrator: Staff<Text>, name: Str, clerk_id: Str) -> Bool {
  count = tx.execute_and_count("""
    insert into {access.all_names(administrator)} (name, clerk_id) values ({name}, {clerk_id})
    on conflict do nothing
    """)
  count == 1
}

fn name_taken() -> error.Error { error.conflict("That name is taken.", code: "name_taken") }

data PasswordChange is Json { old_password: password.Typed, new_password: password.Typed }

// Someone else may know the old password, as the administrator does a first one. So a change ends
// all of the clerk's sessions.
fn change_password(clerk: AnyClerk, request: http.Request, change: PasswordChange) {
  // A refused password is never saved, and ends no session.
  claim before db.transaction(_) {
    any password.Typed.refusal(new, current, name) returned none {
      new == change.new_password
        and current == change.old_password
        and any names.present(of) returned present { of.id == clerk.id and name == present }
    }
  }

  claim before session.end_all(_) { db.transaction returned _ }

  _ = account.change_password_with_rules(
    request,
    clerk.owner,
    change.old_password.for_account(),
    change.new_password.for_account(),
    account.PasswordRules {},
    access.find_credentials,
    (_, old_hash, new_hash) => {
      // By now the old password is known to be right, so a refusal tells a guesser nothing.
      name = names.present(clerk)
      if change.new_password.refusal(change.old_password, name) is some(why) { fail refused(why) }

      db.transaction(tx => {
        count = tx.execute_and_count("""
          update {access.own_account(clerk.owner)}
          set password_hash = {new_hash}, must_change_password = false
          where password_hash = {old_hash}
          """)
        if count == 0 { fail error.conflict("The password has just been changed.") }
      })
    },
  )

  // The new hash turns away their next requests. But a write that has already been let in only
  // checks that its session still exists.
  session.end_all(clerk.id)
}

fn refused(why: password.Refusal) -> error.Error {
  reason: error.Sentence = match why {
    :is_name => "The password can't be your name."
    :is_current => "The new password is the one that you already have."
  }

  error.bad_request(reason, code: "bad_password")
}
