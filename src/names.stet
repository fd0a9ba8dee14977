// Reads the caller's names, which no other module does. A name is never given to a second clerk, so
// a batch is theirs just if it shows one of these.
import sql { Row }
import server/db { Tx }
import server/row
import ./access { AnyClerk, Clerk }

pub data Names is Row { present: Text, earlier: List<Text> }

pub fn Names.has(self, name: Str) -> Bool {
  claim result == (name == @present or any was in @earlier { name == was })

  name == @present or @earlier.any(was => name == was)
}

// For the routes for batches, which read the names in their own transaction.
pub fn of(edit tx: Tx, clerk: Clerk) -> Names {
  owner = clerk.owner()
  row.required(tx.one<Names>("""
    select name as present,
      array(select name from {access.own_names(owner)} where clerk_name.name <> clerk.name) as earlier
    from {access.own_account(owner)}
    """))
}

// Just `Names.present`, for the routes for sessions and passwords. They have no transaction to read
// it in, a newcomer can call them, and they don't need the earlier names.
pub fn present(clerk: AnyClerk) -> Text {
  row.required(db.one<Text>("select name from {access.own_account(clerk.owner)}"))
}
