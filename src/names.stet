// The names that a clerk has had. A name is never given to a second clerk, so a batch is theirs
// just if it shows one of these.
import sql { Row }
import server/db { Tx }
import server/row
import ./access { Clerk }

pub data Names is Row { present: Text, earlier: List<Text> }

pub fn Names.has(self, name: Str) -> Bool {
  claim result == (name == @present or any was in @earlier { name == was })

  name == @present or @earlier.any(was => name == was)
}

pub fn of(edit tx: Tx, clerk: Clerk) -> Names {
  row.required(tx.one<Names>("""
    select name as present,
      array(select name from {access.names(clerk)} where clerk_name.name <> clerk.name) as earlier
    from {access.account(clerk)}
    """))
}
