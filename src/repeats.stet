// Finds out whether a batch's payments are ready already.
import server/db { Tx }
import server/row_ids { Id }
import ./access { Batches, Clerk }
import ./batch { Batch }

// Returns a ready batch whose lines have the same texts as this accepted one's, in the same order.
// The answer stays true until the commit, since sign-offs of the same lines take turns from here.
pub fn lock_and_find_ready(edit tx: Tx, clerk: Clerk, of: Batch) -> Id<Batches>? {
  digests = access.digests(clerk)
  _ = tx.one<Text>("""
    select pg_advisory_xact_lock(hashtextextended(current_schema() || encode(digest, 'hex'), 0))::text
    from {digests} where batch_id = {of.id}
    """)

  // This is a statement of its own, so that it sees the sign-off that the lock waited for.
  tx.one<Id<Batches>>("""
    select id from {access.batches(clerk)} join {digests} on batch_id = id
    where status = 'ready' and digest = (select digest from {digests} where batch_id = {of.id})
    order by batch_id limit 1
    """)
}
