import keys
import server/scenarios
import ./entry { Entry }
import ./scenes { honest_chain, new_node, post, stored, try_sql, with_server }

with scenarios
with Keys, keys.KeyChecks = scenes.fake_keys()

test "the database refuses a write that would break the chain" {
  with_server(() => {
    (eu, entries) = (new_node("eu"), honest_chain(5))
    for at in [0, 1, 3, 4] { _ = post(eu, entries[at]) }
    _ = post(eu, Entry { ..copy entries[1], actor: "mallory" })
    before = "1 verified, 2 verified, 2 rejected, 4 waiting, 5 waiting"
    expect stored() == before

    expect not try_sql("update entry set actor = 'bo' where seq = 1")
    expect not try_sql("update entry set status = 'waiting' where status = 'rejected'")
    expect not try_sql("delete from entry where seq = 1")
    expect not try_sql("delete from entry where status = 'rejected'")
    expect not try_sql("update entry set status = 'verified' where seq >= 4")
    expect not try_sql("update entry set status = 'verified', seq = 3 where seq = 4")
    expect not try_sql("""
      insert into entry (seq, prev_hash, node, action, actor, subject, details, occurred_at, hash, status)
      values (3, '', 'eu', 'push', '', '', '', now(), '', 'verified')
      """)

    expect not try_sql("update head set seq = 1, hash = (select hash from entry where seq = 1)")
    expect not try_sql("update head set seq = 4, hash = (select hash from entry where seq = 4)")
    expect not try_sql("update head set hash = (select hash from entry where status = 'rejected')")
    expect not try_sql("delete from head")
    expect stored() == before

    expect try_sql("update entry set actor = 'bo' where seq = 4")
    expect try_sql("delete from entry where seq = 5")
  })
}
