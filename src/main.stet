// Keeps a package registry's audit entries in a hash chain. Any number of copies can share the
// database. NOTES.md lists the rules that must always hold.

import cores
import settings
import system
import server/api_keys_sql
import server/config
import server/db { Db }
import server/http
import server/members
import server/session
import server/session_sql
import ./access
import ./chain_routes
import ./checks
import ./database
import ./intake
import ./ledger
import ./nodes
import ./people
import ./search

// The head is locked before anything in the chain is decided or written.
claim before ledger.settle(_, start, _, _) inside db.transaction {
  last ledger.lock_head returned locked and start == locked
}

claim before ledger.set_status(_, _, _) inside db.transaction { ledger.lock_head returned _ }
claim before ledger.save_head(_, _, _) inside db.transaction { ledger.lock_head returned _ }
claim before ledger.note_received(_, _, _) inside db.transaction { ledger.lock_head returned _ }

// Each of these has claims about the head that it saves.
claim never uses ledger.save_head except [ledger.record, ledger.recover]
claim never uses ledger.settle except [ledger.record, ledger.recover]

// An entry is only verified or rejected by way of these, whose claims say which.
claim never uses ledger.save except [ledger.settle]
claim never uses ledger.set_status except [ledger.save]

// An entry is only removed if it's damaged, and above the head.
claim before ledger.drop(_, link) inside db.transaction {
  not link.is_intact and last ledger.lock_head returned locked and link.seq > locked.seq
}

// An entry is only added under the name of the node whose key this transaction has found live.
claim before ledger.insert(_, new, _) inside db.transaction {
  ledger.lock_head returned _ and last api_keys_sql.lock_device returned node and new.node == node
}

// Only the admin's route withdraws an entry, and only one that it found waiting under the lock.
claim never uses ledger.mark_withdrawn except [intake.withdraw_entry]

claim before ledger.mark_withdrawn(_, id) inside db.transaction {
  ledger.lock_head returned _
    and last ledger.find returned some(found)
    and found.id == id
    and found.status is :waiting
}

// A number only stops counting toward the gaps when an entry is withdrawn.
claim before ledger.forget_received(_, _, _) inside db.transaction {
  ledger.mark_withdrawn returned _
}

// An entry that's withdrawn or unknown only comes back if it can follow the head, and by its own
// node's live key.
claim before ledger.reinstate(_, new, _, _) inside db.transaction {
  last ledger.lock_head returned locked
    and new.seq == locked.seq + 1
    and new.prev_hash == locked.hash
    and last api_keys_sql.lock_device returned node
    and new.node == node
}

// A new function that writes has to be listed here. If it's the ledger's, give it a rule above.
claim never uses Db.write except [
  ledger.insert,
  ledger.set_status,
  ledger.drop,
  ledger.save_head,
  ledger.note_received,
  ledger.mark_withdrawn,
  ledger.forget_received,
  ledger.reinstate,
  nodes.add_node,
  checks.save,
]

fn add_routes(edit router: http.Router<Text>) {
  // Entries are known by their hashes and the rest by their names, so a repeat adds nothing.
  // A check that's repeated is a new one.
  router.ignore_idempotency_keys()
  people.add_routes(edit router)
  nodes.add_routes(edit router)
  intake.add_routes(edit router)
  chain_routes.add_routes(edit router)
  search.add_routes(edit router)
  checks.add_routes(edit router)
  router.health("/healthz", () => true)
}

fn main() {
  system.private_file_modes()  // so that this machine's other users can't read what it saves
  host = settings.host("HOST") else "127.0.0.1"
  port = settings.port("PORT") else 8080
  http_config = http.Config { max_body: 65_536, staff_role: access.admin_role }

  // Check the settings first, since a migration can't be undone.
  http_config.validate(host)

  // Every write to the chain would conflict at the head, so they take turns by locking it instead.
  var opened = db.open_from_settings(db.all_read_committed())
  opened.migrate<database.Migrations>()
  with Db = opened {
    head = db.transaction(tx => ledger.recover(edit tx))
    Log.line("the chain is verified up to entry {head.seq}")
    members.add_admin_from_env("ADMIN_NAME", "ADMIN_PASSWORD", database.accounts, access.admin_role)
  }

  cores.each(config.core_count(port), _ => {
    with Db = opened, session.Sessions = session_sql.in_db() {
      http.serve(host, port, http_config, access.sign_in, http.json_errors, add_routes)
    }
  })
}
