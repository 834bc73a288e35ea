// The chain as it's stored. No other module can write to its tables, and every write here follows
// `lock_head` in the same transaction. This file has the tables and the head, and each job is a
// part in src/ledger/.
part ledger/reading, ledger/posting, ledger/settling, ledger/recovery
part ledger/withdrawing, ledger/gaps, ledger/history

import csv
import error
import json { Json }
import maps
import sql { Row }
import server/db { Tx }
import server/row
import server/tables
import ./chain { Head, Link, Outcome }
import ./entry { Action, Entry }

type Heads {}
Heads is tables.Shared { name = "head" }

type Entries {}
Entries is tables.Shared { name = "entry" }

type Received {}
Received is tables.Shared { name = "received" }

pub fn head(edit tx: Tx) -> Head {
  row.required(tx.one<Head>("select seq, hash from {Heads.rows()}"))
}

fn lock_head(edit tx: Tx) -> Head {
  tx.one<Head>("select seq, hash from {Heads.rows()} for update")
    else fail error.other("the head's row is missing")
}

fn save_head(edit tx: Tx, current: Head, received_seq: Int) {
  tx.execute("""
    update {Heads.rows()} set seq = {current.seq}, hash = {current.hash},
      highest_seq = greatest(highest_seq, {received_seq}, {current.seq})
    """)
}
