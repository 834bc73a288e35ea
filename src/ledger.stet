// The chain as it's stored. No other module can write to its tables.
import json { Json }
import sql { Row }
import server/db { Tx }
import server/row
import server/tables

pub data Head is Json, Row { seq: Int, hash: Text }

type Heads {}
Heads is tables.Shared { name = "head" }

pub fn head(edit tx: Tx) -> Head {
  row.required(tx.one<Head>("select seq, hash from {Heads.rows()}"))
}
