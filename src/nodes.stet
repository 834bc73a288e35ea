// The admin registers each registry node, and issues and revokes its keys.
import error
import json { Json }
import sql { Row }
import server/account
import server/api_keys_sql
import server/auth
import server/db { Page, Tx }
import server/http { Created, Request, Response, SignedIn, Staff }
import server/idempotency_sql
import server/members
import server/owned
import server/verbs { Verbs }
import ./access
import ./database { accounts }

pub fn add_routes(edit router: http.Router<Text>) {
  router.read("GET /nodes", list_nodes)
  router.change("POST /nodes", add_node)
  router.read("GET /nodes/:name/keys", list_keys)
  router.with(members.slow, group => group.write("POST /nodes/:name/keys", issue_key))
  router.write("DELETE /nodes/:name/keys/:id", revoke_key)
}

// A name goes in paths, and in the hash of each of the node's entries, so it never changes.
pub type NodeName = Text
  where is_node_name(it),
    "must be up to 100 lower-case letters, digits, dots, dashes and underscores, and start with a letter or a digit"

fn is_node_name(name: Str) -> Bool {
  1 <= name.size <= 100
    and name[0] is 'a'..='z' | '0'..='9'
    and name.bytes.all(byte => byte is 'a'..='z' | '0'..='9' | '.' | '-' | '_')
}

data Node is Json, Row { name: NodeName }

fn list_nodes(_: SignedIn<Text>, paging: owned.Wanted<1_000>) -> Page<Node> {
  rows: sql.Rows<Node> = "select name from node"
  db.page<Node>(rows, "name", paging.page())
}

fn add_node(_: Staff<Text>, edit tx: Tx, new: Node) -> Created<Node> {
  Created(
    tx.execute_one<Node>(
      "insert into node (name) values ({new.name}) on conflict do nothing returning name"
    ) else fail error.conflict("A node has that name already.", code: "name_taken")
  )
}

fn named(name: Str) -> sql.Statement<Node> { "select name from node where name = {name}" }

data KeyList is Json { items: List<api_keys_sql.Key> }

fn list_keys(_: Staff<Text>, name: NodeName) -> KeyList {
  node = error.found(db.one<Node>(named(name)))
  KeyList { items: api_keys_sql.list_device_keys(node.name) }
}

data KeyRequest is Json { password: account.Password, label: Text = "" }

// A key outlasts the session that asks for it, so the admin has to give their password again.
fn issue_key(
  admin: verbs.HasRole<Text, access.admin_role>,
  request: Request,
  name: NodeName,
  form: KeyRequest,
) -> Response {
  members.confirm_caller(request, admin.caller, form.password, accounts)
  idempotency_sql.write(request, admin.caller, tx => {
    node = error.found(tx.one<Node>(named(name)))
    token = auth.new_prefixed_token("node_")
    options = api_keys_sql.Options { sessions: accounts.sessions() }
    rights = api_keys_sql.device_key_rights(node.name)
    key = api_keys_sql.add(edit tx, admin.caller, form.label, token, options, rights)
    http.json(201, json.encode(key)).with_token("key", token)
  })
}

// The library ignores an id that it doesn't know, and a mistyped one mustn't look like a success.
fn revoke_key(_: Staff<Text>, name: NodeName, id: Str) {
  if not api_keys_sql.list_device_keys(name).any(key => key.id == id) { fail error.not_found() }
  db.transaction(tx => api_keys_sql.revoke_device_keys(edit tx, name, id))
}
