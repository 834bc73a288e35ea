import json
import keys
import tasks
import server/access_test { Customer }
import server/scenarios { anonymous }
import server/test_db
import server/two_worlds
import ./chain
import ./entry { Action, Entry }
import ./testing/direct { stored }
import ./testing/requests { body_of, post }
import ./testing/samples { honest_chain }
import ./testing/scenes { admin, fake_keys, log_in, new_auditor, new_node, with_server }

with scenarios
with Keys, keys.KeyChecks = fake_keys()

// This covers every route, including those that are added later.
test "nodes only post and follow the head, auditors only read and check, and nobody else does any" {
  set_time_limit(5m)
  access_test.run(with_server, set_up_roles, [:shared("/*")], read_rows: test_db.rows)
}

fn set_up_roles(name: Str) -> Customer {
  (boss, node_name, password) = (admin(), name.lower_ascii(), "{name}'s new password")
  change = json.object().put("password", "{name}'s password").put("new_password", password)
  expect new_auditor(name).post("/password", change.finish()).status() == 200
  (auditor, node) = (log_in(name, password), new_node(node_name))

  secret = Entry { ..copy honest_chain(2)[1], node: node_name, details: "a secret of {name}" }
  body = body_of(secret).replace("\{", "\{\"hash\":\"{secret.hash()}\",")
  expect node.post("/entries", body).status() == 202
  for action in Action.all {
    expect post(node, Entry { ..copy secret, action }).status() == 202
  }

  noted = json.encode([chain.Head { seq: 2, hash: secret.hash() }])
  expect auditor.post("/checks", "\{\"noted\":{noted}}").status() == 201

  Customer {
    people: [copy boss, copy auditor, copy node],
    refused: [
      (copy node, "GET /* except /head /gaps /healthz"),
      (copy node, "POST PUT PATCH DELETE /* except /entries /login"),
      (copy auditor, "POST PUT PATCH DELETE /* except /login /logout /password /checks"),
      (copy boss, "POST /entries"),
    ],
    never_changes: [
      ([copy auditor], "select * from entry"),
      ([auditor], "select * from head"),
      // All that the admin can do is to withdraw what's waiting.
      (
        [copy boss],
        """
          select id, seq, prev_hash, node, action, actor, subject, details, occurred_at, hash,
            received_at, replace(status, 'withdrawn', 'waiting')
          from entry
          """,
      ),
      ([boss], "select seq, hash from head"),
    ],
    never_sees: [([node], "select details from entry")],
  }
}

// Its number and the head's hash are no secret from nodes, so the entry waits beyond a gap.
test "neither a stranger nor another node can tell what a waiting entry says" {
  set_time_limit(5m)
  two_worlds.run(with_server, worlds => {
    (eu, us, second) = (new_node("eu"), new_node("us"), honest_chain(2)[1])
    other = Entry { ..copy second, action: :deletion, actor: "bo", subject: "zlib", details: "why" }
    _ = worlds.secretly_either(
      owner: admin(),
      outsiders: [copy us, anonymous()],
      () => post(eu, second),
      () => post(eu, other),
    )

    _ = post(us, second)
  })
}

test "no entry is stored with a key once its revocation has been answered" {
  set_time_limit(5m)
  with_server(() => {
    (boss, eu, first) = (admin(), new_node("eu"), honest_chain(1)[0])
    key_id = boss.get("/nodes/eu/keys").text_at("items.0.id")
    (status, stored_when_revoked) = simulate(
      only: [],
      () => tasks.all(
        () => post(eu, first).status(),
        () => {
          expect boss.delete("/nodes/eu/keys/{key_id}").status() == 204
          stored()
        },
      ),
    )

    expect stored() == stored_when_revoked
    expect status == if stored_when_revoked.is_empty() { 401 } else { 200 }
  })
}
