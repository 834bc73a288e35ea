// Withdrawals, as the admin, an auditor and a node see them.
import keys
import server/scenarios { Reply, TestClient, anonymous, start }
import ./entry { Entry }
import ./ledger
import ./search
import ./scenes {
  admin, damage, gaps, honest_chain, new_auditor, new_node, post, try_sql, with_server, withdraw,
}

with scenarios
with Keys, keys.KeyChecks = scenes.fake_keys()

fn true_entry(seq: Size) -> Entry { honest_chain(seq)[seq - 1] }
fn mistaken() -> Entry { Entry { ..true_entry(11), seq: 12_000 } }

// Starts with entries 1 to 10 verified and these waiting. The scene gets the admin and the node.
fn with_waiting(waiting: [Entry], scene: fn(TestClient, TestClient)) {
  with_server(() => {
    (boss, eu) = (admin(), new_node("eu"))
    for sent in honest_chain(10) { expect post(eu, sent).status() == 200 }
    for sent in waiting { expect post(eu, sent).status() == 202 }
    scene(boss, eu)
  })
}

// The entries after the first ten, as in "11 verified, 13 waiting".
fn above_ten() -> Text { scenes.stored().split_text(", ").list()[10..].join(", ") }

fn is_conflict(reply: Reply, code: Str) -> Bool {
  reply.status() == 409 and reply.text_at("code") == code
}

test "a withdrawn entry is still shown, and neither asking nor posting again changes anything" {
  with_waiting([mistaken()], (boss, eu) => {
    ann = new_auditor("ann")
    expect gaps(ann) == "11-11999"
    reply = withdraw(boss, mistaken())
    expect reply.status() == 200
    expect reply.body
      == "\{\"seq\":12000,\"hash\":\"{mistaken().hash()}\",\"status\":\"withdrawn\"}"

    before = ledger.all_rows()
    again = withdraw(boss, mistaken())
    expect again.status() == 200 and again.body == reply.body
    expect is_conflict(post(eu, mistaken()), "withdrawn") and ledger.all_rows() == before

    page = ann.get("/entries?status=withdrawn")
    expect page.int_at("items.size") == 1 and page.text_at("items.0.hash") == mistaken().hash()
    expect page.text_at("items.0.status") == "withdrawn"
      and page.json_at("items.0.intact") == "true"
    [_, cells] = search.sheet_rows(ann, "status=withdrawn") else panic("one entry matches")
    expect cells[0] == "12000" and cells[1] == "withdrawn" and cells.last() == "true"
    expect ann.get("/entries").json_at("items.10") == page.json_at("items.0")
    expect ann.get("/entries?status=waiting").int_at("items.size") == 0
    expect search.sheet_rows(ann, "status=waiting").size == 1
  })
}

test "a withdrawn entry isn't judged when the head reaches it, so its rival takes the number" {
  (first, second) = (true_entry(13), Entry { ..true_entry(13), actor: "bo" })
  with_waiting([copy first, copy second], (boss, eu) => {
    expect withdraw(boss, first).status() == 200 and gaps(eu) == "11-12"
    for seq in [11, 12] { expect post(eu, true_entry(seq)).status() == 200 }
    expect eu.get("/head").text_at("hash") == second.hash()
    expect is_conflict(post(eu, first), "withdrawn")
    start([])
    expect above_ten() == "11 verified, 12 verified, 13 withdrawn, 13 verified"
    expect withdraw(boss, first).status() == 200
  })
}

test "only the admin withdraws, only what's waiting, and a refusal changes nothing" {
  wrong_link = Entry { ..true_entry(11), prev_hash: "f".repeat(64) }
  with_waiting([mistaken()], (boss, eu) => {
    expect is_conflict(post(eu, wrong_link), "rejected")
    before = ledger.all_rows()
    expect withdraw(new_auditor("ann"), mistaken()).status() == 403
    for client in [eu, anonymous()] { expect withdraw(client, mistaken()).status() == 401 }

    hash = mistaken().hash()
    for (seq, sent_hash, status) in [
      (12_000, wrong_link.hash(), 404),
      (11_999, copy hash, 404),
      ((1 << 53) - 1, copy hash, 404),
      (12_000, copy hash[..63], 400),
      (12_000, hash.upper_ascii(), 400),
      (0, copy hash, 400),
      (1 << 53, copy hash, 400),
    ] {
      expect scenes.withdraw_pair(boss, seq, sent_hash).status() == status
    }

    bodies: [Str] = [
      `{"seq":12000}`,
      `{"hash":"?"}`,
      `{"seq":12000,"hash":"?","all":true}`,
      "[]",
      "",
    ]
    for body in bodies {
      expect boss.post("/entries/withdraw", body.replace("?", hash)).status() == 400
    }

    expect is_conflict(withdraw(boss, wrong_link), "rejected")
    for seq in [1, 10] {
      expect is_conflict(withdraw(boss, true_entry(seq)), "verified")
    }

    expect above_ten() == "11 rejected, 12000 waiting" and gaps(eu) == "11-11999"
    expect ledger.all_rows() == before
  })
}

test "a damaged entry can be withdrawn, and then neither startup nor a post drops it" {
  change = scenes.damaged_contents[each(0..scenes.damaged_contents.size)]
  with_waiting([true_entry(12)], (boss, eu) => {
    _ = new_node("us")
    expect try_sql("""
      alter table entry drop constraint entry_action_check, alter node drop not null,
        alter action drop not null, alter actor drop not null, alter subject drop not null,
        alter details drop not null, alter occurred_at drop not null
      """)
    damage("update entry set {change} where seq = 12")
    expect withdraw(boss, true_entry(12)).status() == 200
    expect is_conflict(post(eu, true_entry(12)), "withdrawn")
    start([])
    expect post(eu, true_entry(11)).int_at("head.seq") == 11
    expect boss.get("/entries?status=withdrawn").json_at("items.0.intact") == "false"
  })
}
