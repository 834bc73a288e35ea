import keys
import tasks
import server/scenarios { anonymous, kill, start }
import ./testing/damaging { damage }
import ./testing/direct { stored }
import ./testing/requests { head_seq, listed_gaps, post }
import ./testing/samples { honest_chain, mislinked }
import ./testing/scenes {
  admin, admin_password, fake_keys, log_in, new_node, try_login, with_chain, with_server,
}

with scenarios
with Keys, keys.KeyChecks = fake_keys()

test "an empty chain's head is number 0, and only those who have logged in see it" {
  with_server(() => {
    expect anonymous().get("/head").status() == 401
    expect try_login("admin", "a wrong password").status() == 401
    head = admin().get("/head")
    expect head.int_at("seq") == 0 and head.text_at("hash") == "0".repeat(64)
  })
}

const chain_size = 6

type Position = Int where 0 <= it < chain_size
type Step = honest(Position) | wrong_link(Position) | restart

// The spec's words, worked out slowly from which entries have been posted.
type Model { honest: Set<Int> = Set(), wrong: Set<Int> = Set() }

fn Model.head(self) -> Int {
  var seq = 0
  while @honest.has(seq + 1) { seq += 1 }
  seq
}

// A wrong link isn't known to be wrong until the entry before it is verified.
fn Model.is_missing(self, seq: Int) -> Bool {
  was_reached = @honest.union(@wrong).any(posted => posted >= seq)
  seq > @head()
    and was_reached
    and not @honest.has(seq)
    and (seq == @head() + 1 or not @wrong.has(seq))
}

fn Model.gaps(self) -> Text {
  var runs = List<Text>(), first = 0
  for seq in 1..=chain_size {
    if @is_missing(seq) and not @is_missing(seq - 1) { first = seq }
    if @is_missing(seq) and not @is_missing(seq + 1) { runs.push("{first}-{seq}") }
  }

  runs.join(", ")
}

test "the head and the gaps match a model, whatever is posted in whatever order" (
  steps: [Step; 14],
) {
  set_time_limit(5m)
  with_server(() => {
    (eu, entries) = (new_node("eu"), honest_chain(chain_size))
    var model = Model {}
    for step in steps {
      match step {
        :honest(at) => {
          _ = model.honest.add(at + 1)
          expect post(eu, entries[at]).status() == if at < model.head() { 200 } else { 202 }
        }
        :wrong_link(at) => {
          _ = model.wrong.add(at + 1)
          wrong = mislinked(entries[at])
          expect post(eu, wrong).status() == if at <= model.head() { 409 } else { 202 }
        }
        :restart => start([])
      }

      expect head_seq(eu) == model.head() and listed_gaps(eu) == model.gaps()
    }
  })
}

test "entries that are posted at once, each twice, all join the chain" {
  set_time_limit(5m)
  with_server(() => {
    (eu, entries) = (new_node("eu"), honest_chain(4))
    statuses =
      simulate(only: [], () => tasks.map_index(8, n => post(eu, entries[n * 3 % 4]).status()))
    expect statuses.all(status => status is 200 | 202)
    expect head_seq(eu) == 4 and stored() == "1 verified, 2 verified, 3 verified, 4 verified"
  })
}

test "when two nodes claim one number at once, only one gets it" {
  set_time_limit(5m)
  with_server(() => {
    (senders, first) = ([new_node("eu"), new_node("us")], honest_chain(1)[0])
    statuses = simulate(only: [], () => tasks.map_index(2, n => post(senders[n], first).status()))
    expect statuses.sorted() == [200, 409] and stored() == "1 verified, 1 rejected"
  })
}

test "whatever fails as a gap is filled, the head matches what's stored, and a retry mends it" {
  set_time_limit(5m)
  with_server(() => {
    (eu, entries) = (new_node("eu"), honest_chain(3))
    for at in [2, 1] { _ = post(eu, entries[at]) }
    reply = simulate(() => post(eu, entries[0]))

    kill()
    start([])
    if reply.end is :status(200) or head_seq(eu) > 0 {
      expect head_seq(eu) == 3 and stored() == "1 verified, 2 verified, 3 verified"
    } else {
      expect listed_gaps(eu) == "1-1" and stored() == "2 waiting, 3 waiting"
    }

    expect post(eu, entries[0]).int_at("head.seq") == 3
  })
}

test "an entry that arrives as the gap before it is filled isn't left waiting" {
  set_time_limit(5m)
  with_server(() => {
    (eu, entries) = (new_node("eu"), honest_chain(3))
    _ = post(eu, entries[1])
    damage("update entry set actor = 'mallory'")
    statuses = simulate(only: [], () => tasks.map_index(3, at => post(eu, entries[at]).status()))
    expect statuses[0] == 200 and statuses.all(status => status is 200 | 202)
    expect head_seq(eu) == 3 and stored() == "1 verified, 2 verified, 3 verified"
  })
}

test "changing ADMIN_PASSWORD doesn't reset the admin's password" {
  with_server(() => {
    start(["ADMIN_PASSWORD=another long secret"])
    expect try_login("admin", "another long secret").status() == 401
    expect try_login("admin", admin_password).status() == 200
  })
}

test "a new ADMIN_NAME adds a second admin, and neither is listed as an auditor" {
  with_chain(10, (_, _) => {
    start(["ADMIN_NAME=second"])
    for name in ["admin", "second"] {
      boss = log_in(name, admin_password)
      expect boss.post("/nodes", "\{\"name\":\"node-of-{name}\"}").status() == 201
      expect boss.get("/auditors").json_at("items") == "[]"
    }
  })
}
