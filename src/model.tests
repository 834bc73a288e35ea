// Compares the server with NOTES.md, written out as a plain list. Two nodes fork the chain, entries
// are damaged, withdrawn and posted again, and the server is killed.
import keys
import random
import server/scenarios { kill, start }
import server/test_db
import ./entry { Entry }
import ./testing/damaging { damage }
import ./testing/requests { head_seq, listed_gaps, post, try_withdraw }
import ./testing/samples { honest_chain, mislinked }
import ./testing/scenes { admin, fake_keys, new_node, with_server }

with scenarios
with Keys, keys.KeyChecks = fake_keys()

type Node = eu | us
type Fault = actor | prev_hash | time | hash | action | details | status
type Ahead = Int where 1 <= it <= 4

// Numbers are counted from the head, so that the chain keeps growing.
type Step =
  | next(Node)
  | ahead(by: Ahead, sender: Node, earlier_sender: Node)
  | wrong_link(Ahead)
  | again(u8)
  | damage(u8, Fault)
  | withdraw(u8)
  | restart

type Status = waiting | verified | rejected | withdrawn | unknown

data Held {
  seq: Int,
  prev_hash: Text,
  hash: Text,
  status: Status = :waiting,
  is_damaged: Bool = false,
}

// The lists are in order of arrival. `counted` has those that were received and not withdrawn.
type Model {
  sent: List<Entry> = [],
  counted: List<Entry> = [],
  held: List<Held> = [],
  reinstated: Int = 0,
}

fn Model.head_seq(self) -> Size { @held.count(held => held.status is :verified) }

fn Model.head_hash(self) -> Text {
  head = @held.first_where(held => held.status is :verified and held.seq == @head_seq())
  copy head?.hash else "0".repeat(64)
}

// The last of `count` entries that follow the head, of which `sender` makes only the last.
fn Model.fork(self, count: Ahead, sender: Node, earlier_sender: Node) -> Entry {
  var last = Entry { ..copy honest_chain(1)[0], seq: @head_seq() + 1, prev_hash: @head_hash() }
  for _ in 1..count {
    last.node = earlier_sender.name
    last = Entry { ..copy last, seq: last.seq + 1, prev_hash: last.hash() }
  }

  Entry { ..last, node: sender.name }
}

// Returns the status of the reply.
fn Model.receive(edit self, new: Entry) -> Int {
  hash = new.hash()
  @sent.push(new)
  if @held.find_where(held => held.hash == hash and held.status is :withdrawn | :unknown)
      is some(at) {
    if new.seq != @head_seq() + 1 or new.prev_hash != @head_hash() { return 409 }
    @held[at] = Held { seq: new.seq, prev_hash: new.prev_hash, hash }
    @reinstated += 1
  }

  @counted.push(new)
  @held.retain(held => not (held.hash == hash and held.status is :waiting and held.is_damaged))
  if not @held.any(held => held.hash == hash) {
    @held.push(Held { seq: new.seq, prev_hash: new.prev_hash, hash })
  }

  if new.seq <= @head_seq() + 1 { @settle() }
  match @held.first_where(held => held.hash == hash)?.status else panic("it was just stored") {
    :verified => 200
    :waiting => 202
    :rejected => 409
    :withdrawn | :unknown => panic("it was refused above")
  }
}

// Returns the status of the reply.
fn Model.withdraw(edit self, mistaken: Entry) -> Int {
  hash = mistaken.hash()
  at = @held.find_where(held => held.hash == hash) else return 404
  if @held[at].status is :verified | :rejected | :unknown { return 409 }
  @held[at].status = :withdrawn
  @counted.retain(counted => counted != mistaken)
  200
}

fn Model.recently_sent(self, choice: u8) -> Entry? {
  if @sent.is_empty() { none } else { copy @sent.reversed()[Int(choice) % @sent.size] }
}

fn Model.settle(edit self) {
  loop {
    (seq, hash) = (@head_seq() + 1, @head_hash())
    winner = @held.find_where(held => {
      held.status is :waiting and not held.is_damaged and held.seq == seq and held.prev_hash == hash
    }) else break

    @held[winner].status = :verified
    for edit later in @held[winner + 1..] {
      if later.seq == seq and later.status is :waiting { later.status = :rejected }
    }
  }

  @held.retain(held => not (held.status is :waiting and held.is_damaged))
  reached = @head_seq() + 1
  for edit held in @held {
    if held.status is :waiting and held.seq <= reached { held.status = :rejected }
  }
}

fn Model.is_missing(self, seq: Int) -> Bool {
  seq > @head_seq()
    and @counted.any(counted => counted.seq >= seq)
    and not @held.any(held => held.seq == seq and held.status is :waiting)
}

fn Model.gaps(self) -> Text {
  var runs = List<Text>(), first = 0
  for seq in 1..=(@sent.map(sent => sent.seq).max() else 0) {
    if @is_missing(seq) and not @is_missing(seq - 1) { first = seq }
    if @is_missing(seq) and not @is_missing(seq + 1) { runs.push("{first}-{seq}") }
  }

  runs.join(", ")
}

// Damages one of the waiting or withdrawn entries, in both the model and the database.
fn Model.damage(edit self, choice: u8, fault: Fault) {
  open = @held.filter(held => held.status is :waiting | :withdrawn and held.seq > @head_seq())
  if open.is_empty() { return }
  hash = copy open[Int(choice) % open.size].hash
  new_hash = if fault is :hash { "{hash}/{@sent.size}" } else { copy hash }
  damage(match fault {
    :actor => "update entry set actor = 'mallory' where hash = {hash}"
    :prev_hash => "update entry set prev_hash = '' where hash = {hash}"
    :time => "update entry set occurred_at = 'infinity' where hash = {hash}"
    :hash => "update entry set hash = {new_hash} where hash = {hash}"
    :action => "update entry set action = 'pusx' where hash = {hash}"
    :details => "update entry set details = null where hash = {hash}"
    :status => "update entry set status = 'unknown' where hash = {hash}"
  })

  for edit held in @held {
    if held.hash != hash { continue }
    if fault is :status {
      held.status = :unknown
    } else {
      held = Held { ..copy held, hash: new_hash, is_damaged: true }
    }
  }
}

// Takes each step on both the server and the model, and returns the model.
fn compare(steps: [Step]) -> Model {
  (boss, eu, us) = (admin(), new_node("eu"), new_node("us"))
  var model = Model {}
  for step in steps {
    var new: Entry? = none
    match step {
      :next(sender) => new = model.fork(1, sender, sender)
      :ahead(count, sender, earlier_sender) => new = model.fork(count, sender, earlier_sender)
      :wrong_link(count) => new = mislinked(model.fork(count, :eu, :eu))
      :again(choice) => new = model.recently_sent(choice)
      :withdraw(choice) => if model.recently_sent(choice) is some(mistaken) {
        expect try_withdraw(boss, mistaken).status() == model.withdraw(mistaken)
      }
      :damage(choice, fault) => model.damage(choice, fault)
      :restart => {
        kill()
        start([])
        model.settle()
      }
    }

    if new is some(sent) {
      expect post(if sent.node == "eu" { eu } else { us }, sent).status() == model.receive(sent)
    }

    head = us.get("/head")
    expect head.int_at("seq") == model.head_seq() and head.text_at("hash") == model.head_hash()
    expect listed_gaps(eu) == model.gaps()
    expect test_db.rows("select seq || ' ' || hash || ' ' || status from entry order by id")
        .map(row => copy row[0] else "null")
      == model.held.map(held => "{held.seq} {held.hash} {held.status}")
  }

  model
}

test "the server matches the model, whatever is forked, damaged, withdrawn or posted again" (
  steps: [Step; 12],
) {
  set_time_limit(5m)
  with_server(() => _ = compare(steps))
}

// Mostly posts beyond a gap, so that rivals and damage pile up before it closes.
fn random_step(edit rng: random.Rng, faults: [Fault] = [:actor, :prev_hash, :time, :hash]) -> Step {
  (sender, earlier_sender) = (Node.all[rng.below(2)], Node.all[rng.below(2)])
  match rng.below(20) {
    0..=1 => :next(sender)
    2..=10 => :ahead(2 + rng.below(3), sender, earlier_sender)
    11 => :wrong_link(1 + rng.below(4))
    12..=14 => :again(u8(rng.below(6)))
    15..=18 => :damage(u8(rng.below(256)), faults[rng.below(faults.size)])
    else => :restart
  }
}

test "the server matches the model over a long history" {
  set_time_limit(5m)
  var rng = random.new(1)
  steps = List.filled_by(400, _ => random_step(edit rng))
  with_server(() => {
    model = compare(steps)
    expect model.head_seq() > 50
    expect model.held.any(held => held.status is :rejected and held.is_damaged)
  })
}

test "the server matches the model over a long history with withdrawals" {
  set_time_limit(5m)
  var rng = random.new(each(1, 2))
  steps = List.filled_by(300, _ => {
    if rng.below(5) < 2 { Step.withdraw(u8(rng.below(3))) } else { random_step(edit rng) }
  })

  with_server(() => {
    model = compare(steps)
    expect model.reinstated > 0
    expect model.held.any(held => held.status is :withdrawn and held.is_damaged)
  })
}

test "the server matches the model over a long history with unreadable entries and statuses" {
  set_time_limit(5m)
  var rng = random.new(each(1, 2))
  steps = List.filled_by(300, _ => {
    if rng.below(10) == 0 {
      Step.withdraw(u8(rng.below(3)))
    } else {
      random_step(edit rng, [:action, :details, :status])
    }
  })

  with_server(() => {
    model = compare(steps)
    expect model.reinstated > 0 and model.held.any(held => held.status is :unknown)
  })
}
