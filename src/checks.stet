// Auditors' checks of the whole chain, and the reports that are kept of them.
import error
import format { Flat }
import json { AsText, Json }
import sql { Row }
import server/db { Page, Tx }
import server/http { Created, SignedIn }
import server/members_sql
import server/owned
import server/row
import server/slots
import server/verbs { Verbs }
import ./audit { Audit, Conclusion, Finding, Verdict }
import ./chain { Head }
import ./entry { Hash, largest_seq }
import ./ledger
import ./overload { busy }

pub fn add_routes(edit router: http.Router<Text>) {
  router.with(http.Options { time_limit: 30m }, group => group.write("POST /checks", run_check))
  router.read("GET /checks", list_reports)
  router.read("GET /checks/:id", show_report)
}

data Summary is Json {
  id: Int,
  by: Text,
  checked_at: Moment,
  head: AsText<Head>,
  noted: AsText<List<Head>>,
  verdict: Verdict,
  finding_count: Int,
  gaps: Int,
  waiting: Int,
}

Summary is Row {
  by as "checked_by"
  head as "checked_head"
}

data Report is Json, Row { summary: Flat<Summary>, findings: AsText<List<Finding>> }

fn list_reports(_: SignedIn<Text>, paging: owned.Wanted<200>) -> Page<Summary> {
  rows: sql.Rows<Summary> = "select * from report"
  db.page<Summary>(rows, "id desc", paging.page())
}

fn show_report(_: SignedIn<Text>, id: Int) -> Report {
  error.found(db.one<Report>("select * from report where id = {id}"))
}

type NotedSeq = Int where 0 <= it <= largest_seq
data Noted is Json { seq: NotedSeq, hash: Hash }
type NotedList = List<Noted> where it.size <= 100
data CheckRequest is Json { noted: NotedList = [] }

const most_findings = 1_000

// A check holds a connection and much of a core for as long as it runs.
const one_at_a_time = slots.Limit { name: "checks", max_per_key: 1 }

fn run_check(caller: SignedIn<Text>, request: CheckRequest) -> Created<Report> {
  // A check writes nothing but its report, and saves just what it found.
  claim never uses db.Db.write except [save]
  claim before save(report) { last examine returned found and report == found }

  member = members_sql.get(caller.id) else fail error.new(401)
  noted = request.noted.map(given => Head { seq: given.seq, hash: given.hash })
  saved = slots.try_run(one_at_a_time, "", () => {
    var nothing = ()  // A long snapshot takes somewhere to write to, and a check needs none.
    save(db.long_snapshot(edit nothing, (tx, _) => examine(edit tx, member.name, noted)))
  })

  Created(saved else fail busy())
}

// `tx` has to see a single moment, or entries that were verified meanwhile would look stray.
fn examine(edit tx: Tx, by: Str, given: [Head]) -> Report {
  // The verdict is for the report's own head and noted heads, which include all that were given.
  claim if succeeds {
    last check_chain(_, checked_head, checked_noted) returned conclusion
      and result.summary.value.verdict == conclusion.verdict
      and result.summary.value.head.value == checked_head
      and result.summary.value.noted.value == checked_noted
      and every each_head in given { checked_noted.has(each_head) }
  }

  head = ledger.head(edit tx)
  checked_at = row.required(tx.one<Moment>("select now()"))
  id = row.required(tx.one<Int>("select coalesce(max(id), 0) + 1 from report"))
  gaps = row.required(tx.one<Int>("select count(*) from {ledger.gaps()} as gap"))
  waiting = ledger.count_waiting(edit tx)

  var noted = copy given
  if highest_unbroken_head(edit tx) is some(earlier) { noted.push(earlier) }
  noted.sort_by(each_head => (each_head.seq, each_head.hash[..]))
  noted.dedup()

  Conclusion { verdict, finding_count, findings } = check_chain(edit tx, head, noted)
  summary = Summary {
    id,
    by,
    checked_at,
    head: AsText(head),
    noted: AsText(noted),
    verdict,
    finding_count,
    gaps,
    waiting,
  }

  Report { summary: Flat(summary), findings: AsText(findings) }
}

fn highest_unbroken_head(edit tx: Tx) -> Head? {
  tx.one<AsText<Head>>("""
    select checked_head from report where verdict = 'unbroken'
    order by (checked_head ->> 'seq')::bigint desc, id limit 1
    """)?.value
}

fn check_chain(edit tx: Tx, head: Head, noted: [Head]) -> Conclusion {
  claim if succeeds {
    last Audit.finish(finished) returned conclusion
      and result == conclusion
      and finished.head == head
      and finished.noted == noted
  }

  var check = Audit(head, noted, most_findings)
  ledger.each_verified(edit tx, link => check.add(link))
  check.finish()
}

// A report's id is the next that its check saw. If that's taken, another copy has saved a report
// which this one knew nothing of.
fn save(report: Report) -> Report {
  summary = report.summary.value
  db.execute_one<Report>("""
    insert into report
      (id, checked_by, checked_at, checked_head, noted, verdict, finding_count, gaps, waiting,
        findings)
    values ({summary.id}, {summary.by}, {summary.checked_at}, {summary.head}, {summary.noted},
      {summary.verdict}, {summary.finding_count}, {summary.gaps}, {summary.waiting},
      {report.findings})
    on conflict (id) do nothing returning *
    """)
    else fail busy()
}
