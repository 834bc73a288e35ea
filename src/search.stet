// Auditors' searches of the entries.
import csv
import error
import filters { Filter }
import json { Json }
import settings
import sql { Row }
import time { Date }
import server/db { Page }
import server/db_query { column }
import server/exports
import server/http { SignedIn }
import server/members_sql
import server/owned
import server/sheets
import server/verbs { Verbs }
import ./entry { Action }
import ./ledger { Status }

pub fn add_routes(edit router: http.Router<Text>) {
  router.read("GET /entries", list_entries)
  router.with(exports.long, group => group.stream("GET /entries.csv", download_entries))
}

data Listed is csv.Csv, Json, Row {
  seq: Int,
  status: Status,
  occurred_at: Moment,
  node: Text,
  action: Action,
  actor: Text,
  subject: Text,
  details: Text,
  prev_hash: Text,
  hash: Text,
  received_at: Moment,
}

// `from` and `to` are the first and last days, in UTC, on which the action took place.
data Search is http.Query {
  node: Text? = none,
  action: Action? = none,
  status: Status? = none,
  from: Date? = none,
  to: Date? = none,
}

// The dates aren't part of the filter, since one can't name the year 0, and an entry's time can.
fn Search.within_dates(self) -> sql.Rows<ledger.Entries> {
  if @from is some(first) and @to is some(last) and last < first {
    fail error.bad_request("`to` is before `from`.")
  }

  var rows = ledger.entries()
  if @from is some(first) { rows = rows.where("occurred_at >= {first.start_of_day()}") }
  if @to is some(last) {
    rows = rows.where("occurred_at <= {last.start_of_day() + 24h - 1us}")
  }

  rows
}

fn Search.filter(self) -> Filter {
  var tests = List<Filter>()
  if @node is some(node) { tests.push(filters.compare("node", :equal, :text(node))) }
  if @action is some(action) {
    tests.push(filters.compare("action", :equal, :text(action.name)))
  }

  if @status is some(status) {
    tests.push(filters.compare("status", :equal, :text(status.name)))
  }

  :all_of(tests)
}

// The results are in order of number, and then of arrival.
fn Search.query(self) -> db_query.Query {
  db_query.build("entries", @filter(), [filters.Sort { path: ["seq"] }], _ => {
    db_query.table(
      @within_dates(),
      fields: [
        column("id", :int),
        column("seq", :int),
        column("status", :text),
        column("occurred_at", :time),
        column("node", :text),
        column("action", :text),
        column("actor", :text),
        column("subject", :text),
        column("details", :text),
        column("prev_hash", :text),
        column("hash", :text),
        column("received_at", :time),
      ],
      rule: filters.everything(),
    )
  })
}

fn list_entries(_: SignedIn<Text>, search: Search, paging: owned.Wanted<200>) -> Page<Listed> {
  search.query().page<Listed>(paging.page())
}

// Where a spreadsheet is kept until it has been downloaded.
pub data Spool { folder: Path }

// The rows are read from one snapshot into a file, so a sheet shows the chain as it was at one
// moment, and a slow download doesn't hold a connection to the database.
fn download_entries(caller: SignedIn<Text>, edit out: http.Stream, search: Search) {
  query = search.query()
  exports.send_with(
    settings.Given<Spool>.get().folder,
    caller.id,
    exports.File { name: "entries.csv", content_type: sheets.content_type },
    spool => {
      var sheet = csv.Writer.for_people(',')
      sheet.write_header<Listed>()
      sheets.add(edit spool, edit sheet)
      db.each_batch(query.select<Listed>(), (batch: List<Listed>) => {
        for listed in batch {
          sheet.write_record(listed) catch _ { panic("the header has a column for each field") }
        }

        sheets.add(edit spool, edit sheet)
      })
    },
    () => members_sql.get(caller.id) is some(member) and not member.disabled,
    edit out,
  )
}
