// Auditors' searches of the entries.
import csv
import error
import filters { Filter }
import format { Flat }
import json { Json }
import sql
import tasks
import time { Date }
import url
import server/db { Page }
import server/db_query { column }
import server/http { SignedIn }
import server/owned
import server/sheets
import server/verbs { Verbs }
import ./entry { Action }
import ./ledger { Mark, ReadableEntry, Status }

pub fn add_routes(edit router: http.Router<Text>) {
  router.read("GET /entries", list_entries)
  router.stream("GET /entries.csv", download_entries)
}

// `from` and `to` are the first and last days, in UTC, on which the action took place.
data Search is http.Query {
  node: Text? = none,
  action: Action? = none,
  status: Status? = none,
  from: Date? = none,
  to: Date? = none,
}

const parameters: [Str] = ["node", "action", "status", "from", "to", "limit", "after"]

// A query that has no other parameter. The library would ignore one, and a misspelled filter would
// then give every entry.
type KnownParameters {}

KnownParameters is http.Input {
  source = :query
  fn read(request: http.Request, _name: Str) -> KnownParameters {
    (_, query) = request.target().cut('?')
    for sent in url.parse_query(query else "") {
      if not parameters.has(sent.name) {
        fail error.with_field(error.bad_request("a search has no such parameter"), sent.name)
      }
    }

    KnownParameters {}
  }
}

// The entries with the right status and dates. A filter can't name the year 0, and an entry's time
// can.
fn Search.rows(self, then: Mark, now: Mark) -> sql.Rows<ledger.EntryColumns> {
  if @from is some(first) and @to is some(last) and last < first {
    fail error.bad_request("`to` is before `from`.")
  }

  var rows = ledger.entries_at(then, now, @status)
  if @from is some(first) { rows = rows.where("occurred_at >= {first.start_of_day()}") }
  if @to is some(last) {
    rows = rows.where("occurred_at <= {last.start_of_day() + 24h - 1us}")
  }

  rows
}

fn Search.filter(self) -> Filter {
  var tests = List<Filter>()
  if @node is some(node) { tests.push(filters.compare("node", :equal, :text(node))) }
  if @action is some(action) {
    tests.push(filters.compare("action", :equal, :text(action.name)))
  }

  :all_of(tests)
}

// Searches the entries as they were at `then`, in order of number and then of arrival.
fn Search.query(self, then: Mark, now: Mark) -> db_query.Query {
  db_query.build("entries", @filter(), [filters.Sort { path: ["seq"] }], _ => {
    db_query.table(
      @rows(then, now),
      fields: [
        column("id", :int),
        column("seq", :int),
        column("readable_seq", :int),
        column("readable_status", :text),
        column("readable_occurred_at", :time),
        column("node", :text),
        column("action", :text),
        column("actor", :text),
        column("subject", :text),
        column("details", :text),
        column("prev_hash", :text),
        column("hash", :text),
        column("readable_received_at", :time),
      ],
      rule: filters.everything(),
    )
  })
}

// Reads a page of the entries as they were at `began`, or else as they are now. Returns it with the
// moment that it shows.
fn read_page(search: Search, began: Mark?, wanted: db.PageRequest) -> (Page<ReadableEntry>, Mark) {
  db.snapshot(tx => {
    // Postgres would otherwise reuse a plan that was made without the search's values. That takes
    // any two dates to match few entries, and so finds and sorts all of them for each page.
    _ = tx.one<Text>("select set_config('plan_cache_mode', 'force_custom_plan', true)")
    now = ledger.mark(edit tx)
    then = began else now
    (search.query(then, now).page_in<ReadableEntry>(edit tx, wanted), then)
  })
}

data Rechecked is csv.Csv, Json { stored: Flat<ReadableEntry>, intact: Bool }

fn recheck(take stored: ReadableEntry) -> Rechecked {
  intact = stored.is_intact()
  Rechecked { stored: Flat(stored), intact }
}

fn list_entries(
  _: SignedIn<Text>,
  _known: KnownParameters,
  search: Search,
  paging: owned.Wanted<200>,
) -> Page<Rechecked> {
  (page, _) = read_page(search, none, paging.page())
  Page { items: page.items.map(recheck), next: page.next }
}

// Each page is a query of its own, so a slow download doesn't hold a connection to the database.
// They all show the same moment, or a sheet could have a verified entry and not the one before it.
fn download_entries(
  _: SignedIn<Text>,
  edit out: http.Stream,
  _known: KnownParameters,
  search: Search,
) {
  out.send_with(http.bytes(200, sheets.content_type, []).as_attachment("entries.csv"), to => {
    var sheet = csv.Writer.for_people(','), wanted = db.PageRequest { limit: 500 }
    var began: Mark? = none
    to.add("\u{feff}")  // Without this mark, Excel garbles letters that aren't ASCII.
    sheet.write_header<Rechecked>()
    to.add(sheet.take_text())
    loop {
      (page, moment) = tasks.limit_waits(query_limit, () => read_page(search, began, wanted))
      began = moment
      for stored in take page.items {
        sheet.write_record(recheck(stored)) catch _ {
          panic("the header has a column for each field")
        }

        // Sending restarts the limit on CPU time, which a whole page of large entries could reach.
        to.add(sheet.take_text())
      }

      wanted.after = some(page.next else break)
    }
  })
}

// A download has no time limit, but shouldn't wait long for a database that has stopped answering.
const query_limit = 30s
