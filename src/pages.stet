// Reads a list that a server sends a page at a time. Both servers page their lists the same way.
import error
import json { Json, RawJson }
import system
import web

// Each record is read by itself, so that an error can say which one it's about.
data Page is Json { records: List<RawJson>, next: Text? }

// What the errors call a list and one of its records, as in "the receipts for PO-1" and "receipt R1
// for PO-1", where `scope` is " for PO-1".
pub data Wording { list: Text, record: Text, scope: Text = "" }

// A server may filter a page down to nothing, but this many in a row mean that its list won't end.
const max_empty_run = 1000

// The program only reads, so a call that fails can simply be made again.
pub fn with_retries(take api: web.Client) -> web.Client {
  web.Client { ..api, retry: web.Retry { max_attempts: 3 } }
}

fn Wording.unreadable(self, which: Str, reason: Str) -> error.Error {
  error.other(system.unquoted_line("in {@list}{@scope}, {which}: {reason}"))
}

fn Wording.repeated(self, id: Str) -> error.Error {
  label: Text = "{@record} {id}{@scope}"
  error.other("{label} is listed twice")
}

spec fn has_no_repeats<Id: Exact>(ids: [Id]) -> Bool {
  every i, id in ids {
    every j, other in ids { i == j or id != other }
  }
}

// Returns the whole list or fails, since a part of it would give a wrong forecast. A list that
// shifts between pages can repeat a record, which would then be counted twice, so that fails too.
//
// An `Id` has just the fields that tell a record from the others in its list. It also names the
// record in an error, and is read by itself if the record can't be read as a whole.
pub fn read_all<T: Json + Owned, Id: Json + Owned + Copy + Key + Shown>(
  api: web.Client,
  path: Url,
  wording: Wording,
  id_of: fn(T) -> Id,
) -> List<T> {
  claim if succeeds { has_no_repeats(result.map(id_of)) }
  claim if succeeds {
    web.Client.get_json never failed and RawJson.decode<T> never failed
  }

  claim if succeeds {
    any web.Client.get_json<Page>(_, _) returned final { final.next is none }
  }

  var records = List<T>(), ids = Set<Id>(), cursors = Set<Text>()
  var address = copy path, empty_run = 0
  loop {
    invariant has_no_repeats(records.map(id_of))
      and every seen in records.map(id_of) { ids.has(seen) }

    page_number = cursors.size + 1
    Page { records: page, next } = api.get_json<Page>(address) catch e {
      fail wording.unreadable("page {page_number}", e.operator_message())
    }

    empty_run = if page.is_empty() { empty_run + 1 } else { 0 }
    for at, sent in page {
      record = sent.decode<T>() catch e {
        place: Text = "page {page_number}, record {at + 1}"
        which = json.try_decode<Id>(sent.text()).map(id => "{id} ({place})") else place
        field: Str = if e.path.is_empty() { "the record" } else { e.path }
        fail wording.unreadable(which, "{field} {e.reason}")
      }

      id = id_of(record)
      if not ids.add(id) { fail wording.repeated("{id}") }
      records.push(record)
    }

    cursor = next else return records
    if cursors.has(cursor) { fail error.other("its pages go round in a circle") }
    if empty_run == max_empty_run { fail error.other("it keeps sending empty pages") }
    cursors.add(cursor)
    address = path.add_query_param("after", cursor)
  }
}
