fn read_names(edit http: web.FakeHttp) -> List<Text> {
  api = with_retries(web.Client { site: web.site("https://store.example") })
  with Http = edit http {
    wording = Wording { list: "the names", record: "name" }
    read_all<Text, Text>(api, "/names?kind=all", wording, name => name)
  }
}

fn serving(bodies: [Str]) -> web.FakeHttp {
  web.FakeHttp { replies: bodies.map(body => web.reply(200, body)) }
}

test "every page is read, even after an empty one" {
  var http = serving([
    `{"records": ["a"], "next": "p 2"}`,
    `{"records": [], "next": "p3"}`,
    `{"records": ["b"], "next": null}`,
  ])
  expect read_names(edit http) == ["a", "b"]
  expect "{http.sent[1].url}" == "https://store.example/names?kind=all&after=p%202"
}

test "a broken list is refused" {
  (second_page, reason) = each(
    (`{"records": ["a"]}`, "listed twice"),
    (`{"records": [], "next": "p2"}`, "circle"),
    (`{"error": "try later"}`, "records"),
  )
  var http = serving([`{"records": ["a"], "next": "p2"}`, second_page])
  _ = read_names(edit http) catch e {
    expect e.operator_message().contains(reason)
    return
  }

  expect false
}

// Each page has the records that `records_on` gives it, and a next page that's never the last.
fn endless(records_on: fn(Int) -> Text, cursor_on: fn(Int) -> Int) -> web.FakeHttp {
  bodies = List.filled_by(1100, n => "\{\"records\":[{records_on(n)}],\"next\":\"{cursor_on(n)}\"}")
  web.FakeHttp { replies: bodies.map(body => web.reply(200, body)) }
}

fn gives_up_by_itself(edit http: web.FakeHttp) -> Bool {
  _ = read_names(edit http) catch _ { return http.sent.size < 1100 }
  false
}

test "a list that goes on with empty pages is refused" {
  var http = endless(_ => "", n => n)
  expect gives_up_by_itself(edit http)
}

type PageCount = Int where 0 <= it <= 50

test "a list that stops bringing anything new is refused, however it goes on" (
  good_pages: PageCount,
  repeats_records: Bool,
  cursor_cycle: u16?,
) {
  var http = endless(
    n => if n < good_pages { "\"{n}\"" } else if repeats_records { "\"0\"" } else { "" },
    n => if cursor_cycle is some(last) { n % (Int(last) + 1) } else { n },
  )
  expect gives_up_by_itself(edit http)
}

test "long runs of empty pages are read, if records come between them" {
  bodies = List.filled_by(2000, n => match n {
    999 => `{"records": ["a"], "next": "a"}`
    1999 => `{"records": ["b"]}`
    else => "\{\"records\": [], \"next\": \"{n}\"}"
  })

  var http = web.FakeHttp { replies: bodies.map(body => web.reply(200, body)) }
  expect read_names(edit http) == ["a", "b"]
}
