test "the storeroom is asked for the usage of the given days, and for receipts last" {
  receipts =
    `{"records": [{"id": "r1", "order": "PO/1", "line": 2, "quantity": 3, "unit": "case"}]}`
  empty = web.reply(200, `{"records": []}`)
  var http = web.FakeHttp { replies: [empty, empty, empty, web.reply(200, receipts)] }
  api = web.Client { site: web.site("https://store.example") }
  with Http = edit http {
    records = read(
      api,
      read_items(api),
      Date { year: 2027, month: 2, day: 1 },
      Date { year: 2027, month: 2, day: 28 },
      ["PO/1"],
    )
    expect records.receipts
      == [Receipt { id: "r1", order: "PO/1", line: 2, quantity: 3, unit: :case }]
  }

  expect http.sent.map(call => "{call.url}".replace("https://store.example", ""))
    == ["/items", "/usage?from=2027-02-01&to=2027-02-28", "/lots", "/receipts?order=PO%2F1"]
}
