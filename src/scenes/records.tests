// Writes the servers' records as JSON. Unless a test says otherwise, a record is for the supply G
// and counts single items. A day is counted from today, which is Monday 2027-03-01 in every scene.
import time { Date }

pub type Pack = each | box | case

pub fn date_text(day: Int) -> Text {
  "{Date { year: 2027, month: 3, day: 1 }.plus_days(day) else panic("it's a date")}"
}

// The fields are written with ' for each " of the JSON.
pub fn object(fields: Str) -> Text { "\{{fields}}".replace("'", "\"") }

fn amount(count: Int, pack: Pack) -> Text { "'quantity':{count},'unit':'{pack.name}'" }

fn date_or_null(day: Int?) -> Text { day.map(known => "'{date_text(known)}'") else "null" }

// With no value, these leave the field out.
fn json_field(name: Str, value: Str?) -> Text { value.map(json => ",'{name}':{json}") else "" }
fn text_field(name: Str, value: Str?) -> Text { value.map(text => ",'{name}':'{text}'") else "" }

// Each argument after the code is JSON, so that a test can get it wrong.
pub fn item_of(
  code: Str = "G",
  old_codes: Str? = none,
  substitutes: Str? = none,
  per_box: Str? = "100",
  per_case: Str? = "1000",
  lead_days: Str? = none,
) -> Text {
  lists = json_field("old_codes", old_codes) + json_field("substitutes", substitutes)
  packs = json_field("per_box", per_box) + json_field("per_case", per_case)
  object("'code':'{code}','name':'Gloves'{lists}{packs}{json_field("lead_days", lead_days)}")
}

// By default its id is its code.
pub fn lot_of(
  count: Int,
  pack: Pack = :each,
  expires: Int? = none,
  code: Str = "G",
  id: Str? = none,
) -> Text {
  what = "'id':'{id else code}','item':'{code}',{amount(count, pack)}"
  object("{what},'expires':{date_or_null(expires)}")
}

pub fn use_of(
  day: Int,
  count: Int = 100,
  pack: Pack = :each,
  code: Str = "G",
  id: Str? = none,
) -> Text {
  own_id: Text = "{code}{day}-{count}"
  object("'id':'{id else own_id}','item':'{code}',{amount(count, pack)},'date':'{date_text(day)}'")
}

// 100 on each of the last 28 days under each code, beginning with yesterday.
pub fn daily_usage(codes: [Str]) -> List<Text> {
  codes.flat_map(code => List.filled_by(28, ago => use_of(-1 - ago, code: code)))
}

pub fn delivery_of(id: Str?, count: Int, promised: Int?, expires: Int? = none) -> Text {
  dates = "'promised':{date_or_null(promised)},'expires':{date_or_null(expires)}"
  object("'quantity':{count},{dates}{text_field("id", id)}")
}

pub fn line_of(
  ordered: Int,
  delivered: Int,
  deliveries: [Text],
  order: Str = "PO-1",
  line: Int = 1,
  pack: Pack = :each,
  code: Str = "G",
) -> Text {
  what = "'order':'{order}','line':{line},'item':'{code}','unit':'{pack.name}'"
  counts = "'ordered':{ordered},'delivered':{delivered}"
  object("{what},{counts},'deliveries':[{deliveries.join(",")}]")
}

// An order of one line, which is all to come in one delivery.
pub fn order_of(
  order: Str,
  count: Int,
  promised: Int?,
  expires: Int? = none,
  pack: Pack = :each,
  code: Str = "G",
) -> Text {
  line_of(count, 0, [delivery_of(none, count, promised, expires)], order, 1, pack, code)
}

pub fn receipt_of(
  delivery: Str?,
  count: Int,
  pack: Pack = :each,
  order: Str = "PO-1",
  line: Int = 1,
  id: Str = "R1",
) -> Text {
  key = "'id':'{id}','order':'{order}','line':{line}"
  object("{key},{amount(count, pack)}{text_field("delivery", delivery)}")
}
