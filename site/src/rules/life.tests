import ./samples { born_in_2000, span }

test "putting a span again replaces it" {
  leeds = span(:home, "Leeds", "2000-01-01")
  var life = born_in_2000([leeds, span(:job, "Bakery", "2018-05-01")])
  life.put(Span { ..leeds, name: "York" })
  expect life.spans.map(it => it.name) == ["York", "Bakery"]
  life.remove(leeds.id)
  life.remove(leeds.id)
  expect life.spans.map(it => it.name) == ["Bakery"]
}

test "saved text that breaks a rule isn't read" {
  life =
    born_in_2000([span(:home, "A", "2001-01-01", end: "2002-01-01"), span(:job, "B", "2001-01-01")])
  text = json.encode(life)
  expect json.try_decode<Life>(text) == life
  expect json.try_decode<Life>(text.replace("2002-01-01", "2000-12-31")) is none
  expect json.try_decode<Life>(text.replace("2000-01-01", "0200-01-01")) is none
  expect json.try_decode<Life>(text.replace("B 2001", "A 2001")) is none
}
