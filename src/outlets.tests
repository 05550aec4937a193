import ./helpers { banning, line, outlet_json }

fn read_one(source: Str) -> Outlet { read("[{source}]")[0] }

test "a category is found in any case, or else by its parent" {
  outlet = read_one(
    outlet_json(
      categories: `"categories": {"EDEBİYAT": "10", "Edebiyat / Şiir": "12", "Isı": "70"}`
    )
  )
  expect outlet.category_for(line("edebiyat/ŞİİR/Divan")) == line("12")
  expect outlet.category_for(line("Edebiyat/Roman")) == line("10")
  expect outlet.category_for(line("ISI")) == line("70")
  expect outlet.category_for(line(each("İsi", "Edebiyatçılar"))) is none
  expect outlet.category_for(none) is none
}

test "the default category takes the rest" {
  outlet = read_one(outlet_json(categories: `"default_category": "Diğer"`))
  expect outlet.category_for(line("Tarih/Osmanlı")) == line("Diğer")
  expect outlet.category_for(none) == line("Diğer")
}

test "an outlet may have no grades and no categories" {
  outlet = read_one(`{"name": "pazar", "format": "csv", "limits": {"title": 60}, "grades": []}`)
  expect outlet.category_for(line("Edebiyat")) is none
}

test "a name has to be safe for a file, and the outlet's own" {
  expect read_one(outlet_json(name: each("", "../a", "Pazar", "a.b"))) fails json.Error { .. }
  expect read("[{outlet_json()}, {outlet_json()}]") fails Invalid.repeated_name("pazar")
  expect read("[]") fails Invalid.no_outlets
}

test "rules that could be read two ways are refused" {
  other = each(`{"label": "A", "at_least": "poor"}`, `{"label": "B", "at_least": "good"}`)
  expect read_one(
    outlet_json(grades: `{"label": "A", "at_least": "good"}, ` + other)
  ) fails Invalid.ambiguous_grades("pazar")
  expect read_one(
    outlet_json(categories: `"categories": {"Şiir": "1", "ŞİİR": "2"}`)
  ) fails Invalid.repeated_category("pazar", "ŞİİR")
  expect read_one(outlet_json(fields: `, "require": ["isbn"]`)) fails json.Error { .. }
}

test "banned words may be left out, empty or repeated" {
  expect read_one(outlet_json(fields: each("", `, "banned_words": []`))).banned_words == banning([])
  expect read_one(outlet_json(fields: `, "banned_words": ["kargo", "Kargo", "kargo"]`)).banned_words
    == banning(["kargo"])
}
