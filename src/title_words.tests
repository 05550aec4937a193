import ./helpers { book, offer_of, volume }

fn title(copies: [Text], max: Int = 200, case: Case = :as_written) -> Text? {
  fit(offer_of(copies), case, Limit { max, unit: :characters })
}

test "a signed first printing" {
  signed = [book("k", "novel", `"price": 1, "signatures": [{"by": "author"}]`)]
  expect title(signed)
    == "Saatleri Ayarlama Enstitüsü - Ahmet Hamdi Tanpınar - İmzalı - 1. Baskı - Remzi Kitabevi - 1961"
  expect title(signed, 62, :upper)
    == "SAATLERİ AYARLAMA ENSTİTÜSÜ - A. H. TANPINAR - İMZALI - 1. BS."
  expect title(signed, 40) == "Saatleri Ayarlama Enst. - A. H. Tanpınar"
}

test "a translator's signature and a later printing aren't advertised" {
  fields = `"price": 1, "printing": 2, "signatures": [{"by": "translator"}], "authors": []`
  expect title([book("k", "novel", fields)])
    == "Saatleri Ayarlama Enstitüsü - Remzi Kitabevi - 1961"
}

test "a subtitle and several authors" {
  fields = `"price": 1, "title": "IŞIK", "subtitle": "ilk şiirler", "authors": ["Oktay Rifat", "Melih Cevdet Anday"]`
  expect title([book("k", "blank", fields)], 200, :title)
    == "Işık - İlk Şiirler - Oktay Rifat, Melih Cevdet Anday"
  expect title([book("k", "blank", fields)], 30, :title) == "Işık - O. Rifat, M. C. Anday"
}

test "a title says which volumes there are, and warns of what's missing" {
  no_pages = `, "defects": [{"kind": "missing_pages"}]`
  expect title([volume(1), volume(2), volume(3), volume(4)])
    == "İnce Memed 4 Cilt Takım - Yaşar Kemal - 2004"
  expect title([volume(1), volume(2), volume(3), volume(4, no_pages)], 38)
    == "İnce Memed 4 Cilt Takım (EKSİK SAYFA)"
  expect title([volume(1), volume(4)], 32) == "İnce Memed 2/4 Cilt (EKSİK CİLT)"
  expect title([volume(3, no_pages)], 40) == "İnce Memed 3. Cilt (EKSİK SAYFA VE CİLT)"
}

test "an author's surname stays whole when it isn't the last word" {
  (author, short) = each(
    ("İsmail Hakkı Uzunçarşılı (haz.)", "İ. H. Uzunçarşılı (haz.)"),
    ("Karaosmanoğlu, Yakup Kadri", "Karaosmanoğlu, Y. Kadri"),
  )
  fields = "\"price\": 1, \"title\": \"Anılar\", \"authors\": [\"{author}\"]"
  expect title([book("k", "blank", fields)], 33) == "Anılar - {short}"
}

test "a title can't turn its warning back to front" {
  fields = `"price": 1, "title": "Çile\u202e", "defects": [{"kind": "missing_pages"}]`
  expect title([book("k", "blank", fields)]) == "Çile (EKSİK SAYFA)"
}
