test "given names become initials" {
  expect short_forms("İhsan Irmak Anar").map(forms => forms.1) == ["İ.", "I.", "Anar"]
  expect short_forms("J.R.R. von Berg").map(forms => forms.1) == ["J.R.R.", "von", "Berg"]
  expect short_forms("Fuzuli").map(forms => forms.1) == ["Fuzuli"]
}

fn shortest(name: Str) -> Text { short_forms(name).map(forms => forms.1).join(" ") }

test shortest {
  "Halil İnalcık v.d."          => "H. İnalcık v.d."
  "Mehmet Kaplan haz."          => "M. Kaplan haz."
  "Alexandre Dumas fils"        => "A. Dumas fils"
  "Tarık Dursun K."             => "T. Dursun K."
  "Tanpınar A. H."              => "Tanpınar A. H."
  "Alexandre Dumas PÈRE"        => "A. Dumas PÈRE"
  "ALEXANDRE DUMAS FİLS"        => "A. DUMAS FİLS"
  "ALEXANDRE DUMAS FILS"        => "A. D. FILS"
  "Ahmet Hamdi Tanpınar."       => "A. Hamdi Tanpınar."
  "Louis J.-M. Daguerre"        => "L. J.-M. Daguerre"
  "Tarık Dursun K.-A. Kadir"    => "T. D. K.-A. Kadir"
  "Tarık Dursun K. - A. Kadir"  => "T. Dursun K. - A. Kadir"
  "Halil İnalcık v.d.-A. Kadir" => "H. İnalcık v.d.-A. Kadir"
  "John R V Tolkien"            => "J. R V Tolkien"
  "Ahmet Mithat Efendi"         => "A. M. Efendi"
  "Metin And"                   => "Metin And"
}

table Person    | full: Str              | short: Str {
  plain         | "Azra Erhat"           | "A. Erhat"
  three_names   | "İhsan Oktay Anar"     | "İ. O. Anar"
  one_name      | "Fuzuli"               | "Fuzuli"
  initial       | "A. Kadir"             | "A. Kadir"
  particle      | "Guy de Maupassant"    | "G. de Maupassant"
  inverted      | "Günyol, Vedat"        | "Günyol, Vedat"
  editor        | "Halil İnalcık (haz.)" | "H. İnalcık (haz.)"
  and_others    | "İlber Ortaylı vd."    | "İ. Ortaylı vd."
  junior        | "Kurt Vonnegut Jr."    | "K. Vonnegut Jr."
  dotted_others | "Halil İnalcık v.d."   | "H. İnalcık v.d."
  son           | "Alexandre Dumas fils" | "A. Dumas fils"
  last_initial  | "Tarık Dursun K."      | "T. Dursun K."
  sultan        | "III Selim"            | "III Selim"
  king          | "Henry VIII"           | "Henry VIII"
}

table Joiner  | text: Str {
  comma       | ", "
  tight_comma | ","
  semicolon   | "; "
  dash        | " - "
  hyphen      | "-"
  slash       | " / "
  ampersand   | " & "
  conjunction | " ve "
}

test "each person keeps their surname, however they're listed" (
  first: Person,
  others: List<(Joiner, Person)>,
  case: turkish.Case,
) {
  full = first.full + others.map(((joiner, person)) => joiner.text + person.full).join("")
  expected = first.short
    + others
      .map(((joiner, person)) => {
        // Without a space before it, a given name is part of the word that has the last surname.
        if joiner.text.ends_with(" ") { return joiner.text + person.short }
        joiner.text + (person.full.words().list()[..1] + person.short.words().list()[1..]).join(" ")
      })
      .join("")

  // "K.-A." reads as one person's initials, as "J.-M." does.
  as_read = expected.replace("Dursun K.-A. Kadir", "D. K.-A. Kadir")
  expect turkish.lower(shortest(case.apply(full))) == turkish.lower(as_read)
}

test "an L in a name isn't a numeral" {
  expect short_forms("Samuel L Jackson").map(forms => forms.1) == ["S.", "L", "Jackson"]
  expect short_forms("LIV ULLMANN").map(forms => forms.1) == ["L.", "ULLMANN"]
}

test "only the last word makes an institution" {
  expect short_forms("Kurumu Bilen Adam").map(forms => forms.1) == ["K.", "B.", "Adam"]
  expect short_forms("Ayşe Kurumuş").map(forms => forms.1) == ["A.", "Kurumuş"]
}
