expect upper("Diyarbakır'ın ilçeleri") == "DİYARBAKIR'IN İLÇELERİ"
expect lower("ISPARTA İLİ, IĞDIR") == "ısparta ili, ığdır"
expect Case.as_written.apply("iNCE Memed") == "iNCE Memed"

test "title case" {
  expect Case.title.apply("ışık ve istanbul'un içi") == "Işık ve İstanbul'un İçi"
  expect Case.title.apply("KIRIK İNCİ VE IRMAK") == "Kırık İnci ve Irmak"
  expect Case.title.apply("II. ABDÜLHAMİD (XIX. YÜZYIL)") == "II. Abdülhamid (XIX. Yüzyıl)"
  expect Case.title.apply("TBMM zabıtları 1950'ler") == "TBMM Zabıtları 1950'ler"
  expect Case.title.apply("ya istiklal Ya ölüm Mü?") == "Ya İstiklal ya Ölüm mü?"
  expect Case.title.apply("T.C. TARİHİ") == "T.C. Tarihi"
  expect Case.title.apply("TDK YAYINLARI") == "TDK Yayınları"
}

test "title case sees a numeral, an acronym or a suffix that touches punctuation" {
  expect Case.title.apply("II.ABDÜLHAMİD") == "II.Abdülhamid"
  expect Case.title.apply("TBMM'NİN TARİHİ") == "TBMM'nin Tarihi"
  expect Case.title.apply("A.B.D.'de bir yıl") == "A.B.D.'de Bir Yıl"
}

test "title case has the limits that NOTES.md gives" {
  expect Case.title.apply("Aşk mı, Para mı?") == "Aşk Mı, Para mı?"
  expect Case.title.apply("TÜRKÇE/İNGİLİZCE ŞİİRLERİ-I") == "Türkçe/ingilizce Şiirleri-ı"
  expect Case.title.apply("DĪVĀN VE ВОЙНА") == "DĪVĀN ve ВОЙНА"
}

test "a title that's rightly cased stays so, and comes back from capitals" {
  for start in ["", "Osmanlı ", "'", "Osmanlı ‘", "(", "3.", "XIX.", "Dr."] {
    for stem in ["Işık", "İzmir", "II", "XIV", "I-II", "Cilt-III", "TBMM", "A.B.D.", "1990"] {
      for end in ["", ")", "'", "'ı", "'de", "’nin", "'m", ".Yüzyıl", " ve Divan-ı Hikmet"] {
        title = "{start}{stem}{end}"
        expect Case.title.apply(title) == title
        expect Case.title.apply(upper(title)) == title
      }
    }
  }
}

test "every numeral up to 89 comes back from capitals" {
  for tens in ["", "X", "XX", "XXX", "XL", "L", "LX", "LXX", "LXXX"] {
    for ones in ["", "I", "II", "III", "IV", "V", "VI", "VII", "VIII", "IX"] {
      numeral = tens + ones
      if numeral.is_empty() { continue }
      for title in ["Belleten {numeral}", "({numeral}.Cilt)", "{numeral}-I", "X-{numeral}'lı"] {
        expect Case.title.apply(upper(title)) == title
      }
    }
  }
}

// What may follow a hyphen, in the case that it's due.
table Link                      | text: Str {
  one_letter                    | "i"
  two_letters                   | "ül"
  two_and_suffix                | "ül'ün"
  two_and_letterlike_apostrophe | "ülʼün"
  two_and_digit                 | "ab1"
  three_letters                 | "Işk"
  conjunction                   | "İle"
  long                          | "İngilizce"
  long_and_suffix               | "Şam'ın"
  number                        | "1950ler"
  numeral                       | "XLII"
  acronym                       | "TBMM"
}

test "after a hyphen, three letters or more start with a capital" (links: List<Link>) {
  hyphen = each("-", "\u{2010}", "\u{2011}")
  title = "Türkçe" + links.map(link => hyphen + link.text).join("") + " Sözlük"
  expect Case.title.apply(upper(title)) == title
}

test "a hyphen changes nothing in a text that has small letters" {
  expect Case.title.apply("türkçe-ingilizce sözlük") == "Türkçe-ingilizce Sözlük"
}

table Letter      | text: Str | dots: Str {
  small_dotted    | "i"       | "dotted"
  capital_dotted  | "İ"       | "dotted"
  small_dotless   | "ı"       | "dotless"
  capital_dotless | "I"       | "dotless"
  small_other     | "ş"       | ""
  capital_other   | "V"       | ""
  space           | " "       | ""
  period          | "."       | ""
}

test "each I keeps its dot, or its lack of one, in every case" (letters: List<Letter>, case: Case) {
  text = letters.map(letter => letter.text).join("")
  for changed in [case.apply(text), lower(text)] {
    dots = changed.char_list().map(c => match c {
      'i' | 'İ' => "dotted"
      'ı' | 'I' => "dotless"
      else => ""
    })

    expect dots == letters.map(letter => letter.dots)
  }
}

test "no other character turns into an I" {
  for code in 0..=0x1_ffff {
    c = Char.of(u32(code)) else continue
    if c is 'i' | 'İ' | 'ı' | 'I' { continue }
    expect upper_char(c) is not 'i' | 'İ' | 'ı' | 'I'
    expect lower_char(c) is not 'i' | 'İ' | 'ı' | 'I'
  }
}
