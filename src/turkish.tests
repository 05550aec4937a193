expect upper("Diyarbakır'ın ilçeleri") == "DİYARBAKIR'IN İLÇELERİ"
expect lower("ISPARTA İLİ, IĞDIR") == "ısparta ili, ığdır"
expect Case.as_written.apply("iNCE Memed") == "iNCE Memed"

test "title case" {
  expect Case.title.apply("ışık ve istanbul'un içi") == "Işık ve İstanbul'un İçi"
  expect Case.title.apply("KIRIK İNCİ VE IRMAK") == "Kırık İnci ve Irmak"
  expect Case.title.apply("II. ABDÜLHAMİD (XIX. YÜZYIL)") == "II. Abdülhamid (XIX. Yüzyıl)"
  expect Case.title.apply("TBMM zabıtları 1950'ler") == "TBMM Zabıtları 1950'ler"
  expect Case.title.apply("ya istiklal Ya ölüm Mü?") == "Ya İstiklal ya Ölüm mü?"
  expect Case.title.apply("T.C. TARİHİ") == "T.C. Tarihi"
  expect Case.title.apply("TDK YAYINLARI") == "TDK Yayınları"
}

test "title case sees a numeral, an acronym or a suffix that touches punctuation" {
  expect Case.title.apply("II.ABDÜLHAMİD") == "II.Abdülhamid"
  expect Case.title.apply("TBMM'NİN TARİHİ") == "TBMM'nin Tarihi"
  expect Case.title.apply("A.B.D.'de bir yıl") == "A.B.D.'de Bir Yıl"
}

test "a title that's rightly cased stays so, and comes back from capitals" {
  for start in ["", "Osmanlı ", "'", "Osmanlı ‘", "(", "3.", "XIX.", "Dr."] {
    for stem in ["Işık", "İzmir", "II", "XIV", "I-II", "Cilt-III", "TBMM", "A.B.D.", "1990"] {
      for end in ["", ")", "'", "'ı", "'de", "’nin", "'m", ".Yüzyıl", " ve Divan-ı Hikmet"] {
        title = "{start}{stem}{end}"
        expect Case.title.apply(title) == title
        expect Case.title.apply(upper(title)) == title
      }
    }
  }
}

table Letter      | text: Str | dots: Str {
  small_dotted    | "i"       | "dotted"
  capital_dotted  | "İ"       | "dotted"
  small_dotless   | "ı"       | "dotless"
  capital_dotless | "I"       | "dotless"
  small_other     | "ş"       | ""
  capital_other   | "V"       | ""
  space           | " "       | ""
  period          | "."       | ""
}

test "each I keeps its dot, or its lack of one, in every case" (letters: List<Letter>, case: Case) {
  text = letters.map(letter => letter.text).join("")
  for changed in [case.apply(text), lower(text)] {
    dots = changed.char_list().map(c => match c {
      'i' | 'İ' => "dotted"
      'ı' | 'I' => "dotless"
      else => ""
    })

    expect dots == letters.map(letter => letter.dots)
  }
}

test "no other character turns into an I" {
  for code in 0..=0x1_ffff {
    c = Char.of(u32(code)) else continue
    if c is 'i' | 'İ' | 'ı' | 'I' { continue }
    expect upper_char(c) is not 'i' | 'İ' | 'ı' | 'I'
    expect lower_char(c) is not 'i' | 'İ' | 'ı' | 'I'
  }
}
