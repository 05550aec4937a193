import ./helpers { chars_with, invisible_chars }

test "spaces, line breaks and control characters become single spaces" {
  expect Line.read(" Kürk\u{a0}Mantolu \r\n\u{1b}Madonna\t")?.value == "Kürk Mantolu Madonna"
  expect Line.read(each("", " ", "\n\u{a0}")) is none
}

test "a dot that's a separate character joins its letter" {
  expect Line.read("I\u{307}zmir, i\u{307}stanbul, S\u{327}ile")?.value == "İzmir, istanbul, Şile"
}

test "no invisible character makes a word" {
  for c in invisible_chars() {
    expect Line.read("{c}") is none
    expect Line.read("{c} Kürk {c} Mantolu")?.value == "Kürk Mantolu"
  }
}

test "a line can't change the direction of the text after it" {
  for c in chars_with("Bidi_Control") { expect Line.read("{c}I{c}\u{307}z{c}")?.value == "İz" }
}

test "an Ottoman word keeps the character that holds its letters apart" {
  expect Line.read("نامه\u{200c}لر")?.value == "نامه\u{200c}لر"
}
