test "spaces, line breaks and control characters become single spaces" {
  expect Line.read(" Kürk\u{a0}Mantolu \r\n\u{1b}Madonna\t")?.value == "Kürk Mantolu Madonna"
  expect Line.read(each("", " ", "\n\u{a0}")) is none
}

test "a dot that's a separate character joins its letter" {
  expect Line.read("I\u{307}zmir, i\u{307}stanbul, S\u{327}ile")?.value == "İzmir, istanbul, Şile"
}
