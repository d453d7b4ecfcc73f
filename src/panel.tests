test "a note is wrapped to the sidebar, even inside a long word, and loses nothing" {
  expect wrapped("Lock it and tag it, and then tell the control room.")
    == ["Lock it and tag it, and then tell", "the control room."]
  expect wrapped("風".repeat(20)) == ["風".repeat(18), "風風"]
}
