expect names_like(" los angeles") == ["America/Los_Angeles"]

test "a zone's whole name finds that zone first" {
  expect names.all(name => names_like(name)[0] == name)
}
