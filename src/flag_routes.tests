test "the unbalanced flags sort last, as a page takes them to" {
  expect Flag.all.all(flag => flag.name <= Flag.unbalanced.name)
}
