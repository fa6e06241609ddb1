test "the circles' flags sort first and the unbalanced ones last, as a page takes them to" {
  expect Flag.all.all(flag => Flag.circular.name <= flag.name <= Flag.unbalanced.name)
}
