test "an entry with one version has an exact share" {
  expect share([Movement { made: 0, taken: 7 }])
    == Balance { taken: Range { least: 7, most: 7 }, left: Range { least: -7, most: -7 } }
}

test "rivals span a range, and aren't added together" {
  both = share([Movement { made: 5, taken: 0 }, Movement { made: 8, taken: 0 }])
  expect both.made == Range { least: 5, most: 8 } and both.makers == 1

  swapped = share([Movement { made: 5, taken: 0 }, Movement { made: 0, taken: 5 }])
  expect swapped.left == Range { least: -5, most: 5 }
}

test "an entry with no versions has no share" { expect share([]) == Balance {} }
