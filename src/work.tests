fn salting(made: Grams) -> Work {
  Work {
    step: :salting,
    takes: Map.of_pairs([("north", 600), ("south", 400)]),
    additions: [Addition { ingredient: "salt", grams: 100 }],
    makes: Map.of_pairs([("tub", made)]),
    losses: [Loss { reason: "outer leaves", grams: 50 }, Loss { reason: "water", grams: 150 }],
  }
}

test "one gram too few or too many is a discrepancy" {
  expect salting(900).totals()
    == Totals { taken: 1000, added: 100, made: 900, lost: 200, shipped: 0, discrepancy: 0 }
  expect salting(899).totals().discrepancy == 1
  expect salting(901).totals().discrepancy == -1
}

test "weights that don't add up aren't a flaw, and nor is a batch that's thrown away whole" {
  expect salting(1).flaw() is none
  expect Work { ..salting(1), makes: Map() }.flaw() is none
}

test "only a delivery starts from no batch, and it says what came" {
  expect Work { ..salting(900), takes: Map() }.flaw() == :no_source
  expect Work { ..salting(900), takes: Map(), step: :delivery }.flaw() is none
  expect Work { ..salting(900), step: :delivery }.flaw() == :delivery_takes_batches
  expect Work { step: :delivery }.flaw() == :delivery_of_nothing
}

test "an entry can't take a batch that it makes" {
  expect Work { ..salting(900), makes: Map.of_pairs([("south", 900)]) }.flaw() == :takes_own_batch
}

test "a withdrawal has no weights" {
  expect Work { step: :withdrawal }.flaw() is none
  expect Work { ..salting(900), step: :withdrawal }.flaw() == :withdrawal_has_weights
}

fn shipping() -> Work {
  Work { step: :shipping, takes: salting(1).takes, customer: "Seoul Mart" }
}

test "a shipping ships all that it takes, so it balances" {
  expect shipping().flaw() is none
  expect shipping().totals()
    == Totals { taken: 1000, added: 0, made: 0, lost: 0, shipped: 1000, discrepancy: 0 }
}

test "a shipping has a customer and a source, and nothing else" {
  expect Work { ..shipping(), customer: none }.flaw() == :no_customer
  expect Work { ..shipping(), takes: Map() }.flaw() == :no_source
  expect Work { ..shipping(), makes: salting(1).makes }.flaw() == :shipping_only_takes
  expect Work { ..shipping(), additions: salting(1).additions }.flaw() == :shipping_only_takes
  expect Work { ..shipping(), losses: salting(1).losses }.flaw() == :shipping_only_takes
}

test "no other step has a customer" {
  for step in Step.all.filter(step => step is not :shipping) {
    expect Work { ..shipping(), step }.flaw() == :customer_without_shipping
  }
}

test "any white space at either end of a lot is ignored" {
  space =
    each("\t", "\n", "\u{b}", "\u{85}", "\u{a0}", "\u{1680}", "\u{2028}", "\u{202f}", "\u{3000}")
  expect folded("{space} C-2{space}") == "c-2"
}

test "a lot has the same form however it's encoded" (typed: Text) {
  for encoded in [
    unicode.nfc(typed),
    unicode.nfd(typed),
    unicode.nfkc(typed),
    unicode.nfkd(typed),
  ] {
    expect folded(encoded) == folded(typed)
  }
}

test "any other difference makes another lot" {
  for other in ["C2", "C -2", "C\u{2013}2", "C-2\u{200b}", "\u{421}-2", "unknown"] {
    expect folded(other) != folded("C-2")
  }

  expect folded("\u{c9}") != folded("\u{e9}") and folded("E\u{301}") != folded("e\u{301}")
}
