fn list_of(prefixes: [Prefix]) -> RateList {
  Map.of(prefixes, prefix => (prefix, Rate { price: 0.01 }))
}

test "the longest prefix wins, wherever it is in the list" {
  rates = list_of(["447", "44791", "44", "4"])
  expect longest_prefix(rates, "447911") == "44791"
  expect longest_prefix(rates, "44791") == "44791"
  expect longest_prefix(rates, "4478") == "447"
  expect longest_prefix(rates, "49") == "4"
}

test "a prefix that is longer than the number, or inside it, doesn't match" {
  expect longest_prefix(list_of(["447"]), "44") is none
  expect longest_prefix(list_of(["44"]), "144") is none
  expect longest_prefix(list_of([]), "44") is none
}
