const names: List<Text> = [
  ".tax.9.qps", "acts.qpk", "notes.txt", "tax.1.qpk", "tax.10.qps", "tax.2.qps",
]

test "a collection's last file is the one with the highest number that isn't hidden" {
  expect last_numbers(names) == Map.of_pairs([("acts", Size(0)), ("tax.1", 0), ("tax", 10)])
  expect ["acts", "tax.1", "tax", ".tax"].map(collection => last_number(names, collection))
    == [0, 0, 10, 0]
}

test "a misnamed supplement only stops the search for every collection" {
  with_copy = names + ["tax.2 (1).qps"]
  expect last_numbers(with_copy) fails Misnamed { file_name: "tax.2 (1).qps" }
  expect last_number(with_copy, "tax") == 10
}
