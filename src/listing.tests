test "only a name that isn't safe to print is encoded" {
  expect line_for("tax/§ 1, 50%2F.txt") == "tax/§ 1, 50%2F.txt"
  expect line_for("tax/50%\n.txt") == "tax%2F50%25%0A.txt"
  expect line_for(system.decode_file_name(concat(["tax/R v M", [0xfc], "ller"])))
    == "tax%2FR v M%FCller"
}

test "any name that a disk can give is found again from its line" (
  collection: List<u8>,
  document: List<u8>,
) {
  full_name = "{system.decode_file_name(collection)}/{system.decode_file_name(document)}"
  claim is_from_disk(full_name)
  expect name_in(line_for(full_name)) == full_name
}
