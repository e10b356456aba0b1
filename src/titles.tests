expect file_name(of("tax", 0)) == "tax.qpk"
expect file_name(of("tax", 12)) == "tax.12.qps"
expect collection(of("tax.1", 2)) == "tax.1"
expect supplement_in("tax.1.2.qps") is some(("tax.1", 2))

test "a supplement has just one name" {
  name = each("tax.qps", "tax.0.qps", "tax.01.qps", "tax.+1.qps", "tax.1 (2).qps", "tax.1.qpk")
  expect supplement_in(name) is none
}

test "only a file's own collection is left out of a title" {
  (title, short) = each(("tax", ""), ("tax/2", "/2"), ("taxes", "taxes"), ("acts/2", "acts/2"))
  expect shortened(title, "tax/3") == short and expanded(short, "tax/3") == title
}
