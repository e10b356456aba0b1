expect file_name(of("tax", 0)) == "tax.qpk"
expect file_name(of("tax", 12)) == "tax.12.qps"
expect collection(of("tax.1", 2)) == "tax.1"
expect supplement_in("tax.1.2.qps") is some(("tax.1", 2))

test "a supplement has just one name" {
  name = each("tax.qps", "tax.0.qps", "tax.01.qps", "tax.+1.qps", "tax.1 (2).qps", "tax.1.qpk")
  expect supplement_in(name) is none
}
