fn order_of(rows: Str) -> Order { Order.parse("q1.csv", "id,path,sha256,approver\n{rows}") }

test "a row approves its own id in any case, with just its own path and hash" {
  order = order_of(" m1 ,a.eml,abc, Ann Lee \nM2,b.eml,def,Bo")
  expect order.approval_of("M1")
    == Approval { id: "m1", path: "a.eml", sha256: "abc", approver: "Ann Lee" }
  expect order.approves("M1", "a.eml", "abc")
  expect not order.approves("M2", "a.eml", "abc") and not order.approves("M 1", "a.eml", "abc")
  expect not order.approves("M1", "A.eml", "abc") and not order.approves("M1", "a.eml", "def")
}

test "a row that has only white space for an approver approves nothing" {
  expect order_of("M1,a.eml,abc,{each("", "  ", "\t", "\u{a0}")}").approvals.is_empty()
}

test "an id can't be repeated, whether or not its rows are signed" {
  expect order_of("M1,a,abc,{each("", "Bo")}\n m1,b,def,{each("", "Bo")}") fails sheet.Mistake {
    message: `line 3: id " m1" is listed twice`,
  }
}

test "the four columns are needed, in any order, and a reviewer's notes are passed over" {
  text = "approver,note,sha256,path,id\n,part one,,,\nBo,seen,abc,a,M1\n,part two,,,\n"
  expect Order.parse("q1.csv", text).approvals.values()
    == [Approval { id: "M1", path: "a", sha256: "abc", approver: "Bo" }]
  column = each("id", "path", "sha256", "approver")
  expect Order.parse("q1.csv", text.replace(column, "other")) fails sheet.Mistake {
    message: "line 1: there's no column named {column}",
  }
}

test "an order's name has no folders" {
  file: Path = each("q1.csv", "./q1.csv", "orders/2027/q1.csv", "/q1.csv")
  expect name_of(file) == "q1.csv"
}
