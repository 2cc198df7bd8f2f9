import ./office { catalog_header }

test "an attachment may come before its parents, and have several" {
  catalog = Catalog.parse(
    catalog_header + """
      A1,"files/a, final.pdf",mail,,Ann; Bo,m1;M2
      M1,mail/1.eml,mail,2019-03-01,Ann,
      M2,mail/2.eml,mail,2019-03-02,,
      """
  )
  expect catalog.documents[0] == Document {
    id: "A1",
    path: "files/a, final.pdf",
    class: "mail",
    date: none,
    custodians: ["Ann", "Bo"],
  }

  expect catalog.documents[1].date == Date.of(2019, 3, 1)
  expect catalog.links == [Link { attachment: 0, parent: 1 }, Link { attachment: 0, parent: 2 }]
  expect catalog.position_of("m2") == 2
}

fn mistake_in(rows: Str) -> Text {
  _ = Catalog.parse(catalog_header + rows) catch e { return e.message }
  "none"
}

test mistake_in {
  ""                         => "none"
  " ,a,mail,,,"              => "line 2: an id can't be blank or have a semicolon"
  "a;b,a,mail,,,"            => "line 2: an id can't be blank or have a semicolon"
  "A,a,mail,,,\na,b,mail,,," => "line 3: id a is listed twice"
  "A,a,mail,,,\nB,a,mail,,," => "line 3: a is listed twice"
  "A,../a,mail,,,"           => "line 2: ../a isn't a plain path below the store"
  "A,a,mail,,,B"             => "line 2: parent B isn't in the catalog"
}

test "a date that doesn't exist, or a short row, is refused" {
  expect mistake_in("A,a,mail,2019-02-30,,").contains("line 2")
  expect mistake_in("A,a,mail,2019-02-01").contains("line 2")
}

test is_document_path {
  "a/b.txt"                 => true
  "a/.dispose"              => true
  ""                        => false
  "/etc/passwd"             => false
  "a/../../b"               => false
  "./a"                     => false
  "a//b"                    => false
  "a/"                      => false
  "a\u{0}b"                 => false
  ".dispose/journal/1.json" => false
  ".DISPOSE/x"              => false
}
