import ./office { catalog_header }

fn catalog_of(custodians: Str) -> Catalog {
  Catalog.parse(catalog_header + "M1,a,mail,,\"{custodians}\",\n") catch _ {
    panic("the sample is valid")
  }
}

fn chooses(value: Str, custodians: Str) -> Bool {
  Choice.of(value).includes(catalog_of(custodians).documents[0])
}

test chooses {
  "Ann Lee", "Ann Lee"           => true
  " ann \t LEE ", "Ann\u{a0}Lee" => true
  "ZOE\u{308}", "Zoë"            => true
  "Bo;;Ann", "Cy; Ann"           => true
  "Lee, Ann", "Lee, Ann"         => true
  "Zoe", "Zoë"                   => false
  "YILMAZ", "Yılmaz"             => false
  "İpek", "ipek"                 => false
  "Ann", "Ann Lee"               => false
  "AnnLee", "Ann Lee"            => false
  "Ann", "Lee, Ann"              => false
  "Ann;", ""                     => false
  "M1;mail", "Ann"               => false
}

fn first_unknown_in(value: Str) -> Text? {
  Choice.of(value).first_unknown(catalog_of("Ann Lee;Bo"))
}

test first_unknown_in {
  "bo;ann  lee"     => none
  "Bo; Zed ;Al;zed" => "Zed"
  "Ann"             => "Ann"
  "M1"              => "M1"
  "Bö"              => "Bö"
}
