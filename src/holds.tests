const header = "hold,scope,value\n"

fn sample() -> Catalog {
  Catalog.parse("id,path,class,date,custodian,parent\nM1,a,mail,,Ann;Zoë,\n") catch _ {
    panic("the sample is valid")
  }
}

fn hold_on_sample(rows: Str) -> Text? { Holds.parse(header + rows).on(sample().documents[0]) }

test hold_on_sample {
  ""                               => none
  "H1,document,m1"                 => "H1"
  "H1,document,M0; M1"             => "H1"
  "H1,Custodian, ZOE\u{308} "      => "H1"
  "H1,class,Mail"                  => "H1"
  "H1,class,mail;deed"             => none
  "H1,document,M0\nH1,document,M1" => "H1"
  ",class,mail"                    => ""
  "H1,document,Ann\nH2,custodian,mail\nH3,class,M1" => none
}

test "a hold that matches nothing is found" {
  holds = Holds.parse(header + "H1,custodian,ann\nH2,document,M1;M11\nH3,class,mail")
  expect holds.unmatched(sample())
    == Map.of_pairs([(Target { scope: :document, name: "m11" }, "H2")])
}

fn mistake_in(text: Str) -> Text {
  _ = Holds.parse(text) catch e { return e.message }
  "none"
}

test mistake_in {
  ""                                  => "line 1: there's no column named hold"
  "H1,document,M1"                    => "line 1: there's no column named hold"
  "hold,scope,value\nH1,person,Ann"   => "line 2: the scope should be document, custodian or class"
  "hold,scope,value\nH1,document, ; " => "line 2: the value is blank"
  "hold,scope,value\nH1,class,"       => "line 2: the value is blank"
}
