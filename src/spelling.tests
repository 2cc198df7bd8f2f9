test names_in {
  ""                     => []
  " ; ;"                 => []
  "Lee, Ann"             => ["Lee, Ann"]
  "a;b;c;d;e"            => ["a", "b", "c", "d", "e"]
  ";Ann;;\u{a0}Bo Li ; " => ["Ann", "Bo Li"]
}
