// A small department for the tests that run the real main on a simulated machine, whose date is
// 2027-03-01.
import server/scenarios { main_host, read_file, write_file }
import ./main

pub const catalog_header = "id,path,class,date,custodian,parent\n"

// M1's family is due, and so is M2's, whose attachment is already missing. M3 is retained.
pub const catalog_rows = """
  M1,mail/1.eml,mail,2019-03-01,Ann,
  A1,files/a.pdf,mail,2019-03-01,Bo,M1
  M2,mail/2.eml,mail,2020-05-01,Ann,
  A2,files/b.pdf,mail,2020-05-01,Ann,M2
  M3,mail/3.eml,mail,2026-01-01,Cy,

  """

pub fn with_office(scene: fn()) {
  catalog = catalog_header + catalog_rows
  scenarios.run(
    main.main,
    autostart: false,
    files: [
      ("records/catalog.csv", catalog),
      ("records/retention.csv", "class,keep\nmail,3 years\ndeed,forever\n"),
      ("records/holds.csv", "hold,scope,value\n"),
      ("store/mail/1.eml", "one"),
      ("store/files/a.pdf", "attached"),
      ("store/mail/2.eml", "two"),
      ("store/mail/3.eml", "three"),
    ],
    scene,
  )
}

pub fn add_row(file: Str, row: Str) {
  path = "records/{file}"
  write_file(path, ((read_file(path) else panic("the office has that file")).bytes) + row + "\n")
}

pub fn lines(items: [Str]) -> Text { items.map(item => "{item}\n").join("") }

pub const all_files: List<Text> = ["files/a.pdf", "mail/1.eml", "mail/2.eml", "mail/3.eml"]

// Returns the files below this folder of the store, apart from the journal.
pub fn files_in(folder: Str) -> List<Text> {
  prefix = "store/{folder}"
  paths = main_host().edit_disk(disk => disk.files.keys())
  paths
    .filter_map(path => if path.starts_with("store/.dispose/journal/") {
      none
    } else {
      copy try path.strip_prefix(prefix)
    })
    .sorted()
}
