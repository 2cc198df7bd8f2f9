import system { FakeDisk }

with Fs, Disk, FileInfo, FileControl = FakeDisk.new()

// The links are at these paths, and the ways to get anywhere are made of these names.
const places: List<Text> = ["store/l", "store/m", "store/d/l", "out/m"]
const names: List<Text> = ["l", "m", "d", "f", "..", ".", "", "store", "out", "gone"]

type Names = List<u8> where 1 <= it.size <= 4
data Way { is_absolute: Bool, names: Names }

fn Way.text(self) -> Text {
  start = if @is_absolute { "/here/" } else { "./" }
  start + @names.map(choice => names[Int(choice) % names.size]).join("/")
}

fn make_files() {
  for path in ["store/f", "store/d/f", "store/d/d/f", "out/f"] { Fs.files[path] = [] }
}

test "a path through any web of links ends where the system says" (ways: [Way; 4]) {
  make_files()
  for at, place in places {
    file_details.make_symlink(system.any_path(ways[at].text()), system.any_path(place))
  }

  for path in ["l", "m", "d/l", "l/f", "m/l", "l/d/f", "f/f", ".."] {
    stat = io.stat(system.any_path("store/{path}")) catch io.Error { reason: :invalid, .. } { none }
    match follow("store", path) {
      :at(found) => expect found == stat
      :inside(file) => expect stat is none and file.kind is :file
      :nowhere => expect stat is none
      :forbidden => panic("no folder is closed")
    }
  }
}

test "a chain of forty links is followed, and a longer one is a loop" {
  make_files()
  file_details.make_symlink("f", "store/1")
  for number in 2..=41 {
    file_details.make_symlink(system.any_path("{number - 1}"), system.any_path("store/{number}"))
  }

  expect follow("store", "40") == follow("store", "f") and follow("store", "41") == :nowhere
}

test "a link that can't be read is an error, whatever the reason" {
  make_files()
  file_details.make_symlink("f", "store/l")
  FileInfo.read_link_in.answer_next(:failed(each(:other, :denied, :invalid, :missing)))
  expect follow("store", "l") fails io.Error { .. }
}

test "a link into a closed folder is forbidden, and isn't an error" {
  make_files()
  file_details.make_symlink("../out/f", "store/l")
  file_details.chmod("out", 0o000)
  expect follow("store", "l") == :forbidden and may_have_something("store", "l/f")
}

test "a link to a closed folder itself leads there, even by a final dot" {
  make_files()
  file_details.make_symlink(system.any_path(each("../out", "../out/", "../out/.")), "store/l")
  file_details.chmod("out", 0o000)
  expect walk("store/l", follows_last: true)?.end == follow("store", "../out")
}
