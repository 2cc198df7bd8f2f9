import system { FakeDisk }

with Fs, Disk, FileInfo, FileControl = FakeDisk.new()

test "an edit in place that keeps the size is noticed, at once or long after" {
  io.save("holds.csv", "H1")
  var watched = Watched.read("holds.csv")
  if each(false, true) {
    _ = tasks.sleep(1m)
    Fs.time += 60_000_000_000
  }

  expect watched.is_current()
  io.open_to_write("holds.csv").write_at(1, "2")
  expect not watched.is_current()
}

test "a file that's replaced or removed isn't current" {
  io.save("holds.csv", "H1")
  var watched = Watched.read("holds.csv")
  if each(false, true) { io.save("holds.csv", "H2") } else { io.remove("holds.csv") }
  expect not watched.is_current()
}

test "a file isn't read while it's being written" {
  writer = io.open_to_write("holds.csv")
  writer.add("H1")
  expect Watched.read("holds.csv") fails Refusal { .. }
  writer.close()
  expect Watched.read("holds.csv").text == "H1"
}
