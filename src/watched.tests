import system { FakeDisk }

with Fs, Disk, FileInfo, FileControl = FakeDisk.new()

test "an edit in place that keeps the size is noticed, at once or long after" {
  io.save("holds.csv", "H1")
  var watched = Watched.read("holds.csv")
  if each(false, true) {
    _ = tasks.sleep(1m)
    Fs.time += 60_000_000_000
  }

  expect watched.is_current()
  io.open_to_write("holds.csv").write_at(1, "2")
  expect not watched.is_current()
}

test "a file that's replaced or removed isn't current" {
  io.save("holds.csv", "H1")
  var watched = Watched.read("holds.csv")
  if each(false, true) { io.save("holds.csv", "H2") } else { io.remove("holds.csv") }
  expect not watched.is_current()
}

test "a file isn't read while it's being written" {
  writer = io.open_to_write("holds.csv")
  writer.add("H1")
  expect Watched.read("holds.csv") fails Refusal { .. }
  writer.close()
  expect Watched.read("holds.csv").text == "H1"
}

// Setting `Fs.files` leaves the file's times alone, as an edit within the same tick would.
test "an edit that leaves the same stamp is noticed, even after a check has passed" {
  io.save("holds.csv", "H1")
  var watched = Watched.read("holds.csv")
  _ = tasks.sleep(each(0s, 1900ms))
  expect watched.is_current()
  _ = tasks.sleep(each(0s, 1m))
  Fs.files["holds.csv"] = copy "H2".bytes
  expect stamp_of("holds.csv") == watched.stamp and not watched.is_current()
}

test "an edit to the file that a link leads to is noticed" {
  io.save("shared.csv", "H1")
  file_details.make_symlink("shared.csv", "holds.csv")
  var watched = Watched.read("holds.csv")
  _ = tasks.sleep(1m)
  expect watched.is_current()
  io.save("shared.csv", "H2")
  expect not watched.is_current()
}

test "a writer is waited for, for ten seconds" {
  writer = io.open_to_write("holds.csv")
  began = Clock.monotonic()
  expect Watched.read("holds.csv") fails Refusal { .. }
  expect 10s <= Clock.monotonic() - began < 11s
  writer.close()
}

test "a file isn't read through a link while it's being written" {
  writer = io.open_to_write("shared.csv")
  file_details.make_symlink("shared.csv", "holds.csv")
  writer.add("H1")
  expect Watched.read("holds.csv") fails Refusal { .. }
  writer.close()
  expect Watched.read("holds.csv").text == "H1"
}

// The file stays root's, so Linux won't tell us whether it's being written. `age` is by its own
// disk's clock.
fn save_as_another_user(age: Duration) {
  Fs.time = (Clock.now() - age).micros() * 1000
  io.save("holds.csv", "H1")
  Fs.user = 1000
}

test "a file that Linux can't answer for is read as soon as it's five seconds old" {
  (age, delay) = each((0s, 5s), (3s, 2s), (5001ms, 0s), (24h, 0s), (-24h, 5s))
  save_as_another_user(age)
  began = Clock.monotonic()
  expect Watched.read("holds.csv").text == "H1"
  expect delay - 10ms <= Clock.monotonic() - began < delay + 50ms
}

test "a file that Linux can't answer for is waited for, for ten seconds, even on a slow clock" {
  save_as_another_user(0s)
  began = Clock.monotonic()
  _ = tasks.all(
    () => {
      expect Watched.read("holds.csv") fails Refusal { .. }
      expect 10s <= Clock.monotonic() - began < 11s
    },
    () => {
      for _ in 0..3 {
        _ = tasks.sleep(2s)
        Fs.time -= 60_000_000_000
        io.open_to_write("holds.csv").add("H")
      }
    },
  )
}

test "a new file causes no wait if Linux says that nobody is writing it" {
  io.save("holds.csv", "H1")
  began = Clock.monotonic()
  expect Watched.read("holds.csv").text == "H1" and Clock.monotonic() - began < 10ms
}
