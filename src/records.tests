// Changes to the records while a run is under way.
import file_details
import io
import system
import server/scenarios { main_host, run_command, start_command, wait, write_file }
import ./office {
  add_row, all_files, catalog_header, count_of_m1, expect_exact_account, expect_untouched, files_in,
  has_journal, interrupt_run, lock_records, max_operations, on_machine, run, survives, with_office,
}

with scenarios

const replanned = "the records have changed"

type Protection = hold | permanent_attachment | longer_period

fn protect_m1(how: Protection) {
  match how {
    :hold => add_row("holds.csv", "H1,document,A1")
    :permanent_attachment => add_row("catalog.csv", "D1,deed.pdf,deed,2001-01-01,,A1")
    :longer_period => write_file("records/retention.csv", "class,keep\nmail,30 years\n")
  }
}

// Only a deletion whose check has just passed can still go ahead.
test "whenever a family becomes protected, at most one more of its files goes" {
  with_office(() => {
    how = each(Protection.all)
    left = interrupt_run(each(1..=max_operations), _ => {
      protect_m1(how)
      count_of_m1()
    })

    expect count_of_m1() >= (left else return) - 1
    expect_exact_account()
  })
}

test "whenever a hold is placed under the folder's lock, its family is whole or gone, and stays so" {
  with_office(() => {
    paused = interrupt_run(each(1..=max_operations), _ => {
      _lock = lock_records()
      protect_m1(:hold)
      count_of_m1()
    })

    left = paused else return
    expect left is 0 | 2 and count_of_m1() == left
    expect not survives("two")
    expect_exact_account()
  })
}

test "a run gives up, and puts everything back, if the records never stop changing" {
  with_office(() => {
    process = start_command(run)
    for _ in 0..2000 {
      add_row("holds.csv", "")
      wait(1ms)
    }

    expect process.wait_for_exit(1m) == 2 and process.stderr().contains("keep changing")
    expect process.stdout().count(replanned) == 5
    expect files_in("") == all_files
  })
}

test "the records can't be the store's own folder" {
  with_office(() => expect run_command("run records records").exit_code == 2)
}

test "the records aren't read while an editor has the folder's lock" {
  with_office(() => {
    lock = lock_records()
    process = start_command(each(run, office.plan))
    wait(1m)
    expect process.exit_code() is none and files_in("") == all_files
    protect_m1(:hold)
    _ = take lock
    expect process.wait_for_exit(1m) == 0 and process.stdout().contains("keep M1: hold H1")
    expect count_of_m1() == 2
  })
}

test "whenever the holds become unreadable, the deleting stops and nothing is left aside" {
  with_office(() => {
    paused = interrupt_run(each(1..=max_operations), _ => {
      main_host().edit_disk(disk => { disk.denied = ["records/holds.csv"] })
      count_left()
    })

    expect count_left() >= (paused else return) - 1
    if has_journal() { expect_exact_account() } else { expect_untouched() }
  })
}

fn count_left() -> Int { files_in("").size }

test "a run that's getting somewhere goes on, however often the records change" {
  with_office(() => {
    write_file("store/busy", "busy")
    write_file("records/catalog.csv", catalog_header + "B,busy,mail,2001-01-01,,\n")
    _writer = on_machine(() => io.open_to_write("store/busy"))
    for number in 1..=16 {
      write_file("store/{number}", "old")
      add_row("catalog.csv", "D{number},{number},mail,2001-01-01,,")
    }

    // The records change after each deletion.
    process = start_command(run)
    var left = count_left()
    while process.exit_code() is none {
      if count_left() < left { add_row("holds.csv", "") }
      left = count_left()
      wait(1ms)
    }

    expect process.stdout().count(replanned) > 5
    expect process.exit_code() == 1 and files_in("") == ["busy"] + all_files
    expect process.stdout().ends_with("0 on hold, 1 needing attention.\n")
  })
}

type Route = direct | link | absolute_link | link_to_link | linked_folder

// Moves the file, if need be, so that the records folder leads to it by this route.
fn reroute(file: Str, route: Route) {
  if route is :direct { return }
  if route is :linked_folder {
    io.rename("records", "legal")
    return file_details.make_symlink("legal", "records")
  }

  io.rename("records/{file}", "export.csv")
  file_details.make_symlink("export.csv", "latest.csv")
  target: Path = match route {
    :link => "../export.csv"
    :absolute_link => "/here/export.csv"
    else => "../latest.csv"
  }

  file_details.make_symlink(target, "records/{file}")
}

fn any_last_row() -> (Text, Text) {
  each(
    ("holds.csv", "H1,document,A1\n"),
    ("catalog.csv", "D1,deed.pdf,deed,2001-01-01,,A1\n"),
    ("retention.csv", "memo,1 year\n"),
  )
}

test "a run waits for the writer of any of the records, however its path leads to the file" {
  with_office(() => {
    (file, last_row) = any_last_row()
    route = each(Route.all)
    writer = on_machine(() => {
      reroute(file, route)
      io.open_to_write(system.any_path("records/{file}"))
    })

    process = start_command(run)
    wait(5s)
    expect process.exit_code() is none and files_in("") == all_files
    on_machine(() => writer.add(last_row))
    _ = take writer
    expect process.wait_for_exit(1m) == 0 and not survives("two")
    expect count_of_m1() == if file == "retention.csv" { 0 } else { 2 }
  })
}

// The records stay root's, so Linux won't tell us whether they're being written.
fn become_another_user() {
  main_host().edit_disk(disk => { disk.user = 1000 })
}

test "a hold that comes a second after its header is obeyed, in a file that Linux can't answer for" {
  with_office(() => {
    become_another_user()
    process = start_command(run)
    wait(1s)
    protect_m1(:hold)
    expect process.wait_for_exit(1m) == 0
    expect files_in("") == ["files/a.pdf", "mail/1.eml", "mail/3.eml"]
  })
}

// Like `cp -p`, this puts the file's time of modification back.
fn append_and_backdate(file: Str, text: Str) {
  on_machine(() => {
    path = system.any_path(io.real_path(system.any_path("records/{file}")))
    io.open_to_write(path).add(text)
    long_ago = system.FileTime.from_seconds(0)
    file_details.set_times(path, long_ago, long_ago)
  })
}

test "nothing is done on any records file whose unknown writer pauses for under five seconds" {
  with_office(() => {
    (file, last_row) = any_last_row()
    route = each(Route.direct, Route.link_to_link)
    on_machine(() => reroute(file, route))
    wait(1m)
    append_and_backdate(file, "\n")
    become_another_user()

    // The run stops if the file's five quiet seconds wouldn't end within ten.
    (pause, count, code) = each((4800ms, 1, 0), (1s, 4, 0), (3s, 2, 2), (4800ms, 4, 2))
    process = start_command(each(run, office.plan))
    for number in 1..=count {
      wait(pause)
      expect process.stdout() == "" and files_in("") == all_files
      append_and_backdate(file, if number == count { last_row } else { "\n" })
    }

    expect process.wait_for_exit(1m) == code
    if code == 2 {
      expect process.stderr().contains(file) and files_in("") == all_files
    } else {
      expect process.stdout().contains("mail/2.eml")
      expect process.stdout().contains("mail/1.eml") == (file == "retention.csv")
    }
  })
}
