# dispose

Destroys expired documents on Linux, keeps every family that's under a legal hold, and keeps an exact
account of each deletion, even if it's killed or the power fails. A family is a document with its
attachments, and it's destroyed only when all of its members have expired and none is on hold.

    dispose plan STORE RECORDS     # show what a run would do. --on DATE looks ahead
    dispose propose STORE RECORDS  # list the due files as CSV, for reviewers to sign
    dispose run STORE RECORDS      # recover if need be, and destroy the families that are due
    dispose recover STORE          # settle an interrupted run, and destroy nothing more
    dispose certificate STORE      # list what was destroyed, and what was already missing

It exits with 0 when it's done, 1 when it's done but some family needs a person, and 2 if it had to stop.
Lost output gives 101, or 141 for a closed pipe, which stops a run as a kill does.

## Try it
Build it with `stet build`, and put tmp/main on your PATH as `dispose`. Then, in an empty folder:

```sh
mkdir store records
for name in offer.eml terms.pdf claim.eml photo.jpg; do echo "$name" > "store/$name"; done
cat > records/catalog.csv <<END
id,path,class,date,custodian,parent
M1,offer.eml,mail,2015-03-01,Ann,
A1,terms.pdf,mail,2015-03-01,Ann,M1
A2,lost.pdf,mail,2015-03-01,Ann,M1
M2,claim.eml,mail,2016-07-09,Bo,
A3,photo.jpg,mail,2016-07-09,Cy,M2
END
printf 'class,keep\nmail,7 years\n' > records/retention.csv
printf 'hold,scope,value\nSmith v. Acme,custodian,Cy\n' > records/holds.csv
dispose run store records
dispose certificate store
```

The run prints:

    destroyed offer.eml
    destroyed terms.pdf
    already missing lost.pdf
    keep M2: hold "Smith v. Acme" covers A3
    Files: 2 destroyed, 1 already missing, 0 restored. Families: 1 on hold, 0 needing attention.

The certificate covers every run on the store, and gives each destroyed file's size, SHA-256 and time.
`destroyed-by` in place of `destroyed-at` marks a deletion that a run didn't live to record, and gives
the time when recovery found it.

## Destroying only what was signed off
An order is a proposal that reviewers have signed. To try the whole job, make the store and the records
above in a new folder, and go on like this in place of the last two commands:

```sh
dispose propose store records > proposal.csv
sed 's/,$/,Ann Lee/' proposal.csv > q1.csv  # Reviewers do this, in the approver column.
dispose plan store records --order q1.csv
dispose run store records --order q1.csv
dispose certificate store --order q1.csv
```

**Propose.** `propose` has the options, refusals and exit codes of `plan`, apart from `--order`, and
changes nothing. It prints a row for each file on the plan's `destroy` lines, with the columns `family`,
`id`, `path`, `class`, `date`, `custodian`, `through` (its last day of retention), `sha256` (or `missing`)
and a blank `approver`. A file that can't be read blocks its family. The lines of families that need
attention go to standard error.

**Sign.** Reviewers put their names in `approver`, and may sort or delete rows. Only `id`, `path`,
`sha256` and `approver` are read, and a row with a blank approver approves nothing. A missing file, a
missing column or a repeated id stops the command.

**Carry it out.** Holds, periods and the other blocks come first. Then the first of these applies to the
files that a due family has left:

| If | The family gets |
|-|-|
| None is approved | `keep M1: not approved`, which only `plan` prints |
| Some aren't | `blocked M1: A1 isn't approved` |
| A row's path or sha256 isn't what `propose` would print now | `blocked M1: A1 has changed since it was approved`. A run may find this once the family is aside, and then restores it |
| Otherwise | It's destroyed |

A run also prints the `keep` line of a family that has an approved member and isn't due yet. An approved
id that's in neither the catalog nor the certificate gives `blocked X9: it's approved, but isn't in the
catalog`. Running an order again does what's left. **You can withdraw an approval during a run:** the
order is waited for, watched and read again as the records are, and the lock to edit it under is the
records folder's, wherever the order is (see below).

Once the certificate has a file under an order, `run` without one recovers and then stops with
`this store needs an order`, unless you pass `--without-order`.

**Certify.** The line of a file that went under an order ends like `order=q1.csv approver="Ann Lee"`,
whatever becomes of the order afterward. `certificate --order q1.csv` lists just those files, over all
runs, and stops if there are none.

## One custodian's documents
`plan`, `propose` and `run` take `--custodian NAMES`: one name, or several with `;` between them. Case and
spacing don't matter, but accents do, unlike in a hold. A document is chosen if any of its custodians is
named, so one with no custodian never is. With a new copy of the store and the records from "Try it":

```sh
dispose plan store records --custodian Ann
dispose propose store records --custodian 'Ann;Bo' > proposal.csv
dispose run store records --custodian Ann
```

The run prints:

    destroyed offer.eml
    destroyed terms.pdf
    already missing lost.pdf
    Files: 2 destroyed, 1 already missing, 0 restored. Families: 0 on hold, 0 needing attention.

Other people's families stay where they are. They get no line, aren't counted, and don't affect the exit
code. Recovery still covers the whole store, and every hold still applies. A name that no document has
stops the command with `no document has the custodian Zed`, even with `--allow-unmatched-holds`.

**A family is never split.** If a due family has both chosen documents and others, all of it stays, with
`blocked M2: A3 isn't chosen by --custodian` and exit 1. Name the other custodians too. If a member has
no custodian, give it one in the catalog, or leave the option out.

With `--order`, a document has to be both chosen and approved, and the rest of the order can be run later.
An approved id that isn't in the catalog is still reported. A store that needs an order still needs one.

## The records
All three files are required, and a mistake in any of them stops the run. Other columns are ignored.
Ids, classes and custodians are matched whatever their case. When a hold is matched, each run of white
space also counts as one space, tabs and no-break spaces included. A comma separates nothing, since
`Lee, Ann` is one person, so a hold on `Ann Lee` doesn't cover `Ann Lee, Bo`.

A hold also ignores accents on Latin and Greek letters, and takes `I`, `İ`, `ı` and `i` for one letter, so
`JOSE` covers `José`. An accent is a mark that Unicode can separate from its letter. **Other spellings must
each be listed,** such as `Søren;Soren`, `Müller;Mueller`, `O’Neil;O'Neil` or `Пётр;Петр`.

| File | Columns |
|-|-|
| catalog.csv | `id`; `path`, below the store; `class`; `date`, when retention began, or blank if it hasn't; `custodian`; `parent`, the id that it's attached to. The last two may be blank, or list several with `;` between them |
| retention.csv | `class`, which can't have a `;` in it; `keep`, such as `90 days`, `18 months`, `7 years` or `forever` |
| holds.csv | `hold`, its name; `scope`, which is `document`, `custodian` or `class`; `value`, one name or several with `;` between them. To release a hold, remove its row |

**A slip in holds.csv stops the command,** with exit 2 and the line's number, and no option overrides that:
- A cell under a blank heading has to be blank, as white space alone is. So under `hold,scope,value,,`, the
  row `H,custodian,Ann,Bo,` is refused. Write `Ann;Bo`.
- No heading may be `document`, `custodian` or `class`, in any case. That's how a hold looks when it's
  been appended to a header with no newline.

Other named columns are still ignored, so **a name that slips into one isn't held:** under
`hold,scope,value,note`, the row `H,custodian,Ann,Bo` holds only Ann. Nor is an appended hold noticed if
`scope` is the first column, since it then runs into the last heading.

A name in a hold that matches nothing in the catalog may be a typing mistake, so it stops the run unless
you pass `--allow-unmatched-holds`. Then `plan`, `propose` and `run` print a line on standard error for
each such name, with its hold, and go on.

A row's path may be a folder, which is never destroyed. A due family is blocked, and needs a person, if
one of its files is inside another row's folder, at any depth and whether or not that row is held:
`blocked F2: case/a.txt is inside the folder of F1` names the nearest such row.

**An archive and the rows inside it go together or not at all.** If one row's path is below another row's
regular file, at any depth, and they're in different families, each family is blocked once it's due,
whatever becomes of the other. Neither is proposed or certified:

    blocked Z: box.zip contains C
    blocked C: box.zip/c.pdf is inside the file of Z

The first line names the first such row in the catalog. To let them go, make them one family by putting Z
in C's `parent`. The archive is then destroyed, and C is certified as already missing. A missing archive
blocks nothing.

**You can add a hold during a run.** The records are checked before each deletion. If they've changed,
what's aside goes back and the run plans again. One deletion whose check has just passed can still go
ahead. To rule that out, edit under the folder's lock. Then a live run never splits a family, and once
the command has returned, nothing that the hold covers is deleted:

```sh
flock records sh -c 'printf "\n%s\n" "Jones v. Acme,custodian,Bo" >> records/holds.csv'
```

The first `\n` keeps the hold on a line of its own, even if the file's last line wasn't ended.

**A document that's saved during a run keeps its family.** If anything is at one of a family's paths just
before its first deletion, none of the family is destroyed or certified, and the run says
`blocked A: a turned up during the run`. The new file is untouched, and the others go back. The old one
stays in .dispose/aside, as any file does whose path is taken, and the run exits with 2. Move the new file
out of the way, and use `dispose recover`. The family is then due again, unless you change its records.
**A later save isn't noticed:** the new file stays, but the old one and the rest of its family go.

**A records file that's being written is waited for.** If Linux can't say whether it is, as when it's
another user's or on NFS, it's used only once it has been unchanged for 5 seconds. After 10 seconds of
either wait, the command stops. A writer that pauses for longer than 5 seconds needs the folder's lock,
and so does one on a file server whose clock is behind, since a new file looks old there.

## The wrong folder
If the certificate has no file yet, and the catalog has rows but nothing is at any of their paths,
`plan`, `propose` and `run` stop with `none of the catalog's files is in that store. Is it mounted?`
`recover` and `certificate` refuse a folder that has no journal. These refusals create nothing there,
and nor does a run that refuses its records or its order at the start.

## Limits
**These can destroy a document that you meant to keep, with no warning.**
- Any text in `approver` approves, even `NO`. To refuse a file, leave its cell blank.
- Ditto marks (`"`) in holds.csv join two rows into one, which loses a hold. Write out every cell.
- A holds.csv or a catalog that's written in two steps is obeyed in between. Write it under `flock`.
- A placeholder or mistyped date, such as `1899-12-30` or `0026-03-01`, makes a document due at once. Leave
  an unknown date blank.
- A catalog can name, and so destroy, the journal of another store inside its own. Don't nest stores.
- A cell under a blank heading in catalog.csv is ignored, even a custodian or a parent. Name every column.
- A name that slips into an extra column of holds.csv, such as `note`, isn't held. Put `;` between names.
- If `scope` is the first column of holds.csv, a hold that's run on to the header is lost. Put `hold` first.
- A hold misses other spellings, so list each one, as in `Søren;Soren`, `Müller;Mueller`, `O’Neil;O'Neil` or
  `Пётр;Петр`. It also misses a name that has an invisible character, or that only a comma or a line break
  parts from the next, so correct those in the catalog.
- A held folder's uncatalogued links protect nothing else, and nor does a held link through a folder that
  the program may not enter. Hold the target's own row too.
- A store only needs an order once a file has gone under one. Until then, even if its first order was
  killed early, a run without `--order` destroys whatever is due.
- Approvers aren't authenticated, so limit who can write an order.
- Days are in UTC, so west of Greenwich a document can go on the evening of its last day. Run in the morning.
- A file that's open for writing is only noticed on a local disk, and by its owner or root.
- A save or an edit after its family's last check isn't noticed. A new file at the path stays, but the old
  one and the rest of its family go.

**These can make the certificate misleading.**
- A wrong folder passes for the store if it has anything at one of the catalog's paths, and another store's
  records pass once the certificate has a file. Due files are then listed as missing, so read the plan first.
- If all of .dispose is lost, what was destroyed is listed as already missing. Restore it from a backup.
- A file whose path is mistyped is listed as missing and stays, while its family goes. Correct the path.
- After a kill or a batch that's cut short, a file that's taken out of .dispose/aside is listed as destroyed,
  and a deleted one isn't listed if a copy is put at its path. Recover before you touch the store.
- If a folder is renamed after a kill, files go back to the old path, and are listed as missing from the new
  one. Move them there, and run again.
- An id that's used again is taken for the first document with a corrected path. The second then replaces
  a missing one's line, or after a destroyed one is blocked or gets no line. Never reuse an id.
- Orders with the same file name count as one, so give each its own.

**These hold up a store, but lose nothing.**
- A due file in a folder that can be entered but not listed, or a folder that's closed after a kill, stops
  every command with `access is denied`. Open up the folder, and recover.
- If a records file is itself due, a run stops with `the records keep changing`. Remove its row.
- Removing empty folders after a kill can take .dispose/aside, without which recovery fails. Make it again
  with mode 0700, and leave .dispose alone when you tidy.
- `flock records dispose run store records` waits forever for its own lock. Leave out `flock`.
- `records/.` is refused if one of its files is a link out of that folder. Write `records`.

**These are smaller surprises.**
- If `--custodian` or `--order` is given twice, only the last counts.
- A family that's split by a kill and then a hold is reported, but doesn't count as needing attention.
- `plan` without an order says `destroy` for a file that it may not read, though the run blocks it.
- Due files that can't be moved make the journal grow on every run, until you clear the cause.
- A spreadsheet may change a proposal's `007`, or run a cell that starts with `=`, so import it as text.

## How it works
Families go in batches of about 1,000 files, and each step is synced before the next:
1. The intent is saved in STORE/.dispose/journal, with any order's name and approvers, and the batch is
   marked in STORE/.dispose/begun.
2. The files are renamed into STORE/.dispose/aside, and checked and hashed there.
3. The journal records that they're aside. From here on, one that's gone from there was deleted.
4. Each family is compared with any order, its files are deleted, and the journal records the outcome.

Recovery certifies what's gone and puts back everything else. The run then reads the holds afresh and
goes on. Back up .dispose, and change nothing in it: the journal isn't signed.

Deleting a file unlinks it. That doesn't overwrite its blocks, or reach snapshots and backups.
Destroying 600,000 small files took one to two minutes and 780 MB of memory, or 1 GB under an order.
Proposing them took 12 seconds.

## What's proved, and what isn't
Each step is proved by itself. That the steps fit together is mostly only tested: that an option such as
`--order` or `--custodian` reaches the run, and that each step is given the last one's result. The numbers
are those of the rules in NOTES.md.

**Holds and retention (1, 2, 7)**
- Proved: no hold, period, date, custodian or parent is lost from a row once it's been read. No document
  is due while a hold matches it or its period is still running. An attachment is due just when its parent
  is, and only one of a family's own members can keep it from being due. Whether a period has ended is
  worked out correctly for every date. No class with a `;` in its name has a period.
- Proved: a run never destroys by a later date than the clock has shown, in UTC. Before each deletion, it
  checks the records and any order, and only goes ahead if it finds no change.
- Checked on every deletion: that the plan has the document as due. Otherwise the program would panic.
- Only tested: **which names a hold matches,** whatever their case, accents and spacing, and reporting those
  that match nothing. So are reading the CSV files, refusing a slip in holds.csv, a period such as `7 years` and a list of names, finding the
  rows inside another row's folder or archive, keeping unrelated documents in separate families, waiting for a writer,
  and that the check notices an edit. The machine's clock is trusted.

**The order of the steps (3, 4)**
- Proved: a batch has whole families. No file is moved until the journal says where it's from and where
  it's going, and its batch has then been marked as begun. None is deleted until the moves are synced, and
  the journal has it as aside, with every other file of its family that was found. Each save of the journal,
  and each sync of the aside folder, asks the system to write it to the disk.
- Proved: recovery never takes the step that destroys a file. Before any file goes back, the journal stops
  recording its batch's files as aside, so that it can't be taken for a deleted one. Putting a file back only
  removes its name in the aside folder if the same file was seen at its own path.
- Proved: before a family's first deletion, and after any hashing or wait for the records' lock, each path
  that's listed for it is found to have nothing at it.
- Only tested: that the list has all of the family's paths, that the right folders of the store are synced,
  and that a file goes back to its path, unchanged, and replaces nothing.

**The certificate (5)**

The certificate is printed from the *ledger*, a list of destroyed and missing files that each command
builds from the journal.
- Proved: a file's size and SHA-256 cover all of its bytes, if nothing changes it meanwhile.
- Proved: when a family is to be destroyed, or counts as finished, no member is overlooked. Each is either
  to be disposed of, or has no file and is already in the ledger: as missing from the same path, or as
  destroyed, under its id or with its path and date.
- Proved: a run only marks a file as destroyed once the system has said that it's removed. After a kill or
  a batch that's cut short, a file counts as destroyed just if it was recorded as aside or destroyed, and
  wasn't found to survive.
- Proved: adding a file to the ledger never removes or rewrites a destruction. The certificate lists each of
  the ledger's destroyed files once, and no others, and has just the ledger's missing files.
- Only tested: **that every deletion reaches the ledger,** which takes finding the files that survive,
  reading the journal back and noticing a lost batch. So are that the hash which was taken is the one that's
  printed, noticing that a file has changed, listing a file once when its id changes, and the certificate's
  text and times.

**Which files are touched (6, 12)**
- Proved: a batch only has paths that the catalog names, in families that are due. Nothing changes a file
  but the code that keeps the journal and the aside folder. `plan`, `propose` and `certificate` only read
  and take locks.
- Proved: the search for a file that two documents share stops if Stet's library tells it that a link can't
  be read, or that the disk failed on the way through one.
- Only tested: **that a disk error can't cost a held link its contents,** since that also takes the library
  reporting it. So are the rest of that search, and that no path or link leads out of the store.

**The wrong folder (8)**
- Proved: a journal or an aside folder is only made once a journal has been found, or the check that the
  store is mounted has passed. That check fails if the certificate is empty, the catalog has rows, and
  nothing was found at any of their paths. It passes if one of the files was found, or the certificate has one.
- Only tested: what counts as something at a path, that `plan` and `propose` make the check, that
  `recover` and `certificate` refuse a folder with no journal, and that a refused folder is left just as
  it was.

**Orders (9, 10)**
- Proved: just an order's rows that have an approver are approvals, each of its own path and hash. Reading
  the records never drops the order. Under one, none of a family is destroyed unless all that's to go has an
  approval with its path, and with the hash that was recorded for it, or `missing` if it has no file.
  What's proved above of holds, periods and whole families holds under any order.
- Proved: each file enters its batch with the order's name and its own approver. An order's certificate has
  just the files that have its name, and is only refused if there are none. While the ledger has a file
  under an order, a run does no more than recover unless it has an order or `--without-order`.
- Only tested: the proposal's rows, that the recorded hash is that of the file which is deleted, that a
  withdrawn approval is noticed, refusing a repeated id, which line a family gets, and that an approver
  gets from the batch to the certificate's line.

**Custodians (11)**
- Proved: a document is chosen just if one of its custodians matches one of the names given. With
  `--custodian`, a run only puts chosen documents in its batches, going by the catalog as it last read it.
  Recovery isn't limited in that way. What's proved above of holds, periods, whole families and orders
  holds whoever is chosen.
- Only tested: splitting and matching the names, refusing an unknown name or a value with none, and which
  families get a line.

**The program as a whole is only tested,** and so is that whatever is due does get destroyed.
- On a simulated disk, a run meets a kill, a new hold, a new day or a changed store at each of its file
  operations, and power cuts, disk errors and a second run. The faults are also tried on a disk that
  renames as NFS does. A real NFS mount hasn't been tried.
- Under an order, a run meets a kill, a withdrawn approval or a rewritten file at each of them too.
- With `--custodian`, a run meets the faults, and a change of custodian at each of its file operations.
- Generated histories of holds, lost files, corrected paths, passing years and killed runs are compared
  with a simple model, both without an order and with approvals that come and go, and with runs that
  name different custodians.
- The built program is killed at each rename, write, unlink and sync, if the machine has strace. It takes
  a hold under `flock` in a store of 15,000 files, and its hash of a 50 MB file is compared with Python's.
  With strace it also meets a half-written holds.csv that Linux won't answer for. An order for 9,000 files
  is signed with Python's csv, and loses an approval partway through its run. A store of 12,000 files
  is disposed of for one custodian, and then for two.
- With strace, a run over a held link has an error in each call that opens or examines a file, or reads
  a link.
