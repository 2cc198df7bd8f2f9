# dispose

`dispose` is a Linux command for a legal department that has to destroy expired documents, and to show
afterward exactly what it destroyed. It keeps whatever is under a *hold*, which is an instruction to keep
material for a dispute. It keeps an exact account even if it's killed or the power fails.

The documents are files in a folder called the *store*. A second folder, the *records*, has a catalog of them,
their retention periods and the holds. A document and its attachments are a *family*. A family is *due*, and
is destroyed as a whole, once all of its members have expired and none is on hold.

## Destroying what's due
Build the program with `stet build`, and put tmp/main on your PATH as `dispose`. Then make a small store and
its records in an empty folder:

```sh
mkdir store records
for name in offer.eml terms.pdf claim.eml photo.jpg; do echo "$name" > "store/$name"; done
cat > records/catalog.csv <<END
id,path,class,date,custodian,parent
M1,offer.eml,mail,2015-03-01,Ann,
A1,terms.pdf,mail,2015-03-01,Ann,M1
A2,lost.pdf,mail,2015-03-01,Ann,M1
M2,claim.eml,mail,2016-07-09,Bo,
A3,photo.jpg,mail,2016-07-09,Cy,M2
END
printf 'class,keep\nmail,7 years\n' > records/retention.csv
printf 'hold,scope,value\nSmith v. Acme,custodian,Cy\n' > records/holds.csv
```

Both families have expired, but the hold on Cy covers the photo, and so keeps the claim too. `plan` shows
what would happen, and changes nothing. Add `--on DATE` to look ahead to another day.

```console
$ dispose plan store records
destroy M1: offer.eml, terms.pdf, lost.pdf (already missing)
keep M2: hold "Smith v. Acme" covers A3
```

`run` carries that out, and can't be undone.

```console
$ dispose run store records
destroyed offer.eml
destroyed terms.pdf
already missing lost.pdf
keep M2: hold "Smith v. Acme" covers A3
Files: 2 destroyed, 1 already missing, 0 restored. Families: 1 on hold, 0 needing attention.
```

`dispose certificate store` then lists every file that any run has destroyed, with its size, its SHA-256 and
the time. It lists the files that were already missing separately.

A command exits with 0 when it's done, with 1 when it's done but a family needs a person's attention, and with
2 if it had to stop. Lost output gives 101, or 141 for a closed pipe, which stops a run as a kill does.
Before you use it on real documents, read the [limits](#limits).

## The records
All three files are required, and a mistake in any of them stops the command. Other columns are ignored.

| File | Column | What it holds |
|-|-|-|
| catalog.csv | `id`, `path`, `class` | The document's id, its file's path below the store, and its kind |
| | `date` | The day on which its retention began, or blank if it hasn't yet |
| | `custodian`, `parent` | Whose it is, and the id that it's attached to. Either may be blank |
| retention.csv | `class`, `keep` | A class and its period, such as `90 days`, `18 months`, `7 years` or `forever` |
| holds.csv | `hold` | The hold's name. To release a hold, remove its row |
| | `scope`, `value` | `document`, `custodian` or `class`, and the id or the name to hold |

`custodian`, `parent` and `value` can list several names with `;` between them. Names match whatever their
case. A hold also ignores spacing, and accents on Latin and Greek letters, so `JOSE` covers `José`.

A name in a hold that matches nothing in the catalog may be a typing mistake, so it stops the command. With
`--allow-unmatched-holds`, the command reports each such name on standard error and goes on.

## Destroying only what was signed off
`propose` prints the due files as CSV, and changes nothing. Reviewers put their names in its `approver` column,
and may sort or delete rows. The signed file is an *order*. On a new copy of the example, the whole job is:

```sh
dispose propose store records > proposal.csv
sed 's/,$/,Ann Lee/' proposal.csv > q1.csv  # This stands in for the reviewers.
dispose plan store records --order q1.csv
dispose run store records --order q1.csv
dispose certificate store --order q1.csv
```

Under an order, a due family is only destroyed if all of its files are approved, and each still has the path
and the SHA-256 that were signed for. If only some are approved, or one has changed, it needs attention.
Running the order again does whatever is left. The certificate gives each file's order and approver, and
`--order` narrows it to that order's files.

Once a file has gone under an order, `run` refuses that store without one, unless you pass `--without-order`.

## Destroying one person's documents
`plan`, `propose` and `run` take `--custodian` with one name, or several as in `'Ann;Bo'`. A document is
chosen if any of its custodians is named. Spacing doesn't matter here, but accents do. On a new copy of the
example, this leaves Bo's family out altogether:

```console
$ dispose plan store records --custodian Ann
destroy M1: offer.eml, terms.pdf, lost.pdf (already missing)
```

A due family that's only partly chosen stays whole, and needs attention. Name its other custodians too, and
give one to any member that has none. With `--order`, a document has to be both chosen and approved.

## Less common cases
**A run was interrupted.** Run it again, or use `dispose recover store`, which destroys nothing more. Both
record what's gone and put back everything else. A deletion that the run didn't live to record is certified as
`destroyed-by` the time of the recovery, in place of `destroyed-at`.

**A hold arrives during a run.** The records and any order are checked before each deletion. If they've
changed, the run puts back what it has set aside and plans again, though one deletion can still slip through.
To rule that out, edit the records or the order under the records folder's lock, like this:

```sh
flock records sh -c 'printf "\n%s\n" "Jones v. Acme,custodian,Bo" >> records/holds.csv'
```

**A records file is being written.** The command waits for up to 10 seconds, and then stops. If Linux can't
say whether it's being written, as on NFS or for another user's file, it has to be unchanged for 5 seconds. A
writer that pauses for longer, or whose file server's clock is behind, needs the lock above.

**A family is `blocked`.** It's due, but it has been left whole for the reason that its line gives. A folder
or a link is never destroyed, for example, and nor is a file that's inside another row's folder.

**An archive has rows inside it.** If box.zip and box.zip/c.pdf both have rows, they block each other until
you make one the other's parent. The archive is then destroyed, and c.pdf is certified as already missing.

**A file can't be put back.** If someone saves a document while the old file is set aside, its family is
blocked, the old file stays in .dispose/aside, and the run exits with 2. Move the new file out of the way,
and recover. The family is then due again, unless you change its records.

**The store isn't mounted.** Until the certificate has a file, `plan`, `propose` and `run` refuse a folder that
has nothing at any of the catalog's paths. `recover` and `certificate` refuse one that has never had a run.

## Limits
**These can destroy a document that you meant to keep, with no warning.**
- Any text in `approver` approves, even `NO`. To refuse a file, leave its cell blank.
- Ditto marks (`"`) in holds.csv join two rows into one, which loses a hold. Write out every cell.
- A holds.csv or a catalog that's written in two steps is obeyed in between. Write it under `flock`.
- A placeholder or mistyped date, such as `1899-12-30` or `0026-03-01`, makes a document due at once. Leave
  an unknown date blank.
- A catalog can name, and so destroy, the journal of another store inside its own. Don't nest stores.
- A cell under a blank heading in catalog.csv is ignored, even a custodian or a parent. Name every column.
- A name that slips into an extra column of holds.csv, such as `note`, isn't held. Put `;` between names.
- If `scope` is the first column of holds.csv, a hold that's run on to the header is lost. Put `hold` first.
- A hold misses other spellings, so list each one, as in `Søren;Soren`, `Müller;Mueller`, `O’Neil;O'Neil` or
  `Пётр;Петр`. It also misses a name that has an invisible character, or that only a comma or a line break
  parts from the next, so correct those in the catalog.
- A held folder's uncatalogued links protect nothing else, and nor does a held link through a folder that
  the program may not enter. Hold the target's own row too.
- A run without `--order` destroys whatever is due in a store where no file has gone under an order yet, as
  when the first order's run was killed early. Always pass `--order` again.
- Approvers aren't authenticated, so limit who can write an order.
- Days are in UTC, so west of Greenwich a document can go on the evening of its last day. Run in the morning.
- A file that's open for writing is only noticed on a local disk, and by its owner or root.
- A save or an edit after its family's last check isn't noticed. A new file at the path stays, but the old
  one and the rest of its family go.

**These can make the certificate misleading.**
- A wrong folder passes for the store if it has anything at one of the catalog's paths, and another store's
  records pass once the certificate has a file. Due files are then listed as missing, so read the plan first.
- If all of .dispose is lost, what was destroyed is listed as already missing. Restore it from a backup.
- A file whose path is mistyped is listed as missing and stays, while its family goes. Correct the path.
- After a kill or a batch that's cut short, a file that's taken out of .dispose/aside is listed as destroyed,
  and a deleted one isn't listed if a copy is put at its path. Recover before you touch the store.
- If a folder is renamed after a kill, files go back to the old path, and are listed as missing from the new
  one. Move them there, and run again.
- An id that's used again is taken for the first document with a corrected path. If the first was missing,
  its line is replaced. If it was destroyed, the second is blocked or gets no line. Never reuse an id.
- Orders with the same file name count as one, so give each its own.

**These hold up a store, but lose nothing.**
- A due file in a folder that can be entered but not listed, or a folder that's closed after a kill, stops
  recovery with `access is denied`. Open up the folder, and recover.
- If a records file is itself due, a run stops with `the records keep changing`. Remove its row.
- Removing empty folders after a kill can take .dispose/aside, without which recovery fails. Make it again
  with mode 0700, and leave .dispose alone when you tidy.
- `flock records dispose run store records` waits forever for its own lock. Leave out `flock`.
- `records/.` is refused if one of its files is a link out of that folder. Write `records`.

**These are smaller surprises.**
- If `--custodian` or `--order` is given twice, only the last counts.
- A family that's split by a kill and then a hold is reported, but doesn't count as needing attention.
- `plan` without an order says `destroy` for a file that it may not read, though the run blocks it.
- Due files that can't be moved make the journal grow on every run, until you clear the cause.
- A spreadsheet may change a proposal's `007`, or run a cell that starts with `=`, so import it as text.

## How it works
A run takes families in batches of about 1,000 files, and syncs each step to the disk before the next.
1. It saves its intent in a *journal*, in the store's .dispose folder.
2. It moves the files into .dispose/aside, and checks and hashes them there.
3. It records that they're aside. From here on, a file that's gone from there was deleted.
4. It checks each family once more, deletes its files, and records the outcome.

Back up .dispose, and change nothing in it, since the journal isn't signed. Deleting a file unlinks it, which
doesn't overwrite its blocks or reach snapshots and backups. Destroying 600,000 small files takes one to two
minutes, and up to 1 GB of memory.

To follow a run in the code, start at src/disposal.stet. NOTES.md has the rules, including the finer ones that
this page leaves out. `stet prove --thorough` checks the proofs, and `stet test --thorough --scripts` runs
the tests.

## What's proved, and what's only tested
Each step is proved by itself. That the steps fit together, that an option reaches the run, and that whatever
is due does get destroyed are mostly only tested.

**Holds and retention.** It's proved that no hold, period, date, custodian or parent is lost from a row once
it's been read. No document is due while a hold matches a member of its family or a member's period is running,
and only its own members can keep a family from being due. The end of a period is right for every date, and a
run never destroys by a later day than the clock has shown. Each deletion follows a check that found no change
in the records or the order. That the plan has the document as due is checked on every deletion.
- Only tested: **which names a hold matches,** reading and refusing the CSV files, keeping unrelated documents in
  separate families, waiting for a writer, and that the check notices an edit. The clock is trusted.

**Which files are touched.** It's proved that a batch has only whole families that are due, by the catalog's
paths. Only the code for the journal and the aside folder changes a file, and `plan`, `propose` and
`certificate` only read and take locks. The search for files that two rows share stops if it's told that a link
can't be read, or that the disk failed on the way through one.
- Only tested: **that a disk error can't cost a held link its contents,** finding shared files, folders and
  archives, and that no path or link leads out of the store.

**The order of the steps.** It's proved that no file is moved until the journal says where it's going. None is
deleted until the moves are synced, the journal has all that was found of its family as aside, and each path
that's listed for the family has been found to have nothing at it. Recovery never takes the step that destroys
a file, and no file goes back while the journal still has it as aside.
- Only tested: that the list has all of the family's paths, that the right folders of the store are synced, and
  that a file goes back unchanged and replaces nothing.

**The certificate.** It's printed from a *ledger* that's built from the journal. It's proved that a size and a
SHA-256 cover all of a file's bytes, if nothing changes it meanwhile, and that no member of a due family is
overlooked. A run only marks a file as destroyed once the system has removed it. After a kill, a file counts
as destroyed just if it was recorded as aside or destroyed, and wasn't found to survive. The ledger never
loses or rewrites a destruction, and the certificate has just the ledger's files, with each destroyed one
listed once.
- Only tested: **that every deletion reaches the ledger,** that the hash which was taken is the one that's
  printed, noticing a changed file, listing a file once when its id changes, and the certificate's text.

**Orders.** It's proved that only the rows with an approver are approvals. Under an order, none of a family is
destroyed unless all that's to go is approved, with its path and the hash that was recorded for it. Each file
enters its batch with its own approver, and an order's certificate has just that order's files. Once a file has
gone under an order, a run does no more than recover without an order or `--without-order`.
- Only tested: the proposal's rows, that the recorded hash is the deleted file's, noticing a withdrawn approval,
  which line a family gets, and that the approver reaches the certificate.

**Custodians.** It's proved that a document is chosen just if one of its custodians matches a name that was
given, and that a batch has only chosen documents. No order or choice weakens what's proved above.
- Only tested: splitting and matching the names, refusing an unknown one, and which families get a line.

**The wrong folder.** It's proved that a journal is only started once the check that the store is mounted has
passed. That check fails if nothing was found at the paths of a catalog that has rows and the certificate is
empty, and passes if a file was found or the certificate has one.
- Only tested: what counts as something at a path, the other commands' refusals, and that a refused folder is
  left as it was.

The tests run the whole program on a simulated disk, where it meets power cuts, disk errors, a second run, and
a kill or a change at each of its file operations. They compare generated histories with a simple model. Scripts
run the built program on this page's examples and on large stores, and with strace they kill it or fail its
system calls one by one. NFS, a disk that ignores case and a power cut have only been simulated.
