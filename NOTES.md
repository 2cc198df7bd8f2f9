# Notes

## Rules that must always hold
README.md's limits give the known gaps.

1. Nothing is destroyed while any member of its family is under a hold, even a hold that arrives
   during a run or after a crash, and however its name is spaced or listed, whatever its case or accents.
2. Nothing is destroyed until every member of its family is past its retention period.
3. Nothing is moved until the intent is on the disk, and nothing is deleted until its whole family is
   aside and that is on the disk too.
4. Whatever was set aside and not destroyed goes back where it was, unchanged, and replaces nothing.
5. The certificate lists every file that we destroyed, once, wherever a run was killed. It never calls
   a file destroyed that survives or was already missing.
6. Only the files that the catalog names, inside the store, are ever touched.
7. No hold is passed over without a word.
8. A command that refuses a folder as the wrong one leaves it as it was.
9. Under an order, nothing is destroyed unless it's the very content that was approved, and all that
   goes with it was approved too.
10. An approval never overrides a hold or a retention period.
11. With `--custodian`, no document that wasn't chosen is destroyed, or certified as missing. A family
    that's only partly chosen stays whole, and is blocked once it's due.
12. A held document is never destroyed through another row's file, even after a disk error, and nor is
    anything that's inside a held folder. A held folder's uncatalogued links, and a link through a folder
    that we may not enter, protect nothing else.

## Other rules
### The records
- A document is kept through the day on which its period ends. If that month is too short for the day, the
  period ends on its last day.
- A class with no retention period keeps its family, and needs attention. retention.csv refuses a class with
  a `;` in it, so that goes for a catalog row's `mail;deed` too.
- A family is named after its first row. A row with several parents makes them one family.
- The catalog is refused if it repeats an id or a path, names a parent that it doesn't have, or has a
  path that's absolute, has `.` or `..` in it, or is in .dispose.
- holds.csv is refused, whatever the options, for a cell under a blank heading, or a heading that's a scope in
  any case. White space alone counts as blank.
- Any file is refused if it repeats a heading, even one that's only white space.
- The records are never written, and their folder can't be the store's top folder.
- A records file's age is the time since any change to it, even to its owner or its dates. One that's
  dated in the future counts as just changed. Each of the three files, and the order, has its own wait.
- A run stops after five plans in a row have gone out of date before anything was destroyed.

### Names
- Outside a hold, spacing and accents tell two ids apart, or two classes. A hold on either covers both.
- Where spacing is ignored, each run of white space counts as one space, even tabs and no-break spaces.
- In a hold, an accent is a mark that Unicode can separate from its letter, and `I`, `İ`, `ı` and `i` are one
  letter. The iota under a Greek `ᾳ` counts as an accent or as a letter, so that both `Α` and `ΑΙ` cover it.
  If a name has several, they have to be written alike.
- Each time that the records are read, the names in the holds and in `--custodian` are checked against the
  whole catalog. So a run can warn again, or stop partway. No option allows an unknown custodian.
- The refusal of a hold that matches nothing gives its name in lower case, with single spaces. The warning
  gives it as it was typed.

### Blocked families
- A due family is blocked if one of its files isn't a regular file, is behind a symbolic link, has another
  hard link, or is reached by another catalog path. A run also blocks it if one is on another mount, is open
  for writing, or changes before the family's first deletion.
- A run also blocks a family if anything is at one of its paths just before its first deletion, even the path
  of a member that's already on the certificate. The batch's other families still go. If a file then has
  to stay aside, they're reported by the recovery that follows.
- A row names a folder, or is inside an archive, if its path leads there at any depth, even by a symbolic link
  or on a disk that ignores case, and whether or not it's held or on the certificate. So a row that's a link
  to the store, or to a folder above it, blocks every due file. A line names the nearest folder, or the first
  row inside the archive. A file that's blocked for another reason too isn't reported as an archive.
- A missing archive blocks nothing, and nor does a file that's missing from another row's folder.
- No archive is opened, and a file that has no row isn't one. They're looked for when a plan is made, so one
  that turns up later in a run doesn't keep the rows inside it from being certified as missing.
- A command stops if a disk error hides where any catalog path leads, or if it can see a link but can't read
  it, unless that's in /proc. It may also stop if a link changes just as it's being followed.
- If a file turns up again for a document that was destroyed, its family is blocked until the catalog gives
  it a new id.

### Runs, recovery and the certificate
- While a run or a recovery has the store, other commands on it stop at once and don't wait.
- The first run that accepts its records, its order and its store starts the journal, even if nothing is due.
  In asking whether a store is mounted, a folder or a dead link at a catalog path counts as something, and so
  does a path that we may not look at. A link on the way to a path that has nothing doesn't.
- A run recovers the whole store before it checks its records, its custodians or its need for an order. Its
  lines and file counts include what that did. `plan`, `propose` and `certificate` refuse an interrupted store.
- If a family becomes protected or loses an approval when part of it is already destroyed, the survivors are
  put back, and it's reported as partly destroyed. Only `plan` reports that after a longer period, or if none
  of the survivors is still approved.
- A file that leaves the aside folder after its family's first deletion stops the run. After a kill, one
  that's back at its path unchanged counts as having survived.
- While a file can't go back, nothing more is planned, destroyed or certified. If its folder is gone, that's
  made again with mode 0700. A folder that a run empties stays.
- Every command refuses a store whose journal has lost a batch, or doesn't account for a file that's
  aside. To go on without the last batches, remove their marks from .dispose/begun. Their files are then
  certified as missing.
- A missing file is certified only when its family is disposed of. If it turns up later, it's destroyed
  and listed only as that.
- A row with a new id, but the path and date of a file on the certificate, is taken for that file. It
  isn't listed as missing a second time, or at all if we destroyed it.

### Orders and custodians
- `propose` has the refusals and exit codes of `plan`, and a row for each file on its `destroy` lines. The
  columns are `family`, `id`, `path`, `class`, `date`, `custodian`, `through` (the last day of retention),
  `sha256` (or `missing`) and `approver`. Families that need attention are reported on standard error.
- A file that can't be read blocks its family in a proposal, and in a plan under an order.
- An order needs the columns `id`, `path`, `sha256` and `approver`, and can't repeat an id. Its paths and
  hashes have to be exactly as `propose` prints them. Its ids and approvers lose the white space at their
  ends, and a row with neither is passed over.
- An order's name is the last part of the path that was given, even if that's a link, and its case matters.
  `certificate --order` doesn't need the file, and stops if nothing went under that name.
- A due family that isn't otherwise blocked gets the first of these that applies: none of it is approved,
  which only `plan` reports; a member isn't approved; a member isn't chosen; a member has changed.
- A member that's already on the certificate needn't be approved or chosen for the rest of its family to go.
- With `--custodian`, a family that has only other people's documents left gets no line, isn't counted, and
  doesn't affect the exit code.
- A run finds that a file's contents have changed once its family is aside, so it reports that at once,
  and counts the files as restored. It doesn't move a family in which a path has changed, or a file has
  gone missing or turned up.
- A run prints the `keep` line of a family that has an approved member but isn't due, even if it has no date
  or is kept forever. An approved id that's in neither the catalog nor the certificate is reported as blocked,
  whoever is chosen.
- A store goes on needing an order even if its only line under one is replaced, as when a missing file
  turns up and is destroyed by `--without-order`.
