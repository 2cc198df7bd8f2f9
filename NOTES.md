# Notes

## Rules that must always hold
1. Nothing is destroyed while any member of its family is under a hold, even a hold that arrives
   during a run or after a crash, and however its name is spaced or listed, whatever its case or accents.
   Nor is anything that's inside a held folder.
2. Nothing is destroyed until every member of its family is past its retention period.
3. Nothing is moved until the intent is on the disk, and nothing is deleted until its whole family is
   aside and that is on the disk too.
4. Whatever was set aside and not destroyed goes back where it was, unchanged, and replaces nothing.
5. The certificate lists every file that we destroyed, once, wherever a run was killed. It never calls
   a file destroyed that survives or was already missing.
6. Only the files that the catalog names, inside the store, are ever touched.
7. No hold is passed over without a word.
8. A command that refuses a folder as the wrong one leaves it as it was.
9. Under an order, nothing is destroyed unless it's the very content that was approved, and all that
   goes with it was approved too.
10. An approval never overrides a hold or a retention period.
11. With `--custodian`, no document that wasn't chosen is destroyed, or certified as missing. A family
    that's only partly chosen stays whole, and is blocked once it's due.
12. A held document is never destroyed through another row's file, even after a disk error. A held folder's
    uncatalogued links, and a link through a folder that we may not enter, protect nothing else.

## Other rules
- A document is kept through the day on which its period ends, and is due the next day, in UTC. If that
  month is too short for the day, the period ends on its last day.
- A family whose members expire on different days waits for its last member.
- If a hold arrives when part of a family is already destroyed, the deleting stops and the survivors are
  put back. The certificate lists the files that went, and the family is reported as partly destroyed.
  If it's a longer period that arrives, only `plan` reports that.
- While a name in a hold matches nothing, nothing is destroyed, unless the operator allows it.
- Only holds and `--custodian` ignore how a name is spaced. Two ids that differ in that are two documents,
  and a hold on either covers both. A class has to be spaced as it is in retention.csv to get its period.
- Only holds ignore accents, so `É1` and `E1` are two documents, and `Procès` and `Proces` two classes.
- In a hold, the iota under a Greek `ᾳ` counts as an accent or as a letter, so that both `Α` and `ΑΙ`
  cover it. If a name has several, they have to be written alike.
- A class with no retention period keeps its family, and needs attention. A catalog row has one class,
  so that goes for one such as `mail;deed` too.
- The catalog is refused if it repeats an id or a path, names a parent that it doesn't have, or has a
  path that's absolute, has `.` or `..` in it, or is in .dispose. An attachment that's stored once for
  several messages is one row with several parents, which makes them one family.
- Two headings that are the same white space count as a repeated column, and the file is refused.
- The records are never written, so destroyed documents can stay in the catalog. Emptied folders stay too.
- A family is named after its first row in the catalog.
- A due family is blocked, and left whole, if one of its files isn't a regular file, is behind a symbolic
  link, has another hard link, is reached by another catalog path, is on another mount, is open for
  writing, or changes before its family's first deletion. The last three only show in a run, and not
  in a plan. A file that leaves the aside folder after that first deletion stops the run.
- A family is also blocked if anything is at one of its paths just before its first deletion, even the path
  of a member that's already on the certificate. The batch's other families still go. If a file then has
  to stay aside, the run exits with 2, and they're reported by the recovery that follows.
- A row names a folder if its path leads there, even by a symbolic link or on a disk that ignores case.
  So a row that's a link to the store, or to a folder above it, blocks every due file. A file that's
  missing from such a folder blocks nothing.
- A row is inside an archive if its path leads there, even by a symbolic link or on a disk that ignores
  case, and even if the row is already on the certificate. No archive is opened, and a file that has no row
  isn't one. A file that's blocked for another reason too is reported for that one.
- Archives are looked for when a plan is made, so one that turns up later in a run doesn't keep the rows
  inside it from being certified as missing.
- A link that leads through a folder that we may not enter is taken to lead to no other document's file or
  folder. One that we can see but can't read stops the command, unless it's in /proc.
- If a disk error hides where any catalog path leads, the command stops, since it may lead to a due file.
  It may also stop if a link changes just as it's being followed.
- Linux only says whether a file is open for writing to its owner or to root, on a local disk.
- A records file's age is the time since any change to it, even to its owner or its dates. One that's
  dated in the future counts as just changed. Each of the three files, and the order, has its own
  10 seconds.
- A run reports the names that match nothing each time that it reads the records.
- A run stops after five plans in a row have gone out of date before anything was destroyed.
- A missing file is certified only when its family is disposed of. If it turns up later, it's destroyed
  and listed only as that.
- If a file turns up again for a document that was destroyed, it may be a different document, so its
  family is left alone until the catalog gives it a new id.
- An id belongs to one document for good, so a new path under an old id is a correction.
- A file that's taken out of the aside folder after a kill, or after its batch has been cut short, is
  listed as `destroyed-by`, unless it's back at its path unchanged.
- A row with a new id, but the path and date of a file on the certificate, is taken for that file. It
  isn't listed as missing a second time, or at all if we destroyed it.
- A file that can't go back, as when its path is taken, stays aside. Nothing more is planned, destroyed
  or certified until the way is clear. If its folder is gone, that's made again with mode 0700.
- `plan`, `propose` and `certificate` refuse a store whose last run was interrupted, until it's
  recovered.
- In asking whether a store is mounted, a folder or a dead link at a catalog path counts as something,
  and so does a path that we may not look at. A link on the way to a path that has nothing doesn't.
- The first run that accepts its records and its store starts the journal, even if nothing is due.
- Every command refuses a store whose journal has lost a batch, or doesn't account for a file that's
  aside. To go on without the last batches, remove their marks from .dispose/begun. Their files are then
  certified as missing.
- While a run or a recovery has the store, other commands on it stop at once and don't wait.
- The records folder can't be the store's top folder.
- An order's paths and hashes have to be exactly as `propose` prints them. Its ids and approvers lose the
  white space at their ends. A row with neither an id nor an approver is passed over.
- An order's name is the last part of the path that was given, even if that's a link, and its case
  matters. `certificate --order` drops any folders too, and doesn't need the file.
- A member that's already on the certificate needs no approval for the rest of its family to go.
- An approved family is blocked if one of its files can't be read, and the line says so.
- A run finds that a file's contents have changed once its family is aside, so it reports that at once,
  and counts the files as restored. It doesn't move a family in which a path has changed, or a file has
  gone missing or turned up.
- Under an order, a family that has no date or is kept forever counts as not due yet.
- If an approval is withdrawn when part of its family is already destroyed, the survivors are put back,
  as for a hold. If none of them is still approved, only `plan` reports the family as partly destroyed.
- A store goes on needing an order even if its only line under one is replaced, as when a missing file
  turns up and is destroyed by `--without-order`. `plan` and `recover` never need one.
- A partly chosen family gets its usual line, and where that would be `destroy` it's blocked.
- With `--custodian`, a member that's already on the certificate needn't be chosen for the rest of its
  family to go. If all that's left of a family is other people's, it gets no line.
- Under an order, a partly chosen family is reported for a missing approval first, then for the member
  that isn't chosen, and only then for a change since it was approved.
- A hold's name that matches nothing stops a command, or is reported, whoever is chosen.
- The custodians' names are checked after recovery, and each time that a run reads the records. So a run
  stops partway if a name leaves the catalog. A row that's already on the certificate still has its name.
- A run's lines and file counts include what its recovery did, whoever's files those were.
- If `--custodian` is given twice, only the last counts.
