# Reviews

## 2027-01-07, of 5a525c0
Tried on the built program:
- Odd names, dates, periods and CSV, and 400 stores of odd text taken from proposal to certificate.
- 96 runs under `--custodian` that were sent a signal at a random moment, with a hold arriving between
  them. Kills at a deletion, two runs at once, and an order from a pipe.
- Links, pipes, closed folders and overlong paths in the store, and a store or the records inside it.
- One family of 200,000 files under an order (35 s), and 8,000 folders with 256 open files allowed.

NFS, a disk that ignores case and a real power cut weren't tried. Permissions were tried as root with its
capabilities dropped, by `setpriv --bounding-set=-all --inh-caps=-all dispose …`.

### Bugs, worst first
Each has `mail,7 years` in retention.csv, and a file at each of the catalog's paths. Headers are left out.

**1. A hold misses a Turkish name in another case, and the held document is destroyed.**

    catalog.csv:  M1,a.eml,mail,2015-01-01,Ayşe Yılmaz,
                  M2,b.eml,mail,2015-01-01,AYŞE YILMAZ,
    holds.csv:    H,custodian,AYŞE YILMAZ

- Right: `run` keeps both. `YILMAZ` is `Yılmaz` in capitals, and README.md says that custodians "are
  matched whatever their case".
- Seen: `destroyed a.eml`, `keep M2: hold H covers M2` and exit 0. Nothing warns, since M2 matched.
  `plan` also lets `İpek` past a hold on `ipek`, and the Greek `Νίκος` past one on `ΝΙΚΟΣ`, whose capitals
  are written without the accent. `plan --custodian "Ayşe Yılmaz"` leaves M2 out.

**2. One due file in a folder that can be entered but not listed locks up the whole store.**

    catalog.csv:  A,a,mail,2015-01-01,Ann,
                  B,bo/b,mail,2015-01-01,Bo,
    chmod 111 store/bo    # What another user's folder of mode 711 allows.

- Right: B is blocked, `a` is destroyed, and the exit code is 1, as it is with mode 555 or 000. Nothing in
  bo was moved, so `recover` has nothing to put back there, and `certificate` should work.
- Seen: `blocked B: …`, `restored a`, `dispose: "store/bo": access is denied` and exit 2. From then on,
  `recover` and `run` fail in the same way, even with `--custodian Ann` and with B's row removed. `plan` and
  `certificate` say to recover first, so earlier destructions can't be certified. Opening up the folder
  clears it, which the operator may not be allowed to do. Mode 333 does the same, and so does mode 111
  with bo/b already missing.

**3. If one of the records is itself a due document, no run gets past its batch.** The records are in
store/rec, and the command is `dispose run store store/rec`.

    catalog.csv:  A,a,mail,2015-01-01,Ann,
                  B,rec/holds.csv,mail,2015-01-01,Bo,

- Right: `a` is destroyed and B is blocked, or else the command names B and refuses.
- Seen: `plan` says that both will be destroyed. `run` sets both aside and restores them five times, and
  stops with `the records keep changing, so try again when they're quiet`, though nobody has edited them.
  Nothing is lost. retention.csv does the same.

### For the owner to decide
All of these were seen, and none gives a warning. Those marked * are already in README.md or NOTES.md.

A document is destroyed that you may have meant to keep:
- **A document inside an archive doesn't protect the archive.** With a held row `box.zip/c.pdf` and a due
  row `box.zip`, and no `parent` between them, the run destroys box.zip and says that the held one is kept.
  The other way round, it certifies c.pdf as already missing while the held archive is there.
- **A held folder doesn't protect what its links lead to.** With `case` held, and `case/b` a link to the due
  `mail/b`, that file goes. So does the target of a held link that the program may not follow.*
- **A hold misses a name that only looks the same,** if another row matches it: `O’Neil` for `O'Neil`, a
  name with a zero-width space, or one of two names on separate lines of a cell, or in `Ann, Bo`.*
- **A holds.csv that's written in two steps is obeyed in between.** After `echo HEADER > holds.csv`, and a
  second before `echo HOLD >> holds.csv`, a run destroyed the held file. The 5 seconds' wait is only for a
  file that Linux can't answer for. A catalog that has lost its last row, a held attachment, is obeyed too.
- **A name in a column with no heading is dropped.** Under `hold,scope,value,,`, the row
  `H,custodian,Ann,Bo,` holds only Ann. Without the spare columns, that row is refused.
- If a store's first order is killed before its first deletion, a plain `run` destroys all that's due.*
- Days are in UTC, so a document went at 22:17 on its last day in Honolulu.*
- Another user's file is destroyed while it's open for writing.*
- An outer store's catalog can name `sub/.dispose/journal/000001.json`, and destroy an inner store's journal.

The certificate misleads:
- Once it has one file, a run with another store's records lists their due files as already missing.*
  So does a run after .dispose is lost, for the files that we destroyed.*
- After a kill, a file that's taken out of .dispose/aside is listed as destroyed.* One that we did delete
  isn't listed, if a copy from a backup is at its path before recovery.
- A mistyped path, such as ` a` for `a`, is listed as missing. The rest of its family goes, and `a` stays.
- A reused id replaces the first document's line as missing.* If the first was destroyed and the second is
  missing, the second gets no line at all.
- Two orders with one file name share a certificate.*

Smaller things:
- `--custodian Ann --custodian Bo` leaves Ann's documents, with exit 0.*
- A family that's split by a kill and then a hold is reported, but with exit 0 and `0 needing attention`.
- A proposal prints a cell such as `=1+1` as it is, for a spreadsheet to run.*

## 2027-01-07, a second review, of e2d533e
The code is the same as above, so those three bugs stand. Tried on the built program, with no fault but
those below:
- About 7,400 runs with an error injected by strace into one of their file calls, such as EIO, ENOSPC or
  ESTALE. 1,225 pairs of kills under an order, in a run and then in the next one.
- Changes while a batch is aside: a document saved, the records' folder swapped, the store renamed. Changes
  after a kill: a folder renamed, closed or replaced, the store copied, and empty folders tidied away.
- 1,500 random webs of links from a held row, compared with where Linux says that they lead.
- Each letter against its capital in a hold, which found only the Turkish one above. 14,592 characters in
  ids, from proposal to certificate. Empty and mistyped options, and 13 ways to spell the two folders.
- Leases, a mapped file, far-off file times, a 5 GiB file, a journal file of over 1 GiB, and catalogs of
  200,000 rows in one chain, with one attachment between them, or with 100,000 holds. None was slow.

NFS, a disk that ignores case and a real power cut still haven't been tried.

### Bugs, worst first
As above, each has `mail,7 years` in retention.csv, and headers are left out.

**1. If the disk fails in reading a held link, the held contents are destroyed.** `t` is a file, and `l` is
a symbolic link to it.

    catalog.csv:  T,t,mail,2015-01-01,Ann,
                  L,l,mail,2015-01-01,Bo,
    holds.csv:    H,custodian,Bo
    strace -f -o /dev/null -P store/l -e inject=readlinkat:error=EIO dispose run store records

- Right: exit 2, with `t` still there. NOTES.md says "If a disk error hides where any catalog path leads,
  the command stops", and **README.md lists that as proved.** Without the error, T is blocked.
- Seen: `destroyed t`, `keep L: hold H covers L` and exit 0, with no warning. `l` now leads nowhere.
  ESTALE, ETIMEDOUT and ENOTCONN, which a file server can give, do the same. If `l` leads to a folder, the
  due files in that folder go. The error was injected, and wasn't from a real disk.

**2. A document that's saved while its batch is aside doesn't block its family, and is certified as
destroyed though it's at its path.** `video` has 2 GiB, which keeps the batch aside for about 2 seconds.

    catalog.csv:  A,a,mail,2015-01-01,Ann,
                  B,b,mail,2015-01-01,Ann,A
                  V,video,mail,2015-01-01,Ann,
    echo edited > store/a    # Once the run has moved a, and before it has deleted anything.

- Right: `b` stays, and the run says that A needs a person. NOTES.md leaves a family whole if one of its
  files "changes before its family's first deletion". A missing file that turns up at that moment does block.
- Seen: `destroyed a`, `destroyed b`, `0 needing attention` and exit 0, with or without an order. The edited
  `a` is there, and has lost its attachment. Only the next run says so. If an exact copy is put at the path,
  as a sync tool would, the certificate lists `a` as destroyed with the SHA-256 of the file that's there.

**3. If a folder is renamed after a kill, the files that the run restores are certified as already missing.**

    catalog.csv:  A,m/a,mail,2015-01-01,Ann,
                  B,m/b,mail,2015-01-01,Ann,A
                  K,m/k,mail,2026-01-01,Ann,

Kill a run at its first deletion. Then `mv store/m store/n`, correct `m/` to `n/` in the catalog, and run again.
- Right: A is destroyed or blocked. Its files were never missing: the program had them, under those ids.
- Seen: `restored m/a`, `restored m/b`, `already missing n/a`, `already missing n/b` and exit 0. The
  certificate has both as missing. They survive in a new store/m, and the next run says nothing of them.

**4. A store that's given as `store/.` is refused if any row names a folder.**

    catalog.csv:  A,a,mail,2015-01-01,Ann,
                  F,case,mail,2015-01-01,Bo,    # store/case is a folder.
    holds.csv:    H,custodian,Bo

- Right: `dispose run store/. records` destroys `a`, as it does with `store`, `store/` or `store/./`.
- Seen: `plan` and `run` exit with 2 and `"(an invalid path, such as one with a name that's empty, …)": the
  path or the operation is invalid`. Likewise `records/.` gives `access is denied` if holds.csv is a link out
  of that folder. Nothing is lost.

### For the owner to decide
All of these were seen. Those marked * are already in README.md or NOTES.md.

A document is destroyed that you may have meant to keep, with exit 0:
- **A refusal in the approver column approves.** `NO - keep this` destroys the file, and is certified as
  its approver. README.md says only that names aren't authenticated.
- **Ditto marks in holds.csv lose a hold.** The rows `",custodian,Bo` and `",custodian,Cy` are, as CSV, one
  row with a hold whose name has two lines. Cy's documents are kept and Bo's are destroyed.
- A date that stands for "unknown", such as `0000-01-01` or `1899-12-30`, or a slip such as `0026-03-01`,
  makes a document due at once.

The store is held up, though nothing is lost:
- If a run is killed while .dispose/aside is empty, `find store -type d -empty -delete` removes that folder.
  `run` and `recover` then say only `no such file or folder`, and `certificate` says to recover, until it's
  made again by hand. Runs leave emptied folders,* so an operator may well tidy up like that.
- If a deleted file's folder is closed to us after a kill, `recover` fails, much as in the first review's bug 2.
- `flock records dispose run store records`, as one might write for cron, waits for its own lock. It says
  what it's waiting for, and was still waiting when it was stopped after 15 seconds.

Smaller things:
- `--order a.csv --order b.csv` carries out only b.csv, with exit 0.
- `plan` says `destroy`, with exit 0, for a file that we may not read. The run blocks it.
- Due files that can't be moved are written to the journal on every run. 30 runs over 50,000 files in a
  read-only folder left 152 MB there, with nothing destroyed.
