# Reviews

## 2027-01-07, of 5a525c0
Tried on the built program:
- Odd names, dates, periods and CSV, and 400 stores of odd text taken from proposal to certificate.
- 96 runs under `--custodian` that were sent a signal at a random moment, with a hold arriving between
  them. Kills at a deletion, two runs at once, and an order from a pipe.
- Links, pipes, closed folders and overlong paths in the store, and a store or the records inside it.
- One family of 200,000 files under an order (35 s), and 8,000 folders with 256 open files allowed.

NFS, a disk that ignores case and a real power cut weren't tried. Permissions were tried as root with its
capabilities dropped, by `setpriv --bounding-set=-all --inh-caps=-all dispose …`.

### Bugs, worst first
Each has `mail,7 years` in retention.csv, and a file at each of the catalog's paths. Headers are left out.

**1. A hold misses a Turkish name in another case, and the held document is destroyed.**

    catalog.csv:  M1,a.eml,mail,2015-01-01,Ayşe Yılmaz,
                  M2,b.eml,mail,2015-01-01,AYŞE YILMAZ,
    holds.csv:    H,custodian,AYŞE YILMAZ

- Right: `run` keeps both. `YILMAZ` is `Yılmaz` in capitals, and README.md says that custodians "are
  matched whatever their case".
- Seen: `destroyed a.eml`, `keep M2: hold H covers M2` and exit 0. Nothing warns, since M2 matched.
  `plan` also lets `İpek` past a hold on `ipek`, and the Greek `Νίκος` past one on `ΝΙΚΟΣ`, whose capitals
  are written without the accent. `plan --custodian "Ayşe Yılmaz"` leaves M2 out.

**2. One due file in a folder that can be entered but not listed locks up the whole store.**

    catalog.csv:  A,a,mail,2015-01-01,Ann,
                  B,bo/b,mail,2015-01-01,Bo,
    chmod 111 store/bo    # What another user's folder of mode 711 allows.

- Right: B is blocked, `a` is destroyed, and the exit code is 1, as it is with mode 555 or 000. Nothing in
  bo was moved, so `recover` has nothing to put back there, and `certificate` should work.
- Seen: `blocked B: …`, `restored a`, `dispose: "store/bo": access is denied` and exit 2. From then on,
  `recover` and `run` fail in the same way, even with `--custodian Ann` and with B's row removed. `plan` and
  `certificate` say to recover first, so earlier destructions can't be certified. Opening up the folder
  clears it, which the operator may not be allowed to do. Mode 333 does the same, and so does mode 111
  with bo/b already missing.

**3. If one of the records is itself a due document, no run gets past its batch.** The records are in
store/rec, and the command is `dispose run store store/rec`.

    catalog.csv:  A,a,mail,2015-01-01,Ann,
                  B,rec/holds.csv,mail,2015-01-01,Bo,

- Right: `a` is destroyed and B is blocked, or else the command names B and refuses.
- Seen: `plan` says that both will be destroyed. `run` sets both aside and restores them five times, and
  stops with `the records keep changing, so try again when they're quiet`, though nobody has edited them.
  Nothing is lost. retention.csv does the same.

### For the owner to decide
All of these were seen, and none gives a warning. Those marked * are already in README.md or NOTES.md.

A document is destroyed that you may have meant to keep:
- **A document inside an archive doesn't protect the archive.** With a held row `box.zip/c.pdf` and a due
  row `box.zip`, and no `parent` between them, the run destroys box.zip and says that the held one is kept.
  The other way round, it certifies c.pdf as already missing while the held archive is there.
- **A held folder doesn't protect what its links lead to.** With `case` held, and `case/b` a link to the due
  `mail/b`, that file goes. So does the target of a held link that the program may not follow.*
- **A hold misses a name that only looks the same,** if another row matches it: `O’Neil` for `O'Neil`, a
  name with a zero-width space, or one of two names on separate lines of a cell, or in `Ann, Bo`.*
- **A holds.csv that's written in two steps is obeyed in between.** After `echo HEADER > holds.csv`, and a
  second before `echo HOLD >> holds.csv`, a run destroyed the held file. The 5 seconds' wait is only for a
  file that Linux can't answer for. A catalog that has lost its last row, a held attachment, is obeyed too.
- **A name in a column with no heading is dropped.** Under `hold,scope,value,,`, the row
  `H,custodian,Ann,Bo,` holds only Ann. Without the spare columns, that row is refused.
- If a store's first order is killed before its first deletion, a plain `run` destroys all that's due.*
- Days are in UTC, so a document went at 22:17 on its last day in Honolulu.*
- Another user's file is destroyed while it's open for writing.*
- An outer store's catalog can name `sub/.dispose/journal/000001.json`, and destroy an inner store's journal.

The certificate misleads:
- Once it has one file, a run with another store's records lists their due files as already missing.*
  So does a run after .dispose is lost, for the files that we destroyed.*
- After a kill, a file that's taken out of .dispose/aside is listed as destroyed.* One that we did delete
  isn't listed, if a copy from a backup is at its path before recovery.
- A mistyped path, such as ` a` for `a`, is listed as missing. The rest of its family goes, and `a` stays.
- A reused id replaces the first document's line as missing.* If the first was destroyed and the second is
  missing, the second gets no line at all.
- Two orders with one file name share a certificate.*

Smaller things:
- `--custodian Ann --custodian Bo` leaves Ann's documents, with exit 0.*
- A family that's split by a kill and then a hold is reported, but with exit 0 and `0 needing attention`.
- A proposal prints a cell such as `=1+1` as it is, for a spreadsheet to run.*
