# dispose

Destroys expired documents on Linux, keeps every family that's under a legal hold, and keeps an exact
account of each deletion, even if it's killed or the power fails. A family is a document with its
attachments, and it's destroyed only when all of its members have expired and none is on hold.

    dispose plan STORE RECORDS    # show what a run would do. --on DATE looks ahead
    dispose run STORE RECORDS     # recover if need be, and destroy the families that are due
    dispose recover STORE         # settle an interrupted run, and destroy nothing more
    dispose certificate STORE     # list what was destroyed, and what was already missing

It exits with 0 when it's done, 1 when it's done but some family needs a person, and 2 if it had to stop.

## Try it
Build it with `stet build`, and put tmp/main on your PATH as `dispose`. Then, in an empty folder:

```sh
mkdir store records
for name in offer.eml terms.pdf claim.eml photo.jpg; do echo "$name" > "store/$name"; done
cat > records/catalog.csv <<END
id,path,class,date,custodian,parent
M1,offer.eml,mail,2015-03-01,Ann,
A1,terms.pdf,mail,2015-03-01,Ann,M1
A2,lost.pdf,mail,2015-03-01,Ann,M1
M2,claim.eml,mail,2016-07-09,Bo,
A3,photo.jpg,mail,2016-07-09,Cy,M2
END
printf 'class,keep\nmail,7 years\n' > records/retention.csv
printf 'hold,scope,value\nSmith v. Acme,custodian,Cy\n' > records/holds.csv
dispose run store records
dispose certificate store
```

The run prints:

    destroyed offer.eml
    destroyed terms.pdf
    already missing lost.pdf
    keep M2: hold "Smith v. Acme" covers A3
    Files: 2 destroyed, 1 already missing, 0 restored. Families: 1 on hold, 0 needing attention.

The certificate covers every run on the store, and gives each destroyed file's size, SHA-256 and time.
`destroyed-by` in place of `destroyed-at` marks a deletion that a run didn't live to record, and gives
the time when recovery found it.

## The records
All three files are required, and a mistake in any of them stops the run. Other columns are ignored.
Ids, classes and custodians are matched whatever their case.

| File | Columns |
|-|-|
| catalog.csv | `id`; `path`, below the store; `class`; `date`, when retention began, or blank if it hasn't; `custodian`; `parent`, the id that it's attached to. The last two may be blank, or list several with `;` between them |
| retention.csv | `class`; `keep`, such as `90 days`, `18 months`, `7 years` or `forever` |
| holds.csv | `hold`, its name; `scope`, which is `document`, `custodian` or `class`; `value`. To release a hold, remove its row |

A hold that matches nothing in the catalog may be a typing mistake, so it stops the run unless you pass
`--allow-unmatched-holds`.

**You can add a hold during a run.** The records are checked before each deletion. If they've changed,
what's aside goes back and the run plans again. One deletion whose check has just passed can still go
ahead. To rule that out, edit under the folder's lock. Then a live run never splits a family, and once
the command has returned, nothing that the hold covers is deleted:

```sh
flock records sh -c 'echo "Jones v. Acme,custodian,Bo" >> records/holds.csv'
```

## How it works
Families go in batches of about 1,000 files, and each step is synced before the next:
1. The intent is saved in STORE/.dispose/journal.
2. The files are renamed into STORE/.dispose/aside, and checked and hashed there.
3. The journal records that they're aside. From here on, one that's gone from there was deleted.
4. The files are deleted, and the journal records the outcome.

Recovery certifies what's gone and puts back everything else. The run then reads the holds afresh and
goes on. Back up .dispose, and change nothing in it: the journal isn't signed, and a file that someone
takes out of the aside folder counts as destroyed, unless it's back at its path.

Deleting a file unlinks it. That doesn't overwrite its blocks, or reach snapshots and backups.
Destroying 600,000 small files took about a minute and 700 MB of memory.

## What's proved, and what isn't
**Proved**
- In a plan, an attachment and its parent always share one fate, and no document is due while a hold
  matches it or its period is still running. The period's arithmetic is right for every date.
- No file is moved before the intent is saved. None is deleted before the moves are synced and the
  journal is saved again, or without a check of its own that found the records unchanged.
- Recovery never takes the step that deletes a file that's aside. No file goes back while the journal
  still records any as aside.
- A file is settled as destroyed only if it was recorded as aside or destroyed, and wasn't found to
  survive. The ledger never forgets or rewrites a destruction. The certificate's list of destroyed
  files has each of the ledger's once, and nothing else.

**Checked on every deletion:** the plan has cleared that document and that path.

**Only tested**
- Reading the CSV files, finding the links between documents, noticing an edit to the records, and that
  whatever is due does get destroyed.
- What goes into the journal, finding which files survive, putting them back, staying inside the store,
  and printing the certificate.
- The account as a whole. On a simulated disk, a run meets a kill, a new hold or a changed store at each
  of its file operations, and power cuts, disk errors and a second run. The built program is killed at
  each rename, write, unlink and sync, and takes a hold under `flock` in a store of 15,000 files.
