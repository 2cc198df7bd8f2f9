# Notes

## Open questions
SPEC.md is silent on these. Each has the answer that destroys less.
- **What if a hold arrives when part of a family is already destroyed?** The deleting stops and the
  survivors are put back. The certificate lists the files that went, and the family is reported as
  partly destroyed.
- **What if a family's members expire on different days?** The family waits for its last member.
- **What if a hold matches nothing in the catalog?** It may be a typing mistake that leaves the real
  document unprotected, so nothing is destroyed until it's corrected or the operator allows it.
- **What if a file turns up again for a document that was destroyed?** It may be a different
  document, so its family is left alone until the catalog gives it a new id.

## Rules that must always hold
1. Nothing is destroyed while any member of its family is under a hold, even a hold that arrives
   during a run or after a crash.
2. Nothing is destroyed until every member of its family is past its retention period.
3. Nothing is moved until the intent is on the disk, and nothing is deleted until its whole family is
   aside and that is on the disk too.
4. Whatever was set aside and not destroyed goes back where it was, unchanged, and replaces nothing.
5. The certificate lists every file that we destroyed, once, wherever a run was killed. It never calls
   a file destroyed that survives or was already missing.
6. Only the files that the catalog names, inside the store, are ever touched.
