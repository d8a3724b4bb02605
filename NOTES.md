# Notes

## Open questions about the spec
None.

## Rules that must always hold
1. A signed-off study always yields exactly the rates it had at signing. The database itself refuses any change to it, its sets, its tables or the links between them.
2. My change reaches every study that I chose and no other, and touches only the rates that I named. An edit, a basis change or a request to add years happens whole, or changes nothing. Nobody can read or sign off a study that has only part of one.
3. A record is copied only when it must change and some study outside the edit still uses it. A basis change leaves the same rates and sharing as making its edits one at a time, in any order, and copies no more records.
4. Chosen studies that shared a table before the edit still share one afterward.
5. Each page of a study's rates is exactly that of its `revision`. If I read from the first page to the last, and sign with the revision on any of those pages, then I sign off exactly the rates that I was shown, or I'm refused.
6. Only analysts build and edit, and only reviewers sign off.
7. Once a token is replaced, no write begins with it, even one that was already sent. The library's writes don't hold up replacing it.
8. A signed-off study names the reviewer who signed it, and no one else.
9. If I send a preview's check, I get exactly what that preview showed, or nothing changes.
10. Adding years never alters or removes a rate that was already there.
11. A write never goes ahead while ignoring a query parameter.
12. Whatever the library has accepted can be read back, a full page at a time, even on a slow machine. Long reads don't make other people's requests fail.

## Other rules
- Names needn't be unique, and a copy keeps its original's name. Ids may have gaps.
- Tables are never merged, even if an edit makes a copy equal to its original again.
- An id or a year that's listed twice in a request gets 400, except that two changes which name one table get `table_reached_twice`.
- A sign-off can't be undone. To carry on from a signed-off study, build a new one from its sets.
- An edit names one table, by its id and never its name. A study that an earlier edit gave a copy no longer uses the original.
- An edit or a basis change that names a signed-off study is refused even if it would change no rate.
- A set that no study uses doesn't protect its tables, so it shows an edit that's made in place, or years that are added in place. If the table is copied, it keeps the original.
- A rate needn't be a chance, since interest and expenses are assumptions too.
- Only an edit, a basis change or adding years alters a study's sets or a set's tables, and nothing is deleted.
- A study may hold both a table and its copy, since two products may need different rates. It yields both, under one name.
- If an edit, a basis change or a request to add years could be refused for several reasons, it's given one of them.
- A write that's already running when its token is replaced still finishes.
- There's no quota on records, since every account belongs to the insurer's own staff.
- An admin is trusted. They see each token that they hand out, and so could act as anyone.
- No route lists or renames accounts. A name can be corrected in the database, and the studies that its account signed then show the new one.
- A `next` for a study's rates gets 409 `stale_revision` once the study's revision has changed, and nothing else interrupts a reading.
- An `after` for a study's rates gets 400 if it's from another study or another list, or names a revision that the study has never had.
- The words of `stale_revision` say to read the rates again from the start. They don't give the new revision, which could be signed unread.
- A repeat of an `Idempotency-Key` gets the first reply word for word, for a day, even if a name in it has since been corrected. A basis change's reply is kept whatever its size. The repeat of an edit whose reply passed 1 MiB, which takes some 30,000 copied sets, gets 409 `already_done`.
- A preview ignores an `Idempotency-Key`, and doesn't wait for writes or take their turn. But many previews at once can slow a write.
- A `check` stands for what its preview said, and not for who asked or how the request was worded. It never expires, so it works again if the rates are put back. Any other text gets `stale_preview`. A preview that's sent a `check` tests it as the basis change would.
- A basis change that has a `check` gets `stale_preview` if its preview would now be refused, as when a chosen study has since been signed off. A new preview gives the reason.
- A null in a basis change gets 400, since a `check` or `years` that was taken as left out would change more than was meant.
- A chosen study that doesn't exist gets `table_not_used`.
- A change with copies may name a table that no chosen study uses. That table isn't reached, and its copies still are.
- A `POST` with a query parameter gets its 400 before its caller's role or its body is looked at. A stranger still gets 401, and an unknown path 404.
- Adding an account may wait behind a long queue of the library's writes.
- While a very large basis change or preview computes, any request on the same core waits for that, even a token's replacement. For 60,000 drafts and 200 tables, that's a second or two.
- A rate that's both too large and has too many digits after the point is told about its digits.
