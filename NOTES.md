# Notes

## Open questions about the spec
None.

## Rules that must always hold
1. A signed-off study always yields exactly the rates it had at signing. The database itself refuses any change to it, its sets, its tables or the links between them.
2. My change reaches every study that I chose and no other, and touches only the rates that I named. An edit, a basis change or a request to add years happens whole, or changes nothing. Nobody can read or sign off a study that has only part of one.
3. A record is copied only when it must change and some study outside the edit still uses it. A basis change leaves the same rates and sharing as making its edits one at a time, in any order, and copies no more records.
4. Chosen studies that shared a table before the edit still share one afterward.
5. Each page of a study's rates is exactly that of its `revision`. If I read from the first page to the last, and sign with the revision on any of those pages, then I sign off exactly the rates that I was shown, or I'm refused.
6. Only analysts build and edit, and only reviewers sign off.
7. Once a token is replaced, no write begins with it, even one that was already sent. The library's writes don't hold up replacing it.
8. A signed-off study names the reviewer who signed it, and no one else.
9. If I send a preview's check, I get exactly what that preview showed, or nothing changes.
10. Adding years never alters or removes a rate that was already there.
11. A write never goes ahead while ignoring a query parameter.
12. Whatever the library has accepted can be read back, a full page at a time, even on a slow machine. Long reads don't make other people's requests fail.

## Other rules

### Records
- Names needn't be unique, and a copy keeps its original's name. Ids may have gaps.
- Nothing is deleted, and only an edit, a basis change or adding years alters a study's sets or a set's tables.
- Tables are never merged, even if an edit makes a copy equal to its original again.
- A study may hold both a table and its copy, since two products may need different rates. It yields both, under one name.
- A set that no study uses doesn't protect its tables, so it shows a change that's made in place. If the table is copied, it keeps the original.
- A sign-off can't be undone. To carry on from a signed-off study, build a new one from its sets.
- The database doesn't freeze a signer's account, or an original that's only named in a `copied_from`. So a signer's name can be corrected there, and their studies then show the new one.
- A draft's revision doesn't rise if another program changes its rates in the database.

### Refusals
- If a change could be refused for several reasons, it's given one of them. A rate that's both too large and has too many digits after the point is told about its digits.
- A `POST` with a query parameter gets 404 for an unknown path, then 401 for a stranger, and then a 400 that names the parameter. Its caller's role and its body come after that.
- An id or a year that's listed twice in a request gets 400, except that two changes which name one table get `table_reached_twice`.
- An edit or a basis change that names a signed-off study is refused even if it would change no rate.
- A chosen study gets `table_not_used` if it doesn't exist, or if an edit names a table of which it only has a copy.
- A change with copies may name a table that no chosen study uses, so long as it reaches one of the copies.
- A null in a basis change gets 400, since a `check` or `years` that was taken as left out would change more than was meant.

### Reading a study's rates
- Only a new revision interrupts a reading. `stale_revision` doesn't give that revision, which could be signed unread.
- An `after` gets 400 if it's from another study or another list, or names a revision that the study has never had.

### Previews and retries
- A `check` stands for what its preview said, and not for who asked or how the request was worded. It never expires, so it works again if the rates are put back. A preview that's sent a `check` tests it as the basis change would.
- A made-up `check` gets `stale_preview`. So does one whose preview would now be refused, and a new preview gives the reason.
- A preview ignores an `Idempotency-Key`, and doesn't wait for writes. But many previews at once can slow a write.
- While a very large basis change or preview computes, other requests on the same core wait for a second or two, even a token's replacement.
- A repeat of an `Idempotency-Key` gets the first reply word for word, for a day. A request for a token is the exception, and gets a new token each time.
- A basis change's reply is kept whatever its size, until another is kept 25 hours or more later. The repeat of an edit whose reply passed 1 MiB, which takes some 30,000 copied sets, gets 409 `already_done`.

### Accounts
- Every account belongs to the insurer's own staff, so there's no quota on records. An admin sees each token that they hand out, and is trusted not to act as someone else.
- A write that's already running when its token is replaced still finishes.
- Adding an account may wait behind a long queue of the library's writes.
