# Notes

## Open questions about the spec
- **How does an analyst say which table to change?** By its id, one table to an edit. If a chosen study doesn't use that table, perhaps because an earlier edit gave it a copy, the whole edit is refused. Tables aren't matched by name.
- **What if a chosen study is signed off?** The whole edit is refused, so that nobody believes that study received it.
- **Does a set that no study uses protect its tables?** No, since the spec only allows a copy for the sake of a study. Such a set shows an edit that's made in place, and keeps the original when the table is copied.
- **Is every rate a chance?** Not necessarily, since interest and expenses are assumptions too. So a rate may be negative or over 1.
- **Can a study's sets or a set's tables be changed, or anything be deleted?** The spec doesn't ask for that, so only an edit changes links, and nothing is deleted.
- **Should a sign-off be tied to the rates that the reviewer was shown?** It's tied to the study's revision, which is read apart from the rates. A reviewer who reads the rates first and the revision afterward can sign for an edit made in between. The alternative is to give the revision only with the rates.
- **May a study have both a table and its copy?** Yes, if it's built from sets that hold each. It then yields both, under one name. The alternative is to refuse such a study.
- **Is an admin trusted to act as anyone?** Yes, since they're shown each token that they hand out, and so could sign off as a reviewer. The alternative is the insurer's own sign-in.
- **Must a signature name its signer for good?** It keeps the account's number. No route lists or changes accounts, but the database doesn't freeze the name, so that it can be corrected.
- **Must other writes go on during a large edit?** They wait for it, since it can't be sent in parts. The alternative is a lock for each table, which only helps studies that share nothing with the edit.
- **How large can the library be?** The spec gives no size. A table can't be edited past the size in README.md. The alternative is to load only the chosen studies' links, and check less of each edit.

## Rules that must always hold
1. A signed-off study always yields exactly the rates it had at signing.
2. My change reaches every study that I chose and no other, and touches only the rates that I named. If it's refused, nothing changes.
3. A record is copied only when it must change and some study outside the edit still uses it.
4. Chosen studies that shared a table before the edit still share one afterward.
5. I never sign off rates that changed after I read the study's revision.
6. Only analysts build and edit, and only reviewers sign off.
7. Once a token is replaced, no write begins with it, even one that was already sent.

## Other rules
- Names needn't be unique, and a copy keeps its original's name. Ids may have gaps.
- Tables are never merged, even if an edit makes a copy equal to its original again.
- An id or a year that's listed twice in a request gets 400.
- A sign-off can't be undone. To carry on from a signed-off study, build a new one from its sets.
- An edit that names a signed-off study is refused even if it would change no rate.
- If an edit could be refused for several reasons, it's given one of them.
- A write that's already running when its token is replaced still finishes.
- There's no quota on records, since every account belongs to the insurer's own staff.
