# Reviews

## 2027-01-06, at ca6c745
One small bug, in the device file. None was found in syncing, merges, areas or storage.

### Bug: a token with an unknown role is let in, even as a supervisor
**Input.** Start the server with this device file, as an operator might who mistypes a role, or who sets an old token's role to 0 to switch it off. Then send `hello` with the second token.

    sue 2 aaaaaaaaaaaaaaaaaaaa
    sue 0 bbbbbbbbbbbbbbbbbbbb

**Right answer.** The server doesn't start. NOTES.md says "The server won't start if a device has two roles, or a role other than 1 or 2", and this device has both. It does exit with 2 if the second line is alone, or has role 1.

**What it did.** It started with no word about the file, and welcomed the second token with `"role":"supervisor"`. That token's `merge`, which is final, was accepted. Role 3 does the same, and `ann 1` beside `ann 0` lets both tokens in as an enumerator.

### For the owner to decide
Each of these was seen. They follow the documents, but could hurt a user. Worst first:
1. **A tablet that does just what the ticket says overwrites an answer unseen** (the open question in NOTES.md). Bo lists `w/1` with `ned` [1], answers `age` 7 [2], and splits Ned into `e/1` [3]. Ann pulls `e/`, and gets only 3. She answers `age` 70 with its `through` as her base. The 7 is replaced, and no conflict shows. Rule 3 holds only if every tablet takes the extra steps in PROTOCOL.md.
2. **After a restore, whether a tablet's work survives depends on who syncs first.** Back up. Ann lists `bea`, and Bo pulls that and answers her `age` offline. Restore. Bo starts afresh as PROTOCOL.md says, and his answer is rejected as `unknown_form`. Ann then sends her roster again, and Bea's form is blank. Bo is told, but has to enter the answer again. No document mentions this case.
3. **A tablet that gives no mark overwrites answers unseen after a restore.** Its old base replaced an answer that had been given that version since, with no conflict.
4. **The loser of two like splits loses the new household's answers.** Ann splits `y` into `k/a`, and Bo splits `y` into `k/b`. Bo's answers for `household:k/b` are rejected, and reach no form.
5. **A roster or a split that names someone twice is a `bad_request`,** as is a split with no people, or with `from` equal to `into`. That closes the connection and uses no seq, so a tablet that resends until it has an `ack` never gets past it. PROTOCOL.md doesn't rule these out, or say what to do then.

Two limits that the owner has settled are as NOTES.md says. The 64th of the largest merges into one person gets `try_later`, and a flood of up to 200 connections a second turned away 4 of a tablet's 20 sign-ins.

### What was tried
All on the built server:
- 63,000 random changes in 99 runs, against a model that was written for this review. Many runs began on one or more of three older servers, and all had restarts or kills. Outcomes, resends, marks, forms, histories, conflicts, totals, each area's pull and tablets that follow one area all agreed with it.
- About 50 odd or malformed requests, bad marks and cursors, a `hello` of each size from 50 bytes to past the limit, a half-closed connection, ten device files, and README.md's example.
- 50,000 households in 40 areas, 100,000 conflicts, a form with 100,000 changes, and the largest roster, split and merge. A pull of everything was the same after a kill. One area took about a twentieth of its time, and a prefix that matches everything up to a fifth longer, in single runs.
- Eight stops and kills while 20 tablets raced, which lost none of 87,000 acknowledged changes. Full memory and restarts on it, a full quota, and one device flooding pulls while another synced.
- A second server on one folder, a linked folder, and files that were removed, cut short or altered. Damage stopped the start or lost nothing, except that a file cut short after a kill is taken for a torn write: the server logs that, and starts without the later changes. A folder that was swapped under a running server lost one acknowledged change, and later ones got `try_later`.

Not tried: a real power failure, a full disk, a slow link, or a public address.

### What's called proved
`stet prove` still passed on a copy with these four slips, so README.md now calls those parts only tested:
- A digest that leaves out the history before its own entry. `collide_at` counts any two equal digests as a collision, whatever made them.
- A wrong token that signs in as a supervisor.
- Every device's connections counted under one name.
- A resolution under a retired id that stores a blank in place of its value.
