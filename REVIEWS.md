# Reviews

## 2027-01-06, at ca6c745
One small bug, in the device file. None was found in syncing, merges, areas or storage.

### Bug: a token with an unknown role is let in, even as a supervisor
**Input.** Start the server with this device file, as an operator might who mistypes a role, or who sets an old token's role to 0 to switch it off. Then send `hello` with the second token.

    sue 2 aaaaaaaaaaaaaaaaaaaa
    sue 0 bbbbbbbbbbbbbbbbbbbb

**Right answer.** The server doesn't start. NOTES.md says "The server won't start if a device has two roles, or a role other than 1 or 2", and this device has both. It does exit with 2 if the second line is alone, or has role 1.

**What it did.** It started with no word about the file, and welcomed the second token with `"role":"supervisor"`. That token's `merge`, which is final, was accepted. Role 3 does the same, and `ann 1` beside `ann 0` lets both tokens in as an enumerator.

### For the owner to decide
Each of these was seen. They follow the documents, but could hurt a user. Worst first:
1. **A tablet that does just what the ticket says overwrites an answer unseen** (the open question in NOTES.md). Bo lists `w/1` with `ned` [1], answers `age` 7 [2], and splits Ned into `e/1` [3]. Ann pulls `e/`, and gets only 3. She answers `age` 70 with its `through` as her base. The 7 is replaced, and no conflict shows. Rule 3 holds only if every tablet takes the extra steps in PROTOCOL.md.
2. **After a restore, whether a tablet's work survives depends on who syncs first.** Back up. Ann lists `bea`, and Bo pulls that and answers her `age` offline. Restore. Bo starts afresh as PROTOCOL.md says, and his answer is rejected as `unknown_form`. Ann then sends her roster again, and Bea's form is blank. Bo is told, but has to enter the answer again. No document mentions this case.
3. **A tablet that gives no mark overwrites answers unseen after a restore.** Its old base replaced an answer that had been given that version since, with no conflict.
4. **The loser of two like splits loses the new household's answers.** Ann splits `y` into `k/a`, and Bo splits `y` into `k/b`. Bo's answers for `household:k/b` are rejected, and reach no form.
5. **A roster or a split that names someone twice is a `bad_request`,** as is a split with no people, or with `from` equal to `into`. That closes the connection and uses no seq, so a tablet that resends until it has an `ack` never gets past it. PROTOCOL.md doesn't rule these out, or say what to do then.

Two limits that the owner has settled are as NOTES.md says. The 64th of the largest merges into one person gets `try_later`, and a flood of up to 200 connections a second turned away 4 of a tablet's 20 sign-ins.

### What was tried
All on the built server:
- 63,000 random changes in 99 runs, against a model that was written for this review. Many runs began on one or more of three older servers, and all had restarts or kills. Outcomes, resends, marks, forms, histories, conflicts, totals, each area's pull and tablets that follow one area all agreed with it.
- About 50 odd or malformed requests, bad marks and cursors, a `hello` of each size from 50 bytes to past the limit, a half-closed connection, ten device files, and README.md's example.
- 50,000 households in 40 areas, 100,000 conflicts, a form with 100,000 changes, and the largest roster, split and merge. A pull of everything was the same after a kill. One area took about a twentieth of its time, and a prefix that matches everything up to a fifth longer, in single runs.
- Eight stops and kills while 20 tablets raced, which lost none of 87,000 acknowledged changes. Full memory and restarts on it, a full quota, and one device flooding pulls while another synced.
- A second server on one folder, a linked folder, and files that were removed, cut short or altered. Damage stopped the start or lost nothing, except that a file cut short after a kill is taken for a torn write: the server logs that, and starts without the later changes. A folder that was swapped under a running server lost one acknowledged change, and later ones got `try_later`.

Not tried: a real power failure, a full disk, a slow link, or a public address.

### What's called proved
`stet prove` still passed on a copy with these four slips, so README.md now calls those parts only tested:
- A digest that leaves out the history before its own entry. `collide_at` counts any two equal digests as a collision, whatever made them.
- A wrong token that signs in as a supervisor.
- Every device's connections counted under one name.
- A resolution under a retired id that stores a blank in place of its value.

## 2027-01-06, a second review, at e4729d8
This one looked where the first hadn't. It found one bug, which takes an operator's mistake to set off. The code hasn't changed since the first review, so that one's bug is still open.

### Bug: once a wrong restore is put right, an area's tablet applies its old changes again
**Input.** Ann pulls only `e/`, and does just what PROTOCOL.md says, so she keeps a change until it has an `ack`, and after that only as a delta.
1. Back up the empty census.
2. Ann lists `w/1` with `zed` (seq 1), lists `e/1` with `al` (2), answers `age` 14 for Al (3), and pulls. She corrects it to 41 (4) and gets the `ack`, but the signal drops before she pulls.
3. Stop the server, keep its folder, and restore the backup by mistake. Starting with no data folder does the same.
4. Ann gets `history_changed`, and starts afresh. She sends the two changes that she still has as seqs 1 and 2, and pulls.
5. Put the right folder back. It has all four changes, and Al is 41. Ann gets `history_changed`, and starts afresh again.

**Right answer.** Al stays 41. The server has every change that Ann made, and NOTES.md says that an acknowledged change is never lost (rule 5) and that sending one again does nothing more (rule 6).

**What it did.** "Starting afresh" had Ann send both changes again, as seqs 5 and 6. The server applied them, with `"replaced":{"age":[4]}`. Al is 14, with no conflict and no rejection. A tablet that pulls everything left him at 41.

Two more results were seen from the same mistake:
- Ann's split of `bea` from `e/1` into `e/2`, which Sue had undone, happened again. Bea is then counted in the wrong household. This needs no dropped signal.
- If the signal drops before the pull in step 4, Ann is welcomed by the right folder. Her next change then gets `seq_reused` at each sync, and PROTOCOL.md gives her no way on.

### For the owner to decide
Each of these was seen. They follow the documents, but could hurt a user. Worst first:
1. **After one restore, a tablet can bring back an answer that it had corrected.** After step 4 above, Al is 14, with or without a prefix, and nothing shows that a 41 followed. An area's tablet also doesn't bring back its work outside the area, so Zed isn't counted. No document has a tablet tell anyone that it couldn't resend some of its changes.
2. **After a restore, a rejected split can win, and a merge can be lost.** Bo's split of Bea had been rejected, since Ann's came first. He started afresh before her, so his was accepted, and her split and its household's answers were rejected. Likewise, Sue's merge was rejected because she synced before the tablet that had listed the duplicate, and that person was counted twice again. This widens the first review's case 2.
3. **A missing data folder starts an empty census,** with only a warning in the log, and tablets are told to start afresh. The default folder is relative, so starting from the wrong directory is enough. With `DATA_THERE=1` the server refuses to start, but README.md doesn't mention that.
4. **A stale split reverses a supervisor's undoing.** Ann and Bo each record that Bea left `h1`. Ann syncs, and Sue moves Bea back. Bo then syncs, and Bea is moved out again, with no conflict.
5. **An enumerator's answers use up a supervisor's quota.** Eleven merges that passed on one form of 1,000 answers, each 1,024 control characters, filled Sue's 64 MB. Her next change got `over_quota`.
6. **Two ids that each have over 1,000 answers can't be merged** in either direction, so that person stays counted twice.
7. **Many slow pulls of one large change are cut off with no error.** With 1 GB of memory and 50,000 households, 600 tablets asked for a roster of 10,000 people before any read its reply. 499 were disconnected without `try_later`. The server stayed up, and still took a new change.

### What was tried
All on the built server, with nothing found but the above:
- Tablets that follow "Starting afresh" step by step, with and without a prefix, through one restore and two. A backup copied over the data folder's files, after stops and after kills.
- Slow links, as clients that pace themselves on loopback: uploads down to 300 bytes a second, and downloads down to 200. A 780 KB page that took almost nine minutes arrived whole.
- A disk that stops taking writes, by a limit on file size. New changes got `try_later`, reads and resends worked, and saving went on once the limit was lifted. Seven kills and a stop while the store was rewriting its log lost no acknowledged change.
- Upgrades of 150,000 changes and 600,000 people from two older servers, which took under five seconds. Interrupting the start eight times gave the same mark, totals and sizes of two areas. The older servers refused the upgraded data, and left it usable.
- One device holding eight large unread replies with memory nearly full, and one resending a roster of 150,000 ids on eight connections. Another device's changes were all still acknowledged.
- A full default quota in three shapes, which took 0.7 to 1 GB, as README.md says.
- Every Unicode character in answers, through a kill. Cursors over the longest ids, with a restart before each page. A resend with its people in another order, 13 odd or huge requests, 12 more device files, and examples/client.py on bad input.

Not tried: a real power failure, a disk that's really full, a link that loses packets, a clock that jumps, or a public address. What README.md calls proved wasn't checked again, as the issue said to skip it.
