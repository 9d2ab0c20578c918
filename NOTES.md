# Notes

## Open questions
None.

## Rules that must always hold
1. Everyone who has been listed is counted in exactly one household, and an old roster never moves anyone back.
2. A split moves all of the people I chose, or none of them, and nobody else.
3. My answer is never overwritten by someone who hadn't seen it. If we differ, both answers show as a conflict until it's resolved.
4. My answer to one question never disturbs another question.
5. A change that was acknowledged is never lost, whatever happens to the server.
6. Sending a change again does nothing more, and gets the same acknowledgment.
7. A transfer that drops carries on where it stopped, with no change skipped or repeated.
8. `vacant` counts exactly the households in those totals that nobody lives in.
9. A device that gives its mark is welcomed only if the server's history includes all that the mark stands for, and is never turned away for its mark if it does.
10. No one device can keep another from syncing by holding connections.
11. Ids that were merged count as one person, in one household, whatever any tablet sends later.
12. A merge loses no answer, and never lets one be overwritten by someone who hadn't seen it.
13. A merge happens whole or not at all, and changes nobody else.
14. An area's pull skips none of the area's changes and repeats none, wherever the signal drops.
15. Pulls with no `prefix` are as they were before areas, and old data, marks and acknowledgments stay good.
16. A token signs in only with the role on its own line.
17. Through any restores, and wherever the signal drops, a tablet that follows PROTOCOL.md gets each of its well-formed changes into the history once, and overwrites nothing unseen.

## Other rules
- Neither time nor arrival order settles a conflict. A stale answer that differs from a resolution opens the conflict again.
- Enumerators who come to agree end their conflict with no supervisor, and whoever has seen an agreed answer may then correct it. The history keeps every side.
- Any device that has signed in may read and edit any form.
- Only a merge takes a person out of the census. Leaving someone off a roster doesn't remove them, and one human who is entered under two ids is counted as two people until a supervisor merges them.
- A merge is final. The duplicate's id is retired, and stands for the kept person in every later change and read, through any number of merges.
- A merge moves each of the duplicate's answers to the kept form, and is rejected if there are over 1,000. A device that answered differently on the two forms is then in conflict with itself, and its next answer replaces both.
- The kept form has no limit, but a merge saves again each kept question that it adds to, and the store saves at most 64 MB in one change. So if those questions would hold more, as after 63 merges of the largest forms into one person, the merge gets `try_later` each time, and holds up that supervisor's later changes until the tablet puts a placeholder under its seq.
- An answer or a resolution has seen only its own device's answers if it names a retired id, or if its base is older than the latest merge into that person.
- A retired id's history ends with the merge that retired it. A later answer or resolution that names it is in the kept id's history, even if it's rejected.
- Any device may pull any area. Which areas a change belongs to is settled when it arrives, so a person's earlier answers don't follow them into another area, and an answer for someone who hadn't been listed is in none.
- An area's `through` isn't a base for someone who moves into the area until the tablet has pulled their form, and their base is 0 meanwhile. The server can't tell which pull a base came from, so it's up to the tablet to keep to this.
- Nothing removes a household, and households can't be merged. One that nobody lives in counts in `households`, and in `vacant` until someone does.
- Of two splits that take the same person, the first to arrive happens and the other is rejected whole. Answers for the household that it would have created are rejected too, and stay in that form's history.
- A household that a split creates starts with a blank form.
- A person who is listed in two households, with no split, stays in the first that the server heard of.
- A history includes when each change was received. So sending the same changes again after a restore doesn't make a lost mark good.
- Once a tablet has started afresh, any answer or merge of its own that's then rejected as `unknown_form` waits, with no time limit. That includes new work, since the tablet can't tell when the others have caught up.
- A `hello` with no mark is never checked, so a tablet that sends none can still overwrite answers unseen after a restore.
- A device's name is its identity, so give each tablet its own, and a new one after it's wiped. Changing its token keeps its place.
- The device file is read at startup, so adding or revoking a device takes a restart. A device may have several tokens with one role. The server exits with 2 and names the device if any line's role isn't 1 or 2, or else if a device has two roles. A line that seems to begin with its token is named by its number instead, to keep the token out of the log.
- A quota counts a device's changes and their outcomes as JSON, rejected ones included, and so placeholders and both tries of a change that waited. The change that crosses it is still saved.
- A device's eight connections are counted by its name, over all of its tokens. A `hello` that's refused closes none of them.
- When every connection is taken, one that has spent five seconds without signing in gives way to a newcomer. If there's none, the newcomer is told to try later, even if its own device holds some of them, since the server can't yet tell whose it is.
- The server doesn't withstand a flood of new connections, which is left to the VPN or proxy. One that hasn't signed in keeps its place for five seconds, and one that was ended by an error for up to eight while its peer goes on sending. So about a hundred a second, with or without a token, can get tablets told to try later on a server that's allowed 1,024 files.
