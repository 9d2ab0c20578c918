# Notes

## Open questions
None.

## Rules that must always hold
1. Everyone who has been listed is counted in exactly one household, and ids that were merged count as one person, whatever any tablet sends later. An old roster never moves anyone back.
2. A split or a merge happens whole or not at all, and changes nobody but the people it names.
3. An answer is never overwritten by someone who hadn't seen it, even after a merge, and a merge loses none. Answers that differ all show as a conflict until it's resolved.
4. An answer to one question never disturbs another question.
5. A change that was acknowledged is never lost, whatever happens to the server. An older server's data, marks and acknowledgments stay good.
6. Sending a change again does nothing more, and gets the same acknowledgment.
7. A transfer that drops, an area's pull included, carries on where it stopped, with no change skipped or repeated.
8. In any totals, `vacant` counts exactly the households that nobody lives in.
9. A device that gives its mark is welcomed only if the server's history includes all that the mark stands for, and is never turned away for its mark if it does.
10. No one device can keep another from syncing by holding connections.
11. A token signs in only with the role on its own line.
12. Through any restores, and wherever the signal drops, a tablet that follows PROTOCOL.md gets each of its well-formed changes into the history once, and overwrites nothing unseen.

## Other rules
### Households
- A person who is listed in two households, with no split, stays in the first that the server heard of.
- Leaving someone off a roster doesn't remove them, and one human who is entered under two ids is counted as two people until a supervisor merges them.
- Households can't be merged. One that nobody lives in still counts in `households`.
- Of two splits that take the same person, the first to arrive happens and the other is rejected whole. Answers for the household that it would have created are rejected too, and stay in that form's history.
- A household that a split creates starts with a blank form.

### Answers
- Any device that has signed in may read and edit any form.
- Neither time nor arrival order settles a conflict. A stale answer that differs from a resolution opens the conflict again. However a conflict ends, the history keeps every side.

### Merges
- A merge can't be undone.
- A device that answered differently on the two forms is in conflict with itself after the merge, and its next answer replaces both.
- The kept form has no limit, but a merge saves again each kept question that it adds to, and the store saves at most 64 MB in one change. So if those questions would hold more, as after 63 merges of the largest forms into one person, the merge gets `try_later` each time, and holds up that supervisor's later changes until the tablet puts a placeholder under its seq.

### Areas
- Any device may pull any area. Which areas a change belongs to is settled when it arrives, so a person's earlier answers don't follow them into another area, and an answer for someone who hadn't been listed is in none.
- An area's `through` isn't a base for someone who moves into the area until the tablet has pulled their form, and their base is 0 meanwhile. The server can't tell which pull a base came from, so it's up to the tablet to keep to this.

### Restores
- A history includes when each change was received. So sending the same changes again after a restore doesn't make a lost mark good.
- Once a tablet has started afresh, any answer or merge of its own that's then rejected as `unknown_form` waits, with no time limit. That includes new work, since the tablet can't tell when the others have caught up.

### Devices and connections
- A device's name is its identity, so give each tablet its own, and a new one after it's wiped. Changing its token keeps its place.
- The device file is read at startup, so adding or revoking a device takes a restart. A device may have several tokens with one role. The server exits with 2 and names the device if any line's role isn't 1 or 2, or else if a device has two roles. A line that seems to begin with its token is named by its number instead, to keep the token out of the log.
- A quota counts rejected changes too, and so placeholders and both tries of a change that waited. The change that crosses it is still saved.
- A device's eight connections are counted by its name, over all of its tokens. A `hello` that's refused closes none of them.
- When every connection is taken, one that has spent five seconds without signing in gives way to a newcomer. If there's none, the newcomer is told to try later, even if its own device holds some of them, since the server can't yet tell whose it is.
- A connection that was ended by an error keeps its place for up to eight seconds while its peer goes on sending. So about a hundred new connections a second, with or without a token, can get tablets told to try later on a server that's allowed 1,024 files.
