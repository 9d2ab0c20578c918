# Notes

## Open questions
- **Who may end a conflict?** The spec says "until someone resolves it", and has supervisors settle conflicts. Here only a supervisor can discard another device's side while a conflict lasts. But an enumerator can correct their own answer, and the conflict ends if everyone then agrees. So if Ann has pulled her conflict with Bo, takes his answer and then goes back to hers, his is left only in the history and no supervisor is asked. The alternative is to keep a conflict open, even once everyone agrees, until a supervisor resolves it.
- **Can a person be taken out of the census?** The spec has no way to, so nothing does. Leaving someone off a roster doesn't remove them, and one human who is entered under two ids is counted as two people.
- **Should a tablet see only its own area?** The spec has no assignments, so any device that has signed in may read and edit any form.
- **Should the server notice that an older backup was restored?** It gives out versions again, so every tablet has to start afresh under a new name. One that carries on may get no error, and then misses changes and overwrites answers that it never saw. The alternative is to have tablets send a mark of the history that they pulled, which changes the protocol.
- **Should a vacant household count?** It does, and nothing removes one. That includes the household of a split that was undone, or of one that was rejected if the tablet goes on to send its roster. The alternative is to give vacant households a total of their own.
- **Must the server withstand a device that misbehaves?** One that has signed in may hold every connection, and the default quota of 64 MB can take about 1 GB of memory. Once memory is full, every device's new changes get `try_later`. The alternative is a limit on each device's connections, and a smaller quota.

## Rules that must always hold
1. Everyone who has been listed is counted in exactly one household, and an old roster never moves anyone back.
2. A split moves all of the people I chose, or none of them, and nobody else.
3. My answer is never overwritten by someone who hadn't seen it. If we differ, both answers show as a conflict until it's resolved.
4. My answer to one question never disturbs another question.
5. A change that was acknowledged is never lost, whatever happens to the server.
6. Sending a change again does nothing more, and gets the same acknowledgment.
7. A transfer that drops carries on where it stopped, with no change skipped or repeated.

## Other rules
- Neither time nor arrival order settles a conflict. A stale answer that differs from a resolution opens the conflict again.
- Of two splits that take the same person, the first to arrive happens and the other is rejected whole. Answers for the household that it would have created are rejected too, and stay in that form's history.
- A household that a split creates starts with a blank form.
- A person who is listed in two households, with no split, stays in the first that the server heard of.
- A device's name is its identity, so give each tablet its own, and a new one after it's wiped. Changing its token keeps its place.
- The device file is read at startup, so adding or revoking a device takes a restart. The server won't start if a device has two roles, or a role other than 1 or 2.
- A quota counts a device's changes and their outcomes as JSON, rejected ones included. The change that crosses it is still saved.
- When every connection is taken, one that has spent five seconds without signing in gives way to a newcomer. If there's none, the newcomer is told to try later.
