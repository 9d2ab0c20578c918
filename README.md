# census-sync

A TCP server that synchronizes census household forms with enumerators' tablets, which are often offline. Tablets push numbered changes and pull deltas, and carry on where they stopped if the signal drops. Edits to separate questions merge, different answers to one question are kept as a conflict for a supervisor, and nobody is counted twice after a household splits. PROTOCOL.md describes the messages.

## Running it
List each device in a file, with its name, its role (1 for an enumerator, 2 for a supervisor) and its token. Then build the server and start it:

    ANN=$(openssl rand -hex 16) BO=$(openssl rand -hex 16) SUE=$(openssl rand -hex 16)
    printf 'ann 1 %s\nbo 1 %s\nsue 2 %s\n' $ANN $BO $SUE > devices.txt
    stet build
    tmp/main --listen 127.0.0.1:7000 --devices devices.txt &

The census is saved in the folder that `--data` names, or else in `data`. `--quota-mb` sets how much each device may store, which is 64 MB by default.

Once it prints `listening`, Ann lists a household and splits it. Bo, who was offline, sends the old roster and another age for Al. Sue sees the conflict, resolves it, and counts two people in two households:

    TOKEN=$ANN examples/client.py 127.0.0.1 7000 <<'END'
    {"type":"push","seq":1,"change":{"type":"roster","household":"h1","people":["al","bea"]}}
    {"type":"push","seq":2,"change":{"type":"answer","form":"person:al","base":0,"answers":{"age":"41"}}}
    {"type":"push","seq":3,"change":{"type":"split","from":"h1","into":"h2","people":["bea"]}}
    END
    TOKEN=$BO examples/client.py 127.0.0.1 7000 <<'END'
    {"type":"push","seq":1,"change":{"type":"roster","household":"h1","people":["al","bea"]}}
    {"type":"push","seq":2,"change":{"type":"answer","form":"person:al","base":0,"answers":{"age":"14"}}}
    END
    TOKEN=$SUE examples/client.py 127.0.0.1 7000 <<'END'
    {"type":"conflicts"}
    {"type":"push","seq":1,"change":{"type":"resolve","form":"person:al","base":5,"question":"age","value":"41"}}
    {"type":"totals"}
    END

The protocol isn't encrypted, so beyond one machine, run it behind a VPN or a TLS proxy. The whole census is held in memory as well as on disk. In one trial, 50,000 households of four, with eight answers on each form, took 420 MB, and 50 tablets uploaded them at 15,000 changes a second.

## What's proved
These are about the code that applies a change, and they rely on the store's tables working as documented.
- Nobody leaves a household except by a split that names them, so an old roster moves nobody. A person is an occupant of just one household.
- A split moves all of its people and nobody else, or changes nothing. It happens exactly when they all live in the household that's being split and the other has room, and it leaves the number of people the same.
- No answer is removed by another device whose base is older than it. If the two differ, the question is in conflict. While it is, an answer removes no other device's.
- An edit records each of its answers, and leaves every other question alone.
- Only a supervisor's resolution has any effect. On a question, one succeeds exactly when there's a conflict and the supervisor has seen all of it.
- A device's changes are taken in order with none skipped, and one that's sent again changes nothing. A rejected change leaves the households and forms as they were.

## What's checked on every change
Nothing is saved that would remove a person or a household, put a person in a household that doesn't exist, or alter the history.

## What's only tested
That acknowledged changes survive a crash, a power failure or a disk fault, and that a resend gets the same acknowledgment. Also framing, signing in, quotas, and the replies: the details of outcomes, deltas, histories, forms, the list of conflicts and totals. The tests compare the server with a plain model of offline tablets, race clients on a simulated network, and run the largest changes through the built server.

## Where things are
In src/, talk.stet handles a connection, protocol.stet and changes.stet have the messages, and queries.stet answers reads. state.stet applies a change to households.stet (who lives where) or forms.stet and question.stet (answers and conflicts), and records it in journal.stet.
