# census-sync

This is a TCP server for a census whose enumerators fill in household forms on tablets that are often offline. When a tablet gets a signal, it sends the changes that it has made and fetches everyone else's. If the signal drops, it carries on later from where it stopped.

The server's job is to keep that work straight. Answers to separate questions are combined, and different answers to one question are kept as a conflict for a supervisor to resolve. Nobody is counted twice after a household splits, and a supervisor can merge two ids that turn out to be one person. PROTOCOL.md describes the messages, for anyone who is writing a tablet's software.

## A first sync
You need `stet`, `openssl` and Python 3. From this folder, list each device in a file, with its name, its role (1 for an enumerator, 2 for a supervisor) and a random token. Then build the server, which takes a few minutes, and start it:

    ANN=$(openssl rand -hex 16) BO=$(openssl rand -hex 16) SUE=$(openssl rand -hex 16)
    printf 'ann 1 %s\nbo 1 %s\nsue 2 %s\n' $ANN $BO $SUE > devices.txt
    stet build
    tmp/main --listen 127.0.0.1:7000 --devices devices.txt &

Wait until it prints `listening`, and go on in the same shell. examples/client.py plays a tablet: it signs in, sends each line as a request, and prints each reply. Ann lists Al and Bea in a household, gives Al's age, and then moves Bea to a new household:

    TOKEN=$ANN examples/client.py 127.0.0.1 7000 <<'END'
    {"type":"push","seq":1,"change":{"type":"roster","household":"h1","people":["al","bea"]}}
    {"type":"push","seq":2,"change":{"type":"answer","form":"person:al","base":0,"answers":{"age":"41"}}}
    {"type":"push","seq":3,"change":{"type":"split","from":"h1","into":"h2","people":["bea"]}}
    END

Bo was offline meanwhile, so he sends the old roster and another age for Al. The replies tell him that Bea lives in `h2`, and that the age is in conflict. He then fetches all five changes:

    TOKEN=$BO examples/client.py 127.0.0.1 7000 <<'END'
    {"type":"push","seq":1,"change":{"type":"roster","household":"h1","people":["al","bea"]}}
    {"type":"push","seq":2,"change":{"type":"answer","form":"person:al","base":0,"answers":{"age":"14"}}}
    {"type":"pull","since":0}
    END

Sue, the supervisor, sees both ages, chooses 41, and asks for the totals:

    TOKEN=$SUE examples/client.py 127.0.0.1 7000 <<'END'
    {"type":"conflicts"}
    {"type":"push","seq":1,"change":{"type":"resolve","form":"person:al","base":5,"question":"age","value":"41"}}
    {"type":"totals"}
    END

Her last reply counts two people in two households:

    {"type":"totals","version":6,"households":2,"vacant":0,"people":2}

Stop the server with `kill $!`. To run the example again from the start, remove the folder `data` first.

## Running a real census
### The data folder
The census is saved in the folder that `--data` names, or else in `data`. **After the first start, always set `DATA_THERE=1` in the server's environment.** The server then refuses to start if that folder is missing. Otherwise a mistyped folder, or a start from the wrong directory, begins an empty census with only a warning in the log, and tablets are told to start afresh.

### The network
The protocol isn't encrypted, so beyond one machine, run it behind a VPN or a TLS proxy. That also has to hold off any flood of new connections, which the server doesn't withstand. Wrong tokens from a private address aren't limited, so make each token random, as above. Allow the server enough open files for eight connections from each device. With 1,024 files, it has room for about 700 connections in all.

### Memory and quotas
The whole census is held in memory as well as on disk. In one trial, 50,000 households of four, with eight answers on each form, took about 480 MB, and 50 tablets uploaded them at 15,000 changes a second. A tablet can fetch just its own area, and one of those 40 areas took a fortieth of the bytes and about a twentieth of the time that everything did.

`--quota-mb` sets how much each device may store, which is 64 MB by default. That counts its changes and their outcomes as JSON, and a device that fills the default quota can take about 1 GB of memory. Once memory is full, every device's new changes get `try_later`.

### Backups
To back up, stop the server and copy the data folder. After a copy is put back, a tablet that had pulled anything newer is told `history_changed`, and starts afresh as PROTOCOL.md says. That brings back all of its lost changes, in their order. If the restore was a mistake, put the newer folder back, and tablets send just what it lacks. Recovery has limits:
- A tablet can only bring back the changes that it has kept. Any others stay lost until someone enters them again. Meanwhile the people whom they listed aren't counted, and an answer that they corrected comes back with no conflict.
- Rosters and splits go by order of arrival, which may differ the second time. So someone who is on two rosters may end up in the other household, a split that had been rejected may win, and one that arrives before its people have been listed again is rejected and has to be entered again.
- Answers and merges wait on their tablets until their forms are there, so have every tablet sync once more after the last has caught up.

### Data from an older server
Older data is brought up to date at the first start, and keeps its marks and acknowledgments. Back it up first, since the older server can't open it after that. Data from before areas takes about 4% more memory than it did, data from before merges about 9% more again, and data from before marks another 5%. So if memory was nearly full, raise `STET_MEMORY`, or the server may refuse new changes, or stop at startup and say why.

### Known limits
- A stale split can reverse a supervisor's undoing. Say that two enumerators each record that Bea moved out. If a supervisor moves her back before the second one syncs, she's moved out again, and no conflict shows.
- The answers that a merge moves count toward the supervisor's quota. Eleven of the largest merges fill the default one.
- A merge is rejected if the duplicate has over 1,000 answers. So two ids that each have over 1,000 can't be merged in either direction, and that person stays counted twice.
- If hundreds of tablets pull one huge change and don't read their replies, their connections can be cut off with no error. The server stays up, and they can sync again.

## What's proved
A test tries some cases, while a proof is checked by the compiler and covers every case. It's proved that everyone who has been listed is counted in exactly one household, and that a split or a merge happens whole or not at all. It's proved that nobody's answer is overwritten by someone who hadn't seen it, so long as each tablet is truthful about what it has seen, and that sending a change twice does no more than sending it once. That saved work survives a crash, that tablets recover after a backup is restored, and that only the right token gets in are tested and not proved. Nothing can notice that one human was entered under two ids, so that's left to a supervisor.

The rest of this section gives the details, in PROTOCOL.md's terms. The *journal* is the server's list of every change, and the *store* is the library that saves it and the census.

### Every change
- A change is accepted, or rejected with its reason, just when PROTOCOL.md says. A rejection leaves the households and forms as they were.
- A device's changes are taken in order, with none skipped. Each goes in the journal with the version and outcome that are acknowledged.
- A resend changes nothing and gets that same acknowledgment, even over the quota. A different change under a used seq is never acknowledged.
- If the store can save it, a device's next change is refused just when the device is over its quota, or the push's `read_at` is older than the latest merge of the person whose form it edits.
- A change is in the history of each form whose answers, occupants or household it changes. A merge is in just the histories of its two people and the household that was left, or in none if it's rejected.
- A new change belongs to just the areas that PROTOCOL.md says, and stays in them. So an area has every change that brings someone in or takes them out, or that alters the form of one of its households or of someone who then lives there.

### Who lives where
- A roster adds those who are new to the census, never a retired id, and moves nobody. `added` has just those, and `elsewhere` just those who live in another household. Neither has over 10,000 people.
- A split that's reported as `moved` has moved all of its people, under whichever of their ids, and nobody else. Nobody leaves a household in any other way, except the duplicate in a merge.

### Answers
- An edit records each of its answers, and leaves every other question alone. `replaced` has just the answers that are gone, and `conflicts` just its questions whose answers now differ.
- An edit never removes another device's answer that's newer than its base. If the two differ, the question is left in conflict.
- While a conflict lasts, only a supervisor's resolution of that question discards another device's side. A conflict also ends if its devices come to agree, and any edit that has seen their answers can then replace them.
- A resolution leaves the supervisor's value as the only answer, and every other question alone.

### Merges
- A merge takes the duplicate out of their household, and changes nobody but the two people. It moves all of the duplicate's answers to the kept form, drops none, and keeps each question's answers oldest first.
- Its outcome says who the two were, which household was left, which answers moved, and which of their questions are in conflict. That `conflicts` is sorted is only tested.
- Ids that were merged stand for one person from then on, who is counted once, in one household. Only a supervisor's merge changes whom an id stands for.
- `aliases` has just the retired ids that an accepted roster, split, edit or resolution named, each with its kept id.
- An edit or a resolution that names a retired id goes to the kept form. It removes no other device's answer, and nor does one whose base is older than the latest merge into its person. Its questions and values are still recorded as they were sent.

### Replies to reads
- A pull has each change after `since` and up to `through`, once, in order and as it was saved, for the whole census, one form or one area. A page with `more` always gets further, and the last one reaches the latest version.
- Totals count each household once, and `vacant` is the number of those that nobody lives in. Totals for the whole census count each person once. An area's `people` is only tested.
- A form shows each occupant once, or the person's household. A retired id's form shows the kept person's, and only it has `merged_into`.
- Each question that's shown, on a form or in the list of conflicts, has all of its answers, and is called a conflict exactly when they differ.
- Only supervisors get totals and the list of conflicts.

### Marks
- The mark in a pull, a form or a list of conflicts is the one for that reply's `through` or `version`, and has at most 128 bytes.
- A device that gives a mark is welcomed just when that's the mark of a version that's on disk. Otherwise it's refused as `history_changed`, and none of its requests is carried out.
- The same history up to a version always has the same mark, whatever came later. That a different history has a different mark, which is what stops a tablet after a restore, is only tested.

### The server as a whole
- Every write keeps each person in a household that exists, unless it merges them into someone who is counted. None alters an earlier change, its mark or its areas. Versions have no gaps, and no device's seq is in the journal twice.
- The census isn't read or changed for a connection that hasn't signed in, and a push is applied in the name of the device that did. That signing in takes the right token is only tested.
- The server keeps a list of at most eight connections for each device. Adding a ninth drops that device's oldest, and never another device's. That each connection is on its own device's list while it lasts, and is closed when it's dropped, is only tested.
- An `ack` is sent only once the store has reported that change as saved. A welcome's `acked` comes from what's on disk.

### Where the proofs stop
- They take a device's `base` as the truth about what it has seen, so a tablet that gives a wrong one can overwrite answers unseen. That happens if it sends no mark after a restore. It also happens if it uses an area's `through` for someone who has moved in, without first pulling their form as PROTOCOL.md says.
- They take the store's word for what its tables do and for what's on disk. They don't rule out a panic, or running out of memory.
- They begin with a request that has been parsed and rid of repeated ids, and end with a reply that has yet to be encoded.
- The data that's loaded at startup isn't checked. What's said of versions, `through`, `replaced`, merged ids, marks and `vacant` needs that data to be sound (`State.is_valid`, `Journal.is_chained` and `Households.tracks_vacancies`). A new census is proved to be, and to stay so through every change that's received.
- The claims read the state by the code's own one-line lookups, such as `Forms.question`, `Households.home_of` and `Merges.kept`, and use its limits on a household's size and on a merge's answers.

## What's checked on every change
Nothing is saved that would remove a household, remove a person whose id doesn't then stand for someone who is counted, put a person in a household that doesn't exist, or alter the history. That's proved too, and the check stays as a second line of defense.

## What's only tested
These are tested and not proved, as are the parts that are named above:
- Acknowledged changes survive a crash, a power failure or a disk fault. Reads show nothing that isn't on disk yet, and replies are the same after a restart.
- Marks stay good or bad through real restarts and restores. Older data gets its marks, its count of vacant households and the right areas for its changes.
- A tablet that follows the outcomes, for the whole census, an area, a household or a person, ends up with what the server has. One that keeps to an area as PROTOCOL.md says overwrites nothing unseen.
- A retired id's history ends with its merge, and a rejected edit of one is in the kept id's.
- Through restores and dropped signals, a tablet that follows PROTOCOL.md gets each of its well-formed changes into the history once, loses no answer or merge to the order of syncing, and overwrites nothing unseen. That's mostly the tablet's doing, and src/testing/tablet.tests has the one that's tested.
- The pages of a form or of the conflicts leave no question out, and no page is larger than it should be.
- Each read is answered by its own query, each error has the right code, and each change counts the right amount toward a quota.
- Frames and JSON are read and written as PROTOCOL.md says, and a repeated id counts once.
- Silent connections are closed in time, and a full server lets in the right ones.
- A token stands for the device and the role on its line, and no token is sent, logged or saved.

The tests compare the server with a plain model of offline tablets, race clients on a simulated network and a failing disk, restore backups at random, and run the largest changes, a chain of 150,000 merges and 1,500 sign-ins by one device through the built server. Nothing tests the `try_later` that's sent after too many wrong tokens, which takes a public address.

## Where things are
The server is in src/:

| File | What it does |
|-|-|
| main.stet | It reads the options and starts the server. |
| devices.stet, device_file.stet | They read the device file and sign devices in. |
| talk.stet, seats.stet | They handle a connection, and limit how many each device keeps. |
| protocol.stet, changes.stet, ids.stet | They define the messages. |
| queries.stet | It answers the requests that only read. |
| state.stet | Its `State.receive` is the one way in for a change, and carries the claims about it. |
| state/ | It spells out what's promised of rosters and splits (moves.stet), answers and resolutions (edits.stet), merges (merging.stet), and a tablet that pulls one form or area (following.stet). |
| households.stet, merges.stet | They keep who lives where, and whom each id stands for. |
| forms.stet, question.stet | They keep the answers and the conflicts. |
| journal.stet, journal/ | They record every change, with the histories, areas and marks. |
| upgrade/ | It brings an older server's data up to date. |

The tests are in these places:

| File | What it does |
|-|-|
| src/NAME.tests | It tests NAME.stet directly, as src/upgrade/older_entries.tests does too. |
| src/model.tests | It compares the server with a plain model, over random field work. |
| src/scenes/ | It runs the real server on a simulated network, disk and clock, with a file for each subject. |
| src/testing/ | It has the scenes' helpers, among them their own spelling of the messages (wire.tests) and a whole tablet (tablet.tests). |
| test/run.stet, test/startup.sh | They run the built server, on the largest requests and with an operator's mistakes. |
| test/old-data/, test/data-before-merges/, test/data-before-areas/ | They are data folders that older servers wrote. |

`stet test` runs the quick tests. A change has to pass `stet prove --thorough`, and then `stet test --thorough --scripts`. NOTES.md has the rules that must always hold. `stet` itself writes saved/, which records the stored types, and proofs/.
