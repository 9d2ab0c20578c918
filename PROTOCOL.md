# The protocol

A frame is a four-byte big-endian length, and then that many bytes of JSON. A device sends requests and gets one reply to each, in order. It may send several before it reads a reply, as long as it keeps reading. A request has at most 1 MiB, and the first at most 1 KiB. A reply can be larger. An unknown field is an error. The server closes a connection after five minutes of silence, or one minute in the middle of a frame.

A device may keep eight connections. When it signs in on another, that one is welcomed, and the one on which it signed in earliest is closed with no error. A change that was in flight there may or may not have been saved, as when any connection drops.

## Terms
- An **id** names a household, a person or a question. It's 1 to 64 of `a-z 0-9 - _ . /`. Tablets make up the ids of new households and people, so these should include the tablet's name or a UUID. The same id always means the same household or person.
- A person's id is **retired** once a supervisor has merged it into another. From then on it stands for the **kept** person, through any number of later merges.
- A **form** is `household:ID` or `person:ID`. A person's form follows them from one household to another. A form may have any questions, and an answer is a text of at most 1,024 bytes. An empty text is a blank answer.
- An **area** is the households whose ids begin with a `prefix`, which is spelled as an id is. So `north/1` has `north/12/ann-7` in it, and `north/1/` doesn't.
- A **seq** is a device's own number for a change: 1, 2, 3 and so on. A change keeps its seq for good, so every backup has a device's changes up to some seq, and none after it.
- A **placeholder** is the change `{"type":"split","from":"-","into":"-","people":[]}`. It's always rejected, so it only uses up a seq. Don't show it to anyone.
- A **version** is the server's number for a change, counted over all devices.
- A **mark** is a text of at most 128 bytes that stands for the whole history up to a version. Each reply that gives a base has one, for its `through` or `version`. Keep it with that base, and don't look inside it.

## A sync
Keep every change that you make, with its seq, even after its `ack` and whatever you pull. After a restore, yours may be the only copy.
1. Send `hello`, with the `mark` of the highest version that you hold, if you have one. The reply's `acked` is the last of your changes that the server has saved.
2. `push` each change that you have no `ack` for, in order, and save each `ack` with its change. Don't skip those up to `acked`: only a resend tells you a change's outcome, or that its seq was used for a different change.
3. If you've ever started afresh, send what's ready of the "Changes that wait".
4. `pull` from your last `through`, until `more` is false. Save each page's deltas together with its `through` and `mark`.

If the connection drops at any point, begin again at step 1.

    > {"type":"hello","token":"…"}
    < {"type":"welcome","device":"ann","role":"enumerator","acked":0}
    > {"type":"push","seq":1,"change":{"type":"roster","household":"h1","people":["al"]}}
    < {"type":"ack","seq":1,"version":1,"outcome":{"type":"listed","added":["al"],"elsewhere":[]}}
    > {"type":"pull","since":0}
    < {"type":"deltas","deltas":[…],"through":1,"mark":"…","more":false}

An `ack` is sent once the change is on disk. The same push always gets the same `ack`, and has no further effect.

**If a push gets `bad_request` or `too_large`,** its change is malformed, and sending it again won't help. Replies come in order, so it's the first push on that connection with no `ack`, and nothing behind it was carried out.
1. In one save, put a placeholder under its seq, and move the change to a list of refused ones, with the error's `detail`.
2. Sync again. Your later changes go as they are.
3. Show your user the change and the `detail`, and say that it wasn't saved. If they mend it, that's a new change.

## Starting afresh
Restoring a backup loses the changes that came after it, and their versions are given out again. A `hello` whose mark stands for any of those, or isn't a mark, gets `history_changed`, and nothing that was sent behind it is carried out. The tablet's bases no longer say what it has seen, so it mustn't just leave the mark out. It keeps its name and token, and does this:
1. In one save, note that you're starting afresh, and set the `base` of every change of yours to 0. Forget every `ack`, all that you pulled, and every `through` and mark.
2. Send `hello` with no mark, and `pull` from 0 until `more` is false. Give no `prefix` this once, since some of your own changes may be outside your area. Push nothing yet. If the connection drops, carry on from your last page, and give its mark.
3. In one save, take each delta that has your `device` as the `ack` for its `seq`, and note that you've finished. If you keep to an area, forget what you pulled of the others, since your later `through`s are no base for their forms.
4. Sync as usual. That sends the changes that the server lacks, in their order and under the seqs that they've always had.

Leave those bases at 0, since the answers were given without seeing what you've now pulled. One that differs from another device's then shows as a conflict. A `resolve` is rejected, so that its supervisor looks at the conflict again.

Start afresh from step 1, even if you were partway through, whenever:
- You get `history_changed`.
- You're welcomed with an `acked` that's below a seq whose `ack` you hold. A restore has lost changes of yours that you hadn't pulled yet.
- You get `seq_reused`. A folder may have been put back that has the change with its first `base`.

In step 3, each of those deltas should have the change that you keep under its seq, apart from `base` and repeated ids, unless either is a placeholder or yours is a retry. If one doesn't, or you never used its seq, the tablet has been wiped, has renumbered its changes or shares its name. Push nothing, and tell its user that it needs a new name. Under that name, number from 1 the changes that the server doesn't have under any seq.

If you haven't kept some of your changes, keep a placeholder under each of their seqs, and tell your user how many of those the server lacks.

## Changes that wait
After a restore, your changes may get there before another tablet has brought back the people or households that they name. So an `answer` or a `merge` that you push after starting afresh, however long after, **waits** if it's rejected as `unknown_form`. Show it as waiting, so that nobody enters it again.

At step 3 of each sync, take the waiting changes one at a time, oldest first:
1. Read every page of its `form`, or both people's forms for a merge, and keep the mark. If you get `unknown_form`, it goes on waiting.
2. Make its **retry**. That's the same merge, or the same answer with the base 0 and without the questions that you've answered since. If none is left, it stops waiting, and nothing is sent.
3. Save the retry under your next seq, with a note of its original, and push it. For an answer, give the `version` of the form's first page as `read_at`, beside the push's `seq`. The original stops waiting once a retry has an `ack`, unless that's a placeholder's.

You've **answered a question since** if an `answer` or `resolve` that you made after the original names that form and question, and was accepted. The same goes if the question shows an answer with the `version` of any change that you made after the original, as it can after a merge. A retry counts as its original here.

A merge could still put a later answer of yours on the form after you've read it. So a new push gets `merged_since` if the person whose form it edits has been in a merge since its `read_at`. That field isn't part of the change, and is ignored in a resend.

Another restore can change what came of the original. So once you've started afresh:
- **Save an `ack` only with a mark for its version or a later one,** from the same connection or its `hello`. To get one, `pull` with that version as `since`, and keep just the reply's mark. One such pull can serve for several pushes.
- **Make a retry anew before you push it again,** if its seq is above `acked`. Wait for the `ack`s before it, take steps 1 and 2, and save the result under the same seq. If the original isn't waiting or can't go, use a placeholder, and keep the note.
- **When you start afresh again,** forget which changes had stopped waiting, and go by the `ack`s that you take from the deltas.

If a retry is refused as `too_large`, it's like any malformed change, and its original stops waiting.

Rosters, splits and resolutions never wait.

## Changes
| `type` | Fields | Outcome |
|-|-|-|
| `roster` | `household`, `people` | `listed`, with `added` and `elsewhere` |
| `split` | `from`, `into`, `people` | `moved` |
| `answer` | `form`, `base`, `answers` | `answered`, with `replaced` and `conflicts` |
| `resolve` | `form`, `base`, `question`, `value` | `resolved`, with `replaced` |
| `merge` | `duplicate`, `into` | `merged`, with `retired`, `kept`, `left`, `answers` and `conflicts` |

**roster** creates the household if it's new, and adds those of `people` who are new to the census. Anyone who lives in another household stays there, and is listed in `elsewhere` as `{"person":…,"household":…}`. Anyone who is left out stays too.

**split** moves all of `people` from `from` to `into`, or else none of them. `into` is created if it's new. To undo a split, move the people back.

In both, an id that's repeated in `people` counts once, as if it were given only in its first place. Its delta has it just there.

**answer** sets 1 to 200 questions, as in `"answers":{"age":"41"}`. Send only those that were changed. `base` is the `through` that you had pulled that form to when the answers were given, or 0. Never use an `ack`'s version as a base, since there may be changes before it that you haven't seen.
- An answer replaces those that you had seen, which are your own and those up to `base`. Any others are kept beside it.
- A question whose answers differ is in **conflict**. While it is, an answer replaces only your own.
- `replaced` has the versions of the answers that each question lost, and `conflicts` has the change's questions that are left in conflict.

**resolve**, which is for supervisors, replaces all of a conflict's answers with `value`. Its `base` is the `version` of the reply in which the supervisor saw the conflict.

**merge**, which is for supervisors, says that two ids are one person, and is final. The duplicate's id is retired and they leave their household, while the kept person stays where they live. Either id may be retired already, and then means the person that it stands for now.
- Each of the duplicate's answers moves to the kept form, with its value, device and version, even where one device answered on both forms. A question's answers stay oldest first. If they differ, that's an ordinary conflict, which is listed only under the kept id.
- `retired` and `kept` are the two people's current ids as the merge arrived, and `left` is the duplicate's household.
- `answers` maps each of the duplicate's questions to the answers that moved, as in `{"age":[{"value":"31","device":"bo","version":13}]}`. `conflicts` has those of these questions that are now in conflict, sorted.

The other changes may go on naming a retired id:
- A roster never adds it again. If the kept person lives in another household, `elsewhere` has the id as the roster gave it, with that household.
- A split moves the kept person, who must live in `from`. Someone who is named by several ids moves once, and takes one place in `into`.
- An `answer` or `resolve` goes to the kept form. It counts as having seen only your own answers, and so does one that names the kept id with a `base` that's older than the latest merge into that person. So resolve a conflict under the kept id, after reading it again.
- If the change is accepted, its outcome gains `aliases`, which maps each retired id that it named to its kept id, as in `{"gus2":"gus"}`. Otherwise `aliases` is absent.

Any change may instead have the outcome `{"type":"rejected","reason":…}`. It then leaves the census as it was, but it's acknowledged, uses up its seq and stays in the history. Show it to the enumerator, as waiting if it waits, and carry on with the next.

| `reason` | Meaning |
|-|-|
| `household_full` | The household would have over 10,000 people, or the roster lists more than that |
| `nothing_to_move` | A split has no `people`, or its `from` is its `into` |
| `not_an_occupant` | One of a split's people doesn't live in `from` |
| `unknown_form` | There's no such household or person |
| `future_base` | The server hasn't reached `base` |
| `not_a_supervisor` | An enumerator sent `resolve` or `merge` |
| `no_conflict` | The question isn't in conflict |
| `unseen_answer` | The conflict has an answer that the resolution doesn't count as having seen, so look at it again |
| `same_person` | Both ids of a merge mean one person |
| `form_too_large` | The duplicate's form has over 1,000 answers, counting each that a question shows |

A split gets the first of `nothing_to_move`, `not_an_occupant` and `household_full` that applies. A merge gets the first of `not_a_supervisor`, `unknown_form`, `same_person` and `form_too_large` that applies.

## Reading
| `type` | Fields | Reply |
|-|-|-|
| `pull` | `since`, and optionally `form` or `prefix` | `deltas`, with `deltas`, `through`, `mark` and `more` |
| `form` | `form`, and optionally `cursor` | `form`, with `version`, `mark`, `questions`, `next`, `occupants` or `household`, and for a retired id `merged_into` |
| `conflicts` | optionally `cursor` | `conflicts`, with `version`, `mark`, `conflicts` and `next` |
| `totals` | optionally `prefix` | `totals`, with `version`, `households`, `vacant` and `people` |

**pull** returns a page of the changes after `since`, your own included. With `form` it returns only that form's history, and its `through` is then a base for that form alone. With `prefix` it returns only that area's changes, as "Keeping to an area" says. A delta has `version`, `device`, `seq`, `received_at`, `change` and `outcome`. A tablet needs no merging of its own, and follows the outcome:
- `listed`: create the household, and put the `added` people in it.
- `moved`: create `into`, and put the split's people in it, using the kept id for any that's in `aliases`.
- `answered` or `resolved`: for each question, drop the answers whose versions are in `replaced`, and add the new one with the delta's version. If there are `aliases`, do that on the kept id's form.
- `merged`: take `retired` out of `left`, and forget that id's form. Add each of `answers` to its question on the form of `kept`, in order of version, and drop none. If you follow just a household or a person, do the part that concerns what you hold.
- `rejected`: do nothing.

An accepted merge is in the histories of `retired`, `kept` and `left`, and a rejected one is in no form's. A retired id's history ends there. Later changes to that person are in the kept id's history, whichever id they name.

So if you follow a person's form and a `merged` gives their id as `retired`, follow `kept` instead. Pull its form from 0, or from your own `through` for it if you have one, and do the same again if that id has been retired too. A `through` from the retired id's form is never a base for the kept one. Name the kept id in new changes, but send those that you've already made just as they are.

**form** shows a form as it stands. Each question has `question`, `is_conflict` and `answers`, and each answer has `value`, `device` and `version`. A retired id's form has the kept person's questions and `household`, and the kept id as `merged_into`. No other form has `merged_into`, and `occupants` never has a retired id. If the id is retired between two pages, the second starts again from the kept form's first question.

**conflicts**, which is for supervisors, lists each conflict's `form`, `question` and `answers`.

If either reply has a `next`, pass that as `cursor` for the following page. Each page has its own `version`, which is a base for the questions on that page.

**totals**, which is for supervisors, counts the households whose ids begin with `prefix`, or else all of them, and the people in those. So ids such as `north/12/ann-7` give totals by area. `vacant` is how many of those `households` have nobody living in them now.

## Keeping to an area
    > {"type":"pull","since":0,"prefix":"north/12/"}

Any device may pull any area. Order, pages, `through`, `mark` and `more` are as in any pull. A `prefix` that isn't an id, or that comes with `form`, is a `bad_request`. These changes belong to an area:
- A roster, if its household is in the area.
- A split, if `from` or `into` is.
- An `answer` or `resolve` on a household's form, if that household is.
- An `answer` or `resolve` on a person's form, if the person whom the id stood for lived in the area when the change arrived.
- An accepted merge, if either person lived in the area when it arrived.

Rejected changes belong by the same rules, but a rejected merge belongs to no area.

Sync as usual, and follow the outcomes for the area's households and their occupants. Forget anyone whom a split takes out of the area. If a merge's `kept` isn't one of your occupants, just forget `retired`. If they are, its `answers` has all that you need.

**The area's `through` is the base** for the forms of its households, and of the occupants whom your deltas have put in them, with one exception. Someone who comes in by a split whose `from` is outside the area may have answers that your pulls never had, even if they've lived there before. The server would count those as seen, and let you overwrite them. So, if they're still an occupant at the end of that page:
1. Save with the page that their form is incomplete. While it is, their base is 0.
2. `pull` their `form` from 0, until its `through` is at least the area's.
3. Build their answers afresh from those deltas, leaving out any that are after the area's `through`, which the area's pulls will bring. The form is then complete, and its base is the area's `through` like any other.

The area's `through` is no base for anyone else, such as someone who has left, or whom you've listed or moved in by a change that you haven't yet pulled. They may turn out to have answers from elsewhere. Give 0, or the `through` from pulling that form.

**If you change your prefix,** or drop it, forget what you pulled and pull from 0, since a `through` from one area says nothing of another. Send the changes that you've already made just as they are, and keep giving your old mark until you have one for a version that's at least as high.

## Errors
An error is `{"type":"error","code":…,"detail":…}`. It uses up no seq.

| `code` | Meaning | Closes the connection |
|-|-|-|
| `bad_request` | The request is malformed, or `hello` is missing or repeated | yes |
| `too_large` | The frame is over the limit | yes |
| `bad_token` | No device has that token | yes |
| `history_changed` | The server doesn't have the history that the `mark` stands for. Start afresh | yes |
| `seq_gap` | An earlier change is missing | yes |
| `seq_reused` | That seq was used for a different change, as after a restore, or when a tablet has been wiped. Start afresh | yes |
| `merged_since` | The person has been in a merge since the push's `read_at`. Sync again, which makes the retry anew | yes |
| `over_quota` | The device has stored all that it may | yes |
| `try_later` | The server is busy, or couldn't confirm a save. Sync again | yes |
| `future_version` | The server hasn't reached `since` | no |
| `unknown_form` | There's no such household or person | no |
| `forbidden` | The request is for supervisors | no |
