# When Two Notes Disagree

This is a notes board for a film crew. Department heads and their assistants post notes on each scene, and artists build the digital scenery from them. When two notes contradict each other, an artist pairs them, which puts both on hold. The app sends that conflict to the nearest person who has authority over both authors. That person settles it, and artists then see only what still stands.

SPEC.md is the owner's brief, and NOTES.md has the rules.

## Trying it
The app is written in Stet, so you need `stet` on your PATH. Start it from this folder:

    ADMIN_EMAIL=producer@example.com ADMIN_PASSWORD=change-this-password stet run

It starts empty, with one producer, and saves everything in the folder data/. With no mail settings, it prints each mail in the terminal and doesn't send it. In this example you play four people in one browser, so press **Sign out** before you sign in as the next.

1. Open http://127.0.0.1:8080, and sign in as `producer@example.com` with the password `change-this-password`.
2. Go to **Crew**, and use **Invite someone** for each of these three. Leave them all reporting to Producer.

   | Their name | Their email | Their role |
   |-|-|-|
   | Marton | marton@example.com | Department head |
   | Greta | greta@example.com | Department head |
   | Anna | anna@example.com | Artist |

3. The terminal prints three invitations, each with a link that starts `http://127.0.0.1:8080/reset#`. Open each link, type `change-this-password`, and press **Set password**. After the third, press **Sign in with it**.
4. Sign in as Marton, with his email address. Press **Add a scene**, give it the number `14` and the title `Market`, and press **Add scene**. Type `Dusk sky`, and press **Post note**.
5. Sign in as Greta, open scene 14, and post `Noon sky`.
6. Sign in as Anna, and open scene 14. She can't build both skies, so press **Pair** on "Dusk sky" and then **With this** on "Noon sky". A dialog shows that Producer decides, as the nearest person above both authors. Press **Put both on hold**, and her board says "No notes stand on this scene."
7. Sign in as the producer, go to **Conflicts**, and open the one that's waiting for you. Choose **Pick note B**, which is "Noon sky", and press **Settle it**.
8. Sign in as Anna, and open scene 14. Only "Noon sky" stands, marked "Picked by Producer". Follow that mark to the ruling, and where Marton's words were she reads "This note no longer stands."

Press Ctrl-C to stop the server. To start from nothing again, delete data/.

## The words that it uses
- A conflict's *decider* is the one person who can settle it. Their *ruling* picks one note, replaces both, or lets both stand.
- A note is *out* once it's overruled or withdrawn. It *stands* if it's neither out nor on hold.
- An artist *ticks* a note once they've built it, and may give the tick a *label*.
- A ticked note that goes out leaves a *take-down*. An artist closes that by taking the scenery down, or by keeping it for another note.
- A scene is *Ready* once nothing is left to do on it.

## What it doesn't do
- Nobody can join by themselves, so a producer has to invite everyone.
- A mail that the relay refuses for good, as for a full mailbox, is only logged, and isn't sent again. Its conflict still waits for the decider, who has to look at the app to find it.
- A conflict waits without limit for a decider who hasn't accepted their invitation.
- A replacement doesn't take on the other open conflicts of the notes that it replaces. It stands at once, and an artist has to pair it if it clashes too.
- Nobody can move or withdraw a note whose author has left.

"Where the proofs stop" and "What's only tested", below, give its other limits.

## Working on it
The tests and `stet run --watch` need Node 22.15 or later, and some tests need Chromium.

    stet prove              # proves the claims
    stet test --scripts     # runs the tests, and the scripts in test/ on the built server
    stet accept             # records the saved types, after they change

With `stet run --watch` in place of `stet run`, the app follows your edits and is at http://127.0.0.1:8081. A printed link still says 8080, so change that to 8081 before you open it.

Start reading at src/rows.stet and src/state.stet, which have the data and its rules. src/reporting.stet finds the decider, and src/access.stet says who may see and do what. The page is in site/src/. AGENTS.md says where each rule is tested, and what to keep in mind as you change the code.

## What's proved
A proof covers every input, where a test only tries some.

### Every change that's saved
The rules here hold for every request, including any that's added later (src/state.stet).

These are about notes:
- A note is never removed, and its words, author and time of posting never change. One that's out never returns.
- Only its author withdraws a note, and not while it's on hold.
- Only its author moves a note, only while it stands, and never while it's ticked. The note records the scene that it left, and only another move changes that.
- An artist can't withdraw or move a note, even their own. All that they can post is a replacement, in a conflict that they decide.
- A new note, a replacement or a moved note never has the words of another on that scene, unless that one was withdrawn. The same words can stand on another scene, and copies that an earlier release saved are left alone.

These are about conflicts:
- Only an artist pairs notes. They're two different notes on one scene, neither is out, and they aren't already in an open conflict together.
- A conflict is settled only by its decider, once, and its ruling never changes.
- A ruling overrules the note that wasn't picked, or both if they're replaced. Nothing else overrules a note.
- "Both stand" overrules neither note, and is never saved if one of them is already out.

These are about ticks and take-downs:
- Only an artist ticks or unticks a note, and one artist's tick isn't overwritten by another's.
- Only an artist changes a label, and only on a ticked note that isn't out. Unticking removes it.
- A ticked note that goes out leaves one take-down, and nothing else makes one. It's never removed, and keeps its builder and its label.
- Only an artist closes or reopens a take-down, and that changes no note's fate, no hold and no ruling. A closing has their name and the time, and is never overwritten.
- A take-down can only be kept for an unticked note that stands on its scene. That note is then ticked in the artist's name, with the take-down's label. Unticking it reopens the take-down, and nothing else does.

These are about scenes and the crew:
- Only heads and producers change scenes, and only producers change the reporting tree.
- The crew stays one tree, with one person at the top who hasn't left, and nobody above themselves. Each note's author stays on the crew list, and each conflict's notes exist. A new release won't start on data that breaks these.
- When a change to the crew passes an open conflict to another decider, a line records both deciders, the producer and the time. It's never changed or removed. Noticing that the crew has changed at all (`reporting.is_unchanged`) is only tested.

### The answers that the server works out
- Every conflict has a decider, and finding them can't crash (src/deciders.stet). They're the lowest person who is at or above both authors and hasn't left.
- The check before a ruling lets the decider of an open conflict through, and nobody else.
- A note that isn't out is on hold exactly when one of its conflicts is open.
- Settling with "Both stand" leaves every note and every tick as it was.
- An author who isn't an artist can move their standing, unticked note to any other scene, unless that would make a copy there. Every other move is refused, apart from moving such a note to the scene that it's on (src/moves.stet).
- A move changes only that note's scene and where it came from, so it never loses or doubles a note. One that's refused, or is to the same scene, changes nothing.
- Each note that's sent with a conflict, a replacement included, names the scene that it's on now exactly when that isn't the conflict's, and by that scene's present number (src/shown.stet). Drawing that as "Now on scene 15" is only tested.
- A scene is Ready, on its board and in the list, exactly when a note stands, all that stand are built, none is on hold and no take-down is open (src/tallies.stet).
- Looking up a scene's take-downs finds all of them and no others.
- An untick that says which label its artist was shown removes no other (src/ticks.stet). That the page says which, and asks them first, is only tested. A call that names no label isn't checked.
- "Taken down" is accepted from any artist, for any take-down. Closing one that's already closed changes nothing, whether it's taken down or kept.
- The check on a new boss refuses exactly those that would make a circle. Putting someone at the top changes nobody else's boss but the old top's.
- Marking someone as left, or as back, tells the crew list and their account the same thing. No other code of ours disables or enables an account.

### What artists can't learn
Whatever a note that's out said, an artist gets the same reply, or the same refusal, when they do any of these (src/privacy.stet). The same things are saved too.
- Open a board with its take-downs, a conflict, or the list of conflicts.
- Tick, untick or label a note, or close or reopen a take-down.
- Try to move a note, which is always refused.
- Settle a conflict. The one exception is a replacement that repeats words overruled on that scene, which is refused. So an artist who is a decider can confirm a guess, though a wrong one settles the conflict.

No other request can read a saved note's words, and nor can the code that sends mail. Posting compares new words with them, but never for an artist.

### Where the proofs stop
- They trust Stet's store and its sign-in, and so that a caller's id and role are really theirs.
- They're about the server, and not the screens. That a board lists the right notes, in order and with the right counts, is only tested, as is all that's drawn.
- Most would hold of a server that refused everything or crashed. Unless a rule above says otherwise, it's only tested that a fair request succeeds, and that it saves what was asked for, such as the decider's pick or the new boss.
- They don't say who is mailed, or what a mail says. That mail has no note's words, and that a move sends none, are only tested.
- They guard a note's saved words, and not copies of them. Posting or settling could put the typed words somewhere that artists see, and no proof would fail. Nor do they cover how long a reply takes, a new request that compares saved words without opening them, or a new store rule that's only checked, which can read them.
- People can still quote a note in a reason, a remark, a replacement or a label, and an artist may have read it before it went out.
- Which words count as the same (src/same_words.stet) is only tested. It ignores just capitals, the dot of an i, spacing, the invisible characters that NOTES.md lists, and full stops and exclamation marks at the end. Anything reworded further is a new note, even "Dusk sky?" after "Dusk sky" was overruled, and artists then have to pair it again.
- A note doesn't say what language it's in, so I, i, İ and ı are one letter. Turkish words that differ only in those letters, such as "kır" and "kir", therefore count as the same.
- A producer can rename people just before changing the crew, and the line about that change of hands then shows those names.

## What's checked on every change
A change that breaks one of these saves nothing. They aren't proved, since a proof can't see into the accounts.
- The crew list and the accounts have the same people, and someone's account is disabled exactly when they've left. A start doesn't check this, and an invitee counts as having an account before they accept.
- Only a producer gives roles.

The store also refuses two scenes with the same number.

## What's only tested
- A fair request succeeds, and saves the words or the pick that were sent. src/replay.tests compares random days with the plain model in src/model.tests. Those days have two scenes, near copies, moved notes, ticks, labels, take-downs, every kind of ruling, changes of role, and people who leave, come back and are put at the top, with the lines that this leaves. They have no invitations, and no scene is edited.
- People who act at once get what they would have one at a time. src/races.tests races up to four tabs against that model, and `--thorough` runs each race test about 200 times, in orders drawn at random.
- The right words count as the same. src/same_words.tests compares that with the model, on drawn texts and on every character below U+10000. It also retypes every letter in other capitals, by the usual rules and by Turkish ones.
- A tick is refused if its note has left the board that the artist was looking at. The page says which board that was, and a call that names none isn't checked.
- Someone who has left can't sign in, and nobody changes their own role or marks themselves as left.
- Every screen, count, list and drawing is only tested, as is the example above (src/main.tests). So are the notice about an invitee, the warnings about take-downs, the mail and whom it goes to, signing in, and who may see email addresses.
- Data from before there were take-downs opens with the right ones and mails nobody, and its notes can be moved (test/earlier_data.py). Saved notes that differ only in I, i, İ and ı both still stand, and can be paired and picked (test/earlier_copies.py).
- The screens fit a phone with the longest names and texts (src/phone.tests). Of the dialogs, only those for withdrawing, moving or unticking a note and for keeping a take-down are measured.
- The app survives lost replies and crashes. Late in a film of 150 people and 2,000 notes, a change to a scene is still quick (test/whole_film.py). But a new or moved note is compared with each one on its scene, and neither the list of open conflicts nor a board's take-downs is paged.

## Stet's parts
The page uses the starter's look, extra/data_table, extra/tree_view, the dialogs, tabs and toasts, and a combobox for the scene that a note moves to. It leaves out:
- combobox for the crew, since a plain select is quicker on a phone, and a producer can also drag in the tree. The note that a take-down is kept for is chosen by radio buttons, so that each can be read in full.
- `dialog.confirm` for the question before a withdrawal, since its warning has to follow a tick that's made while it's open. That's a `dialog.AlertDialog`.
- extra/panes, since the side column has to drop below the notes on a phone, and needs no resizing.
- extra/data_table for the conflicts, each of which is two notes side by side and not a row of fields. A conflict's changes of hands are a plain list too, since they have to stay oldest first, and take-downs are cards like the notes below them.
- extra/tree_view for a conflict's fork, which is a fixed drawing that ends in the two notes.

## Putting it online
Stet's pages are experimental, and `stet doc KNOWN.pages` lists their known bugs.

For a hosting service, run `stet release --verify --target x86_64-linux-gnu` and then `stet deploy docker`, which adds a Dockerfile and out/backup. Ship everything in out/, and give it these settings. `stet doc DEPLOY BACKUPS` has the rest.
- HOST=0.0.0.0 serves other machines, and PORT is 8080 by default. HOSTS lists the names that people call it by, separated by commas, such as notes.example.com or a router's nas.lan or nas.fritz.box. The server refuses any other, apart from an address or a local name such as localhost.
- STET_BEHIND_PROXY=https says that a proxy in front of it handles TLS. With no proxy, as on a local network, set it to `none`. Passwords and cookies then travel unencrypted.
- DATA is the folder that it saves in, which has to be on a disk that lasts. After the first start, set DATA_THERE=1, so that it won't start empty if that disk is missing. Back it up with `out/backup --from FOLDER --to NEW_FOLDER`, and never with cp. Backup and restore haven't been tried, so try both before you rely on them.
- ADMIN_EMAIL and ADMIN_PASSWORD add a producer. Use an address that's yours, since its mail can reset the password. If no producer can sign in, a new address adds another. Producers can demote or remove each other.
- SMTP is the mail relay's HOST:PORT, and SMTP_LOGIN is user:password@HOST if it needs a login. MAIL_FROM is the sender's address, and SITE_URL is where a mail's links lead.
