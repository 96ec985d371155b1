# When Two Notes Disagree

A film crew's notes board. Department heads and their assistants post notes on each scene. An artist who can't build two of them pairs them, which puts both on hold and mails the lowest person who is at or above both authors. That person picks one or writes a replacement, and artists build what stands. NOTES.md has the rules, and the questions that the brief left open.

## Starting it
It's written in Stet. Its tests and `stet run --watch` need Node 22.15 or later, and some tests need Chromium.

    ADMIN_EMAIL=you@example.com ADMIN_PASSWORD=… stet run --watch

Open http://127.0.0.1:8081 and sign in with those, as the first producer. On the Crew screen, give yourself a name and invite the others, since nobody can join by themselves. With no mail settings, each invitation's link is printed in place of being sent.

    stet prove              # proves the claims
    stet test --scripts     # runs the tests, and the scripts in test/ on the built server
    stet accept             # records the saved types, after they change

Start reading at src/rows.stet and src/state.stet, which have the data and its rules. src/reporting.stet finds the decider, and src/access.stet says who may see and do what. The page is in site/src/.

## What's proved
For every mutation, including any that's added later:
- A conflict is settled only by its decider, once, and its ruling never changes.
- A ruling overrules the note that wasn't picked, or both if they're replaced. Nothing else overrules a note.
- An overruled or withdrawn note never returns, and a note's words and author never change.
- Only its author withdraws a note, and not while it's on hold.
- Only an artist pairs or ticks notes, and a pair is two different notes on one scene, neither of which is out.
- Artists post nothing but a replacement in a conflict that's theirs. Only heads and producers change scenes, and only producers change the reporting tree.

For the functions that decide:
- The decider is at or above both authors and hasn't left, and anyone else like that is above them. If there's any such person, one is found.
- A note that isn't out is on hold exactly when one of its conflicts is open.
- The check before a ruling lets the decider of an open conflict through, and nobody else.
- Giving someone a new boss is refused exactly when it would make a circle, and cuts nobody off from the top.
- One function reads a note's saved words, and it gives an artist none that were overruled or withdrawn.

That the crew is one tree, with one person at the top who hasn't left, is checked on every change and isn't proved.

## What's only tested
- That a fair request succeeds, and saves the words or the pick that were sent. src/model.tests compares random days with a plain model of the brief.
- That each query passes the real caller's role, so that no reply tells an artist what an overruled note said. People can still quote one in a reason or a remark, and an artist may have read it before.
- Every screen, count, list and drawing, the mail, signing in, and who may see email addresses.
- Races, lost replies, crashes, and a film of 150 people and 2,000 notes (test/whole_film.py).

## Stet's parts
The page uses the starter's look, extra/data_table, extra/tree_view, and the dialogs, tabs and toasts. It leaves out:
- combobox, since a plain select of the crew is quicker on a phone, and a producer can also drag in the tree.
- extra/panes, since the side column has to drop below the notes on a phone, and needs no resizing.
- extra/data_table for the conflicts, each of which is two notes side by side and not a row of fields.
- extra/tree_view for a conflict's fork, which is a fixed drawing that ends in the two notes.

## Putting it online
Stet's pages are experimental, and `stet doc KNOWN.pages` lists their known bugs.

For a hosting service, run `stet release --verify --target x86_64-linux-gnu` and then `stet deploy docker`, which adds a Dockerfile and out/backup. Ship everything in out/, and give it these settings. `stet doc DEPLOY BACKUPS` has the rest.
- HOST=0.0.0.0 serves other machines, and PORT is 8080 by default. HOSTS lists the names that people call it by, separated by commas, such as notes.example.com or a router's nas.lan or nas.fritz.box. The server refuses any other, apart from an address or a local name such as localhost.
- STET_BEHIND_PROXY=https says that a proxy in front of it handles TLS. With no proxy, as on a local network, set it to `none`. Passwords and cookies then travel unencrypted.
- DATA is the folder that it saves in, which has to be on a disk that lasts. After the first start, set DATA_THERE=1, so that it won't start empty if that disk is missing. Back it up with `out/backup --from FOLDER --to NEW_FOLDER`, and never with cp.
- ADMIN_EMAIL and ADMIN_PASSWORD add a producer. Use an address that's yours, since its mail can reset the password. If no producer can sign in, a new address adds another. Producers can demote or remove each other.
- SMTP is the mail relay's HOST:PORT, and SMTP_LOGIN is user:password@HOST if it needs a login. MAIL_FROM is the sender's address, and SITE_URL is where a mail's links lead.
