# Reviews
Since these were written, the first review's case 1 has been fixed, and so have the second's bug and
its cases 3, 5 and 6. The others stay as they are.

## 2027-01-09, after "Move a note that was posted on the wrong scene"
No bug was found.

### What was tried
This was on the built server, by direct calls and in Chromium, apart from two simulated scenes.
- **Moving.** By mouse and by keyboard, among 219 scenes, between scenes whose names differ only in
  an accent or a space, and while a scene was renumbered or the note was put on hold. 100 races of a
  move, a tick and a copy of the note each ended as they would have one at a time.
- **Doing it twice, or late.** A double click and a double tap on "Taken down", two artists on one
  label, and ticks made offline. A reload while writing a ruling, and a note going out under an open
  label, pairing or ruling form. What was typed came back, or was quoted in a notice.
- **People.** A stranger's calls, and a demotion and a departure with the board open. A drag in the
  tree, a crew of 146, an address that's taken, and ADMIN_EMAIL set to an invitee's.
- **Odd input.** Invisible and control characters, the years 0 and 9999, midnight in Budapest with
  the list open, the longest notes on a phone, and 780 open conflicts on one scene.
- **Failures.** A relay that's down or defers one address, and a kill with mail waiting. Those mails
  arrived after the restart. A second server on the same data, and a journal cut short, each refuse
  to start.

### For the owner to decide
Each of these was seen. None breaks SPEC.md, README.md or NOTES.md, but each could hurt someone.
The likeliest to matter come first.
1. **A ruling's screen doesn't say that its note is now on another scene.** On 14, Ilona picks
   Marton's "Red tram" over Greta's built "Empty street". He moves it to 14A and then to 15, where
   Dora ticks it. Anna follows "see the ruling" from her take-down on 14. Under "Scene 14: Market"
   she reads "Red tram", "Moved from scene 14A", "Built by Dora" and "Stands". That reads as if it
   had come to 14 and been built there, though nothing stands on 14. Should it name scene 15?
2. **A note stays overruled after the winner turns out to be on the wrong scene.** Ilona picks
   "Red tram" over Greta's "No tram" on 14, and Marton then moves his away. Greta's words are still
   refused on 14, so she has to reword them. Should a note that has won be movable?
3. **An overruled note returns with one more character.** After "Dusk sky" was overruled,
   "Dusk sky?", "Dusk sky,", "Dusk sky…" and the same words in quotation marks were all accepted as
   new notes. "Dusk sky..." counts as a copy, but a phone may turn those dots into "…".
4. **Nobody can move or withdraw a note once its author has left or is an artist.** If it's on the
   wrong scene, that scene isn't Ready until it's ticked, or is paired with another and overruled.
5. **A producer can hide that they steered a conflict.** One renamed themselves "Ilona", moved an
   author so that the conflict came to them, and took their name back. Its line says for good that
   it passed to Ilona, and that Ilona changed the crew.
6. **Artists can still learn overruled words.** A pairing's reason that quotes a note is shown to
   every artist after the ruling. And an artist who is a decider is told when their replacement
   repeats an overruled note, which confirms a guess.
7. **A conflict waits without limit for an invitee who never accepts,** and both notes stay on hold.
   Its screen says so, and a producer can end it by moving the authors.

## 2027-01-09, a second look at the same code
One small bug was found. This review went where the one above didn't, and its seven cases are still
open.

### Bug: an overruled note returns in capitals, if it has a Turkish ı or İ
- **Input.** Marton posts "Kadıköy ferry" on 14, and Greta posts "No Kadıköy ferry". Anna pairs them,
  and Ilona picks Greta's. Marton posts "KADIKÖY FERRY" on 14.
- **The right answer** is "That note was overruled on this scene, and can't return", as "LÁNCHÍD"
  gets after "Lánchíd". NOTES.md says that words are the same whatever their capitals.
- **What it did.** It saved the note, which stands on Anna's board beside the one that beat it. The
  same happens with "istanbul skyline" after "İstanbul skyline". It should be rare: of 1,580
  characters that were posted and then posted again as capitals, only ı got through.

### What was tried
This was on the built server, by direct calls and in Chromium.
- **Accounts.** Odd and accented addresses, inviting again, old links, and inviting under someone
  who has left. Two producers demoting each other at once, and an invitation accepted as it's
  withdrawn. A changed ADMIN_EMAIL, and a SITE_URL with a path or a closing slash.
- **A shared computer.** An artist signing in after a head had signed out, or had their session end.
  Back and a second tab showed neither overruled words nor the head's draft.
- **Half-finished forms.** A role, a boss or a pairing's reason never carried over to another person
  or pair. A pick wasn't put back once the ruling's choices had changed.
- **Boards that stay open.** Ten tabs in one browser, a 90-second outage and a frozen tab. Each
  caught up, and the outage was announced.
- **Screens.** Sorting, paging and searching over 100 scenes, a browser in Los Angeles time, dark
  mode, and swiping the crew tree. The dialogs that README.md says aren't measured, on a phone.
- **Load.** With 150 callers each reading a list once a second, on a film of 2,000 notes, a post took
  10 ms at worst. The 1,000th longest note on one scene took 61 ms.
- **Mail.** A relay that refuses in four ways, and a Hungarian title.
- **Not tried: backup and restore.** `stet release` passes, but this copy of Stet lacks the tools
  for `--verify` and `stet deploy docker`, so there was no out/backup.

### For the owner to decide
Each of these was seen. The likeliest to matter come first.
1. **A head can get round a conflict that's waiting for the director.** Marton's "Red tram" is on
   hold against Ilona's "No tram". Anna also pairs it with his assistant's "Blue tram", and Marton
   replaces those two with "A red tram". That stands at once and is built, while Ilona's note is
   still held. After she picks her own, both stand until an artist pairs them. Should a replacement
   take on the open conflicts of the notes that it replaces?
2. **A head can undo the director's pick, and she isn't told.** Ilona picks an assistant's "Fog"
   over Greta's "Clear sky". Marton, the assistant's boss, posts "No fog". That pair goes to Marton,
   who picks his own. SPEC.md asks for this, since only the authors count. Should she be mailed?
3. **"Find a scene" is no help for scenes 2, 7, 20 and 27.** It searches the shooting day too, so
   "27" lists every scene that shoots in 2027. That was 99 scenes, and 27 wasn't on the first page.
   It also searches only the open tab, so a scene under "Past days" gets "No results".
4. **A full mailbox loses a decider's mail for good.** After the relay's "552 5.2.2 Mailbox full",
   the mail wasn't tried again, even after a restart. Only the log says so, and both notes stay on
   hold until the decider happens to look. Mail that met the relay's daily quota did arrive later.
5. **One stray press loses another artist's label.** Dora presses the box of a note that Anna built
   and labelled "sky dome v3". The tick, the credit and the label go, with no question and no undo.
6. **A decider is mailed about a hold that isn't there.** If a conflict whose notes are both out
   passes to someone else, they're told that two notes are on hold until they pick one. The scene
   is meanwhile both Ready and waiting for them.
7. **The dialog for pairing scrolls sideways on a phone** if a name is 100 letters with no space.
   Its buttons still fit, and so does a long Hungarian name, even at 320 pixels.
