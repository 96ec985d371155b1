# Reviews

## 2027-01-09, after "Move a note that was posted on the wrong scene"
No bug was found.

### What was tried
This was on the built server, by direct calls and in Chromium, apart from two simulated scenes.
- **Moving.** By mouse and by keyboard, among 219 scenes, between scenes whose names differ only in
  an accent or a space, and while a scene was renumbered or the note was put on hold. 100 races of a
  move, a tick and a copy of the note each ended as they would have one at a time.
- **Doing it twice, or late.** A double click and a double tap on "Taken down", two artists on one
  label, and ticks made offline. A reload while writing a ruling, and a note going out under an open
  label, pairing or ruling form. What was typed came back, or was quoted in a notice.
- **People.** A stranger's calls, and a demotion and a departure with the board open. A drag in the
  tree, a crew of 146, an address that's taken, and ADMIN_EMAIL set to an invitee's.
- **Odd input.** Invisible and control characters, the years 0 and 9999, midnight in Budapest with
  the list open, the longest notes on a phone, and 780 open conflicts on one scene.
- **Failures.** A relay that's down or defers one address, and a kill with mail waiting. Those mails
  arrived after the restart. A second server on the same data, and a journal cut short, each refuse
  to start.

### For the owner to decide
Each of these was seen. None breaks SPEC.md, README.md or NOTES.md, but each could hurt someone.
The likeliest to matter come first.
1. **A ruling's screen doesn't say that its note is now on another scene.** On 14, Ilona picks
   Marton's "Red tram" over Greta's built "Empty street". He moves it to 14A and then to 15, where
   Dora ticks it. Anna follows "see the ruling" from her take-down on 14. Under "Scene 14: Market"
   she reads "Red tram", "Moved from scene 14A", "Built by Dora" and "Stands". That reads as if it
   had come to 14 and been built there, though nothing stands on 14. Should it name scene 15?
2. **A note stays overruled after the winner turns out to be on the wrong scene.** Ilona picks
   "Red tram" over Greta's "No tram" on 14, and Marton then moves his away. Greta's words are still
   refused on 14, so she has to reword them. Should a note that has won be movable?
3. **An overruled note returns with one more character.** After "Dusk sky" was overruled,
   "Dusk sky?", "Dusk sky,", "Dusk sky…" and the same words in quotation marks were all accepted as
   new notes. "Dusk sky..." counts as a copy, but a phone may turn those dots into "…".
4. **Nobody can move or withdraw a note once its author has left or is an artist.** If it's on the
   wrong scene, that scene isn't Ready until it's ticked, or is paired with another and overruled.
5. **A producer can hide that they steered a conflict.** One renamed themselves "Ilona", moved an
   author so that the conflict came to them, and took their name back. Its line says for good that
   it passed to Ilona, and that Ilona changed the crew.
6. **Artists can still learn overruled words.** A pairing's reason that quotes a note is shown to
   every artist after the ruling. And an artist who is a decider is told when their replacement
   repeats an overruled note, which confirms a guess.
7. **A conflict waits without limit for an invitee who never accepts,** and both notes stay on hold.
   Its screen says so, and a producer can end it by moving the authors.
