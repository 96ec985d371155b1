# Notes

## Open questions about the spec
None.

## Rules that must always hold
A note is *out* once it's overruled or withdrawn.

| | Artist | Assistant | Department head | Producer |
|-|-|-|-|-|
| See the scenes, the crew, the conflicts, the take-downs, and notes that stand or are on hold | yes | yes | yes | yes |
| Read a note that's out | | yes | yes | yes |
| Pair two notes as a conflict, or tick a note as built | yes | | | |
| Label a tick, or close or reopen a take-down | yes | | | |
| Post a note, or withdraw or move their own | | yes | yes | yes |
| Add or edit a scene | | | yes | yes |
| Invite people, see their email addresses, give roles, record who reports to whom | | | | yes |

Someone who hasn't been invited, or who has left, sees nothing and can do nothing.

- **The crew** is one tree. Nobody is above themselves, and one person who hasn't left is at the top,
  so every conflict has someone to settle it. Whoever has posted a note stays on the crew list.
  Everyone on it has an account, which is disabled exactly when they've left.
- **A note** is posted in its author's own name, and its words never change. One that's out never
  returns. It's only ever overruled by the ruling on one of its own conflicts.
- **Withdrawing and moving** are for a note's author alone, and only while it stands. A ticked note
  never moves. A move never loses or doubles a note, or changes its words, author or time of
  posting, and a ruling never shows a note as being on a scene that it has left.
- **No copies.** A new note, a replacement or a moved note never has the same words as another on
  that scene, unless that one was withdrawn.
- **Words are the same** whatever their capitals, and however an accent was typed. I, i, İ and ı are
  one letter, however the dot was typed. U+00AD, U+200B to U+200F, U+2060 and U+FEFF are ignored.
  Any run of white space counts as one space, and as nothing at the start. Full stops, exclamation
  marks and white space at the end are ignored, so "..." and "!" are copies of each other. Other
  accents and all other punctuation count. A note is shown as it was typed.
- **A conflict** is between two different notes on one scene, neither of them out. They can't be
  paired again until it's settled. A note is on hold while any of its conflicts is open, and only
  then.
- **The decider** is the lowest person who is at or above both authors, and can be one of the two. If
  they've left the film, it's the next person up who hasn't. Only they can settle the conflict,
  whatever their role, and not even a producer can do it for them.
- **An open conflict follows the tree** as it is now. Whenever a change to the crew passes it to
  someone else, its screen gains a line: from whom, to whom, when, and which producer made the
  change, with each name as it was then. Everyone can read those lines, oldest first. They never
  change, and they stay after the ruling.
- **A ruling** is made once, and never changes. Picking a note overrules the other. A replacement
  overrules both, and is in the decider's name. "Both stand" changes no note's fate or tick, is
  refused if either note has been overruled, and is the only way to undo a pairing. A conflict stays
  open until its own decider settles it, even if one of its notes is overruled in another. If both
  are, they may simply close it.
- **A take-down** is left by each note that went out while it was ticked, even in older data. That
  note has exactly one, and nothing else makes one. Its scene is never Ready while it's open. It
  never brings a note back, or changes a hold or a ruling.
- **Artists can't learn the words of a note that's out.** Nothing that they're shown, refused or
  mailed depends on those words, except that a decider's replacement is refused if it repeats
  overruled ones. That's why an author who has become an artist can't move their note. A label is
  never filled in from its note, and no mail has any note's words.

## Other rules

### Notes and scenes
- A note can't be edited. Its author withdraws it and posts another, even after it has been picked.
- The notes of someone who has left, or who has become an artist, stand until they're overruled.
- A note can be moved to any other scene, past days included, and then again or back, even after a
  ruling has picked it, written it or left it standing. It takes its place there by its time of
  posting, and isn't listed on the old board. A move that can't be made is refused with the reason,
  so a ticked note's author is offered "Move" and then told to have it unticked.
- Everyone sees the scene that a note was last moved from. A ruling stays on the scene that it was
  made for, and the note only has its badge, such as "Picked by Ilona", there. On the ruling's
  screen and in the list of conflicts, a note that's on another scene says "Now on scene 15",
  whatever has become of it. On the ruling's screen, which also has any replacement, that links to
  the board and takes the place of "Moved from". Both give the scene's number as it is now.
- No two scenes have the same number, whatever its capitals. Unlike in a note's words, ı isn't I
  there, so "14ı" and "14I" are two scenes. A scene can't be deleted.
- A scene moves to "Past days" once its shooting day has ended in Budapest. It still takes notes.
- "Find a scene" searches a scene's number, its title and whom it's waiting for, and not its
  shooting day. What's typed stays when the tab changes. If a search has matches under the other
  tab, the screen says how many, and under which.

### Conflicts
- A note that's on hold is kept out of an artist's working list, and folded away under "On hold".
  The screens for conflicts show it openly.
- The list of conflicts has every open one, soonest shooting day first, and the last 50 rulings,
  newest first. A board has all of its scene's rulings.
- A decider is mailed a link when a conflict is raised, or passes to them, unless it's no longer
  theirs to settle when the mail is sent. It says whether two notes are on hold, or one, or both
  have been overruled, as they are by then, and offers only the choices that are left.
- While a conflict waits for a decider who hasn't accepted their invitation, its screen and the list
  of conflicts tell everyone so.
- An open conflict whose notes are both out holds nothing, so doesn't keep a scene from being Ready.

### Ticks and take-downs
- A note can be ticked or unticked only while it stands. Ticking takes one press, names the first
  artist to do it, and invites a label of up to 100 characters, which everyone sees. Any artist can
  set, change or clear that while the note stands or is on hold, which doesn't change who built it.
  A label of nothing but spaces is no label.
- Any artist can untick a note, which removes its label. That takes one press, unless the tick shows
  a label. Then they're asked first, with the label and who built it, and cancelling changes
  nothing.
- A press on a board that's out of date is refused, and the artist is told why. That's a tick or an
  untick of a note that has since left that board, and an untick that would remove a label which the
  artist wasn't shown.
- The decider's form says which answers would leave something to take down, and who built it. So
  does the question before a withdrawal. Neither stops them.
- A board has its open take-downs above what stands, oldest note first. Each shows its label, who
  built it, the note's author and time, and "Withdrawn" or a link to the ruling that overruled it.
  Those who may read the note's words see them too. Closed ones are folded away, with how, by whom
  and when.
- Any artist can undo "Taken down". An artist who closes a take-down that's already closed is told
  so, and undoing one that's open changes nothing. Posting a withdrawn note's words again neither
  closes its take-down nor ticks the new note.
- The dialog for keeping a take-down shows its label, or "No label", and who built it. If the note
  that it's kept for is unticked, it reopens with the label that it had. If that note goes out while
  it's ticked, it gets its own take-down, and the first stays closed.
- For each new take-down, its builder is mailed a link to the scene, with no label. If they've left
  or are no longer an artist by the time that it's sent, it goes to every artist who has accepted
  their invitation and hasn't left, which may be nobody. It's sent even if the take-down has been
  closed meanwhile. Reopening one sends nothing.

### The crew
- An invitee has their place in the tree at once. Their invitation can't be withdrawn while anyone
  reports to them.
- Putting someone at the top makes the old top report to them. The top needn't be a producer.
- A save that's on its way as its sender is demoted is refused, even if their new role allows it.
