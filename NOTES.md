# Notes

## Open questions about the spec
None.

## Rules that must always hold
| | Artist | Assistant | Department head | Producer |
|-|-|-|-|-|
| See the scenes, the crew, the conflicts, the take-downs, and notes that stand or are on hold | yes | yes | yes | yes |
| Read a note that was overruled or withdrawn | | yes | yes | yes |
| Pair two notes as a conflict, or tick a note as built | yes | | | |
| Label a tick, or close or reopen a take-down | yes | | | |
| Post a note, or withdraw or move their own | | yes | yes | yes |
| Add or edit a scene | | | yes | yes |
| Invite people, see their email addresses, give roles, record who reports to whom | | | | yes |

Someone who hasn't been invited, or who has left, sees nothing and can do nothing.

- A conflict goes to the lowest person who is at or above both authors. That can be one of the two.
  If they've left the film, it goes to the next person up who hasn't.
- Only that person can settle it, whatever their role. Not even a producer can do it for them.
- An open conflict follows the tree as it is now. Whenever a change to the crew passes it to someone
  else, its screen gains a line: from whom, to whom, when, and which producer made the change.
  Everyone can read those lines, oldest first. They never change, and they stay after the ruling.
- A conflict is settled once, and its ruling never changes.
- Picking a note overrules the other. A replacement overrules both, and is in the decider's name.
- "Both stand" changes no note's fate or tick, and is refused if either note has been overruled.
  It's the only way to undo a pairing.
- A conflict stays open until its own decider settles it, even if one of its notes is overruled in
  another. If both are, they may simply close it.
- A note is on hold while any of its conflicts is open, and only then.
- A note is only ever overruled by the ruling on one of its own conflicts.
- An overruled or withdrawn note never returns, and no artist is sent its words. Nothing else
  that an artist is told depends on those words, except that a decider's replacement is refused if
  it repeats overruled ones.
- No mail has a note's words.
- A new note never has the same words as another on its scene, unless that one was withdrawn. That
  goes for a replacement too, and for a note that's moved there. So no new copy stands while a note
  is held or overruled.
- Words are the same whatever their capitals, and however an accent was typed. I, i, İ and ı are one
  letter, however the dot was typed. U+00AD, U+200B to U+200F, U+2060 and U+FEFF are ignored. Any
  run of white space counts as one space, and as nothing at the start. Full stops, exclamation marks
  and white space at the end are ignored. Other accents and all other punctuation count. A note is
  shown as it was typed.
- Nobody posts in another's name, and a note's words never change.
- Only its author can withdraw a note, and not while it's on hold.
- Only its author moves a note, only while it stands, and never while it's ticked.
- A move never loses or doubles a note, or changes its words, author or time of posting.
- A ruling never shows a note as being on a scene that it has left.
- A conflict is between two different notes on one scene, neither of them overruled or withdrawn.
- Two notes can't be paired again while their conflict is open.
- A note that went out while it was ticked as built has exactly one take-down, even if that was
  before there were take-downs. Nothing else makes one. Only an artist can close it, and its scene
  is never Ready while it's open.
- A take-down never brings a note back, or changes a hold or a ruling.
- Nothing that an artist is shown, refused or mailed about a take-down depends on the words of a
  note that's out. A label is never filled in from its note.
- The crew is one tree. Nobody is above themselves, and one person who hasn't left is at the top. So
  every conflict has someone to settle it.
- Whoever has posted a note stays on the crew list.
- Everyone on the crew list has an account, and it's disabled exactly when they've left.

## Other rules
- Artists can read a note that's on hold, or no note could be in two conflicts. It's kept out of
  their working list and folded away under "On hold", and the screens for conflicts show it openly.
- A note can be ticked as built only while it stands. The first artist to tick it is named, and any
  artist can untick it.
- A tick may have a label of up to 100 characters, which everyone sees. Any artist can set, change
  or clear it while the note stands or is on hold, and that doesn't change who built it. Unticking
  removes it. A label of nothing but spaces is no label.
- Ticking takes one press, and then invites a label. Unticking takes one too, unless the tick shows
  a label. Then any artist is asked first, with the label and who built it, and cancelling changes
  nothing. An untick that would remove a label which its artist wasn't shown is refused.
- A board has its open take-downs above what stands, oldest note first. Each shows its label, who
  built it, the note's author and time, and "Withdrawn" or a link to the ruling that overruled it.
  Those who may read the note's words see them too. Closed ones are folded away, with how, by whom
  and when.
- Any artist can close a take-down as "Taken down", and any artist can undo that.
- Or they can keep it for an unticked note that stands on the same scene, which is then ticked in
  their name, with the take-down's label. Unticking that note reopens the take-down, with the label
  that it had, and nothing else does. If that note goes out while it's ticked, it gets its own
  take-down, and the first stays closed. The dialog for this shows the take-down's label, or
  "No label", and who built it.
- Closing a take-down that's closed changes nothing, and the artist is told so. Undoing one that's
  open changes nothing either.
- Posting a withdrawn note's words again neither closes its take-down nor ticks the new note.
- The decider's form says which answers would leave something to take down, and who built it. So
  does the question before a withdrawal. Neither stops them.
- For each new take-down, its builder is mailed a link to the scene, with no note's words and no
  label. If they've left or are no longer an artist by the time that it's sent, it goes to every
  artist who has accepted their invitation and hasn't left, which may be nobody. It's sent even if
  the take-down has been closed meanwhile. Reopening one sends nothing, nor does starting on old
  data.
- A scene is Ready exactly when at least one note stands, all that stand are built, none is on hold,
  and no take-down is open. An open conflict whose notes are both out holds nothing, so doesn't
  count.
- A note can be moved to any other scene, past days included, and then again or back. It takes its
  place there by its time of posting, and isn't listed on the old board. Nobody is mailed.
- Everyone sees the scene that a note was last moved from, by that scene's number as it is now.
- On a ruling's screen and in the list of conflicts, a note that's on another scene says "Now on
  scene 15", by that scene's number as it is now, whatever has become of the note. On the ruling's
  screen, which also has any replacement, that links to the board and takes the place of "Moved
  from".
- Moving a note to the scene that it's on changes nothing. A move that can't be made is refused with
  the reason, so a ticked note's author is offered "Move" and then told to have it unticked.
- An author who is an artist can't move their note, since a refusal could tell them what an
  overruled one said.
- A note that was picked, written or left standing by a ruling can be moved. The ruling stays on the
  scene that it was made for, and the note only has its badge, such as "Picked by Ilona", there.
- Ticking or unticking a note from a board that it has since left is refused, and the artist is
  told.
- No two scenes have the same number, whatever its capitals, and a scene can't be deleted.
- A scene moves to "Past days" once its shooting day has ended in Budapest. It still takes notes.
- "Find a scene" searches a scene's number, its title and whom it's waiting for, and not its
  shooting day. What's typed stays when the tab changes. If a search has matches under the other
  tab, the screen says how many, and under which.
- The list of conflicts has every open one, soonest shooting day first, and the last 50 rulings.
- A decider is mailed a link when a conflict is raised, or passes to them. It says whether two
  notes are on hold, or one, or both have been overruled, as they are when it's sent, and offers
  only the choices that are left.
- An artist may make any number of pairs, and may pair two notes again after "Both stand".
- A line about a change of hands gives each name as it was then, even after the person is renamed or
  their invitation is withdrawn. Changes from before these lines were kept have none.
- A conflict waits for a decider who hasn't accepted their invitation, for as long as that takes.
  Until then, its screen and the list of conflicts tell everyone so.
- Saved notes that have since come to count as copies stay as they are, and can still be paired,
  picked and withdrawn.
- Notes that have nothing but ignored characters, such as "..." and "!", are copies of each other.
- A note can't be edited. Its author withdraws it and posts another, even after it has been picked.
- The notes of someone who has left, or who has become an artist, stand until they're overruled.
- An invitee has their place in the tree at once. Their invitation can't be withdrawn while anyone
  reports to them.
- Putting someone at the top makes the old top report to them. The top needn't be a producer.
- Nobody can change their own role, or mark themselves as left.
- A save that's on its way as its sender is demoted is refused, even if their new role allows it.
