# Notes

## Open questions about the spec
1. **One note of an open conflict is overruled in another conflict. Does the first end by itself?**
   We say no, since only its own decider may settle it. The other note stays on hold until they let
   it stand or replace it. If both notes are gone, they may simply close it.
2. **May artists read a note that's on hold?** They have to, or no note could be in two conflicts.
   So held notes are kept out of an artist's working list, and are folded away under "On hold". The
   screens for conflicts show them openly. The brief says that artists see only what still stands.
3. **What if the lowest shared superior has left the film?** The conflict goes to the next person up
   who hasn't. Otherwise its notes would be on hold for ever.
4. **What if the reporting tree changes while a conflict is open?** The conflict follows the tree as
   it is now. So a producer, who records the tree, can steer a conflict, even to themselves, and no
   screen shows that they did. The alternative is to fix the decider when the notes are paired.
5. **Is a new note in the same words the same note?** We say yes, or a copy would get round every
   hold and ruling. So two people can't both post "Dusk" on a scene, and not even the person at the
   top can bring back overruled words. An artist who is a decider can also tell, from the refusal,
   that their replacement is word for word an overruled note. Any change of wording gets through,
   even a full stop or an invisible character, and artists then have to pair it again.
6. **Should a conflict wait for someone who hasn't accepted their invitation?** It does, for as long
   as that takes, and only the Crew screen tells a producer why. It could pass over them instead.
7. **Can a pairing be undone, and how many may an artist make?** It can't, and there's no limit. So
   one artist can put the whole film on hold, and each pair then needs a ruling that overrules a note.
8. **Who tells an artist to take something down?** Nobody. A note that they've ticked as built just
   leaves their board when it's withdrawn or overruled.

## Rules that must always hold
| | Artist | Assistant | Department head | Producer |
|-|-|-|-|-|
| See the scenes, the crew, the conflicts, and notes that stand or are on hold | yes | yes | yes | yes |
| Read a note that was overruled or withdrawn | | yes | yes | yes |
| Pair two notes as a conflict, or tick a note as built | yes | | | |
| Post a note, or withdraw their own | | yes | yes | yes |
| Add or edit a scene | | | yes | yes |
| Invite people, see their email addresses, give roles, record who reports to whom | | | | yes |

Someone who hasn't been invited, or who has left, sees nothing and can do nothing.

- A conflict goes to the lowest person who is at or above both authors. That can be one of the two.
- Only that person can settle it, whatever their role. Not even a producer can do it for them.
- A conflict is settled once, and its ruling never changes.
- Picking a note overrules the other. A replacement overrules both, and is in the decider's name.
- A note is on hold while any of its conflicts is open, and only then.
- A note is only ever overruled by the ruling on one of its own conflicts.
- An overruled or withdrawn note never returns, and no artist is sent its words.
- A new note never has the words of another on its scene, whatever their capitals, unless that one
  was withdrawn. That goes for a replacement too. So no copy stands while a note is held or overruled.
- Nobody posts in another's name, and a note's words never change.
- Only its author can withdraw a note, and not while it's on hold.
- A conflict is between two different notes on one scene, neither of them overruled or withdrawn.
- Two notes can't be paired again while their conflict is open.
- The crew is one tree. Nobody is above themselves, and one person who hasn't left is at the top. So
  every conflict has someone to settle it.
- Whoever has posted a note stays on the crew list.
- Everyone on the crew list has an account, and it's disabled exactly when they've left.

## Other rules
- A note can be ticked as built only while it stands. The first artist to tick it is named, and any
  artist can untick it.
- No two scenes have the same number, whatever its capitals, and a scene can't be deleted.
- A scene moves to "Past days" once its shooting day has ended in Budapest. It still takes notes.
- The list of conflicts has every open one, soonest shooting day first, and the last 50 rulings.
- A decider is mailed a link when a conflict is raised, or passes to them. It has no note's words.
- There's no ruling that both notes stand. A decider who thinks so writes them as one replacement.
- A note can't be edited. Its author withdraws it and posts another, even after it has been picked.
- The notes of someone who has left, or who has become an artist, stand until they're overruled.
- An invitee has their place in the tree at once. Their invitation can't be withdrawn while anyone
  reports to them.
- Putting someone at the top makes the old top report to them. The top needn't be a producer.
- Nobody can change their own role, or mark themselves as left.
- A save that's on its way as its sender is demoted is refused, even if their new role allows it.
