// Who may see and do what. Queries and mutations ask here, and don't test the caller themselves.
// One that takes `Staff` is only ever called by a producer, since the server sees to that.
import calls
import server/private_rows
import ../share/roles
import ../share/roles { Role }
import ./crew
import ./note_words
import ./rows { Conflict, Note }
import ./same_words
import ./state { State, Status }

pub type Action = pair_notes | build | label | take_down | post_notes | edit_scenes | manage_crew

table role_may(role: Role, action: Action) -> Bool {
  :artist                          | :pair_notes or :build => true
  :artist                          | :label or :take_down  => true
  :assistant or :head or :producer | :post_notes           => true
  :head or :producer               | :edit_scenes          => true
  :producer                        | :manage_crew          => true
  _                                | _                     => false
}

table refusal(action: Action) -> Str {
  :build       => "Only an artist can tick a note as built."
  :label       => "Only an artist can label what's built."
  :take_down   => "Only an artist can close or reopen a take-down."
  :pair_notes  => "Only an artist can pair notes."
  :post_notes  => "Artists can't post notes."
  :edit_scenes => "Only a department head or a producer can add or edit a scene."
  :manage_crew => "Only a producer can change the crew."
}

// `rank` is the caller's, which is `user.role` in a query and `tx.role` in a mutation.
pub fn may(rank: Int, action: Action) -> Bool { role_may(roles.with_rank(rank), action) }

pub fn permit(rank: Int, action: Action) {
  if not may(rank, action) { fail calls.forbidden(refusal(action)) }
}

// Returns a note's words, or none if someone of this rank may not read them.
pub fn words_of(db: State, rank: Int, note_id: Str) -> Text? {
  // An artist never gets the words of a note that's out, and nobody else is kept from any.
  spec may_read = rank > Role.artist.rank or db.is_live(note_id)
  claim (result is not none) == (may_read and db.notes.has(note_id) and db.wordings.has(note_id))

  (note, stored) = (try db.notes.get(note_id), try db.wordings.get(note_id))
  if note.fate is not :live and roles.with_rank(rank) is :artist { return none }
  stored.read(private_rows.read_as(stored.owner))?.text
}

// Finds a note on a scene that has the same words, and wasn't withdrawn. This can confirm a guess
// at an overruled note, so only ask it for someone who is about to post or move one.
pub fn note_saying(db: State, scene_id: Str, text: Str) -> (Text, Note)? {
  claim (result is not none)
    == any id: Text { note_words.says(db, id, scene_id, same_words.key(text)) }

  // It's the oldest such note, so no other note's words have a bearing on which is found.
  claim if result is some((id, note)) {
    db.notes.row(id) == note
      and note_words.says(db, id, scene_id, same_words.key(text))
      and every other_id: Text {
        if note_words.says(db, other_id, scene_id, same_words.key(text)) { id <= other_id }
      }
  }

  key = same_words.key(text)
  db.notes.all_with_key(it => it.scene, scene_id).to_list().first_where(((id, note)) => {
    note.fate is not :withdrawn
      and db.wordings.get(id) is some(stored)
      and stored.read(private_rows.read_as(stored.owner)) is some(wording)
      and same_words.key(wording.text) == key
  })
}

// An author can do either of these to their own note, on the same terms.
pub table AuthorAction | verb: Str  | participle: Str {
  withdraw             | "withdraw" | "withdrawn"
  move                 | "move"     | "moved"
}

type Obstacle = not_theirs | role | on_hold | out

fn obstacle_for(user_id: Str, rank: Int, note: Note, status: Status) -> Obstacle? {
  if note.author_id != user_id { return :not_theirs }
  if not may(rank, :post_notes) { return :role }
  match status {
    :stands => none
    :on_hold => :on_hold
    :overruled | :withdrawn => :out
  }
}

// A note may still have to be unticked before it can move.
pub fn may_withdraw_or_move(user_id: Str, rank: Int, note: Note, status: Status) -> Bool {
  obstacle_for(user_id, rank, note, status) is none
}

pub fn permit_author(user_id: Str, rank: Int, action: AuthorAction, note: Note, status: Status) {
  obstacle = obstacle_for(user_id, rank, note, status) else return
  reason: Text = match obstacle {
    :not_theirs => "Only its author can {action.verb} a note."
    :role => "Artists can't {action.verb} notes."
    :on_hold =>
      "That note is on hold, so it can't be {action.participle} until its conflicts are settled."
    :out => "That note no longer stands."
  }

  fail calls.forbidden(reason)
}

// No role comes into this, so not even a producer can settle someone else's conflict.
pub fn may_settle(db: State, user_id: Str, conflict: Conflict) -> Bool {
  conflict.ruling is none and db.decider(conflict.first, conflict.second) == user_id
}

pub fn permit_ruling(db: State, user_id: Str, conflict: Conflict) {
  // The rules would all hold if every ruling were refused, so this says exactly who is let through.
  claim succeeds
    == (conflict.ruling is none and db.decider(conflict.first, conflict.second) == user_id)

  if may_settle(db, user_id, conflict) { return }
  if conflict.ruling is some(ruling) {
    fail calls.invalid("{crew.member(db, ruling.by).name} has already settled this conflict.")
  }

  decider_id =
    db.decider(conflict.first, conflict.second) else panic("every conflict has a decider")
  fail calls.forbidden("Only {crew.member(db, decider_id).name} can settle this conflict.")
}

pub type AccountChange = role | has_left

// Nobody changes their own account, so a producer is always left.
pub fn permit_account_change(user_id: Str, account_id: Str, change: AccountChange) {
  if account_id != user_id { return }
  match change {
    :role => fail calls.forbidden("Only another producer can change your role.")
    :has_left => fail calls.forbidden("Only another producer can say that you've left.")
  }
}
