// The rows as one person is shown them.
import server/backend { User }
import ./access
import ./crew
import ./notes
import ./state { State, Status }

pub data Byline { id: Text, name: Text, job: Text }

pub fn byline(db: State, id: Str) -> Byline {
  member = crew.member(db, id)
  Byline { id, name: member.name, job: member.job }
}

// `text` is none if the person may no longer read it.
pub data ShownNote {
  key id: Text,
  text: Text?,
  author: Byline,
  posted_at: Moment,
  status: Status,
  may_withdraw: Bool,
}

pub fn note(db: State, user: User, id: Str) -> ShownNote {
  saved = notes.note(db, id)
  ShownNote {
    id,
    text: access.words_of(db, user.role, id),
    author: byline(db, saved.author_id),
    posted_at: saved.posted_at,
    status: db.status(id, saved),
    may_withdraw: access.withdrawal_refusal(user.id, user.role, saved) is none,
  }
}
