// Who changed what, and when.
import server/backend { User }
import ../share/roles { Duty }
import ./account
import ./rows { Entry }
import ./sameness
import ./state { State }

// `author` is the name that the entry was made under, which may be someone else's by now. So unless
// its author's name still reads like that, it's in `author_now`. `subject_id` is none if the
// subject has since been deleted.
pub data ListedEntry {
  key id: Text,
  author: Text,
  author_now: Text?,
  at: Moment,
  area: Duty,
  subject_id: Text?,
  action: Text,
  subject: Text,
  detail: Text,
}

// `next` is what to pass as `before` for the following page, if there is one.
pub data HistoryPage { entries: List<ListedEntry>, next: Text? }

const page_size = 30

// Gives the newest first. `about` is the id of a sentence or a feature, or "" for everything.
export query page(user: User, db: State, about: Text, before: Text) -> HistoryPage {
  found = db.history_of(user, about)
    .reversed()
    .page(before, page_size, (id, entry) => { some(listed(db, user, id, entry)) })

  HistoryPage { entries: found.items, next: found.next }
}

fn listed(db: State, user: User, id: Str, entry: Entry) -> ListedEntry {
  (author, present_name) = (db.author(user, id, entry), account.name_of(db, entry.user_id))
  ListedEntry {
    id,
    author,
    author_now: if sameness.is_same_for_history(author, present_name) {
      none
    } else {
      present_name
    },
    at: entry.at,
    area: entry.event.area,
    subject_id: if db.has_subject(user, entry.event.subject_id) {
      entry.event.subject_id
    } else {
      none
    },
    action: entry.event.action,
    subject: entry.event.subject,
    detail: entry.event.detail,
  }
}
