// Who changed what, and when.
import server/backend { User }
import ../share/roles { Duty }
import ./account
import ./state { State }

// `subject_id` is none if the subject has since been deleted.
pub data ListedEntry {
  key id: Text,
  author: Text,
  at: Moment,
  area: Duty,
  subject_id: Text?,
  action: Text,
  subject: Text,
  detail: Text,
}

// `next` is what to pass as `before` for the following page, if there is one.
pub data HistoryPage { entries: List<ListedEntry>, next: Text? }

const page_size = 30

// Gives the newest first. `about` is the id of a sentence or a feature, or "" for everything.
export query page(user: User, db: State, about: Text, before: Text) -> HistoryPage {
  found = db.history_of(user, about).reversed().page(before, page_size, (id, entry) => ListedEntry {
    id,
    author: account.name_of(db, entry.user_id),
    at: entry.at,
    area: entry.event.area,
    subject_id: if db.has_subject(user, entry.event.subject_id) {
      entry.event.subject_id
    } else {
      none
    },
    action: entry.event.action,
    subject: entry.event.subject,
    detail: entry.event.detail,
  })

  HistoryPage { entries: found.items, next: found.next }
}
