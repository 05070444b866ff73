// The history, both as a screen and as a section of a sentence's or a feature's.
import avatar { Avatar }
import time
import widgets/relative_time { RelativeTime }
import ../../share/direction
import ../../src/history { HistoryPage, ListedEntry }
import ./inline_name { InlineName }
import ./layout { Heading, Shell }

view HistoryScreen(about: Text = "", before: Text = "") at "/history" in Shell {
  live page = await Server.history.page(about, before)

  <Heading title="History" about="Who changed what, newest first. Nobody can edit this."/>
  <History page={@page} about={about}/>
}

pub view History(page: HistoryPage, about: Str) {
  if page.entries.is_empty() { <p class="empty">"Nothing has happened yet."</p> }
  <ol class="history">
    for entry in page.entries { <EntryRow entry={entry}/> }
  </ol>
  if page.next is some(next) {
    <p><a href="/history?about={about}&before={next}">"Older changes"</a></p>
  }
}

view EntryRow(entry: ListedEntry) {
  <li>
    <Avatar name={entry.author}/>
    <div>
      <p class="summary">
        <strong><InlineName name={entry.author}/></strong>
        if entry.author_now is some(name) {
          <span class="muted">" (now " <InlineName name={name}/> ")"</span>
        }
        " {entry.action} "
        match (entry.area, entry.subject_id) {
          (:sentences, some(id)) => <a href="/sentences/{id}">{entry.subject}</a>
          (:features, some(id)) => <a href="/features/{id}"><InlineName name={entry.subject}/></a>
          (:sentences, none) => "{entry.subject}"
          else => <InlineName name={entry.subject}/>
        }
      </p>
      if not entry.detail.is_empty() { <p class="muted detail">{detail_in_order(entry)}</p> }
    </div>
    <RelativeTime class="muted" at={entry.at} is_past={true}/>
  </li>
}

// A detail was saved with nothing to mark where its names end, so they can't be isolated. Instead,
// overrides are left out, and a left-to-right mark goes wherever a name may be followed by another
// name or by a date. The words that follow one anywhere else already keep it in its place.
fn detail_in_order(entry: ListedEntry) -> Text {
  var text = ""
  for c in entry.detail.chars {
    if not direction.turns_text(c) { text.push_char(c) }
  }

  if not text.chars.any(direction.is_right_to_left) { return text }
  if entry.area is :sentences { return text.replace(", ", "\u{200e}, ") }

  // The rest may quote a note or a price, whose own order has to stay.
  parts = text.split_text(": ").list()
  var marked = Text(parts[0])
  for part in parts[1..] {
    is_date = part.words().list() is [_, month, ..] and time.month_names.has(month)
    marked.add(if is_date { "\u{200e}: {part}" } else { ": {part}" })
  }

  marked
}
