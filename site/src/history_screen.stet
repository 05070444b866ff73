// The history, both as a screen and as a section of a sentence's or a feature's.
import avatar { Avatar }
import widgets/relative_time { RelativeTime }
import ../../share/entry_detail
import ../../src/history { HistoryPage, ListedEntry }
import ./inline_name { InlineName }
import ./layout { Heading, Shell }

view HistoryScreen(about: Text = "", before: Text = "") at "/history" in Shell {
  live page = await Server.history.page(about, before)

  <Heading title="History" about="Who changed what, newest first. Nobody can edit this."/>
  <History page={@page} about={about}/>
}

pub view History(page: HistoryPage, about: Str) {
  if page.entries.is_empty() { <p class="empty">"Nothing has happened yet."</p> }
  <ol class="history">
    for entry in page.entries { <EntryRow entry={entry}/> }
  </ol>
  if page.next is some(next) {
    <p><a href="/history?about={about}&before={next}">"Older changes"</a></p>
  }
}

view EntryRow(entry: ListedEntry) {
  <li>
    <Avatar name={entry.author}/>
    <div>
      <p class="summary">
        <strong><InlineName name={entry.author}/></strong>
        if entry.author_now is some(name) {
          <span class="muted">" (now " <InlineName name={name}/> ")"</span>
        }
        " {entry.action} "
        match (entry.area, entry.subject_id) {
          (:sentences, some(id)) => <a href="/sentences/{id}">{entry.subject}</a>
          (:features, some(id)) => <a href="/features/{id}"><InlineName name={entry.subject}/></a>
          (:sentences, none) => "{entry.subject}"
          else => <InlineName name={entry.subject}/>
        }
      </p>
      if not entry.detail.is_empty() {
        <p class="muted detail">{entry_detail.in_order(entry.area, entry.detail)}</p>
      }
    </div>
    <RelativeTime class="muted" at={entry.at} is_past={true}/>
  </li>
}
