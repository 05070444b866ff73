import widgets/relative_time { RelativeTime }
import ../../src/features { SetBy }

// Says who set a feature's state, when, and why.
pub view Byline(set_by: SetBy?) {
  <small class="muted byline">
    if set_by is some(author) {
      "Set by {author.name} · "
      <RelativeTime at={author.at} is_past={true}/>
      if not author.note.is_blank() { <span class="note">"“{author.note}”"</span> }
    } else {
      "No engineer has set this yet."
    }
  </small>
}
