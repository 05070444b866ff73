import widgets/relative_time { RelativeTime }
import ../../src/features { SetBy }
import ./inline_name { InlineName }

// Says who set a feature's state or announced its withdrawal, when, and why.
pub view Byline(set_by: SetBy?, verb: Str = "Set") {
  <small class="muted byline">
    if set_by is some(author) {
      "{verb} by " <InlineName name={author.name}/> " · "
      <RelativeTime at={author.at} is_past={true}/>
      if not author.note.is_blank() { <span class="note">"“{author.note}”"</span> }
    } else {
      "No engineer has set this yet."
    }
  </small>
}
