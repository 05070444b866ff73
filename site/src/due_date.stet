// An announced withdrawal, as it's shown beside a feature's state and on a sentence.
import icons { Icon }
import ../../share/dates
import ../../src/announcements
import ../../src/features { Announced }
import ./byline { Byline }
import ./inline_name { InlineName }

// Draws nothing unless one is announced. Give it the feature's name if that isn't beside it.
pub view DueDate(announced: Announced?, name: Str? = none) {
  if announced is some(announcement) {
    <span class="due-date">
      <Icon name={icons.calendar_clock}/>
      <span>
        if name is some(feature) { <InlineName name={feature}/> " is to be" } else { "To be" }
        " withdrawn on {dates.in_words(announcement.date)}"
        <Overdue announced={announcement}/>
      </span>
    </span>
  }
}

// The reader's own date may not be the server's.
view Overdue(announced: Announced) {
  live today = Server.announcements.today()

  if @today is some(today) and announced.date < today { " " <strong>"(overdue)"</strong> }
}

// The date, with who announced it and why.
pub view Announcement(announced: Announced?) {
  if announced is some(announcement) {
    <div class="titled announcement">
      <DueDate announced={announcement}/>
      <Byline set_by={announcement.set_by} verb="Announced"/>
    </div>
  }
}
