// The rows that the server saves. A form shows the message that follows each `where`.
import time
import server/store
import ../share/readiness { Publication, Stage }
import ../share/roles { Duty }
import ../share/withdrawal { Withdrawal }

pub type UserName = Text
  where not it.is_blank() and it.char_count() <= 100, "Enter a name of up to 100 characters."

pub type Name = Text
  where not it.is_blank() and it.char_count() <= 60, "Enter a name of up to 60 characters."

// A price is written as the landing page has it, such as "$29 a month" or "Talk to us".
pub type Price = Text where it.char_count() <= 60, "Keep the price to 60 characters."

pub data Plan { name: Name, price: Price, position: Int = 0 }

pub type Note = Text where it.char_count() <= 300, "Keep this to 300 characters."

pub data Feature { name: Name, description: Note }

// A feature's state on one plan, and who last set it. Until someone does, the feature is planned.
pub data Status { stage: Stage, note: Note, user_id: Text, at: Moment }

// An engineer's notice that a feature will be withdrawn from one plan. Nothing happens on the date.
pub data Announcement { date: time.Date, note: Note, user_id: Text, at: Moment }

pub type Words = Text
  where not it.is_blank() and it.char_count() <= 280, "Write a sentence of up to 280 characters."

pub type FeatureIds = List<Text> where it.size > 0, "Choose at least one feature that it relies on."

// `revision` goes up with each change, so that a decision made on an older one can be refused.
pub data Sentence {
  text: Words,
  plan_id: Text,
  feature_ids: FeatureIds,
  publication: Publication = :draft,
  author_id: Text,
  revision: Int = 1,
}

pub data SentenceIndexes { plan: store.Index<Text>, feature: store.Index<Text> }

pub SentenceIndexes is store.Indexes<Text, Sentence> {
  fn add_keys(edit self, _id: Text, sentence: Sentence) {
    claim every id: Text {
      @plan.has(id) == ((old self).plan.has(id) or id == sentence.plan_id)
    }

    claim every id: Text {
      @feature.has(id) == ((old self).feature.has(id) or sentence.feature_ids.has(id))
    }

    @plan.add(sentence.plan_id)
    for feature_id in sentence.feature_ids { @feature.add(feature_id) }
  }
}

// Something that was done, in the words of the time, so that it outlasts a renaming or a deletion.
// It's read after its author's name, as in "added" and then "Search". A screen relies on the
// form of `detail`, so see share/entry_detail.stet before you write one.
pub data Event { area: Duty, subject_id: Text, action: Text, subject: Text, detail: Text }

// For a change of state or an edit of a plan, `warned_of` has the ids of the sentences that the
// user was shown first. For a sentence that's published or reworded, `accepted` has the announced
// withdrawals that they were shown.
pub data Entry {
  user_id: Text,
  at: Moment,
  event: Event,
  warned_of: List<Text> = [],
  accepted: List<Withdrawal> = [],
}

pub data EntryIndexes { about: store.Index<Text> }

// Every entry is also under "", so that the whole history is read as one subject's is.
pub EntryIndexes is store.Indexes<Text, Entry> {
  fn add_keys(edit self, _id: Text, entry: Entry) {
    @about.add(entry.event.subject_id)
    @about.add("")
  }
}
