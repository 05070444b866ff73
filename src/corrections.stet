// The marketers' list of what to correct. It's worked out from the sentences and the states each
// time, so nothing can be dismissed from it while it's still wrong.
import server/backend { User }
import ./rows { Sentence }
import ./sentences { ListedSentence }
import ./state { State }

// The sentences in `too_modest` have a trial label that they no longer need.
pub data Corrections { overpromising: List<ListedSentence>, too_modest: List<ListedSentence> }

export query list(user: User, db: State) -> Corrections {
  Corrections {
    overpromising: overpromising(db, user)
      .map(((id, saved)) => sentences.listed(db, user, id, saved)),
    too_modest: sentences.list(user, db)
      .filter(it => it.publication is :labeled and it.verdict is :holds),
  }
}

export query count(user: User, db: State) -> Int { overpromising(db, user).size }

fn overpromising(db: State, user: User) -> List<(Text, Sentence)> {
  claim result == db.all_sentences(user).filter(((_, sentence)) => {
    (sentence.publication, db.verdict(user, sentence)) is (:plain | :labeled, :unsupported)
      | (:plain, :needs_label)
  })

  db.all_sentences(user)
    .filter(((_, sentence)) => not db.verdict(user, sentence).allows(sentence.publication))
}
