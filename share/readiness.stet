// How ready a sentence is, and what may be done with it. The server decides with these rules, and
// the page uses the same ones to answer while a marketer is still typing.

// A feature's state on one plan. It isn't called State, since that's the server's saved data.
pub table Stage | title: Str {
  planned       | "Planned"
  trial         | "In trial"
  available     | "Available"
  withdrawn     | "Withdrawn"
}

// Whether customers can use the feature, so that there's something to withdraw.
pub fn Stage.is_offered(self) -> Bool { self is :trial | :available }

// These are in order, from the most ready to the least.
pub table Verdict | title: Str {
  holds           | "True"
  needs_label     | "Needs a trial label"
  unsupported     | "Unsupported"
}

pub fn Verdict.is_worse_than(self, other: Verdict) -> Bool { Int(self) > Int(other) }

// How a sentence stands on the landing page.
pub table Publication | title: Str {
  draft               | "Draft"
  plain               | "Published"
  labeled             | "Published with a trial label"
}

// What a sentence would be if this were the state of its only feature.
pub table Stage.verdict(self) -> Verdict {
  :available             => :holds
  :trial                 => :needs_label
  :planned or :withdrawn => :unsupported
}

// Judges a sentence by the states that its features have on its plan.
pub fn verdict_of(stages: [Stage]) -> Verdict {
  claim (result is :holds) == (stages.size > 0 and every stage in stages { stage is :available })
  claim (result is :unsupported)
    == (stages.size == 0 or any stage in stages { stage is :planned | :withdrawn })

  // A sentence is never readier than any one of its features.
  claim every stage in stages { not stage.verdict().is_worse_than(result) }

  stages.map(stage => stage.verdict()).max_by(verdict => Int(verdict)) else :unsupported
}

// Whether a sentence with this verdict can stand that way without promising too much.
pub table Verdict.allows(self, publication: Publication) -> Bool {
  _            | :draft   => true
  :holds       | _        => true
  :needs_label | :labeled => true
  _            | _        => false
}

// A customer who reads an allowed sentence can use every feature that it relies on, and has been
// told if one is only in trial.
pub proof fn no_customer_is_misled(stages: [Stage], publication: Publication) {
  claim if publication is not :draft and verdict_of(stages).allows(publication) {
    every stage in stages {
      stage is :available or (stage is :trial and publication is :labeled)
    }
  }
}

// How a sentence should stand if a marketer wants to say as much as is allowed.
pub table Verdict.best_publication(self) -> Publication {
  :holds       => :plain
  :needs_label => :labeled
  :unsupported => :draft
}

claim every verdict: Verdict {
  verdict.allows(verdict.best_publication()) and verdict.allows(:draft)
}

// The claims about previews rely on this being just the order of readiness.
claim every before: Verdict, after: Verdict {
  after.is_worse_than(before)
    == ((before, after) is (:holds, :needs_label | :unsupported) | (:needs_label, :unsupported))
}
