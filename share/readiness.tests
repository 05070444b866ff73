test "a sentence is as ready as its least ready feature, wherever that comes" {
  expect verdict_of([:available, :available]) is :holds
  expect verdict_of([:available, :trial]) is :needs_label
  expect verdict_of([:trial, :available]) is :needs_label
  expect verdict_of([:available, :planned, :trial]) is :unsupported
  expect verdict_of([:withdrawn, :available]) is :unsupported
}

test "a sentence that relies on nothing is unsupported" { expect verdict_of([]) is :unsupported }

test "what each verdict allows" {
  expect Publication.all.filter(it => Verdict.holds.allows(it)) == [:draft, :plain, :labeled]
  expect Publication.all.filter(it => Verdict.needs_label.allows(it)) == [:draft, :labeled]
  expect Publication.all.filter(it => Verdict.unsupported.allows(it)) == [:draft]
}
