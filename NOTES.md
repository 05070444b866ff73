# Notes

## Open questions
None.

## Rules that must always hold
Who may see and do what:

| | Read the register | Write and publish sentences | Keep features and their states | Keep plans and people |
|-|-|-|-|-|
| A visitor | no | no | no | no |
| A viewer | yes | no | no | no |
| A marketer | yes | yes | no | no |
| An engineer | yes | no | yes | no |
| An admin | yes | yes | yes | yes |

So only an admin does both a marketer's and an engineer's work, and only an admin keeps the price plans.

1. A sentence is only as ready as its least ready feature on the plan that it names. It's true if they're all available, unsupported if any is planned or withdrawn, and otherwise needs a trial label.
2. A marketer can't change a feature or its state.
3. An unsupported sentence can't be marked published, even from a screen that still shows it as true.
4. A sentence that needs a trial label can be marked published, but only with the label.
5. Rewording a published sentence is no way around rules 3 and 4. It's judged by the plan and the features that it then names.
6. Nobody withdraws a feature without being shown every published sentence that would stop being true.
7. A published sentence that promises too much is on the marketers' list until it's corrected or comes true again.
8. A sentence always names a plan that exists, and at least one feature, each of which exists.
9. Nobody outside the team learns anything about what's in the register.
10. Nobody can edit the history, rename the author of an entry, or add to it in someone else's name.
11. The history has each change to a sentence, a feature or a plan, apart from the plans' order, and no entry for an edit that never happened.
12. The text that's copied for the landing page has each published sentence under its plan, unless it's unsupported. It names a plan exactly when it has a sentence under it, has no draft, and adds any trial label that's missing. That holds even from a screen that's out of date.
13. A published sentence never loses a feature while its words stay the same, whatever that feature's state and whoever saves. Words that differ only in case, in spacing or in invisible characters are the same.
14. Nobody changes a plan's name or price without being shown every sentence that's published on it, even from a screen that's out of date.

## Other rules
- Nobody joins by themselves. An admin invites each person, with one role.
- Any marketer can change any sentence, and any engineer any feature.
- A new feature starts as planned on every plan, and so does every feature on a new plan.
- A feature that a plan will never get stays planned on it, so a sentence that relies on it there is unsupported.
- A feature can go from any state to any other. Every such change is previewed, and not only a withdrawal.
- A confirmation is refused if its preview has gone out of date, and the engineer is shown the new one.
- A plan's form lists what's published on it, so saving takes no extra step. A new name or price is refused if those sentences or their words have changed, and the admin is shown the new list. A change of label or of features doesn't count. The list is sent back with the save, so it has to fit in a request, which holds about 6,000 sentences of 280 letters.
- The history gives a plan's old and new price, or says that there was or is none. A blank price is none.
- A plan's new name or price changes no verdict, and puts nothing on the list to correct. Renaming a feature has no preview.
- A withdrawal doesn't take sentences down. They stay marked published, since they're still on the landing page.
- A trial label that's no longer needed is pointed out, but isn't counted as something to correct.
- The list to correct is shown in the app, and isn't mailed.
- In a sentence's words no space counts at all, so "Export it ." and "Exportit." are the same words as "Export it.".
- A rewording that's refused for dropping features names them, and so does the history's entry for one that's saved.
- A rewording is stopped once if the sentence has been published, labeled or taken down since its form was opened.
- While a rewording's features differ from the saved ones, the form names those that are saved now. So they're seen before choosing between two rewordings that clash.
- If a feature is deleted after it's been chosen in a sentence's form, the answer is No until the marketer removes it.
- The copied text has its plans in order, with one blank line between them. If it would have none, a press leaves the clipboard alone and says that there's nothing we can say yet. The button is disabled while nothing at all is published.
- If a browser won't copy the text for the landing page, it's shown to be copied by hand.
- Saving a plan or a feature unchanged succeeds, even if what's published has changed or its name looks like another's. A rewording that only reorders the features counts as unchanged.
- A published sentence has to be taken down before it's deleted.
- In the text that's copied for the landing page, a line break inside a sentence or a plan's name becomes a space.
- Two plans, two features or two people can't have names that differ only in case, in spacing or in invisible characters. Someone who has been disabled keeps theirs.
- The admins that ADMIN_EMAIL adds are called Admin, Admin 2 and so on.
- A sentence can have 280 characters, a plan's or a feature's name or a price 60, and a description or a note 300.
- An admin can load the sample only into an empty register.
