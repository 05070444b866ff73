# Notes

## Open questions
- **Should the history show an author's new name in place of the old one?** The ticket that lets names change doesn't list the history, and rule 10 says that an entry's author can't be renamed. So an entry keeps the name that it was made under, and the present one is added after it, as in "Admin (now Ada Lovelace)".
- **Should i, ı, I and İ count as one letter in a sentence's words too?** The ticket says so only of names, and in Turkish they make different words. So "DIŞA AKTARIN." counts as new words beside "Dışa aktarın.", and can drop a feature, though rule 13 says that case doesn't count.

## Rules that must always hold
Who may see and do what:

| | Read the register | Write and publish sentences | Keep features, their states and announcements | Keep plans and people |
|-|-|-|-|-|
| A visitor | no | no | no | no |
| A viewer | yes | no | no | no |
| A marketer | yes | yes | no | no |
| An engineer | yes | no | yes | no |
| An admin | yes | yes | yes | yes |

So only an admin does both a marketer's and an engineer's work, and only an admin keeps the price plans.

1. A sentence is only as ready as its least ready feature on the plan that it names. It's true if they're all available, unsupported if any is planned or withdrawn, and otherwise needs a trial label.
2. A marketer can't change a feature or its state.
3. An unsupported sentence can't be marked published, even from a screen that still shows it as true.
4. A sentence that needs a trial label can be marked published, but only with the label.
5. Rewording a published sentence is no way around rules 3 and 4. It's judged by the plan and the features that it then names.
6. Nobody withdraws a feature without being shown every published sentence that would stop being true.
7. A published sentence that promises too much is on the marketers' list until it's corrected or comes true again.
8. A sentence always names a plan that exists, and at least one feature, each of which exists.
9. Nobody outside the team learns anything about what's in the register.
10. Nobody can edit the history, rename the author of an entry, or add to it in someone else's name. An entry keeps the name that its author had when it was made. If theirs no longer looks like that, it's shown too, so nobody can pass for another by taking a name that has been given up.
11. The history has each change to a sentence, a feature, an announcement or a plan, apart from the plans' order, and no entry for an edit that never happened.
12. The text that's copied for the landing page has each published sentence under its plan, unless it's unsupported. It names a plan exactly when it has a sentence under it, has no draft, and adds any trial label that's missing. That holds even from a screen that's out of date.
13. A published sentence never loses a feature while its words stay the same, whatever that feature's state and whoever saves. Words that differ only in case, in spacing or in invisible characters are the same.
14. Nobody changes a plan's name or price without being shown every sentence that's published on it, even from a screen that's out of date.
15. Nobody publishes a sentence, or rewords a published one, into relying on an announced withdrawal without being shown its date, even from a screen that's out of date. Confirming overrides no other refusal.
16. Every published sentence that relies on an announced withdrawal is on exactly one list: to correct, or to correct soon.
17. Only engineers and admins change announcements. No announcement changes a state, a verdict or the copied text, even when its date comes.
18. A feature has at most one announcement on each plan, and only while it's available or in trial there.
19. Only a person themselves, or an admin, changes their name.
20. Nobody is given a name that's blank or looks like someone else's, even when two people save at once.
21. A change of name changes nobody's address, password, role or access.
22. A feature that's in a sentence form's box is never left out of the saved sentence.
23. No invitation can be accepted once its sender has been disabled or demoted, even if that's at the same moment. Only those from before senders were saved are exempt.

## Other rules
- Nobody joins by themselves. An admin invites each person, with one role.
- Any marketer can change any sentence, and any engineer any feature.
- A new feature starts as planned on every plan, and so does every feature on a new plan.
- A feature that a plan will never get stays planned on it, so a sentence that relies on it there is unsupported.
- A feature can go from any state to any other. Every such change is previewed, and not only a withdrawal.
- A confirmation is refused if its preview has gone out of date, and the engineer is shown the new one.
- A plan's form lists what's published on it, so saving takes no extra step. A new name or price is refused if those sentences or their words have changed, and the admin is shown the new list. A change of label or of features doesn't count. The list is sent back with the save, so it has to fit in a request, which holds about 6,000 sentences of 280 letters.
- The history gives a plan's old and new price, or says that there was or is none. A blank price is none.
- A plan's new name or price changes no verdict, and puts nothing on the list to correct. Renaming a feature has no preview.
- A withdrawal doesn't take sentences down. They stay marked published, since they're still on the landing page.
- A trial label that's no longer needed is pointed out, but isn't counted as something to correct.
- In a sentence's words no space counts at all, so "Export it ." and "Exportit." are the same words as "Export it.".
- A rewording that's refused for dropping features names them, and so does the history's entry for one that's saved.
- A rewording is stopped once if the sentence has been published, labeled or taken down since its form was opened.
- While a rewording's features differ from the saved ones, the form names those that are saved now. So they're seen before choosing between two rewordings that clash.
- While the features' box holds typed text other than spaces, a sentence's form gives no verdict, says that the feature hasn't been chosen, and refuses to save. Everything typed stays, until a feature is picked or the text is cleared.
- If a feature is deleted after it's been chosen in a sentence's form, the answer is No until the marketer removes it.
- The copied text has its plans in order, with one blank line between them. If it would have none, a press leaves the clipboard alone and says that there's nothing we can say yet. The button is disabled while nothing at all is published.
- If a browser won't copy the text for the landing page, it's shown to be copied by hand.
- Saving a plan or a feature unchanged succeeds, even if what's published has changed or its name looks like another's. A rewording that only reorders the features counts as unchanged.
- A published sentence has to be taken down before it's deleted.
- In the text that's copied for the landing page, a line break inside a sentence or a plan's name becomes a space.
- The admins that ADMIN_EMAIL adds are called Admin, Admin 2 and so on.
- A sentence can have 280 characters, a plan's or a feature's name or a price 60, and a description or a note 300.
- An admin can load the sample only into an empty register.
- Any allowed text wraps, whole, inside its card or dialog. No page is wider than the screen, though a table may scroll within itself.
- On a phone, the sentences are shown one verdict at a time, under tabs that count them. The counts on To correct stay inside the navigation bar.
- On a feature's page, the button that changes its state on a plan says "state".

### Names of people, plans and features
- Two of a kind can't be given names that differ only in case, in spaces or in characters that draw nothing, such as control characters and U+2800. A name with nothing else is refused as blank. Someone who has been disabled keeps theirs.
- Full-width letters count as ordinary ones, as do full-width digits and signs. i, ı, I and İ count as one letter. Other accents tell names apart.
- A person's name can't mix Latin letters with Cyrillic or Greek ones in one word. Only a space ends a word, so "Иван Smith" is allowed and "Иван-Smith" isn't.
- A name can't contain U+202A to U+202E or U+2066 to U+2069, and the refusal says why. Hebrew and Arabic names are allowed.
- On every screen, a name leaves the words around it in order, including in old entries of the history. Mail and the copied text have names just as they're saved.
- A name that's already saved stays, whatever these rules say of it. Saving it unchanged succeeds, even with a new price or description, or when an invitation is sent again.

### People's names
- Everyone who's signed in, viewers included, changes their own name on their account's page. An admin changes anyone's from People, including someone who's only invited or is disabled.
- As in an invitation, a name can't be blank or longer than 100 characters. A refusal keeps what was typed. Changing only the case or the spacing is allowed, and saving it unchanged succeeds.
- The form starts with the present name. If that has changed since, the save is refused once, and the present name is shown.
- The new name shows with no new sign-in: in the navigation, on the account's page, in People, and after "Entered by", "Set by" and "Announced by".
- A change of name sends no mail and has no entry in the history. An invitation's link still works after it, and a mail that's waiting keeps the old name.
- A name that has been given up is free for anyone.
- The history adds an author's present name unless it differs only in case, in the width of its spaces or in characters that a browser ignores.
- A new name after "Set by" or "Announced by" counts as a change to what a screen showed. So it can stop, once, a colleague who's deleting that feature, or replacing or calling off that announcement.

### Invitations
- An invitation's sender is whoever last invited that address. People shows their present name beside it, until it's accepted.
- Disabling or demoting an admin cancels each unaccepted invitation that they sent, whatever its role, just as "Cancel the invitation" does. Restoring the admin doesn't bring them back, and people who have accepted stay.

### Announcements
- An announcement names a feature, at least one plan and a date, and may have a note. The date is today or later in the server's time zone, and from the next day it's shown as overdue. If the feature is planned or withdrawn on any of the plans, all of it is refused.
- Announcing first shows the published sentences that rely on the feature on those plans. It's refused if they, their words or those plans' announcements have since changed, and the new ones are shown. That list is sent back, as a withdrawal's is, so it has to fit in a request, which holds about 5,000 sentences of 280 letters.
- Announcing again replaces the date, the note and the author. A plan that already has that date and note is left as it is, and out of the entry and the mail.
- An announcement is called off plan by plan, and not if it has changed since it was shown.
- The history records announcing, replacing and calling off, with the plans and the old and new dates.
- Becoming withdrawn or planned ends an announcement on that plan for good, as does deleting the feature or the plan. That has no entry or mail of its own. Moving between trial and available keeps it.
- The date is shown beside the feature's state, and on the card, page and form of each sentence that relies on it on that plan, drafts included.
- To correct soon goes by each sentence's earliest date, and then the oldest sentence comes first. The navigation counts it separately. A sentence on it can also be among the labels that can come off.
- Publishing a draft asks about each announcement that it relies on, and rewording a published sentence about each that's new to it, by a new feature or plan. Nothing else asks. The history's entry gives the features and dates accepted.
- That confirmation is refused if the features or the dates are no longer the ones shown, even if one has just been called off. The present ones are shown, and what was typed stays. A new note doesn't count.

### Mail
- Each marketer and admin, apart from whoever made the change, gets one mail when an announcement that a published sentence relies on is made, replaced or called off. They also get one when a change of state leaves a sentence from its preview needing correction.
- A mail has the change as the history gives it, with any date and note, then just those sentences' words and plans as they were at the time, and a link to To correct.
- It's for those who had one of those roles at the change. It's dropped for anyone who, when it's sent, is disabled, is only invited or has neither role.
- Mail that's failing or not set up stops no change. It waits, through restarts and with no time limit, until it can be sent. It's dated by its change, since it may arrive out of order.
