# Notes

## Rules that must always hold

### Roles
1. Nobody sees or does more than their role allows, so nobody outside the team learns anything about what's in the register. Nobody joins by themselves. An admin invites each person, with one role.

   | | Read the register, and change their own name | Write and publish any sentence | Keep any feature, its states and its announcements | Keep the plans and the people, including their names |
   |-|-|-|-|-|
   | A visitor | no | no | no | no |
   | A viewer | yes | no | no | no |
   | A marketer | yes | yes | no | no |
   | An engineer | yes | no | yes | no |
   | An admin | yes | yes | yes | yes |

### Sentences
2. A sentence is only as ready as its least ready feature on the plan that it names. It's true if they're all available, unsupported if any is planned or withdrawn, and otherwise needs a trial label.
3. An unsupported sentence can't be marked published, even from a screen that still shows it as true, and one that needs a trial label is only published with it. The same goes for rewording a published sentence, which is judged by the plan and the features that it then names.
4. A sentence always names a plan that exists, and at least one feature, each of which exists.
5. A published sentence never loses a feature while its words stay the same, whatever that feature's state and whoever saves. Words are the same if they differ only in case, in spaces or in invisible characters, so "EXPORT IT ." and "Exportit." are both "Export it.". Full-width letters make new words. So do Turkish capitals, which README.md lists as a fault.
6. A feature that's in a sentence form's box is never left out of the saved sentence. So while the box holds typed text other than spaces, the form gives no verdict, says that the feature hasn't been chosen, and refuses to save. Everything typed stays, until a feature is picked or the text is cleared.
7. A published sentence that promises too much stays published, and is on the list to correct until it's corrected or comes true again. Any other that relies on an announced withdrawal is on the list to correct soon. None is on both.
8. The text that's copied for the landing page has each published sentence under its plan, unless it's unsupported. It names a plan exactly when it has a sentence under it, has no draft, and adds any trial label that's missing. That holds even from a screen that's out of date.

### Announcements
9. A feature has at most one announcement on each plan, and only while it's available or in trial there. No announcement changes a state, a verdict or the copied text, even when its date comes.

### The history
10. Nobody can edit the history, or add to it in someone else's name. An entry keeps the name that its author had when it was made. Their present name is added after it, as in "Admin (now Ada Lovelace)", so nobody can pass for another by taking a name that has been given up. It's left out if it differs only in case, in the width of its spaces or in characters that a browser ignores.
11. The history has each change to a sentence, a feature, an announcement or a plan, apart from the plans' order, and no entry for an edit that never happened. README.md lists one fault against this.

### Warnings
These hold even from a screen that's out of date. The save is then refused, and the person is shown what's there now.

12. Nobody changes a feature's state without being shown every published sentence that would be less ready.
13. Nobody changes a plan's name or price without being shown every sentence that's published on it, in its present words.
14. Nobody publishes a sentence, or rewords a published one, into relying on an announced withdrawal without being shown its date. Confirming overrides no other refusal.

### Names and invitations
15. No person, plan or feature is given a name that's blank or misleading, or that looks like another's of the same kind, even when two people save at once.
    - A name is blank if it has only spaces and characters that draw nothing, such as control characters and U+2800.
    - It's misleading if it has U+202A to U+202E or U+2066 to U+2069, and the refusal says why. So is a person's name that mixes Latin letters with Cyrillic or Greek ones in one word. Only a space ends a word, so "Иван Smith" is allowed and "Иван-Smith" isn't. Hebrew and Arabic names are allowed.
    - Two names look alike if they differ only in case or in those blank characters. Full-width letters, digits and signs count as ordinary ones, and i, ı, I and İ count as one letter. Other accents tell names apart.
    - Someone who has been disabled keeps their name. One that has been given up is free for anyone, and a person may change just the case or the spacing of their own.
    - A name that's already saved stays, whatever this rule says of it. Saving it unchanged succeeds, even with a new price or description, or when an invitation is sent again.
16. A change of a person's name changes nobody's address, password, role or access. It sends no mail, has no entry in the history, and leaves an invitation's link working.
17. No invitation can be accepted once its sender has been disabled or demoted, even if that's at the same moment. The sender is whoever last invited that address. Each of their waiting invitations ends as it does by "Cancel the invitation", whatever its role, and restoring the admin doesn't bring it back. People who have accepted stay, and so do invitations from before senders were saved.

## Other rules

### Limits
- A sentence can have 280 characters, a person's name 100, a plan's or a feature's name or a price 60, and a description or a note 300.
- A list that someone is shown before they confirm is sent back, so it has to fit in a request. That holds about 5,000 sentences of 280 letters for an announcement, and 6,000 for a plan.

### Plans and features
- A new feature starts as planned on every plan, and so does every feature on a new plan. One that a plan will never get stays planned there.
- A feature can go from any state to any other. On its page, the button that does that for a plan says "state".
- A plan's form lists what's published on it, so saving takes no extra step. A change to those sentences' labels or features doesn't put that list out of date.
- The history gives a plan's old and new price, or says that there was or is none. A blank price is none.
- An admin can load the sample only into an empty register.

### Sentences
- A rewording that's refused for dropping features names them, and so does the history's entry for one that's saved.
- A rewording is stopped once if the sentence has been published, labeled or taken down since its form was opened. One that only reorders the features counts as unchanged.
- While a rewording's features differ from the saved ones, the form names those that are saved now. So they're seen before choosing between two rewordings that clash.
- If a feature is deleted after it's been chosen in a sentence's form, the answer is No until the marketer removes it.
- A trial label that's no longer needed is pointed out, but isn't counted as something to correct.
- The copied text has one blank line between plans, and a space for each line break inside a sentence or a plan's name. If it would be empty, a press leaves the clipboard alone and says that there's nothing we can say yet. The button is disabled while nothing at all is published.

### Announcements
- An announcement may have a note. Its date is shown beside the feature's state, and on the card, page and form of each sentence that relies on it on that plan, drafts included. From the next day in the server's time zone, it's shown as overdue.
- Announcing again replaces the date, the note and the author. A plan that already has that date and note is left as it is, and out of the entry and the mail.
- An announcement is called off plan by plan, and not if it has changed since it was shown.
- The history records announcing, replacing and calling off, with the plans and the old and new dates.
- Becoming withdrawn or planned ends an announcement on that plan for good, as does deleting the feature or the plan. That has no entry or mail of its own.
- To correct soon goes by each sentence's earliest date, and the navigation counts it separately. A sentence on it can also be among the labels that can come off.
- Publishing a draft asks about each announcement that it relies on, and rewording a published sentence about each that's new to it, by a new feature or plan. The history's entry gives the features and dates accepted.
- That confirmation is refused if the features or the dates are no longer the ones shown, even if one has just been called off. What was typed stays. A new note doesn't count.

### People
- An admin can change the name of someone who's only invited or is disabled.
- A name's form starts with the present name. If that has changed since, the save is refused once, and the present name is shown. Any refusal keeps what was typed.
- A new name shows with no new sign-in: in the navigation, on the account's page, in People, and after "Entered by", "Set by", "Announced by" and "Invited by". People shows an invitation's sender until it's accepted.
- A new name after "Set by" or "Announced by" counts as a change to what a screen showed. So it can stop, once, a colleague who's deleting that feature, or replacing or calling off that announcement.
- The admins that ADMIN_EMAIL adds are called Admin, Admin 2 and so on.

### Screens
- Any allowed text wraps, whole, inside its card or dialog. No page is wider than the screen, though a table may scroll within itself.
- On every screen, a name leaves the words around it in order, including in old entries of the history.
- On a phone, the sentences are shown one verdict at a time, under tabs that count them. The counts on To correct stay inside the navigation bar.

### Mail
- Each marketer and admin, apart from whoever made the change, gets one mail when an announcement that a published sentence relies on is made, replaced or called off. They also get one when a change of state leaves a sentence from its preview needing correction.
- A mail has the change as the history gives it, with any date and note, then just those sentences' words and plans, and a link to To correct. Its names and words are those at the time of the change, each on one line with single spaces.
- It's for those who had one of those roles at the change. It's dropped for anyone who, when it's sent, is disabled, is only invited or has neither role.
- Mail that's failing or not set up stops no change. It waits, through restarts and with no time limit, until it can be sent. It's dated by its change, since it may arrive out of order.
