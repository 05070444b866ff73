# Reviews

## 9 January 2027, at d75e7d0
I found no way to publish an unsupported sentence, for a marketer to change a state, or to lose saved data. The five bugs below are about odd text and names.

**Tried on the built server,** with an SMTP relay on loopback: a visitor and each role renaming someone else, a repeated request, 100 races for one name, a kill and restart, dates up to 9999, line breaks and emoji in mail, a dead mailbox among good ones, a relay that refuses the sender and is then put right, and 5,000 sentences of 280 letters. **Tried in scenes,** some in Chromium: names in other scripts, inviting again, ADMIN_EMAIL naming someone who's invited, two tabs, previews and dates that change under an open dialog, copying while offline, 300 random steps from each of six screens, and the navigation's counts up to three digits and down to 320 pixels.

### Bugs, worst first
Mia is a marketer and Eli an engineer. `\u{…}` stands for that one character.

1. **Someone can take a colleague's name, and have mail sent under it.**
   - Input: Eli saves the name `Mia\u{7}`, and changes the note of an announcement that a published sentence relies on. Or Mia saves `eli\u{2800}` while Eli is called "eli". Or, with nothing hidden, Eli is "Ayşe Yılmaz" and Mia saves the same name in capitals, "AYŞE YILMAZ".
   - Right: each name is refused. That's rule 20, and NOTES.md says that two people's names can't differ only in case or in invisible characters. It asks the owner about the first two, but not the third.
   - Seen: all three are saved. In the first, the marketers get a mail whose subject is exactly "Mia changed the announced withdrawal of Export", though Eli did it.
2. **A name can make the history unreadable, and some of that is for good.**
   - Input: Mia saves `mia\u{202e}`, takes down "Export it.", and changes her name again. Separately, she saves `\u{202e}ile`.
   - Right: a name is refused, or else leaves the words around it as they were. Rule 10 says that nobody can edit the history.
   - Seen: her entry is drawn as `mia”.ti tropxE“ nwod koot`, and stays backward under her next name, since an entry keeps the name that it was made under. While she's `\u{202e}ile`, her earlier entries are backward too. An ordinary Hebrew name shows a mild form of this: in "Set by NAME · 5 minutes ago", the 5 is drawn before the name, apart from "minutes ago".
3. **A blank name is accepted.**
   - Input: Eli saves a name that's only `\u{200e}` on his account's page, and withdraws Export. The form also takes `\u{ad}`, `\u{2800}` or `\u{3164}` alone.
   - Right: it's refused as three spaces are, since "a name can't be blank".
   - Seen: it's saved. Export's page says "Set by  · now", and the history says "changed the state of Export" with no author. The server also accepts a plan called `\u{ad}` and a feature called `\u{200e}`.
4. **Capitals alone can let a published sentence drop a withdrawn feature.**
   - Input: the Turkish "Dışa aktarın." is published, and relies on Sync and Export. Export is withdrawn. Mia rewords it to the same words in capitals, "DIŞA AKTARIN.", with only Sync.
   - Right: it's refused. By rule 13, words that differ only in case are the same.
   - Seen: it's saved, counts as true, and leaves To correct.
5. **An admin's change of name can be overwritten with no refusal.** The window is small.
   - Input: Mia types "Mia C." in her name's form, and then presses "Change password". While that request is on its way (`:late_request(3s)`), the admin renames her "Mia Chen". She then presses "Change name".
   - Right: the save is refused once, since the name has changed since the form was opened.
   - Seen: the small print changes to "Present name: Mia Chen", and her first press saves "Mia C.". With no change of password, it's refused as it should be.

### For the owner to decide
README.md or NOTES.md already names most of these gaps. I tried each, and each could hurt someone.
- **Should names that only look the same be refused?** Beside Eli, Mia can be "EIi", with a capital i, which is drawn the same and needs no special keyboard. A Cyrillic "е" or a right-to-left override works too. With the Cyrillic letter, the history said "eli published “Hello.”" of what Mia did, and only the avatar's color differed.
- **Should a marketer alone be able to clear a correction and keep the promise?** With Export withdrawn, Mia can take "Export it." down, drop Export and publish it again. Or she can drop Export with the full stop, and then put that back. Either way it counts as true and is in the copied text. Only the history shows it.
- **Should renaming a feature be previewed?** Eli can rename Export to Import with no warning, and "Export it." stays true. Likewise "Sync for free." stays true and is copied when Free costs $5, though there the admin is shown it first.
- **Should an overdue announcement count for more?** Two weeks after the date, if nobody has made the withdrawal, the sentence is still copied for the landing page with no mark.
- **Is the limit on a withdrawal acceptable?** With 4,500 published sentences of 280 letters on one feature, it takes 40 ms. With 5,000 it's refused as "the request is too large", so the feature can't be withdrawn until some are taken down.

## 9 January 2027, a second review, at 2025a5e
This one looked at the screens in a real browser, at the data folder and at accounts, and left odd names alone. The code hasn't changed, so the five bugs above still stand. I found four more. None breaks a proved rule or loses saved data.

**Tried in Chromium, against the built server:** ten screens at 390, 800 and 1,280 pixels with long names and notes, double clicks and a held Enter, the feature picker by keyboard, plans that move under the open Features table, 70 invitations, 3,000 sentences with 300 features (no screen that I timed took much over 3 seconds), and a page on another port posting as the admin. **Tried on the server alone:** a log that's cut short, damaged, missing or replaced while in use, a data folder reached through a link, two servers on one folder, a wrong TZ, ADMIN_EMAIL naming a marketer, a visitor following changes, 100 races of two admins demoting each other, and a relay that refuses the recipient or the message and is then put right (all the mail came within about five minutes). **Tried in scenes:** reloading or going back from a half-filled form, a plan deleted under one, a save repeated two days after its reply was lost, and a late change of role. **Not tried:** out/backup, since this machine lacks the tool that writes it.

### Bugs, worst first
On Free, Sync and Export are available, and Search is withdrawn.

1. **A feature that's typed but not picked is dropped with no warning, and the sentence counts as true.**
   - Input: "Sync it." is published on Free, and relies on Sync. Mia rewords it to "Sync and search.", types `Search` in "The features that it relies on", and presses Save without picking it from the list. A new sentence's form does the same, as when she types `Search` and presses Tab.
   - Right: Search is counted, or she's told that it hasn't been chosen. The box shows both names as she saves, and a sentence is only as ready as its least ready feature.
   - Seen: "Search" stays in the box beside Sync's chip, and the answer is "Yes. Everything that it relies on is available on Free." The sentence is saved with only Sync, stays published, and is in the copied text. The only sign is that its page then lists one feature.
2. **An engineer's note doesn't wrap, and on a phone it pushes the navigation off the screen.**
   - Input: "Export it." is published. Eli withdraws Export, or announces that, with the note "The vendor is closing its API, so customers will have to download a CSV file from Settings instead." Mia opens To correct.
   - Right: the note wraps inside its card. It has 99 of the 300 characters allowed, and it's what tells her how to correct the sentence.
   - Seen: it's one line, which runs off the screen after about 60 or 70 characters, even at 1,280 pixels. On a phone of 390 by 800, the page becomes 608 wide, and the navigation bar with its counts moves from 744 down to 1,192, out of sight. The first 70 characters are enough for that. It also overflows on the sentence's page, where a longer note is drawn across "If we said it of each plan", and under "This replaces" in the dialog for announcing.
3. **A long feature name runs out of a sentence's card.**
   - Input: a sentence relies on "Automatic export of call summaries to Salesforce and HubSpot", which is within the 60 characters allowed. Mia opens Sentences.
   - Right: the name stays inside the card, and can be read.
   - Seen: at 1,280 pixels it's cut off by the next column, at "Salesforc". On a phone it runs off the screen, and the navigation bar goes out of sight as above.
4. **The history records a change of price that didn't happen.**
   - Input: Enterprise has no price. The admin edits it, types one space as its price, and saves.
   - Right: no entry. NOTES.md says that a blank price is none, and rule 11 allows no entry for an edit that never happened.
   - Seen: the history says for good that Admin edited the plan, and "It had no price, and now has no price."

### For the owner to decide
- **Should disabling an admin end the invitations that they sent?** Bo, an admin, invited a second address of his own as an admin, and was then disabled. Three days later he used that link, and disabled the admin who had removed him. People lists such an invitation, but not who sent it, and the history has nothing about invitations, roles or disabling.
- **Should a published sentence move to another plan with the same words?** With Sync withdrawn on Free, Mia changes just the plan of "Sync for free." to Team. In one save it leaves To correct, counts as true, and is copied under Team, which costs $20. The entry says "reworded" and "On Team", and not that the plan changed.
- **Should the history keep a feature's old description?** Eli can narrow Export from "To CSV and PDF." to "To CSV only.". The entry says just "edited Export", and no screen shows the old words again.
