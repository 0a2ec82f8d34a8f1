# Reviews

## 9 January 2027, of e60e0b6 (issue 20)

### What was tried
All of it was on the built server, by direct calls and through the page in Chromium. Nothing went
wrong but what's listed below.
- **Merging:** retyping the owner to keep; a merge behind an open dialog that edits, adds or
  publishes; 40 merges in a ring by two officers at once, and then a kill and a restart.
- **Objections:** moving to the next with reasons half typed; an answer, or a withdrawal and a larger
  amount, arriving behind an open form; a deadline set in another zone, on the day its clocks change.
- **People:** a visitor, an outsider asking for a transfer, an officer who invites or names an invited
  admin, an invitee who tries to join, ADMIN_EMAIL set to a representative, and 1,500 representatives.
- **Input:** about 20 odd imports, and shares typed with commas and points in three languages.
- **Size:** 5,000 vessels with shares near 1,000,000, and 400 upheld objections. The browser's preview
  of the gains matched the final list, and an owner's final page took 2 s.

The end of a seller's seven days was only read, and not run. Mail was printed, and not relayed.

### Bugs, worst first
No wrong figure was found for the vessels as recorded, and no leak of an objection.

1. **Two ditto marks in an import lose a vessel, and give its share to another.**
   - Input: paste these rows under Import, with tabs between the cells.

         1001	Ásdís	Alda hf.	30
         1002	Björg	"	25
         1003	Arnar	"	20
   - Right answer: three vessels, or a refusal, as there is with only one such row. NOTES.md says
     that an import adds all of its rows or none.
   - What it did: it offered "Add 2 vessels", and added them. 1003 is missing, and 1002 has a share of
     20 under a new owner, "25 1003 Arnar". No problem was reported, though the dialog did show that
     name among the new owners.

2. **An import drops its first row without a word, if that has no number and no share.**
   - Input: `,Ásdís,Alda hf.,` and then `1002,Björg,Bára ehf.,25`, with no headings. A first row of
     `new,Ásdís,Alda hf.,pending` does the same.
   - Right answer: a refusal that names row 1, as the same row gets in second place. NOTES.md says
     that, apart from a download's remainder, any row with no number is refused.
   - What it did: it added Björg alone. Once that draft is published, Ásdís can only be added by
     withdrawing the list.

3. **A merge goes into an owner who no longer has the name on the screen, and the officer isn't told.**
   - Input: on the ticket's Cod draft, an officer opens the merge of Alda ehf., and picks Alda hf. to
     keep. Another renames Alda hf. to Nes hf., and Bára ehf. to Alda hf. Three seconds later the
     field still says "Alda hf.", and the first officer presses Merge.
   - Right answer: nothing is merged, and they're told. NOTES.md says that an officer "merges only
     what was on their screen. If it has changed, they're told." The ticket asks that only of the
     duplicate, so the owner may prefer to narrow the rule.
   - What it did: it merged, which can't be undone, and 1003 went to Nes hf.

### Known gaps that could hurt, for the owner to decide
README.md or NOTES.md names each of these, and each was tried.
- **A company that has been published under two names can't be merged, even after a withdrawal.**
  Publish the ticket's Cod draft, withdraw it, and start a new one from it. The import says "Every
  owner is already in the register", Alda again has 50,000 kg against a cap of 35,000, and a merge is
  refused both ways. This is the open question in NOTES.md.
- **With no limit on transfers, one owner can shut the office out of a list.** The owner has decided
  against a limit, but NOTES.md didn't give this consequence. On a list of 5,000, a script for one
  representative lodged 294,000 transfers from 60 vessels in under three minutes. The office's screen
  for that list then says only "Something went wrong", and that screen is where a list is withdrawn or
  made final. At 245,000 the server still answered.
- **One officer can move share alone, in seconds.** An officer named a second address of their own
  for Eyri and for Bára, and published with a deadline four seconds off. They then lodged, agreed to
  and upheld a transfer from Bára, and published the final list.
- **A sale is counted twice if it's upheld both as a corrected share and as a transfer.** With a
  share of 15 and a transfer of 5, vessel 1005 went from 10 to 20 on the final list.
- **A comma in an imported share can give a wrong share with no refusal.** `1,250` between tabs is
  read as 1.25. `1001,Á,Alda,12,5` is read as 12 under a download's headings, and also under four
  headings that end in a comma.

## 9 January 2027, of fb37d73 (issue 23)
The code is that of the review above, whose findings weren't tried again.

### What was tried
It was on the built server, by direct calls and in Chromium, except that the seven days ran in a
scene. Nothing went wrong but what's listed below.
- **Mail, through a local SMTP relay:** 30 bad addresses among 63, a kill while sending, Icelandic
  addresses, and line breaks in a species and a reason. After greylisting, a sending limit or a
  refusal to relay, the mail came five minutes later.
- **The seven days:** with a restart, and the officer's screens open as they ran out.
- **Ten people at once:** 8 representatives and 2 officers lodged, withdrew, answered, decided and
  reopened at random, past the deadline and through 8 kills. All four final lists matched exact
  fractions, and nobody was sent another owner's text.
- **Open screens:** a representative taken off and an officer demoted while reading an objection, a
  45-second outage while typing, and ticks across the pages of 130 objections.
- **Input:** 15 imported files, with other encodings, line endings and headings; odd names copied from
  another list; and a catch and a cap typed in three languages.
- **Size:** one person who acts for up to 300 owners.

### Bugs, worst first
No wrong figure was found, and no leak of an objection.

1. **A final list freezes the browser for up to nearly two minutes, for someone who acts for many
   owners.**
   - Input: play `run` in test/largest_list.py, and open its final list as its Ann, who acts for 91
     owners. For a fleet of Iceland's size, take 1,500 vessels, 900 owners and 300 upheld
     corrections, and someone who acts for 300 of the owners, as an association's agent might.
   - Right answer: the page in a few seconds. NOTES.md lets someone act for several owners. On the
     smaller list, that person's provisional page took 1.2 s, and one owner's final page 0.3 s.
   - What it did: the tab hung for 107 s on the largest list, and 46 s on the smaller. That's the tab
     which the mail's link opens. Going to Owners and back to Your quota hung it for 53 s more. With
     100 owners and 100 corrections it took 7 s. The server wasn't held up.

2. **"Start from another list" drops an apostrophe from a name, and so makes a second owner.**
   - Input: a draft has the vessel `'76 Sæfari`, whose owner `'88 Útgerð ehf.` has a representative.
     In a new draft, choose Import, start from that list, and add the rows unchanged.
   - Right answer: the same names, and the same owner, as the rows in the box have them. NOTES.md says
     that names which differ in punctuation are two owners.
   - What it did: it added `76 Sæfari` under a new owner, `88 Útgerð ehf.`, for whom nobody acts. The
     dialog did list that owner as new. `'007` and `'-Bára` lose theirs too, but `'t Hoen` doesn't.

3. **Another owner's transfer closes the dialog in which a seller is typing an answer.**
   - Input: Drangur is the seller in ten transfers, and is typing an answer to the last. Bára then
     lodges one from Drangur, to a vessel with a lower number.
   - Right answer: the dialog stays, since nothing about that transfer has changed.
   - What it did: the dialog closed, and the transfer moved to page 2, where its form was empty. A
     notice quoted all 3,400 characters, so the text is only lost if that's dismissed before copying.

### Gaps that could hurt, for the owner to decide
- **A seller who was never reached can lose share, and the office isn't warned.** README.md names only
  a seller whom nobody acts for, and these two cases go beyond it.
  - Drangur's only representative was invited at a mistyped address, and never accepted. The review
    said just "The seller hasn't answered". After seven days a transfer of 12.5 from 1004 was upheld,
    and that vessel's quota went from 16,250 kg to 0.
  - When the relay answered `552 5.2.2 Mailbox full`, the seller's mail about a new transfer was given
    up after one try. The server's log said so, but no screen has a place for that.
- **A representative can send mail without limit, and hold up a seller's.** In 2 s, a script lodged
  and withdrew a transfer 1,000 times, which queued 2,000 mails and left nothing on the office's
  screen. With a relay that took ten a second, the next seller's mail came a minute late.
- **An import ignores what its headings say.** Under `Number,Vessel,Owner,Quota (kg),Share`, the row
  `1,Ásdís,Alda hf.,21000,30` is offered with a share of 21,000. Under `Number,Owner,Vessel,Share`,
  each vessel becomes an owner with a cap of its own. Only the dialog's summary hints at either.
