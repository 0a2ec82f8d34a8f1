# Reviews

## 9 January 2027, of e60e0b6 (issue 20)

### What was tried
All of it was on the built server, by direct calls and through the page in Chromium. Nothing went
wrong but what's listed below.
- **Merging:** retyping the owner to keep; a merge behind an open dialog that edits, adds or
  publishes; 40 merges in a ring by two officers at once, and then a kill and a restart.
- **Objections:** moving to the next with reasons half typed; an answer, or a withdrawal and a larger
  amount, arriving behind an open form; a deadline set in another zone, on the day its clocks change.
- **People:** a visitor, an outsider asking for a transfer, an officer who invites or names an invited
  admin, an invitee who tries to join, ADMIN_EMAIL set to a representative, and 1,500 representatives.
- **Input:** about 20 odd imports, and shares typed with commas and points in three languages.
- **Size:** 5,000 vessels with shares near 1,000,000, and 400 upheld objections. The browser's preview
  of the gains matched the final list, and an owner's final page took 2 s.

The end of a seller's seven days was only read, and not run. Mail was printed, and not relayed.

### Bugs, worst first
No wrong figure was found for the vessels as recorded, and no leak of an objection.

1. **Two ditto marks in an import lose a vessel, and give its share to another.**
   - Input: paste these rows under Import, with tabs between the cells.

         1001	Ásdís	Alda hf.	30
         1002	Björg	"	25
         1003	Arnar	"	20
   - Right answer: three vessels, or a refusal, as there is with only one such row. NOTES.md says
     that an import adds all of its rows or none.
   - What it did: it offered "Add 2 vessels", and added them. 1003 is missing, and 1002 has a share of
     20 under a new owner, "25 1003 Arnar". No problem was reported, though the dialog did show that
     name among the new owners.

2. **An import drops its first row without a word, if that has no number and no share.**
   - Input: `,Ásdís,Alda hf.,` and then `1002,Björg,Bára ehf.,25`, with no headings. A first row of
     `new,Ásdís,Alda hf.,pending` does the same.
   - Right answer: a refusal that names row 1, as the same row gets in second place. NOTES.md says
     that, apart from a download's remainder, any row with no number is refused.
   - What it did: it added Björg alone. Once that draft is published, Ásdís can only be added by
     withdrawing the list.

3. **A merge goes into an owner who no longer has the name on the screen, and the officer isn't told.**
   - Input: on the ticket's Cod draft, an officer opens the merge of Alda ehf., and picks Alda hf. to
     keep. Another renames Alda hf. to Nes hf., and Bára ehf. to Alda hf. Three seconds later the
     field still says "Alda hf.", and the first officer presses Merge.
   - Right answer: nothing is merged, and they're told. NOTES.md says that an officer "merges only
     what was on their screen. If it has changed, they're told." The ticket asks that only of the
     duplicate, so the owner may prefer to narrow the rule.
   - What it did: it merged, which can't be undone, and 1003 went to Nes hf.

### Known gaps that could hurt, for the owner to decide
README.md or NOTES.md names each of these, and each was tried.
- **A company that has been published under two names can't be merged, even after a withdrawal.**
  Publish the ticket's Cod draft, withdraw it, and start a new one from it. The import says "Every
  owner is already in the register", Alda again has 50,000 kg against a cap of 35,000, and a merge is
  refused both ways. This is the open question in NOTES.md.
- **With no limit on transfers, one owner can shut the office out of a list.** The owner has decided
  against a limit, but NOTES.md didn't give this consequence. On a list of 5,000, a script for one
  representative lodged 294,000 transfers from 60 vessels in under three minutes. The office's screen
  for that list then says only "Something went wrong", and that screen is where a list is withdrawn or
  made final. At 245,000 the server still answered.
- **One officer can move share alone, in seconds.** An officer named a second address of their own
  for Eyri and for Bára, and published with a deadline four seconds off. They then lodged, agreed to
  and upheld a transfer from Bára, and published the final list.
- **A sale is counted twice if it's upheld both as a corrected share and as a transfer.** With a
  share of 15 and a transfer of 5, vessel 1005 went from 10 to 20 on the final list.
- **A comma in an imported share can give a wrong share with no refusal.** `1,250` between tabs is
  read as 1.25. `1001,Á,Alda,12,5` is read as 12 under a download's headings, and also under four
  headings that end in a comma.
