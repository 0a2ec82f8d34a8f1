# Notes

## Open questions
There are none.

## Rules that must always hold

### Who may see and do what
- A visitor sees nothing but the sign-in form.
- Anyone who is signed in may read the published lists. Only the office sees a draft.
- A representative is someone whom the office has named to act for an owner. Only they may lodge,
  change or withdraw that owner's objections, and only about that owner's vessels.
- An objection asks for a corrected share, or for a transfer of share to the owner's vessel (the
  buyer) from another on the list (the seller). Only the seller's representatives answer a transfer.
- The office is the officers and the admins. Only the office enters vessels and owners, names
  representatives, merges owners, decides objections and publishes lists. Only an admin gives out
  roles.
- Nobody comes to be in the office and to act for an owner at the same time, whatever is done in
  whatever order.
- An objection's text, and the office's reply to it, are seen only by its owner and the office.
  Each side of a transfer has its own text and its own reply, which the other side never sees.
- Other owners learn nothing of an objection, except that a final list has each corrected share, and
  each upheld transfer's vessels and amount. That goes for a withdrawn list too. They never learn of
  one that was rejected or withdrawn.
- The one exception is a transfer's seller, who sees its vessels, its amount, when their time to
  answer ends, and the verdict. Its buyer sees whether the seller agreed or disputed.
- Nobody decides an objection that they lodged or amended, or one from an owner whom they represent.
  For a transfer, that goes for both texts and both owners. Nobody takes themselves off an owner.

### The figures
- The vessels' quotas and the unassignable remainder add up to the allowed catch, in whole kilograms.
- No owner gets more than the cap, however many vessels they have.
- What the cap takes from one owner goes to the others, in proportion to their shares. Nothing is
  left unassigned while an owner who has a share is under the cap.
- A vessel with no share gets nothing, and no quota is negative.
- An import adds every vessel that it's given, or none.
- Provisional figures are for just the recorded vessels, owners and shares, under the list's terms.
- No provisional list is published with two owners who look alike.
- A vessel's final share is its upheld corrected share, or else its recorded one, plus its upheld
  transfers in, minus those out. Transfers never make or destroy share.
- No final share is below 0 or above 1,000,000. If the upheld objections would leave one so, the
  final list is refused, naming each such vessel. Owners aren't shown such a clash.
- The order in which objections are decided never changes the result, and no decision is refused
  because of another.

### The procedure
- Published figures never change, and nor do the catch, the cap and the vessels behind them.
- Owners get all the time that they were promised. A deadline is never brought forward, and the
  final list isn't published before it.
- No objection is lodged or changed after the deadline, or once it has been decided. Only a seller's
  answer may come after the deadline, while the transfer is undecided and the list is provisional.
- No transfer takes share from another owner who has neither answered nor had seven days to, since
  it was lodged or last reopened.
- No objection is left undecided by a final list, and none is touched afterward.
- The final list differs from the provisional one only by the objections that were upheld. It has
  the figures that the list would have had with the final shares recorded from the start.
- An officer publishes, decides or merges only what was on their screen. If it has changed, they're
  told. In a merge, that goes for both owners.
- A merge of two owners is done whole or not at all, and loses no vessel, share or representative.

## Other rules that a user would notice
- Anyone may create an account.
- Shares are weights. A vessel gets its share divided by the sum of all the shares, so they needn't
  add up to 100, and correcting one moves everyone else's figure.
- The cap is a percentage of the allowed catch, rounded down to a whole kilogram. Owners who are
  related to each other aren't counted together.
- Each owner's total is rounded first, and then split among their vessels. A spare kilogram goes to
  the largest fraction, and a tie to the lowest vessel number. So the cap can cost an owner who is
  under it a spare kilogram, which their page puts down to rounding.
- A species has one list for each fishing year, not counting any that was withdrawn.
- A list has up to 5,000 vessels and 10,000,000,000 kg. A share has up to seven decimals, and is at
  most 1,000,000. A draft that gives no vessel anything can't be published.
- Owners are known by name, and not by kennitala. Names are compared ignoring capitals, characters
  that can't be seen, and the kind or number of spaces between words. A published list keeps the
  names that it was published with.
- Two owners look alike if their names are the same once all punctuation and spaces are left out
  too. Letters, digits, accents and symbols count. Punctuation is what Unicode calls that, so
  . , - / & quotes and brackets are left out, but + $ ° and a lone ´ aren't. They stay two owners,
  but a draft on which both have a vessel can't be published, and its page names each such set. A
  list that's already published goes on to its final figures regardless.
- Merging gives a duplicate's vessels, on every draft, and its representatives to the owner who is
  kept. Someone who acted for both is listed once, and nobody is mailed. The duplicate leaves the
  register, and entering its name again makes a new owner.
- A merge is refused, with the reason, if the two are one owner, if either has left the register, or
  if the duplicate has a vessel on a list that has been published, even one that's now withdrawn.
  The kept owner may have one. The duplicate's representatives can then read its objections, as if
  they had been named for it.
- A merge is refused if the kept owner's name isn't the one that was picked, even in its capitals,
  until the officer picks again. Its vessels and representatives aren't shown, so they may change.
- A merge is also refused if someone who was saved with both roles acts for the duplicate, and not
  yet for the kept owner. One of their roles has to be ended first.
- An import never replaces a vessel, and takes about 2 MB at a time. It skips a row that has
  "Unassignable" as its vessel and no number, owner or share, as a download's remainder does. Any
  other row with no number is refused.
- In an import, one line is one row, and an empty line isn't counted. A cell that runs over a line
  break is refused, in any column, naming the row where it starts.
- An import's first row is headings only if its first four cells are Number, Vessel, Owner, Share or
  Nr., Skip, Útgerð, Hlutdeild, ignoring capitals and surrounding spaces. Any further columns that
  it has are ignored. Another first row is read like the rest, and its refusal gives those headings.
- An import never guesses what a ditto mark stands for. It refuses a name that's only quotation
  marks, whether straight, curly or single, and a row where two of them have joined cells into one.
- A comma in an imported share is a decimal mark, unless it separates the cells.
- The officer sets the deadline on publishing. There's no shortest time, so it may be a minute off.
- A deadline is at most 90 days off. Extending one that has passed opens the list to objections
  again. The page shows times in the device's zone, and mail gives Icelandic time.
- A vessel has one objection about its share at a time, and one transfer from each other vessel. Any
  of its owner's representatives may amend one, though of a transfer only the text. They may
  withdraw it until it's decided, even after the deadline, and that deletes it. A deleted text can
  stay in the server's files for a day or two, and in backups.
- There's no other limit on an owner's transfers.
- A transfer's amount is above 0, has up to seven decimals, and is at most the seller's recorded
  share. With the buyer's recorded share it's at most 1,000,000.
- A seller agrees or disputes, with reasons either way, and may change that answer. Withdrawing the
  transfer deletes it. Amending or reopening keeps it. Neither side is told who wrote for the other.
- Someone who acts for both owners may answer a transfer that they lodged, which ends the wait. The
  officer sees who lodged it and who answered.
- For a waiting transfer between two owners, the office's table of objections says that the seller
  agreed or disputed, or else when the wait ends or ended, going by the server's clock.
- A transfer may be rejected before its seller is heard, and a dispute doesn't bind the officer, who
  gives each owner separate reasons. Seven days are 168 hours, even if nobody acts for the seller.
- A transfer's review warns the office, and nobody else, unless one of the seller's representatives
  is neither disabled nor still only invited. The warning names each address whose invitation is
  unaccepted. It stays until the list is final or withdrawn, and doesn't stop a decision.
- Between one owner's vessels there's no answer and no wait, and the officer gives one set of reasons.
- What a transfer would do to a buyer or a seller is shown by itself, against the provisional list.
- The office's previews count what's upheld and what's ticked, or only what's ticked if the officer
  asks. One that would leave a share out of range names each such vessel in place of figures.
- An objection may be decided before the deadline, and its owner sees the decision at once. Every
  decision needs reasons. Until the final list, an officer may reopen it, which deletes them.
- An objection isn't upheld in part: the office grants the share or the amount that was asked for, or
  none of it. One that's rejected can't be lodged again, unless an officer reopens it.
- One officer's decision is enough. So one who names a second address of their own as a
  representative can lodge an objection and uphold it.
- The office may withdraw a provisional list at any time, with a reason that every member can read.
  Its waiting objections lapse. A final list can't be withdrawn.
- Someone may act for several owners. A final list shows them one at a time, starting with the first
  by name, and any other list shows them all.
- A final list of 1,500 vessels, 900 owners and 300 corrections is ready within three seconds, and no
  click holds it for longer, however many of its owners someone acts for.
- If an invitation has expired, send it again from People.
- Making a representative an officer or an admin is refused, and so is inviting them again as one.
  The refusal names their owners, changes nothing and sends no mail. Once they're off every owner
  they can have the role, and may decide any objection that they didn't lodge or amend.
- Someone who was saved with both roles keeps them, and People marks them until one is ended. They
  can be made a member, but not given the other role in the office.
- Representatives are mailed when a list is published, extended or withdrawn, and when their
  objection is decided or reopened. A seller's are mailed when a transfer is lodged, withdrawn,
  decided or reopened, even if that owner is the buyer too. No mail has a quota, an amount, a verdict
  or an objection's text.
- Mail that was delayed still reaches someone who has since been taken off the owner.
