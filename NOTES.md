# Notes

## Open questions
There are none.

## Rules that must always hold

### Who may see and do what
- A visitor sees nothing but the sign-in form. Anyone who is signed in may read the published lists,
  and only the office sees a draft.
- The office is the officers and the admins. Only the office enters vessels and owners, names
  representatives, merges owners, decides objections and publishes lists. Only an admin gives out
  roles.
- An objection is a correction of a vessel's share, or a transfer of share to it (the buyer) from
  another vessel on the list (the seller). Only the representatives of that vessel's owner lodge,
  change or withdraw it, and only the seller's answer a transfer.
- Nobody comes to be in the office and to act for an owner at the same time, whatever is done in
  whatever order.
- Nobody decides an objection that they lodged or amended, or one from an owner whom they represent.
  For a transfer, that goes for both texts and both owners. Nobody takes themselves off an owner.
- An objection's text, and the office's reply to it, are seen only by its owner and the office.
  Each side of a transfer has its own text and its own reply, which the other side never sees.
- Other owners learn nothing of an objection, even on a withdrawn list, except that a final list has
  each corrected share, and each upheld transfer's vessels and amount. The one exception is a
  transfer's seller, who sees its vessels, its amount, when their time to answer ends, and the
  verdict. Its buyer sees whether the seller agreed or disputed.

### The figures
- The vessels' quotas and the unassignable remainder add up to the allowed catch, in whole kilograms.
- No owner gets more than the cap, however many vessels they have.
- What the cap takes from one owner goes to the others, in proportion to their shares. Nothing is
  left unassigned while an owner who has a share is under the cap.
- A vessel with no share gets nothing, and no quota is negative.
- Provisional figures are for just the recorded vessels, owners and shares, under the list's terms.
- No provisional list is published with two owners who look alike.
- A vessel's final share is its upheld corrected share, or else its recorded one, plus its upheld
  transfers in, minus those out. Transfers never make or destroy share.
- No final share is below 0 or above 1,000,000. If the upheld objections would leave one so, the
  final list is refused, naming each such vessel. Owners aren't shown such a clash.
- A final list has the figures that the list would have had with the final shares recorded from the
  start, so it differs from the provisional one only by the objections that were upheld.
- The order in which objections are decided never changes the result, and no decision is refused
  because of another.

### The procedure
- Published figures never change, and nor do the catch, the cap and the vessels behind them.
- A deadline is never brought forward, and the final list isn't published before it.
- No objection is lodged or changed after the deadline, or once it has been decided. Only a seller's
  answer may come after the deadline, while the transfer is undecided and the list is provisional.
- No transfer takes share from another owner who has neither answered nor had seven days (168 hours)
  to, since it was lodged or last reopened.
- No objection is left undecided by a final list, and none is touched afterward.
- An officer publishes, decides or merges only what was on their screen. If it has changed, they're
  told.
- An import adds every vessel that it's given, or none.
- A merge of two owners is done whole or not at all, and loses no vessel, share or representative.

## Other rules that a user would notice

### Lists and figures
- Shares are weights. A vessel gets its share divided by the sum of all the shares, so they needn't
  add up to 100, and correcting one moves everyone else's figure.
- The cap is a percentage of the allowed catch, rounded down to a whole kilogram. Owners who are
  related to each other aren't counted together.
- Each owner's total is rounded first, and then split among their vessels. A spare kilogram goes to
  the largest fraction, and a tie to the lowest vessel number. So the cap can cost an owner who is
  under it a spare kilogram, which their page puts down to rounding.
- A species has one list for each fishing year, not counting any that was withdrawn.
- A list has up to 5,000 vessels and 10,000,000,000 kg. A share has up to seven decimals, and is at
  most 1,000,000. A draft that gives no vessel anything can't be published.
- A deadline is any later time up to 90 days off. Extending one that has passed opens the list to
  objections again. The page shows times in the device's zone, and mail gives Icelandic time.
- The office may withdraw a provisional list at any time, with a reason that every member can read.
  Its waiting objections lapse. A final list can't be withdrawn.
- A final list shows someone's owners one at a time, starting with the first by name. With 1,500
  vessels, 900 owners and 300 corrections, it's ready within three seconds, and no click holds it for
  longer, however many of its owners they act for.

### Owners and imports
- Owners are known by name, and not by kennitala. Names are compared ignoring capitals, characters
  that can't be seen, and the kind or number of spaces between words. A published list keeps the
  names that it was published with.
- Two owners look alike if their names are the same once all spaces and Unicode's punctuation are
  left out too. So . , - / & quotes and brackets don't count, but accents, + $ ° and a lone ´ do. A
  draft's page names each such set that has vessels on it.
- A merge gives a duplicate's vessels, on every draft, and its representatives to the owner who is
  kept, whose objections they can then read. Nobody is mailed or listed twice. The duplicate leaves
  the register, and entering its name again makes a new owner.
- A merge is refused, with the reason, if:
  - the two are one owner, or either has left the register;
  - the duplicate has a vessel on a list that has been published, even one that's now withdrawn;
  - the duplicate has changed since it was shown, or the kept owner's name isn't exactly the one that
    was picked, until the officer picks again;
  - someone who has both roles acts for the duplicate, and not yet for the kept owner.
- An import takes about 2 MB at a time, and never replaces a vessel. It ignores empty lines, which
  don't count as rows, the capitals and surrounding spaces of headings, any further columns that they
  name, and a download's "Unassignable" row. It refuses, by its number, any other row with no vessel
  number, a cell that runs over a line break, a name that's only quotation marks of any kind, and a
  row where two of those have joined cells. A refused first row gives the accepted headings.

### Objections
- A vessel has one correction at a time, and one transfer from each other vessel. Any of its owner's
  representatives may amend one, though of a transfer only the text. They may withdraw it until it's
  decided, even after the deadline, and that deletes it. A deleted text can stay in the server's
  files for a day or two, and in backups.
- A transfer's amount is above 0, has up to seven decimals, and is at most the seller's recorded
  share. With the buyer's recorded share it's at most 1,000,000.
- A seller agrees or disputes, with reasons either way, and may change that answer. Withdrawing the
  transfer deletes it. Amending or reopening keeps it. Neither side is told who wrote for the other.
- A seller's wait only holds up upholding, and either answer ends it, even from someone who acts for
  both owners. A dispute doesn't bind the officer, who sees who lodged and who answered. Between one
  owner's vessels there's no answer and no wait. The office's table gives a waiting transfer's
  answer, or else when its wait ends or ended, by the server's clock.
- While a list is provisional, a transfer's review warns the office unless one of the seller's
  representatives is neither disabled nor still only invited. It names each address whose invitation
  is unaccepted, and doesn't stop a decision.
- What a transfer would do to a buyer or a seller is shown by itself, against the provisional list.
  The office's previews count what's upheld and what's ticked, or only what's ticked if the officer
  asks. One that would leave a share out of range names each such vessel in place of figures.
- An objection may be decided before the deadline, and its owner sees the decision at once. It's
  upheld whole or rejected, with separate reasons for each owner. One that's rejected can't be lodged
  again. Until the final list, an officer may reopen a decision, which deletes its reasons.

### People and mail
- Making a representative an officer or an admin is refused, and so is inviting them again as one.
  The refusal names their owners, changes nothing and sends no mail. Once they're off every owner
  they can have the role.
- Someone who was saved with both roles keeps them, and People marks them until one is ended. They
  can be made a member, but not given the other role in the office.
- Representatives are mailed when a list is published, extended or withdrawn, and when their
  objection is decided or reopened. A seller's are mailed when a transfer is lodged, withdrawn,
  decided or reopened, even if that owner is the buyer too. No mail has a quota, an amount, a verdict
  or an objection's text. Mail that was delayed still reaches someone who has since been taken off.
