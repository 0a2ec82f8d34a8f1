# Quota Office

A web app, written in Stet, with which a fishing quota office divides one species' allowed catch among vessels.

1. An officer enters the vessels, or imports them, and sets a cap on any one owner. The app passes the excess to the others.
2. The officer publishes the provisional list, with a deadline. Owners see their quota, and try out and lodge objections. One asks for a corrected share, or for a *transfer* of share that they bought from another vessel.
3. A transfer's seller is mailed, and has seven days to agree or dispute it.
4. The officer sees what an objection, or any set of them, would do to everyone, and upholds or rejects each.
5. The officer publishes the final list. Each owner sees how their figures moved, and which correction or transfer did how much of that.

NOTES.md has the rules, and any question that's still open.

## Trying it
It needs Node 22.15 or later.

    ADMIN_EMAIL=you@example.com ADMIN_PASSWORD=a-long-password stet run --watch

Open http://127.0.0.1:8081 and sign in. Start a list with a cap of 12%, and import sample_fleet.csv, whose owners are made up. Under Owners, name a representative, whose invitation is printed in place of being mailed. When you publish, choose a deadline that's a few minutes off, since the final list waits for it. To try a transfer without waiting seven days, name a representative for the seller too, and answer it.

Admins make officers under People, and can demote or disable each other. Someone who acts for an owner has to be taken off them first.

## What an officer has to check
- **Owners' names.** A draft can't be published while two of its owners differ only in punctuation or spaces, as "Alda hf." and "Alda hf" do. Any other misspelling, such as "Alda ehf." or "Álda hf.", still makes a second owner with a cap of their own. To mend that, choose Manage beside the duplicate under Owners, and merge it into the other. Do it before you publish, since an owner who has been on a published list can't be merged away.
- **An import's headings.** The first row is headings only if its first four cells are `Number, Vessel, Owner, Share` or `Nr., Skip, Útgerð, Hlutdeild`, ignoring capitals and surrounding spaces. Any other first row is read as a vessel, so other headings are refused. With no headings, the columns are taken to be in that order.
- **Ditto marks and line breaks in an import.** One line is one row, so a cell that runs over a line break is refused, and so is a name that's only a quotation mark. Write out what each ditto mark stands for. Any other shorthand, such as "same", is taken for a name.
- **Commas in imported shares.** A comma is read as a decimal mark, so "1,250" is 1.25 and not 1250. Where commas also separate the cells, an unquoted 12,5 is two cells. That row is refused, unless the headings have a fifth column, as a download's do, or end in a comma. Then its share is read as 12.
- **A corrected share and a transfer for the same sale.** Transfers are added to a corrected share, so upholding both counts the sale twice. A review lists the other objections about the same vessels.
- **A seller who can't be reached.** Their seven days run even if they have no representative, or only ones who are disabled or haven't accepted their invitation. The review warns of that, and names each address whose invitation is unaccepted. Check it for a slip, and write to them.

## Known limits
REVIEWS.md has the inputs for all but the last of these.
- **The office isn't told of a mail that was refused,** as by a full mailbox. That mail is given up, and only the server's log says so. A seller's seven days run anyway, and the review gives no warning.
- **A company that has been published under two names keeps two caps,** even after a withdrawal, until its vessels on the next draft are moved to one name by hand.
- **One officer can move share alone,** by naming a second address of their own for the buyer and the seller, and setting a deadline that's seconds off.
- **An owner can lodge any number of transfers.** Some 300,000 stop the office's screen for that list from opening, and that's where it's withdrawn or made final.
- **Lodging and withdrawing a transfer sends mail without limit,** which can hold up another seller's.
- **"Start from another list" drops the apostrophe from a name such as '88 Útgerð ehf.,** which makes a new owner. The dialog lists them as new, so check that list, and merge them afterward.
- **Another owner's transfer can push a seller's card to the next page,** which closes an answer that they're typing. A notice quotes the text, to be copied.
- **A provisional list shows all of someone's owners at once,** which takes about five seconds for 900 of them.

## What's proved
Of the calculation (share/), whenever it gives an answer:
- The vessels' quotas and the remainder add up to the allowed catch. No quota is negative, and each vessel is counted once, under its owner.
- No owner's total is over the cap. Those who are under it divide the rest by their shares, each to within a kilogram, and so do an owner's vessels.
- Nothing is left unassigned while an owner who has a share is under the cap. A vessel with no share gets nothing.
- A vessel's final share is its corrected share, or else its recorded one, plus its transfers in, minus those out. If that would put any share below 0 or above 1,000,000, the calculation reports a *clash* and gives no figures. It reports one in no other case.
- Transfers between the vessels of a list leave the sum of its shares as it was.
- Upholding objections gives just the figures that the list would have had with the final shares recorded from the start. So with none upheld, nothing moves.
- The same corrections and transfers give the same figures in any order, given that a vessel has only one correction, which is all that can be saved. Making corrections one after another gives the same figures as making them together.

Of every change that the server can make (`State.rules` and `State.invariants` in src/state.stet):
- Published figures add up, have no negative quota, and are never changed. Each owner has one total in them, which isn't over the cap.
- Figures are published with the list's own catch and cap. A draft has no saved figures, and only a final list has final ones.
- Provisional figures are the calculation's answer for the recorded vessels, owners and shares.
- No provisional list is published with two owners who look alike.
- A final list has every objection decided. Its figures are the calculation's answer for the provisional list's vessels and owners, with the upheld shares in place of the recorded ones, and then the upheld transfers made. No final share is negative, and the list names just the transfers that were upheld.
- Only the office changes lists, vessels, owners and representatives.
- Nobody in the office is named to act for an owner.
- A deadline is never brought forward, and no list becomes final before it.
- Only an owner's representative lodges, rewords or withdraws an objection, and only while it's undecided and the list is provisional. After the deadline they can only withdraw it.
- Only an officer decides or reopens an objection, and not one who wrote any of it or who acts for its owner. Nobody can take themselves off an owner to get round that.
- A decision records who made it, and when. Withdrawing an objection deletes its text from the tables, and reopening one deletes the reply.
- A transfer is between two vessels on its list, fits their recorded shares, and keeps its amount and its date. The rules above on objections hold for it, with the buyer as its owner.
- Only the seller's representative answers a transfer, while it's undecided and the list is provisional. The answer is deleted with the transfer, and not otherwise. Nobody decides it who wrote any of the answer, or who acts for the seller.
- No transfer between two owners is upheld unless the seller has answered, or seven days have passed since it was lodged or last reopened. Someone who acts for both owners can give that answer.
- An objection's text and the office's reply are saved as the vessel's owner's, and a seller's as the seller's. Only one function can open them, and it does so just for the office and that owner's representatives.

Of giving out roles (the claims on `people.give_role` and in src/main.stet):
- The app sets roles through one function, which never makes an officer or an admin of someone who acts for an owner. That ADMIN_EMAIL only adds a new account, and doesn't promote a representative, is only tested.

Of a merge of two owners that goes through (the claims on `merging.merge`):
- Every vessel is as it was, with its list, number, name and share, except that the duplicate's are the kept owner's.
- Whoever acted for either owner acts for the kept one, and nobody acts for the duplicate. Nobody gains or loses any other owner.
- The duplicate has left the register, and the kept owner and all the others are in it as they were.
- The kept owner has the name that the officer's page sent as picked. That the page sends what was on the screen is only tested.
- The rules above hold for it too, so only the office merges, and no published list's vessel changes its owner. That a refused merge saves nothing rests on Stet's store, and is tested.

Of the office's decisions (src/deciding_order.stet, and the claims in src/deciding.stet and on `publishing.final`):
- Upholding grants just the share or the amount that the officer's page sent as shown.
- Upholding or rejecting one objection never changes what's upheld of another. That isn't proved of reopening one.
- A list's final figures depend only on its provisional ones and on which shares and transfers stand upheld. It can't matter who decided, in what order, or what was rejected, reopened or withdrawn.
- The final figures are those of the objections that the officer's page sent as previewed.

Of what the server sends (src/privacy.stet, and the claims in src/lists.stet):
- To a member who isn't in the office and doesn't act for its owner, an objection, its text and its reply make no difference to any query that members may call, or to the result when they try to lodge, amend or withdraw one. That holds at every stage of a list. They learn only the upheld shares and transfers, from the final list.
- For a transfer, that's so of a member who acts for neither side, and of trying to answer it too. One side's text, and the office's reasons to that side, make no such difference to the other side either.
- Only the office can open a draft, or find one among the lists. A list's screen is sent its published figures just as they were saved.

### Where the proofs stop
- The proofs start from what has been saved. That a vessel, a deadline, an objection or an answer is saved as it was typed or imported is only tested.
- They don't say that a request is accepted, so it's only tested that no decision is refused because of another. Nor do they say that a call ends without a panic. They take Stet's word for its store and for who is signed in.
- An owner is an entry in the register. Which spellings of a name are the same entry, and which look alike, is only tested (share/spelling.tests). A person is an account, so nothing stops someone from having two.
- The proofs are about one release's calculation. A release that changed it would move the figures of a list that was still provisional, with no objection upheld.
- It's proved that outsiders can't read an objection's saved texts. It's only tested that lodging, answering or deciding one leaves no copy where they could.
- The privacy proofs name each export, so a new one has to be added to them. They say nothing of mail, of timing, or of whether one side of a transfer can tell who wrote for the other.
- Privacy goes by who acts for an owner now. Someone who comes to act for one, by being named or by a merge, can read its earlier texts.
- A list that an earlier release published wasn't saved under these rules. A start checks that its figures add up, keep the cap, and have the list's terms and recorded vessels, but doesn't work them out again. It may have owners who look alike.
- Someone whom an earlier release put both in the office and on an owner keeps both roles, and can still read and decide other owners' objections.
- Nothing is proved of the page, apart from the calculation that it runs.

## What's only checked or tested
- **Checked at each change, and when a new release starts:** each vessel has a list and an owner. A provisional list's vessels are also compared with the records, without the calculation.
- **Checked at each change:** only the office sets someone else's name, and nobody who is given a role in the office is left acting for an owner. Drawn orders of naming, inviting and promoting test that too.
- **Checked when a list becomes final:** its shares add up to what they would have with no transfer.
- **Tested on drawn fleets, against a plain model** (share/on_paper.tests and src/drawn_lists.tests): which kilogram is rounded up, that each of the officer's previews is what the final list then gives, which vessels a clash names, and each owner's account of why their total moved.
- **Tested on drawn lists:** the import reads back just the vessels of a download, unless a name is only quotation marks. From a sheet with ditto marks, quotes and line breaks in any cells, it gives just the vessels on its lines, or refuses. A first row that isn't the accepted headings fares as it would in second place.
- **Tested on drawn histories:** a transfer's review warns unless someone who is named for the seller can sign in (src/unreached_sellers.tests). Whoever is renamed while a merge is open, it's of the two owners as they were on the screen, or is refused (src/merging.tests).
- **Tested on data that an earlier release saved** (src/earlier_release.tests): it opens, People marks someone who has both roles, and a list with owners who look alike becomes final. A list from before transfers takes one, and without one gets the figures that it would have had (src/before_transfers.tests).
- **Tested apart from the server:** a merge refuses to move someone who has both roles to another owner. That no merge does so is proved.
- **Tested by playing a scene with and without a secret** (src/access.tests, src/privacy.tests and src/transfer_privacy.tests): that other owners can't tell of an objection or its text on a provisional, a final or a withdrawn list, and that neither side of a transfer can tell what the other wrote or was told. That covers new exports too. Their mail has a test of its own.
- **Tested by examples:** that a rightful request is accepted, that a deadline is set in the future, that members can't call the office's exports, that a draft isn't published or a duplicate merged if it changed under the officer, that a merge sends no mail, who may give out roles, and the rest of the page, the import and the mail. Tests also cover screens that are out of date, people who act at once, lost replies and restarts.
- test/largest_list.py takes 5,000 vessels, 100 corrections and 300 transfers through the built server, and compares every quota with an answer in exact fractions. It also sees a draft refused whose 5,000 owners look alike, and merges an owner who is on three full drafts.
- test/many_owners.py times each part of a final list in Chromium, with 1,500 vessels and 300 corrections, for people who act for 1, 30, 300 and all 900 of its owners. It's skipped if Chromium doesn't start.

To run all of that:

    stet prove --thorough && stet test --thorough --scripts

## The code
- share/ has the calculation, which starts in allocation.stet. The server publishes what it gives, and the page runs it for previews.
- src/ is the server. Start with state.stet, which has the data and its rules, and access.stet, which says who may see and do what. The rules are spelled out in procedure.stet, transfer_procedure.stet, audit.stet and consistency.stet.
- site/src/ is the page. Start with list_screen.stet.

The page uses Stet's look, data tables, pagination, dialogs, tabs, toasts, combobox and file button. It leaves out the table's editable grid, since a vessel's fields are saved together, and the upload queue, since a CSV file is read in the browser and never sent. The diff view is for text, so changes are drawn as bars in a table. The choice among someone's own owners is a plain select, since most have two or three, and the searchable one is a form's field.

## Putting it online
Stet's pages are experimental, and `stet doc KNOWN.pages` lists their known bugs.

For a hosting service, run `stet release --verify --target x86_64-linux-gnu` and then `stet deploy docker`, which adds a Dockerfile and out/backup. Ship everything in out/, and give it these settings. `stet doc DEPLOY BACKUPS` has the rest.
- HOST=0.0.0.0 serves other machines, and PORT is 8080 by default. HOSTS lists the names that people call it by, separated by commas, such as notes.example.com or a router's nas.lan or nas.fritz.box. The server refuses any other, apart from an address or a local name such as localhost.
- STET_BEHIND_PROXY=https says that a proxy in front of it handles TLS. With no proxy, as on a local network, set it to `none`. Passwords and cookies then travel unencrypted.
- DATA is the folder that it saves in, which has to be on a disk that lasts. After the first start, set DATA_THERE=1, so that it won't start empty if that disk is missing. Back it up with `out/backup --from FOLDER --to NEW_FOLDER`, and never with cp.
- ADMIN_EMAIL and ADMIN_PASSWORD add an admin. Use an address that's yours, since its mail can reset the password. If no admin can sign in, a new address adds another.
- SMTP is the mail relay's HOST:PORT, and SMTP_LOGIN is user:password@HOST if it needs a login. MAIL_FROM is the sender's address, and SITE_URL is where a mail's links lead.

A release from before transfers refuses data that has them, so take a backup before you upgrade from one.

After an upgrade, look under People for anyone who is marked "Has both roles", and end one of them.

A release won't start on data in which two owners, or two lists for one year, have names that it counts as the same. Its log gives their ids. In the release that saved them, give the twin owner's draft vessels to the real one and rename the twin, or discard or withdraw the twin list.
