# Quota Office

Quota Office is a web app, written in Stet, with which an Icelandic quota office divides one species' allowed catch among vessels by their recorded shares.

An officer enters the vessels and a cap on any one owner. The app passes the excess to the other owners, and the officer publishes a provisional list. Until its deadline, an owner's representatives may lodge *objections*. A *correction* asks for another share for their vessel. A *transfer* asks for share that they bought to be moved from the seller's vessel, and the seller has seven days to agree or dispute it. The officer sees what each objection would do to everyone, decides it, and publishes the final list, where each owner sees how their figures moved and why.

Anyone may create an account and read the published lists. SPEC.md is the owner's brief, and NOTES.md has the rules in full.

## Trying it
With Stet and Node 22.15 or later installed, run this in the project's folder:

    ADMIN_EMAIL=you@example.com ADMIN_PASSWORD=a-long-password stet run

1. Open http://127.0.0.1:8080, and sign in with that address and password.
2. Choose **New list**, and create a draft for Cod with an allowed catch of 200000000 kg and a cap of 12%.
3. Choose **Import**, open sample_fleet.csv, and add its vessels. The draft has 22 vessels and 15 made-up owners, with nothing unassignable. Its Owners tab has the provisional figures in the table below.
4. Choose **Owners** at the top of the page, and **Manage** beside Æðarsker ehf. Add Eva, at eva@example.com, as its representative. Her invitation is printed in the terminal. Open its link in a private window, choose a password, and sign in there as Eva.
5. As the admin, go back to the list and choose **Publish provisional list**. Set the deadline five minutes off, since the final list has to wait for it.
6. As Eva, open the list and choose **Object** beside Æður MB. Ask for a share of 2, give any grounds, and lodge the objection.
7. As the admin, choose **Review** on the Objections tab. It says "1 owner gains 1,943,052 kg. 11 owners lose 1,943,052 kg." Give any reasons, and choose **Uphold**.
8. Once the deadline has passed, go back to the list and choose **Publish final list**. Its What changed tab has these figures, and Eva's page says "Up 1,943,052 kg from the provisional 2,549,686 kg."

| Owner | Provisional (kg) | Final (kg) |
|-|-:|-:|
| Norðurhöfn hf., Ægisgarður hf. and Suðurnesjafiskur ehf., each at the cap | 24,000,000 | 24,000,000 |
| Austfjarðaútgerðin hf. | 21,162,326 | 20,834,551 |
| Æðarsker ehf. | 2,549,686 | 4,492,738 |

Under **People**, an admin makes officers, and can send an expired invitation again.

## What an officer has to check
- **Check the owners' names before publishing.** The app refuses a draft with both "Alda hf." and "Alda hf", but a slip such as "Alda ehf." makes a second owner with a cap of their own. Choose Manage beside the duplicate under Owners, and merge it into the other.
- **Check an import's columns.** They are the number, the vessel, the owner and the share, with one vessel to a line. Any headings have to start with `Number, Vessel, Owner, Share` or `Nr., Skip, Útgerð, Hlutdeild`. A ditto mark is refused, but shorthand such as "same" is taken for a name.
- **Check commas in imported shares.** A comma is a decimal mark, so "1,250" is 1.25. Where commas also separate the cells, an unquoted 12,5 is refused, unless the headings have a fifth column or end in a comma. Then it's read as 12.
- **Don't count one sale twice.** Transfers are added to a corrected share, so upholding both kinds for one sale doubles it. A review lists the other objections about the same vessels.
- **Write to a seller who can't be reached.** Their seven days run even if nobody can sign in for them, and the review warns of that.

## Known limits
- **The dialog that publishes counts an invited person as a representative.** Its warning that nobody can object for some owners leaves out one whose invitation went astray. A transfer's review does warn of such a seller. Under Owners, Manage shows who is still only invited.
- **The office isn't told of a mail that was refused,** as by a full mailbox. Only the server's log says so, and a seller's seven days run anyway.
- **A company that has been published under two names keeps two caps.** Neither name can be merged away, even if that list is withdrawn, so its vessels on the next draft have to be moved to one name by hand.
- **One officer can move share alone.** They can name a second address of their own for the buyer and the seller, set a deadline that's seconds off, and lodge, answer and uphold a transfer.
- **An owner can lodge any number of transfers.** Some 300,000 stop the office's screen for that list from opening, and that's where it's withdrawn or made final.
- **Lodging and withdrawing a transfer sends mail without limit,** which can hold up another seller's.
- **The import's "Start from another list" drops the apostrophe from a name such as '88 Útgerð ehf.** That makes a new owner, whom the dialog lists as new. Merge the two afterward.
- **A seller's transfers come ten to a page, and a new one can push another to the next page.** That closes an answer that they're typing, and a notice quotes the text to be copied.
- **A provisional list shows all of someone's owners at once,** which takes about five seconds for 900 of them.

## What's proved
SPEC.md makes three promises.
- **The quotas and any unassignable remainder add up to the allowed catch, in whole kilograms, with no owner over the cap.** This is proved of the calculation, and of every list that the server publishes. Which spellings of a name count as one owner is only tested.
- **The order of upholding objections never changes the result.** It's proved that the final figures depend only on the provisional ones and on which objections stand upheld. That no decision is refused because of another is only tested.
- **An objection's text is seen only by its owner and the office.** It's proved that nobody else can read the saved text or the office's reply, including the other side of a transfer. It's only tested that no copy reaches a mail, a log or another table.

These are proved too.
- Owners under the cap divide the rest by their shares, each to within a kilogram, and nothing is left over while one who has a share is under the cap.
- Provisional figures are the calculation's answer for the recorded vessels. A final list has the figures that it would have had with the upheld corrections and transfers recorded from the start. Neither changes once it's published.
- A deadline is never brought forward, and a final list waits for it and for every decision. No transfer between two owners is upheld until the seller has answered or had seven days to.
- Only the office changes lists, vessels, owners and representatives, or can open a draft. Only an owner's representatives object or answer for them, and only an officer with no part in an objection decides it.
- Nobody in the office is named to act for an owner, and the one function that changes roles never puts a representative in the office.
- The calls that members may make tell them nothing of an objection in which their owners have no part, except for what a final list publishes. The proofs name each such call, and say nothing of timing.
- A merge gives the duplicate's vessels and representatives to the owner who is kept, and changes no others.

The proofs start from what has been saved, and trust Stet for its store and for who is signed in. They don't say that a request is accepted, or that a call ends without a panic. They cover one release, so a new calculation could move the figures of a list that's still provisional. Data from an older release may have owners who look alike, or someone who is in the office and also acts for an owner.

## What's only tested
- Tests alone cover the page, the import and the mail, and that what's typed is what's saved. That includes each refusal of a screen that's out of date, people who act at once, lost replies and restarts.
- Drawn fleets are compared with a plain model, for which kilogram is rounded up, the officer's previews and each owner's account of their figures.
- Scenes are played with and without an objection, to see that no call tells an outsider of it. Others start on data from two older releases, and one follows the example above.
- The scripts in test/ take 5,000 vessels through the built server, and time a large final list in Chromium if that starts.
- A few rules aren't proved, but are checked at every change, such as that each vessel has a list and an owner.

This runs all the proofs and tests:

    stet prove --thorough && stet test --thorough --scripts

## The code
The calculation is in share/, starting at allocation.stet. The server is in src/, where state.stet has the data and its rules, and access.stet says who may see and do what. The page is in site/src/, starting at list_screen.stet. AGENTS.md says how to work on them.

The page uses Stet's look, data tables, pagination, dialogs, tabs, toasts, combobox and file button. It leaves out the table's editable grid, since a vessel's fields are saved together, and the upload queue, since a CSV file is read in the browser and never sent. The diff view is for text, so changes are drawn as bars in a table. The choice among someone's own owners is a plain select, since most have two or three.

## Putting it online
Stet's pages are experimental, and `stet doc KNOWN.pages` lists their known bugs.

For a hosting service, run `stet release --verify --target x86_64-linux-gnu` and then `stet deploy docker`, which adds a Dockerfile and out/backup. Ship everything in out/, and give it these settings. `stet doc DEPLOY BACKUPS` has the rest.
- HOST=0.0.0.0 serves other machines, and PORT is 8080 by default. HOSTS lists the names that people call it by, separated by commas, such as quota.example.com. The server refuses any other, apart from an address or a local name such as localhost.
- STET_BEHIND_PROXY=https says that a proxy in front of it handles TLS. With no proxy, as on a local network, set it to `none`. Passwords and cookies then travel unencrypted.
- DATA is the folder that it saves in, which has to be on a disk that lasts. After the first start, set DATA_THERE=1, so that it won't start empty if that disk is missing. Back it up with `out/backup --from FOLDER --to NEW_FOLDER`, and never with cp.
- ADMIN_EMAIL and ADMIN_PASSWORD add an admin. Use an address that's yours, since its mail can reset the password. If no admin can sign in, a new address adds another.
- SMTP is the mail relay's HOST:PORT, and SMTP_LOGIN is user:password@HOST if it needs a login. MAIL_FROM is the sender's address, and SITE_URL is where a mail's links lead.

A release from before transfers refuses data that has them, so take a backup before you upgrade from one.

After an upgrade, look under People for anyone who is marked "Has both roles", and end one of them.

A release won't start on data in which two owners, or two lists for one year, have names that it counts as the same. Its log gives their ids. In the release that saved them, give the twin owner's draft vessels to the real one and rename the twin, or discard or withdraw the twin list.
