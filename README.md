# Quota Office

A web app, written in Stet, with which a fishing quota office divides one species' allowed catch among vessels.

1. An officer enters the vessels, or imports them, and sets a cap on any one owner. The app passes the excess to the others.
2. The officer publishes the provisional list, with a deadline. Owners see their quota, try out a corrected share, and object.
3. The officer sees what an objection, or any set of them, would do to everyone, and upholds or rejects each.
4. The officer publishes the final list. Each owner sees how their figures moved, and which correction did how much of that.

NOTES.md has the rules, and the questions that SPEC.md leaves open.

## Trying it
It needs Node 22.15 or later.

    ADMIN_EMAIL=you@example.com ADMIN_PASSWORD=a-long-password stet run --watch

Open http://127.0.0.1:8081 and sign in. Start a list with a cap of 12%, and import sample_fleet.csv, whose owners are made up. Under Owners, name a representative, whose invitation is printed in place of being mailed. When you publish, choose a deadline that's a few minutes off, since the final list waits for it.

Admins make officers under People, and can demote or disable each other.

## What's proved
Of the calculation (share/), whenever it gives an answer:
- The vessels' quotas and the remainder add up to the allowed catch, and each vessel is counted once, under its owner.
- No owner's total is over the cap. Those who are under it divide the rest by their shares, each to within a kilogram, and so do an owner's vessels.
- Nothing is left unassigned while an owner who has a share is under the cap. A vessel with no share gets nothing.
- The same corrections give the same figures in any order, as long as no two differ about one vessel. The store has room for only one objection about each.

Of every change that the server can make (`State.rules` and `State.invariants` in src/state.stet):
- Published figures add up, have no owner over the cap, and are never changed.
- Only the office changes lists, vessels, owners and representatives.
- A deadline is never brought forward, and no list becomes final before it.
- Only an owner's representative lodges, rewords or withdraws an objection, and only while it's undecided and the list is provisional. After the deadline they can only withdraw it.
- Only an officer decides an objection, and not one who wrote it or who acts for its owner.
- An objection's text and the office's reply are saved as the vessel's owner's. Only one function can open them, and it does so just for the office and that owner's representatives.

## What's only checked or tested
- **Checked each time that a final list is saved:** every objection is decided, and exactly the upheld ones have changed a share.
- **Tested:** which kilogram is rounded up, that a draft is hidden, that other owners can't tell that an objection exists, that a rightful request is accepted, and all of the page, the import and the mail. Tests also cover screens that are out of date, people who act at once, lost replies and restarts.
- test/largest_list.py takes 5,000 vessels through the built server, and compares every quota with an answer in exact fractions.

To run all of that:

    stet prove --thorough && stet test --thorough --scripts

## The code
- share/ has the calculation, which starts in allocation.stet. The server publishes what it gives, and the page runs it for previews.
- src/ is the server. Start with state.stet, which has the data and its rules, and access.stet, which says who may see and do what.
- site/src/ is the page. Start with list_screen.stet.

The page uses Stet's look, data tables, dialogs, tabs, toasts, combobox and file button. It leaves out the table's editable grid, since a vessel's fields are saved together, and the upload queue, since a CSV file is read in the browser and never sent. The diff view is for text, so changes are drawn as bars in a table.

## Putting it online
Stet's pages are experimental, and `stet doc KNOWN.pages` lists their known bugs.

For a hosting service, run `stet release --verify --target x86_64-linux-gnu` and then `stet deploy docker`, which adds a Dockerfile and out/backup. Ship everything in out/, and give it these settings. `stet doc DEPLOY BACKUPS` has the rest.
- HOST=0.0.0.0 serves other machines, and PORT is 8080 by default. HOSTS lists the names that people call it by, separated by commas, such as notes.example.com or a router's nas.lan or nas.fritz.box. The server refuses any other, apart from an address or a local name such as localhost.
- STET_BEHIND_PROXY=https says that a proxy in front of it handles TLS. With no proxy, as on a local network, set it to `none`. Passwords and cookies then travel unencrypted.
- DATA is the folder that it saves in, which has to be on a disk that lasts. After the first start, set DATA_THERE=1, so that it won't start empty if that disk is missing. Back it up with `out/backup --from FOLDER --to NEW_FOLDER`, and never with cp.
- ADMIN_EMAIL and ADMIN_PASSWORD add an admin. Use an address that's yours, since its mail can reset the password. If no admin can sign in, a new address adds another.
- SMTP is the mail relay's HOST:PORT, and SMTP_LOGIN is user:password@HOST if it needs a login. MAIL_FROM is the sender's address, and SITE_URL is where a mail's links lead.
