# The Letters We're Missing

A type foundry's request desk. A customer picks a font and pastes the text that they need to set, sees which characters it lacks, and watches that list shrink. Designers see the missing characters ranked by the requests they'd complete and then by those they'd help. They gather characters for the next release in private and publish it, or decline a character with a reason. NOTES.md has the rules, and the open questions.

    ADMIN_EMAIL=you@example.com ADMIN_PASSWORD=… stet run --watch    # serves it at http://127.0.0.1:8081
    stet test                                                        # needs Node 22.15 or later
    stet prove

Sign in as the admin, add a font at the Desk, and publish its characters. Invite designers under People. Customers join by themselves, with a code that's mailed to them, and `stet run` prints that mail. Designers can invite and disable customers. Admins give roles, and can demote or disable each other.

## What's proved
- **Fulfilment.** Given a request and its font, the missing list is exactly the characters of the composed text, other than white space, that are in no published release. The request is fulfilled exactly when there are none, whatever has been declined. That each screen is given the right font and draws this answer is only tested.
- **The ranking.** Given a font's requests, each missing character is ranked once, its counts of requests completed and helped are exact, and the order follows those counts. Finding the requests, counting customers, dropping declined characters and looking past the next release are only tested.
- **Unreleased characters stay hidden.** Changing what's gathered for a next release changes no reply to the four queries that show customers fonts and requests. That no other call gives it away is only tested.
- **Customers' text stays private.** Only two functions can open a private row, and the one for requests opens a request only for its customer or a designer. That nothing leaks by another way, such as a count or a refusal, is only tested.
- **No mutation can break these:** only designers change fonts, releases and declines; only its customer makes, edits or withdraws a request; and a published release never disappears or gains a character. They're also checked at every change.

The proofs take Stet's store and Unicode tables on trust. They say nothing about timing, and an open page can tell that something was saved, though not what.

## What's only tested
Everything else: reading typed lists, the suggested sets, that a font with no release is hidden, that a designer publishes only what they saw, the mail, accounts and the whole page. Scenes run the real page and server with several people, stale screens, lost replies and crashes. test/largest.mjs runs the built server with the largest font, and a hundred of the longest requests.

## Finding your way
- share/characters.stet says what a character is, and share/typed_list.stet reads designers' lists. Both the server and the page use them.
- src/state.stet has the tables and their rules, and src/access.stet says who may see what.
- src/progress.stet, src/ranking.stet and src/bundles.stet work out the answers. src/routes.stet lists the files that the page calls.
- site/ is the page, which starts in site/src/app.stet.

The page uses Stet's look, data tables, dialogs, tabs, toasts, tooltips and icons. It leaves out the combobox, since a foundry's fonts fit in a plain select, and its MultiSelect, since designers paste characters by the hundred and don't pick them. It has no menus, since nothing has more than a few buttons.

## Putting it online
Stet's pages are experimental, and `stet doc KNOWN.pages` lists their known bugs.

For a hosting service, run `stet release --verify --target x86_64-linux-gnu` and then `stet deploy docker`, which adds a Dockerfile and out/backup. Ship everything in out/, and give it these settings. `stet doc DEPLOY BACKUPS` has the rest.
- HOST=0.0.0.0 serves other machines, and PORT is 8080 by default. HOSTS lists the names that people call it by, separated by commas, such as notes.example.com or a router's nas.lan or nas.fritz.box. The server refuses any other, apart from an address or a local name such as localhost.
- STET_BEHIND_PROXY=https says that a proxy in front of it handles TLS. With no proxy, as on a local network, set it to `none`. Passwords and cookies then travel unencrypted.
- DATA is the folder that it saves in, which has to be on a disk that lasts. After the first start, set DATA_THERE=1, so that it won't start empty if that disk is missing. Back it up with `out/backup --from FOLDER --to NEW_FOLDER`, and never with cp.
- ADMIN_EMAIL and ADMIN_PASSWORD add an admin. Use an address that's yours, since its mail can reset the password. If no admin can sign in, a new address adds another.
- SMTP is the mail relay's HOST:PORT, and SMTP_LOGIN is user:password@HOST if it needs a login. MAIL_FROM is the sender's address, and SITE_URL is where a mail's links lead.
