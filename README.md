# The Letters We're Missing

This is a request desk for a type foundry. It tells the foundry's designers which characters to draw next.

A customer picks a font, and pastes the text that they need to set. The desk works out which characters the font lacks, and shows designers the ones that would satisfy the most requests. Designers draw those and publish them in a release, or decline them with a reason. The customer watches their missing list shrink, and gets a mail when their request is fulfilled, or when a character that it needs is declined.

## Running it
Run this in the project's folder, and open http://127.0.0.1:8080 once it says that it's ready.

    ADMIN_EMAIL=admin@example.com ADMIN_PASSWORD=try-the-desk stet run

That makes an admin with this address and password, and saves everything in the folder data/. It prints each mail in the terminal, and doesn't send it. To serve other people, see [Putting it online](#putting-it-online).

## An example
1. **Publish a font.** Sign in as the admin, which opens the Desk. Press "New font", name it `Tern`, and press "Add font". Type `A-Z a-z` under "Characters to add", and press "Add to the release". Press "Publish 52 characters", and then "Publish". Tern 1.0 is out, and its screen says "No character is waiting to be drawn."

2. **Make three requests.** Open the same address in a private window, and press "Create an account". Join as `ann@example.com`, with the code that's printed in the terminal. For each row below, go to "My requests", press "New request", fill in the form and press "Send request".

   | What it’s for | Your text | The preview says |
   |-|-|-|
   | `Menu` | `café` | Tern is missing 1 character |
   | `Poster` | `señoría` | Tern is missing 2 characters |
   | `Map` | `cañón` | Tern is missing 2 characters |

3. **Read the ranking.** In the admin's window, "Most wanted" fills in by itself. Two requests need ñ, but é comes first, since it would complete a request with no other character.

   | Character | Completes | Helps | Customers |
   |-|-|-|-|
   | é | 1 | 1 | 1 |
   | ñ | 0 | 2 | 1 |
   | í | 0 | 1 | 1 |
   | ó | 0 | 1 | 1 |

4. **Publish a character.** Press "Add" beside é. The next release now says "It would complete 1 request.", and Ann can't see that yet. Press "Publish 1 character", and then "Publish". Tern 1.1 is out, and é leaves the ranking.

5. **See the request fulfilled.** In Ann's window, "My requests" shows Menu as "Fulfilled", and the other two as "Open". Open Menu, and it says "Tern has every character in this text." The terminal has her mail, which says "Tern 1.1 is out, and fulfills 1 of your requests."

## What's proved, in short
A rule that's proved holds for every input, and one that's only tested holds for the inputs that were tried. The proofs are about what the server saves and replies. **The screens, accounts and the sending of mail are only tested.**

| Subject | It's proved that | It's only tested that |
|-|-|-|
| Requests | A request lists exactly the characters that its font hasn't published, and is fulfilled exactly when there are none. Only its customer can change it. | A half-written request keeps its font, and a pasted book gets a message. |
| Privacy | A customer learns nothing of unpublished work or of other people's requests by reading fonts and requests, or by changing their own. | Designers' calls refuse a customer, and nothing leaks by ids, accounts, mail or an open page. |
| The ranking | Its counts and its order are exact. | The desk's cards, the list of requests and the suggested sets are right. |
| Plans | A plan keeps to its budget, and its counts are exact. Gathering adds just the steps that the page sent. | It's a good plan, and a press is stopped after someone else's change. |
| Releases | Only designers publish, and a release has just the characters that the page sent. It never disappears or gains a character. | A designer is warned of a colleague's change, and the right customers are mailed. |
| Declines | Declining changes no font, and a customer is sent just the reasons for what they lack. The list of who should be mailed is right. | Those mails are worded and delivered. |
| Typed lists | A list gives only characters that were typed in it, or that its codes and dashes span. | Runs and codes are read as described below, and nothing is left out. |

[What's proved, in full](#whats-proved-in-full) gives each rule with its gaps. `stet prove` checks the proofs. `stet test` runs the tests, and needs Node 22.15 or later.

## Accounts
Customers join by themselves, with a code that's mailed to them. An admin invites designers under People. Designers can invite and disable customers. Admins give roles, and can demote or disable each other.

## Planning a release
A language needs several characters at once, so the ranking is a poor guide to a whole release. Open **Plan** on a published font's screen at the Desk, and give a budget of 1 to 500 characters. Each step takes the set that completes the most requests for each character in it. "Both cases" brings É with é. That gives a good plan, and not always the best possible, since a step doesn't look ahead, and tries only the 200 smallest sets that requests lack.

Add the plan to the next release, whole or up to any step. If someone else has changed any of those steps since you saw them, your press is stopped once. "Copy the plan", and "Copy the list" under the next release, give all their characters as a list that any list field here reads back exactly. One that's hard to see or to tell apart goes by its code, such as U+0301.

## Publishing
If someone else has changed the next release since you opened the font's screen, your next "Publish" is stopped once, and you're told which characters were added and which were taken out. The list as it stood when you opened the screen counts as seen, even the part behind "8 more". So you aren't warned of a change from before that, and reloading or coming back to the screen opens it anew.

## How a list is read
Designers type a list to gather, take out, decline or strike characters. It has words with white space between them, and each word is one of these.

| Word | Examples | What it gives |
|-|-|-|
| A run | `a-z` `α–ω` `0-9` | Its two ends, and the characters of their kind between them. The ends are letters of one script and case, or digits of one script, and are in Unicode's order. The dash is a hyphen or an en dash. |
| A code, or a range of codes | `U+0301` `U+0400-045F` | Those characters, apart from white space. A range takes a hyphen, and leaves out control and unassigned codes. |
| Anything else | `ŋŊ!?` `+-=` | Each character, just as it was typed. |

A comma straight after a run or a code acts as a space, so `A-Z,a-z, 0-9` is 62 characters. Every other comma is a character. So `ŋ,Ŋ` is three characters, and `ŋ,a-z` is five, with no run. A run has to stand apart, so `A-Za-z` is five plain characters too. A byte order mark acts as a space too, so list that by its code, `U+FEFF`.

A list is refused, and changes nothing, if it has:
- Characters that composing would join, such as z followed straight by the accent U+0301. Put a space between them, or type ź. Loose accents that join to nothing are fine.
- Two letters or digits around a dash that aren't a run, such as `A-z`, `z-a` or `À-ÿ`, with or without a comma after them. Use a range of codes, or write `A - z` for those three characters.
- A word that starts with `U+` and isn't a code or a range.
- More than 65,535 different characters, or none.

## Known limits
- **A customer can keep 100 requests,** and the ranking shows its first 1,000 characters.
- **A plan's warning has a gap.** Your own change to a plan never stops you, and a plan doesn't say who changed it. So the first plan that you're shown after your own save is taken as your own work. If someone else's change reaches your page only with that plan, you aren't warned of it. That's a gap in rule 11 of NOTES.md. Publishing has no such gap.
- **Three invisible characters count as seen.** U+FFFC, U+13441 and U+13442 get a label in a list, but still count as seen in a title, a reason, a version or a name. So one of those can look blank.

## Putting it online
Stet's pages are experimental, and `stet doc KNOWN.pages` lists their known bugs.

For a hosting service, run `stet release --verify --target x86_64-linux-gnu` and then `stet deploy docker`, which adds a Dockerfile and out/backup. Ship everything in out/, and give it these settings. `stet doc DEPLOY BACKUPS` has the rest.
- HOST=0.0.0.0 serves other machines, and PORT is 8080 by default. HOSTS lists the names that people call it by, separated by commas, such as notes.example.com or a router's nas.lan or nas.fritz.box. The server refuses any other, apart from an address or a local name such as localhost.
- STET_BEHIND_PROXY=https says that a proxy in front of it handles TLS. With no proxy, as on a local network, set it to `none`. Passwords and cookies then travel unencrypted.
- DATA is the folder that it saves in, which has to be on a disk that lasts. After the first start, set DATA_THERE=1, so that it won't start empty if that disk is missing. Back it up with `out/backup --from FOLDER --to NEW_FOLDER`, and never with cp. Do that before an upgrade, since an older build may refuse what a newer one has saved.
- ADMIN_EMAIL and ADMIN_PASSWORD add an admin. Use an address that's yours, since its mail can reset the password. If no admin can sign in, a new address adds another.
- SMTP is the mail relay's HOST:PORT, and SMTP_LOGIN is user:password@HOST if it needs a login. MAIL_FROM is the sender's address, and SITE_URL is where a mail's links lead. If the server or the connection stops just as the relay takes a mail about a release or a decline, it's sent again with the same Message-ID, by which many mailboxes hide the repeat.

Designers' screens read all of a font's requests, and a call may use 256 MiB. So somewhere past 3,000 of the longest requests for one font, the Desk and that font's screen stop opening. With hundreds of declines, a flood slows the Desk well before 3,000 requests. People still opens, and shows how many requests each account has. Sort it by Requests, and disable the accounts that made them to bring the screens back. Declining reads all of a font's requests too, but a customer at a time. With 15,000 of the longest it takes about four seconds, while other saves wait, and it's refused if it would take ten.

## What's proved, in full
The proofs are about the server's replies and what it saves. These gaps apply to several of the rules below.
- **The page is only tested.** So where a rule speaks of what a designer saw, the proof is about the list that their page sent. That the page warns them of someone else's change before it sends that is only tested.
- **That a fair change is accepted is only tested,** unless its rule says otherwise. The proofs say what it does if it is.
- **Which characters a designer's list gives is mostly only tested.** The rules for declining and striking start from those characters, and the rule for lists says what's proved of them.
- **Disabling an account is only tested.** The rules start from the saved record of who is disabled.

**For customers**
- **Fulfilment.** A customer is sent each of their requests and no other. Its missing list is exactly the characters of its text, apart from white space, that are in no published release of its font. It's fulfilled exactly when nothing is missing. Otherwise it's Open, Partly declined or Declined, as none, some or all of what's missing is declined.
- **Accents and lookalikes.** Letters and their accents are first joined by Unicode's NFC. But a character that NFC would swap for a lookalike, such as the ohm sign, is kept as it was typed. Unless it's white space, it's missing exactly when the font hasn't published that very character.
- **Reasons and progress.** A request comes with the reason for each decline of something that it lacks, and no other. It comes with each release since it was made that brought some of its text, and no other.
- **The preview** finds what's missing by the same proved code, and is sent just the font's published characters.
- **Asking, editing and withdrawing.** A request with a valid title and text is accepted and saved as it was sent, unless its font isn't published, it's a repeat, or its customer has 100. An edit saves the title and the text that were sent, changes nothing else in the request, and can't make it a repeat. A customer can always withdraw a request that hasn't changed since they saw it.
- **Customers learn nothing of unpublished work or of each other's requests** when they list or open fonts or requests, or make, edit or withdraw a request. The reply or refusal depends only on the published fonts, their declines, and that customer's own name and requests. None of those changes when someone else makes, edits or withdraws a request, or when a designer gathers characters or works on a font with no release. The compiler also checks that only two functions can open a saved request or a next release. It's only tested that designers' calls refuse a customer, and that nothing leaks by a new request's id, the calls for accounts, the mail or an open page's connection.
- **Who should be mailed about a decline.** The list has each customer once who isn't disabled and has a request for that font that needs a newly declined character, and nobody else. For each it has the font's name, the whole reason, the first 20 such characters that they need, in Unicode's order, and exact counts of the rest and of their requests that are held back. Mailing is started once for a decline that's accepted, and never for one that's refused. That it then goes by this list, words and delivers each mail, and is started by nothing else, is only tested.

**For designers**
- **The ranking** counts all of a font's requests, apart from disabled accounts'. It has the first 1,000 of the characters that are missing and not declined, with exact counts of requests completed, requests helped and customers. The order follows the first two counts, and then Unicode. That holds when looking past the next release too. The counts of requests waiting, fulfilled and completed by the next release are exact. The desk's cards, the list of requests and the suggested sets are only tested.
- **A plan** stays within its budget, and says exactly how much is unused. It has no character twice, and none that's published, in the next release or declined. Each step's characters are in Unicode's order. Its counts and running totals are exact, and count just the requests that those steps would complete and the next release alone wouldn't. That it's a good plan is only tested: which sets it picks, which capitals and small letters go together, and that it goes on until nothing fits. So is its count of the requests that are left to complete.
- **Gathering from a plan** is accepted only if the plan, for the same budget and "Both cases", still begins with the steps that the designer saw. It adds just their characters, and the next release then completes exactly as many more requests as they said. It changes nothing else, and a refusal changes nothing.
- **Publishing** adds one release, with just the characters that the designer saw, and lifts just their declines. The other declines keep their reasons. If the designer's list is up to date and isn't empty, it's accepted unless its version is taken. Which versions count as the same is only tested, and so is the mail for a release.
- **Declining** covers just the listed characters that the font lacks. It changes no font and no other font's declines, and replaces no earlier reason.
- **Striking** takes just the listed characters from that font.
- **Reading a list** gives only characters that were typed in it, that a code or a range of codes in it covers, or that lie between two characters with a dash between them. The rest of "How a list is read" is only tested, including which of those dashes make a run, how words and codes are read, and that nothing is left out. So is that gathering, taking out, declining and striking are handed just what was read.

**At every change**

No call can break these, even one that's added later, and the server checks them too as it saves. For any rule above, a new call needs claims of its own.
- Only designers change fonts, releases and declines.
- Only its customer makes, edits or withdraws a request.
- A new release has just the characters that had been gathered for it.
- A published release never disappears or gains a character, and only loses one by recording it as struck.

The proofs take Stet's store, its sign-in and its Unicode tables on trust. They say nothing about a call that panics or about timing.

## What's checked as it runs
- A reason, a title, a version and a name each have a character that can be seen. Their types check that, and the limits on their length. Which characters count as seen is only tested.
- Only staff can disable an account or set someone else's name. The store checks that at every change.

## What's only tested
Everything else, such as what gathering a list and reconsidering do, that a copied list reads back, that fonts' names differ, the limit on a font's size, the rest of the mail, accounts and their numbers of requests, and the page's views.
- src/model.tests takes random steps on the server and on a plain model of NOTES.md, and compares what customers and designers then read, and the mail about declines.
- src/planning.tests compares plans with a plain model of the steps, and share/typed_list.tests writes and reads back every character.
- Scenes run the real page and server with several people, stale screens, lost replies and crashes. Most of those in src/privacy.tests run twice, with a secret and without it, and compare what each route sends an outsider.
- src/publish_page.tests and src/plan_page.tests have several people make random changes under an open screen, and compare which presses are stopped with a model. src/request_draft.tests tries each way of leaving a half-written request and coming back.
- site/src/naming.tests checks that every invisible character has a label and a code. Which ones are invisible comes from Unicode's tables, and five more that share/visibility.stet lists.
- src/readme.tests plays the example above, and reads back what the screens say.
- slow/pasted_book.mjs, which is run by hand, pastes 1,000,000 characters into a request in Chromium, and gets the message within two seconds. The browser itself is slower if that's one unbroken paragraph in a script that the system's font lacks: 3 seconds for Japanese, and 11 for Hindi, against under 2 with paragraphs.
- src/decline_notices.tests reads whole mails, and sends them through outages and crashes, and src/customer_mail.tests sends both kinds after a restart. A scene in src/desk.tests measures the sections at a phone's width, and needs Chromium.
- test/largest.mjs runs the built server with the largest font, and a hundred of the longest requests.
- test/large_plans.mjs gets a plan for 500 from 2,000 requests within two seconds, and another from requests that are made to be slow.
- test/flood.mjs works at the desk while 25 accounts each have a hundred of those, and declines something that each of them needs. slow/disabled_flood.mjs, which is run by hand, declines and reads the counts under People while there are 150 such accounts, and works at the desk after disabling them.

If a browser won't copy a list, a dialog shows it to copy by hand. No test covers that.

## Finding your way
NOTES.md has the program's rules, and AGENTS.md says what to keep in step when you change it. `stet run --watch`, with the same settings, serves the page at http://127.0.0.1:8081 and takes each edit.
- share/ is used by both the server and the page. characters.stet says what a character is, visibility.stet says which ones can be seen, and typed_list.stet reads designers' lists.
- src/state.stet has the tables and their rules, and src/access.stet says who may see what. src/privacy.stet proves that customers see no more. src/routes.stet lists the files that the page calls.
- src/progress.stet, src/ranking.stet, src/bundles.stet and src/planning.stet work out the answers.
- src/release_notices.stet and src/decline_notices.stet say who is mailed and in what words, and src/customer_mail.stet sends both.
- site/ is the page, which starts in site/src/app.stet. site/src/next_release_editor.stet says when "Publish" is stopped, and site/src/plan_gatherer.stet says when a plan's button is.

The page uses Stet's look, data tables, dialogs, tabs, toasts, tooltips and icons. It leaves out the combobox, since a foundry's fonts fit in a plain select, and its MultiSelect, since designers paste characters by the hundred and don't pick them. It has no menus, since nothing has more than a few buttons.
