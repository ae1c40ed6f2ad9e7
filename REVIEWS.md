# Reviews

## 2027-01-09, of c9f9b4b

### What I tried
I ran the built server with a real SMTP peer, and the page in Chromium and in scenes. These were right:
- 2,800 random steps against a model written from NOTES.md, with twins, loose accents and odd case pairs. It compared rankings, plans, missing lists and 579 mails. The preview agreed with the server on 90 odd texts.
- Over 30 odd lists, a stranger and a visitor at eleven calls, a repeated call, and eight callers at once for one request, the limit of 100 and one decline.
- Mail to 60 customers through a restart while the relay was down, and to 40 of them while the other 20 were deferred.
- 1,000 Chinese requests with 1,000 declines, requests made of thousands of accents, and twelve declines of 65,535 characters.
- Double clicks on Add, Take out and Reconsider, a draft after a reload and Back, and nine screens at a phone's width.

### Bugs, worst first
1. **A designer can publish a colleague's character without seeing it or being warned.**
   - Input: a designer gathers `U+0100-017F`, which is 128 characters, and has the font open at the Desk. A colleague takes out ž and adds ₹. A few seconds later, the first designer presses "Publish 128 characters", and then "Publish".
   - Right answer: that press is stopped, since the list has changed. NOTES.md's rule 9 says "A designer publishes just the characters that they were looking at", and its rules for plans say that publishing stops a press after someone else's change.
   - What it did: it published ₹, and not ž, at the first press. The text on the screen was the same before and after the colleague's change, and ₹ was never shown, since the panel and the dialog both end at 120 characters and "8 more". Customers then see ₹ as published, and a strike leaves it in the font's history. If the colleague only adds ₹, the same happens, and just the counts change.
2. **Some of a plan's buttons aren't stopped after someone else's change.**
   - Input: a font has `A-Z a-z` and one request, `ŋ`. A designer has its plan open, with "Both cases" off. Someone else asks for `é`, so step 1 becomes é, and ŋ becomes step 2. The designer presses "Add up to here" beside ŋ.
   - Right answer: that press is stopped once. NOTES.md says "If someone else's change to those steps has appeared on the screen, the next press is stopped once". "Add the whole plan" gathers the same two steps, and is stopped.
   - What it did: it gathered é and ŋ at the first press. It's the same on a later page: with 30 steps, let step 1 change while page 1 is showing, go to the next page, and press step 27's button.
3. **Two invisible characters get no label and no code.** This one is small.
   - Input: gather `U+2800 U+1D159 U+00AD`, look at the next release, and press "Copy the list". U+2800 is the blank braille cell, which people paste as a space.
   - Right answer: a label and a code for all three. NOTES.md says "An invisible character is shown by a label", and README.md says that one that's hard to see is copied by its code. The program itself counts both as having no ink, in a title or a reason.
   - What it did: only U+00AD got them. The other two were put in their tiles and in the copied list as themselves. The mail for declining U+2800 has the blank in front of its code, where the ticket asks for just the code.

### For the owner to decide
These follow from the rules as they're written, or from limits that are known, but could hurt someone.
- **A customer's last mail can say that we won't draw what we've just published.** With the relay down for eight seconds, I declined ŋ, reconsidered, and published it once the relay was back. Ann got "Your characters are ready", and after it "We've decided not to draw these characters for Tern: ŋ". NOTES.md lets a waiting mail outlast reconsidering. Should it outlast publishing?
- **A mail that the relay rejects is given up at once,** and only the log says so. That happened for `552 5.2.2 Mailbox full` and for a bare `550`, though the relay took mail again seconds later. A sending limit, `550 5.4.5`, was tried again after five minutes. Rule 14 and README.md name no such exception.
- **A flood slows the Desk sooner if the font has many declines.** README.md puts the trouble past 3,000 of the longest requests. With 200 earlier declines of ten characters each, 2,500 such requests made the ranking, the declines and the list of requests take 7 to 8 seconds each. With 400 declines, 2,000 requests made them take 19 to 25. Anyone can open the 20 accounts that this needs.
- **A run that touches other characters is read as plain characters, and accepted.** `A-Za-z` gives just `- A Z a z`, and `а-яё` gives `- а я ё`. So the font gains a hyphen and misses its alphabet, unless the designer reads the preview. README.md's table allows this. Should such a word be refused?

## 2027-01-09, of e0251c2

The code is the same as in the review above, so what that found still stands. I looked elsewhere.

### What I tried
I ran the built server with a real SMTP peer, and the page in Chromium. These were right:
- Accounts: inviting someone who is disabled, senior or already a member, joining while invited, two admins demoting each other at once 150 times, a new ADMIN_EMAIL, and mail to seven unusual or international addresses.
- Storage: upgrading data saved by 3caf32a that had invisible names, and eight `kill -9`s during asking and publishing, which lost no request, release or mail. It refused to start on a store that was cut short, missing or in use.
- A decline and a release for 500 customers, who each got one mail for each.
- Privacy in the HTML that the server draws, another person signing in on the same browser, and being demoted or disabled with a screen open.
- Editing in two tabs, editing texts with markup and control characters, several presses on a slow line, and a colleague publishing under an open dialog.
- Searching, filtering and paging a font's requests, a font of about 65,000 characters on the page, and one with 200 releases and 1,000 requests.

I couldn't try `out/backup`, since this toolchain lacks the part that `stet deploy docker` needs.

### Bugs, worst first
1. **Pasting a book into a request freezes the tab for minutes.**
   - Input: a font has `A-Z a-z 0-9 .,;:!?`. A customer opens New request, and pastes 1,000,000 characters of Russian, which is about one long novel. I repeated a paragraph that began `Все люди рождаются свободными и равными`. The form says "Paste what you need to set", and gives no limit.
   - Right answer: within a second or two, either the preview or the message that a request has up to 5,000 characters. The same paste took 1.3 seconds for a font that has those letters.
   - What it did: the tab was frozen for five and a half minutes. It took 3 seconds for 100,000 characters, 15 for 250,000, and nearly a minute for 500,000. Even then, the limit wasn't mentioned until "Send request" was pressed. Reloading is no way out: with 500,000, it brought the text back, and froze for another 51 seconds.
2. **A half-written request can come back with another font chosen, with no warning.** This one is small, since it needs a change to the fonts while the customer is writing.
   - Input: Tern is the only font, and has `A-Z a-z`. A customer opens New request from My requests, where Tern is already chosen, and types a title and `ŋa`. They click Fonts. A designer publishes Plover, with `A-Z a-z ŋ`. The customer presses Back, and then "Send request".
   - Right answer: the form comes back with Tern, or says that its font has changed. SPEC.md has the customer choose the font, and NOTES.md says that it can't be edited afterward.
   - What it did: the title and the text came back, with Plover chosen and no notice. The request was saved for Plover, as Fulfilled, and nothing was waiting for Tern. A reload switches the font in the same way, and so does renaming a font so that it comes first. A font that the customer had picked by hand was kept.

### For the owner to decide
- **Should a byte order mark make two texts different?** It counts as a missing character, but as a space when looking for a repeat. A customer who has asked for `hello` with U+FEFF in front, as from a text file, has an open request. Asking for plain `hello` is then refused with "You’ve already asked for this text", though the font can set it. They can edit the first request instead.
