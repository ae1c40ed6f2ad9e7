# Notes

## Rules that must always hold
There are three kinds of people. Anyone can join as a **customer**, with no invitation. The **admin**
comes from the server's settings, and makes **designers**. An admin can do all that a designer can,
and a designer all that a customer can. A visitor who hasn't signed in sees nothing.

| | Customer | Designer |
|-|-|-|
| Published fonts and their releases | Sees | Sees and changes |
| A font with no release yet, and any font's next release | Never sees | Sees and changes |
| Their own requests | Makes, sees, edits and withdraws | The same |
| Other people's requests, and the ranking | Never sees | Sees, and can't change |
| A plan for a release | Never sees | Sees, and gathers from |
| How many requests each account has | Never sees | Sees |
| Why a character was declined | Sees, if one of their requests needs it | Sees and changes |

A **character** is a Unicode code point, after composing. So é is one however it was typed, and a font
that has e and a loose accent still lacks it. Yoruba's ẹ́ has no composed form, so it needs ẹ and the
accent. A **twin** is a character that NFC would change when it stands alone, such as the ohm sign
U+2126 or the variant kanji U+FA19. Composing keeps each twin as it is, joins nothing to it, and puts
the text between twins in NFC. That goes for requests, their previews and marked text, the ranking,
repeats and designers' lists.

1. My request is fulfilled exactly when every character in its text, apart from white space, is in a
   published release of its font. A capital and its small letter are different characters, and a twin
   that I typed is always needed as itself.
2. Nothing that I see as a customer depends on a plan, or on characters or fonts that haven't been
   published.
3. No other customer sees my text, or can tell that I've asked.
4. Nobody else can change or withdraw my request, or make one in my name.
5. Missing characters are ranked by the requests that each would complete by itself, and then by the
   requests that it would help, which include those. A request counts once for a character, however
   often it uses it. The number of customers is shown beside those, and doesn't change the order.
6. Only designers change fonts, prepare and publish releases, and decline characters.
7. A published release never disappears, and never gains a character. It only loses one by showing it
   as struck. A designer can strike one that was listed by mistake, which may reopen a request.
8. A declined character always comes with a reason, and declining it never fulfills a request.
9. A designer publishes just the characters that they were looking at, and never someone else's change
   to the list that they had open without being warned first.
10. A list that's accepted gives only characters that I typed, or that are in a run or a code that I
    typed. One that's refused changes nothing.
11. Gathering from a plan adds just the characters that I was looking at, and the next release then
    completes exactly as many more requests as those steps said. I never gather someone else's change
    to the plan that I had open without being warned first.
12. A plan stays within my budget, and has no character twice, and none that's published, in the next
    release or declined.
13. When a character that my request needs is declined, I get one mail for that decline, with its
    reason, unless my account is disabled or the relay rejects it for good. A decline that's refused
    mails nobody.
14. My request is saved for the font that I was writing it for. A half-written one comes back with the
    font that it had, whether I picked that or it was offered.
15. An invisible character is needed, released and declined like any other, and no list of characters
    gives it as a blank. It's shown by a label, and is copied and mailed as just its code. That goes
    for joiners, soft hyphens, controls and the like, and for U+2800, U+FFFC, U+13441, U+13442 and
    U+1D159, which have no ink.

## Other rules

### Requests
- A request has up to 5,000 characters, and not just white space. One that the font can already set is
  fulfilled at once. The forms give the limit from the start. For a longer text, up to 1,000,000
  characters, they say within two seconds that it's too long, in place of the preview. The text is never
  cut, and sending it is refused. Past 50,000 bytes, the field doesn't wrap its lines.
- A customer can't ask twice for the same words in the same font, however their accents were typed. A
  byte order mark acts as a space when looking for such a repeat.
- A request's font can't be edited, and its progress counts the releases since it was first made.
- While an account is disabled, its requests are left out of designers' lists and counts, apart from
  People. That counts all of an account's requests in all fonts, whatever their status.

### Fonts and names
- A font has up to 65,535 characters. Gathering a list skips those that are already published.
- No two fonts share a name, and no two of a font's releases share a version, whatever their case, the
  kind or amount of space between words, or invisible characters.
- Only a font with no release can be deleted.
- Spaces, joiners and loose accents alone don't make a reason, a title, a version or the name of a font
  or a person. One that was once saved that way reads "No reason was given.", "Untitled", the release's
  number such as "#3", "Unnamed font" or "No name".
- A font's screen at the Desk shows the names of all six sections without sideways scrolling, even on
  a phone.

### The ranking and declines
- A character stays in the ranking until it's published, even if it's in the next release. "Look past
  the next release" ranks what would be left.
- "Better together" suggests up to three sets, each of which is all that some request lacks. It tries
  the 200 smallest, and none that has a declined character or is all in the next release.
- A decline is for one font. A declined character is still missing, so no other character completes a
  request that needs it. A request that lacks only declined characters isn't counted as waiting.
- A character that's in the next release can't be declined. One that's declined can be added to it,
  and customers go on seeing it as declined until it's published.

### Plans
- The budget is 20 at first, and "Both cases" is on. Both are kept in the address. Looking at a plan
  saves nothing.
- A plan starts from the published characters and the next release. It considers the requests that the
  ranking counts and that would still lack something, unless they'd still lack a declined character.
- At each step, each remaining request offers the set that it still lacks. Of the different sets that
  fit in what's left of the budget, the 200 smallest are tried, and those of one size go in Unicode's
  order. The step takes the one that completes the most remaining requests for each character in it.
  A tie goes to the one that completes more, and then by Unicode's order. The plan ends when no set
  fits, and is never padded.
- "Both cases" adds its characters' partners to each set before sizes are compared. Two characters are
  **partners** if Unicode's simple case mappings turn each into the other, so ß, ı, ς and the ohm sign
  have none. Titlecase doesn't count, so ǅ has none either. A partner is left out if it's published, in
  the next release, declined or in an earlier step. Otherwise it costs one, and can complete requests.
- Each step shows its characters, the requests that it newly completes, and the running totals of both.
  Steps are shown 25 to a page, and a copied plan has all of them in their order. An empty plan says
  whether nothing is left to complete, or nothing fits. A plan keeps up with changes.
- Gathering from a plan is refused if a step's characters or counts have changed, or if the font would
  pass its limit.

### Stopped presses
Once a designer has a font's screen open, someone else's change stops one press of "Publish" or of a
plan's button, by rules 9 and 11. Their own changes on that screen never stop them, and don't excuse an
earlier one by someone else. Their own in another tab count as someone else's.

| | "Publish" | A plan's button |
|-|-|-|
| It's stopped by | Any change to the next release, before or after the dialog opened | A change to any step that it would add |
| Even if | They type a character that the colleague had added | The button is new or on another page, or they've been to another section since |
| But not by | A change that anyone has since undone | A change to later steps alone |
| The warning | Lists what was added, taken out and already published: up to 20 of each, and how many more | Covers that button's steps, so no other button stops for them |
| It starts afresh | When they publish | When they gather from the plan, or change the budget or the switch |

### Mail about requests
- Only publishing and declining send mail about requests. So reconsidering sends none, and nor does
  making or editing a request after a decline.
- Each customer gets one mail for a release that fulfills any of their requests, and one for a decline
  that holds any back. It says how many, and links to their requests. It has no request's title or text.
- A mail says how things stood at the time, and waits out a restart, or up to three days without the
  relay. So mails can arrive out of order, and a decline's is still sent if that has since been
  reconsidered, or its characters have been published.
- No mail goes to an account that was disabled at the time, or is when the mail's turn comes. One that
  the relay rejects for good is logged, and isn't tried again.
- A decline's mail has the subject "We've declined some characters". It lists only its customer's own
  characters, since the rest could show what someone else asked for. Each has its code, as in
  `ŋ U+014B`, and one that a copied list would give by its code has just that. The form for declining
  says that customers will be mailed.
