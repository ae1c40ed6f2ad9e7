# Notes

## Open questions
- **Should a designer's own change to a plan ever stop them?** It doesn't. But a plan doesn't say who
  changed it, so the first plan that's shown after their own save is taken as their own work. That
  hides someone else's change if it reaches the page only with that plan, which is a gap in rule 11.
  Stopping a press after their own changes too would close it.

## Rules that must always hold
There are three kinds of people. Anyone can join as a **customer**, with no invitation. The **admin**
comes from the server's settings, and makes **designers**. An admin can do all that a designer can,
and a designer all that a customer can. A visitor who hasn't signed in sees nothing.

| | Customer | Designer |
|-|-|-|
| Published fonts and their releases | Sees | Sees and changes |
| A font with no release yet, and any font's next release | Never sees | Sees and changes |
| Their own requests | Makes, sees, edits and withdraws | The same |
| Other people's requests, and the ranking | Never sees | Sees, and can't change |
| A plan for a release | Never sees | Sees, and gathers from |
| How many requests each account has | Never sees | Sees |
| Why a character was declined | Sees, if one of their requests needs it | Sees and changes |

A **character** is a Unicode code point, after composing. A **twin** is one that NFC would change when
it stands alone, such as the ohm sign U+2126 or the variant kanji U+FA19. Composing keeps each twin as
it is, joins nothing to it, and puts the text between twins in NFC. That goes for requests, their
previews and marked text, the ranking, repeats and designers' lists.

1. My request is fulfilled exactly when every character in its text, apart from white space, is in a
   published release of its font. A capital and its small letter are different characters. Invisible
   characters count, such as a joiner or a soft hyphen. Composing may join a letter to its accents,
   but a twin that I typed is always needed as itself.
2. Nothing that I see as a customer depends on characters or fonts that haven't been published.
3. No other customer sees my text, or can tell that I've asked.
4. Nobody else can change or withdraw my request, or make one in my name.
5. Missing characters are ranked by the requests that each would complete by itself, and then by the
   requests that it would help. A request counts once for a character, however often it uses it.
   The number of customers is shown beside those, and doesn't change the order.
6. Only designers change fonts, prepare and publish releases, and decline characters.
7. A published release never disappears, and never gains a character. It only loses one by showing it
   as struck. A designer can strike one that was listed by mistake, which may reopen a request.
8. A declined character always comes with a reason, and declining it never fulfills a request.
9. A designer publishes just the characters that they were looking at, and never someone else's change
   to the list that they had open without being warned first.
10. A list that's accepted gives only characters that I typed, or that are in a run or a code that I
    typed. One that's refused changes nothing.
11. Gathering from a plan adds just the characters that I was looking at, and the next release then
    completes exactly as many more requests as those steps said. I never gather someone else's change
    to the plan that I had open without being warned first.
12. A plan stays within my budget, and has no character twice, and none that's published, in the next
    release or declined.
13. Nothing that a customer sees depends on a plan, until its characters are published.
14. When a character that my request needs is declined, I get one mail for that decline, with its
    reason, unless my account is disabled or the relay rejects it for good.
15. A decline that's refused mails nobody.
16. My request is saved for the font that I was writing it for. A half-written one comes back with the
    font that it had, whether I picked that or it was offered.
17. No list of characters gives an invisible one as a blank.

## Other rules
- é is one character however it was typed, so a font that has e and a loose accent still lacks it.
  Yoruba's ẹ́ has no composed form, so it needs ẹ and the accent.
- Requests are measured afresh each time they're read. Only publishing and declining send mail about
  them, so reconsidering sends none, and nor does making or editing a request after a decline.
- An invisible character is shown by a label, is copied and mailed as just its code, and can be released
  or declined like any other. Besides joiners, controls and the like, those are U+2800, U+FFFC, U+13441,
  U+13442 and U+1D159, which have no ink.
- "Helps" includes the requests that a character completes. Ties go in Unicode's order. The ranking
  shows its first 1,000 characters.
- A character stays in the ranking until it's published, even if it's in the next release. "Look past
  the next release" ranks what would be left.
- "Better together" suggests up to three sets, each of which is all that some request lacks. It tries
  the 200 smallest, and none that has a declined character or is all in the next release.
- A published font has a **plan** for any budget from 1 to 500 characters, which is 20 at first. Any
  other budget is refused, and looking at a plan saves nothing.
  - It starts from the published characters and the next release. It considers the requests that the
    ranking counts and that would still lack something, unless they'd still lack a declined character.
  - At each step, each remaining request offers the set that it still lacks. Of the different sets that
    fit in what's left of the budget, the 200 smallest are tried, and those of one size go in Unicode's
    order. The step takes the one that completes the most remaining requests for each character in it.
    A tie goes to the one that completes more, and then by Unicode's order. The plan ends when no set
    fits, and is never padded.
  - "Both cases", which is on at first, adds its characters' partners to each set before sizes are
    compared. Two characters are **partners** if Unicode's simple case mappings turn each into the
    other, so ß, ı, ς and the ohm sign have none. Titlecase doesn't count, so ǅ has none either. A
    partner is left out if it's published, in the next release, declined or in an earlier step.
    Otherwise it costs one, and can complete requests.
  - Each step shows its characters in Unicode's order, the requests that it newly completes, and the
    running totals of both. The plan says how much of the budget is unused, and an empty one says
    whether nothing is left to complete, or nothing fits. It keeps up with changes.
  - A designer can gather the whole plan, or up to any step. That's refused, and changes nothing, if
    the plan for the same budget and switch no longer begins with those steps, with the same
    characters and counts, or if the font would pass its limit.
  - Every button is stopped once if someone else has changed any step that it would add, even if the
    button is new or on another page, or the designer has been to another section since. A change to
    later steps alone doesn't stop it. Once they've been warned of a step, no button stops for it.
  - Gathering from the plan, or changing the budget or the switch, starts afresh. The designer's other
    changes on that screen don't stop them, and don't excuse an earlier one by someone else.
  - Steps are shown 25 to a page. The budget and the switch are kept in the address.
- The plan's characters, and the next release's, can each be copied as a complete list, for which any
  list field gives exactly those characters. A plan's are in the order of its steps.
- A decline is for one font. A declined character leaves the ranking but is still missing, so no other
  character completes a request that needs it. A request is "Partly declined", or "Declined" if that's
  true of all that it lacks, and then it isn't counted as waiting.
- A reason, a title, a version and the name of a font or a person each need a character that can be
  seen, and not just spaces, joiners or loose accents. One that was saved without any reads "No reason
  was given.", "Untitled", the release's number such as "#3", "Unnamed font" or "No name".
- A character that's in the next release can't be declined. One that's declined can be added to it,
  and customers go on seeing it as declined until it's published.
- Gathering a list skips what's already published.
- If someone else has changed the next release since a designer opened the font's screen, their next
  "Publish" is stopped once, whether the change came before or after the dialog opened.
  - They're told which characters were added, which were taken out, and which a colleague has already
    published: up to 20 of each, and how many more.
  - Their own changes on that screen never stop them, and don't excuse a colleague's, even if they
    type a character that the colleague had added. Their own in another tab count as a colleague's.
  - A change that has since been undone, by anyone, stops nothing.
- `ŋ,a-z` is accepted as five characters, with no run, since its comma follows neither a run nor a code.
- A font has up to 65,535 characters. No two fonts share a name, and no two of a font's releases share
  a version, whatever their case, the kind or amount of space between words, or invisible characters.
  Only a font with no release can be deleted.
- A request has up to 5,000 characters, and not just white space. A customer can keep 100, and can't ask
  twice for the same words in the same font, however their accents were typed. A byte order mark acts as
  a space when looking for such a repeat. A request that the font can already set is fulfilled at once.
- The forms for making and editing a request give the limit of 5,000 from the start. For a longer text,
  up to 1,000,000 characters, they say within two seconds that it's too long, in place of the preview.
  The text is never cut, and sending it is refused. Past 50,000 bytes, the field doesn't wrap its lines.
- A request's title and text can be edited, but not its font. Its progress counts the releases since
  it was first made.
- When a release fulfills a customer's requests, they get one mail, which has none of their text.
- The mail for a decline goes to each customer with a request for that font that needs a character
  which it newly declines. The form for declining says that they'll be mailed.
  - Its subject is "We've declined some characters". It gives the font's name, the newly declined
    characters that their requests need, the whole reason, how many of their requests need any of
    those characters, and a link to their requests. It has no request's title or text.
  - It lists only its customer's own characters, since the rest could show what someone else asked for.
  - The characters are in Unicode's order, each with its code, as in `ŋ U+014B`. One that a copied list
    would give by its code has just the code. After 20, it says how many more there are.
  - It says how things stood at the decline, and is still sent if that has since been reconsidered, or
    its characters have been published. So mails can arrive out of order.
- Both mails wait out a restart, or up to three days without the relay. Neither goes to an account that
  was disabled at the time, or is when the mail's turn comes.
- A mail that the relay rejects for good is logged, and isn't tried again.
- A font's screen at the Desk shows the names of all six sections without sideways scrolling, even on
  a phone.
- While an account is disabled, its requests are left out of designers' lists and counts, apart from
  People. That counts all of an account's requests in all fonts, whatever their status, and can be
  sorted by that number. It opens during a flood that's too large for the Desk.
