# Notes

## Open questions
- **What is one character?** We take it to be a Unicode code point, once the text is in its composed
  form (NFC). So é is one character however it was typed, and a font that has e and a loose accent
  still lacks it. Yoruba's ẹ́ has no composed form, so it needs ẹ and the accent. A few twins become
  one as well, such as the ohm sign and the Greek Ω.
- **Do invisible characters count?** The brief ignores only white space, so a joiner or a soft
  hyphen counts, and is shown by a label. A designer can release it or decline it like any other.
- **Requests or people?** The brief speaks of satisfying the most people, but ranks by requests. We
  rank by requests, and show the number of customers beside them.
- **Can a published list be wrong?** It's typed by hand, so we think so. A designer can strike a
  character from its release, and then a request that was fulfilled can be open again.

## Rules that must always hold
There are three kinds of people. Anyone can join as a **customer**. The **admin** comes from the
server's settings, and makes **designers**. An admin can do all that a designer can, and a designer
all that a customer can. A visitor who hasn't signed in sees nothing.

| | Customer | Designer |
|-|-|-|
| Published fonts and their releases | Sees | Sees and changes |
| A font with no release yet, and any font's next release | Never sees | Sees and changes |
| Their own requests | Makes, sees, edits and withdraws | The same |
| Other people's requests, and the ranking | Never sees | Sees, and can't change |
| Why a character was declined | Sees, if one of their requests needs it | Sees and changes |

1. My request is fulfilled exactly when every character in its text, apart from white space, is in a
   published release of its font. A capital and its small letter are different characters.
2. Nothing that I see as a customer depends on what designers haven't published.
3. No other customer sees my text, or can tell that I've asked.
4. Nobody else can change or withdraw my request, or make one in my name.
5. Missing characters are ranked by the requests that each would complete by itself, and then by the
   requests that it would help. A request counts once for a character, however often it uses it.
6. Only designers change fonts, prepare and publish releases, and decline characters.
7. A published release never disappears, and never gains a character.
8. A declined character always comes with a reason, and declining it never fulfills a request.
9. A designer publishes just the characters that they were looking at.
