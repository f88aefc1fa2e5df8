# Notes

## Rules that must always hold
1. A shortened name earns a partner match only when no other listed merchant fits it, a marked one included, whether or not a prefix is read as part of the name.
2. An intermediary's prefix alone never earns a partner match.
3. The labeled pieces and their separators, put back together, are exactly the original field.
4. A match is never a guess: the partner has a listed name that the merchant piece spells, or begins to.
5. No record is lost, repeated or altered, and each unmatched one is counted in exactly one group.
6. The groups that need an alias come first, and the one with the most records is on top.
7. An intermediary followed by nothing but a listed town, whole or cut off, never earns a shortened match.
8. What follows a name field, and which codes end a description, never changes a record's status, partner or group.
9. Only a marked name, spelled in full, takes further words as an outlet's name.
10. No outlet matches where the description spells a longer prefix, or another merchant's longer name, from the marked name's start.
11. No shortened form in a group has more records than the group's own name.

These hold under every layout.

## Other rules
**Layouts**
- Only a description's name field, or what comes before its codes, is judged. The rules below speak of that part, and what they say of `--width` goes for the size of a `name` or `whole` layout.
- Codes never start inside one of the listed prefixes that open a description, with its punctuation or without. Such a description has too few codes and is judged whole. So with the prefix AMAZON PAY and one code, a bare AMAZON PAY is `no_merchant`, and AMAZON US matches a listed Amazon.
- Those prefixes follow one another from the start, and each ends a word. A prefix's first letter is inside it, so with the prefixes `PAYPAL *` and `SQ *`, PAYPAL SQ has no code.
- A name field is judged by itself even if it ends inside a prefix.
- Punctuation around what follows a name field is padding. So the `+` of +1 800 555 0199 is in the separator before the town.
- A name field takes in the accents of its last letter, even past its size. An accent on a space or on punctuation doesn't lengthen it.
- No town is looked for in a name field, for a split or a rival. Words after a branch there belong to the branch. A town or a prefix there is still no shortened name, so `SQ *SEATTLE` is `unknown`.
- Any white space counts as a space around a code or a source, a tab or a no-break space included. Punctuation isn't a word, so BP is the first word of `* BP`, and no code.
- Under `whole`, a very short town is tried only for a full field that's still `unknown` once it has tried taking in its prefix. The name before the town may take in that prefix too. No branch may come between them, and the longest such name overrules the others.
- Groups span all sources. Each record's own layout decides whether its name could be shortened. A group's example is a whole description.
- A kind is in lower case, and spaces around a kind or a size are ignored. A size that's too large for `--width` is refused too.

**Names**
- The listed merchants are the partners and the others. A look-alike that's on neither list can't stop a match.
- A shortened name has lost its end. An abbreviation such as SBUX needs an alias.
- A shortened name needs six letters, unless `--shortest` says otherwise.
- `--width` is optional. Without it, a full name that ends a word is taken as complete, so UBER matches Uber though Uber Eats is listed.
- Names are compared by their letters and digits, without case or accents. So `&` isn't AND, and Müller is MULLER but not MUELLER.
- Extra words after a listed name stop a match, unless they're a branch or a town, or the name is marked for outlets.
- A full name overrules splits whose name is shorter, so CAFE LONDON matches Cafe London over a listed Cafe in London. Any other split that fits a different merchant makes the record ambiguous, as Shell London Road does for SHELL LONDON.
- A split fits a merchant if its name is the merchant's, or starts it and is long enough to be a shortened name. A town's or a prefix's letters count here, so London Deli stops LONDON BATH from matching London Bathrooms.
- A shortened rival in another split needs `--shortest` letters, so ACME BATH matches Acme Bathrooms though Acme Tools is listed. If its town is cut off too, each needs that many, so WHOLE FOODS M matches Whole Foods Market though it could be Whole Foods Cafe in Manchester.
- A merchant's whole name fits before the start of a listed town, even one letter of it, unless `--width` shows that nothing was cut off. So Shell stops SHELL L from matching Shell London Road.
- A whole name that goes past the merchant piece and ends a word fits whatever follows it. So Studio 360 stops STUDIO 360 LITTLE NECK from matching Studio, even if that town isn't listed.
- A name that begins with words of the intermediary is a rival too, whole or shortened. With the prefix CLOVER, Clover Market stops CLOVER MARKET from matching Market Basket.
- A shortened match, even a `not_partner`, is `ambiguous` if the longest marked name that begins its merchant piece, in full and ending a word, is marked for another merchant. So a marked Marriott stops MARRIOTT DOWNTOWN from matching Marriott Downtown Deli.
- So it is if the piece is another merchant's whole name and then just the word STORE, STR, BRANCH, UNIT, NO or NR, whole or cut off. A branch or a town may follow the piece. So Dollar Tree stops DOLLAR TREE ST SEATTLE from matching Dollar Tree Studios.
- Both of those hold after a prefix that the piece has taken in, too. The name before STORE may also begin with words of the intermediary.
- An alias counts as a full name, so adding a group's name settles its records. A record stays ambiguous if another merchant's longer name may have been cut off there: where the name runs into the next piece or is in a full field, or where that merchant fits more of the description than the alias does. A group's shortened forms can be stopped as any shortened name is.
- A listed town isn't a shortened merchant's name, and nor is the start of a prefix. That also holds after a prefix that has lost its punctuation, as in PAYPAL LONDON.
- No shortened name matches when all the letters and digits after the intermediary, if there is one, spell a listed town or the start of one, its region included. So `SQ *SAN FRANC` is split as if no listed name began that way. The town may also begin at a later word of the intermediary, as in `SQ *CLOVER VALLEY`, unless that's a prefix with its punctuation. It can't begin with the first prefix, so with the prefix CLOVER, CLOVER VALLEY can be a shortened Valley Farm though Clover Valley is a listed town. Full names and aliases still match there, unless a rival stops them.
- A record adds at most five candidates to its group.
- With `--width`, a field is full if it's at most one character short, not counting ASCII spaces at its end.

**Outlets**
- `yes` in a merchant list's optional column `outlets` marks that row's name, and none of the merchant's other names. A blank or `no` doesn't, and doesn't undo another row's `yes`. Case and surrounding spaces are ignored, and anything else is refused with its line number.
- A record that would be `unknown` matches when its merchant piece begins with a marked name, in full and ending a word. The longest is taken. This is tried last, after taking in a prefix and after a very short town.
- The merchant piece becomes just that name, and the further words become the branch or join it at the front. The intermediary and the town stay as they are.
- Other merchants stop it as they stop any full name. The record is then `ambiguous`, with the same new pieces, and is grouped under the marked name.
- So does another merchant's longer name, from where the marked name starts, if the description spells it whole, even running into more. Unless `--width` shows that nothing was cut off, it's enough that the marked name and its whole next word are the start of it. That word is the description's whole word, even if a town or a number runs into it. So with the prefix `AMAZON PAY *`, AMAZON PA SEATTLE stays `unknown`, but a marked Amazon matches AMAZON PASEATTLE.
- There's no outlet where a longer listed prefix meets either of those conditions, with its punctuation or without, whatever merchants do too. The record stays `unknown`, split as without the mark. So with the prefix `AMAZON PAY *`, a marked Amazon matches AMAZON PRIME, but not AMAZON PA or AMAZON PAYMENTS.
- A marked name doesn't take in a prefix. So with the prefix CLOVER, a marked Clover Food Lab matches CLOVER FOOD LAB, but CLOVER FOOD LAB KENDALL stays `unknown`.
- The name has to be within the merchant piece. So a marked Gym 360 Yoga doesn't match GYM 360 YOGA SOHO, whose piece is GYM.
- A marked name that has only the letters of prefixes takes no words, by rule 2. So PAYPAL JOES stays `unknown` though PayPal is marked.

**Prefixes**
- The intermediary's prefix has to end a word. Several may be stacked, and together they're the intermediary.
- An intermediary's own name never matches, even if it's listed as a partner, and even in `PAYPAL *PAYPAL`.
- A prefix without its punctuation stays in the merchant piece, as in SP PLUS. Its letters don't count toward a match, however many are stacked, and even if the last runs into the branch or the town. A piece that has no other letters is `no_merchant`.
- When a record would otherwise be `unknown`, and its intermediary's last prefix is listed without punctuation at its end, that prefix may begin a listed name, whole or shortened. With the prefix CLOVER, CLOVER FOOD LAB matches Clover Food Lab. The prefix is then in the merchant piece, under the rules for one that has lost its punctuation. If no name is recognized that way, it stays the intermediary.
- A `no_merchant` record doesn't take in its prefix. So CLOVER BOSTON and CLOVER 360 don't match partners that are called just that.
- Such a record is `ambiguous` if another merchant fits, or is a rival, with the prefix or without it. A full name still overrules shorter splits, and is still taken as complete, so Clover Food Lab Express stops CLOVER FOOD LAB only where Uber Eats would stop UBER.
- A prefix with its listed punctuation is always the intermediary, even if it's listed without that too. So `SP *RING` isn't Spring.
- A piece isn't a shortened name if it could be just prefixes and digits, and then a listed town or the start of another prefix. No separators are needed for that, and the town may be cut off to `--shortest` letters: PAYPALLONDON, PAYPAL24, PAYPAL SAN FRANC.
- Prefixes inside a word are discounted no further. So SPOTIF matches Spotify, SPIN matches Spin, PAYPALC matches PayPal Credit, and PAYPALGOOGLE a partner called exactly PayPal Google.

**Branches and towns**
- A branch is a number, which may follow a joined letter (T-1234) or STORE, STR, BRANCH, UNIT, NO or NR. So is a word that has a digit and follows `*` or `#`.
- One or two digits that are joined to an unlisted name stay part of it, as in CAFE24.
- Words after the last branch that's marked, or has three digits or more, belong to the branch if a listed town follows. Otherwise they're the town, though it's not listed. That branch has to end a word.
- The last marked branch (by `#`, `*` or a word such as STORE) may end the name in the same way, whatever unmarked numbers follow, as in STARBUCKS #123 HWY 101 SEATTLE. If no listed name is recognized, the name ends there. A number that goes straight on, as in `*800-555-0199 CA 94103`, is all one branch. After a `*`, one that has spaces needs seven digits for that if a later long number follows, so `*800 555 0199 CA 94103` is kept whole. Two short numbers stay apart there, so the branch of `*12 34 HWY 101` is 12.
- A word such as NO or STORE marks a branch even when a long number comes later. So an unlisted CHINA NO 1 GRILL 00421 matches a listed China. So does CHINA NO 1 BUFF HWY 101, though China No 1 Buffet is listed, since no split ends at BUFF.
- Unlisted words are a town only after such a branch. Anywhere else they're part of the name, so SBUX0042LITTLE NECK is unknown.
- A region is part of the town piece. A town that a name runs into needs four letters.

**Groups**
- Records are grouped by status and merchant name, whatever their intermediary, branch and town. Groups are ranked by their records, and amounts are ignored. Those of one size are ordered by status and then by name.
- An unknown name joins a longer unknown one if it could be a shortened form of that and of no other group's name, and has no more records than that name has by itself. So three SUBWAY stay apart from one SUBWAY TILE CO.

**Files**
- Headings are found whatever their case, in any alphabet, so AÇIKLAMA is açıklama and STRASSE is Straße. Accents count, whether they're typed as one character or two. Blank lines are skipped, and so are a list's empty rows.
- A malformed row stops the run, with its line number. Standard output may have earlier rows by then.
- A list is refused if a name has no letters or digits, an id is blank, or an id is on both merchant lists. Records are refused if they already have one of the added columns.
- An output may not be an input. If both outputs are one file, the labeled records are kept and the run fails. Standard output counts when it's redirected to a file.
