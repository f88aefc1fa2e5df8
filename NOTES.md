# Notes

## Rules that must always hold
1. A shortened name earns a partner match only when no other listed merchant fits it, a chain included, whether or not a prefix is read as part of the name.
2. An intermediary's prefix alone never earns a partner match.
3. The labeled pieces and their separators, put back together, are exactly the original field.
4. A match is never a guess: the partner has a listed name that the merchant piece spells, or begins to.
5. No record is lost, repeated or altered, and each unmatched one is counted in exactly one group.
6. The groups that need an alias come first, and the one with the most records is on top.
7. An intermediary followed by nothing but a listed town, whole or cut off, never earns a shortened match.
8. What follows a name field, and which codes end a description, never changes a record's status, partner or group.
9. Only a chain's name, spelled in full, takes further words as an outlet's name.
10. No outlet matches where the description spells a longer prefix, or another merchant's longer name, from the start of the chain's name.
11. No shortened form in a group has more records than the group's own name.

These hold under every layout.

## Other rules
**Names**
- Names are compared by their letters and digits, without case or accents. So `&` isn't AND, and Müller is MULLER but not MUELLER.
- Extra words after a listed name stop a match, unless they're a branch or a town, or the name is a chain's.
- A record that's `unknown` tries taking in its last prefix, then a very short town, and then an outlet. The first that finds a listed name decides.
- A field is full if it's at most one character short of its width, not counting ASCII spaces at its end.
- A full name, such as an alias, is taken as complete unless it runs into the next piece or is in a full field. There, another merchant's longer name makes the record `ambiguous`.

**Rivals**

Another listed merchant makes a record `ambiguous`, even one that would be `not_partner`, in each of these cases.
- It fits another split, as Shell London Road does for SHELL LONDON. But a full name overrules splits whose name is shorter, so CAFE LONDON matches Cafe London over a Cafe in London.
  - To fit, its name has to be the split's, or start with it where that's long enough to be a shortened name. A town's or a prefix's letters count, so London Deli stops LONDON BATH from matching London Bathrooms, but Acme Tools doesn't stop ACME BATH.
  - A cut-off town needs `--shortest` letters too, so a Whole Foods Cafe in Manchester doesn't stop WHOLE FOODS M.
- Its whole name comes before the start of a listed town, even one letter of it, unless the field has room to spare or a longer full name overrules it. So Shell stops SHELL L from matching Shell London Road.
- Its whole name goes past the merchant piece and ends a word, whatever follows. So Studio 360 stops STUDIO 360 LITTLE NECK from matching Studio.
- Its name, whole or shortened, begins with words of the intermediary. With the prefix CLOVER, Clover Market stops CLOVER MARKET from matching Market Basket.
- The match is shortened, and the merchant is the chain with the longest name that begins the piece, in full and ending a word. So a chain Marriott stops MARRIOTT DOWNTOWN from matching Marriott Downtown Deli.
- The match is shortened, and the piece is the merchant's whole name and then just a word that marks a branch, whole or cut off. That name may begin with words of the intermediary. So Dollar Tree stops DOLLAR TREE ST SEATTLE from matching Dollar Tree Studios.
- The merchant piece has taken in a prefix, and the merchant fits or is one of these rivals, with that prefix or without.

**Prefixes**
- The intermediary's prefix has to end a word, and the longest is taken. Several may be stacked, and together they're the intermediary.
- A prefix with its listed punctuation is always the intermediary, even if it's listed without that too. So `SP *RING` isn't Spring.
- A prefix that has lost its punctuation stays in the merchant piece, as in SP PLUS. Its letters don't count toward a match, however many are stacked, and even if the last runs into the branch or the town. A piece that has no other letters is `no_merchant`, so `PAYPAL *PAYPAL` doesn't match a listed PayPal.
- If the intermediary's last prefix is listed without punctuation, an `unknown` record may take it in as the start of a listed name, whole or shortened. With the prefix CLOVER, CLOVER FOOD LAB matches Clover Food Lab. The prefix then counts as one that has lost its punctuation. A `no_merchant` record takes in none, so CLOVER BOSTON and CLOVER 360 don't match partners that are called just that.

**What isn't a shortened name**
- A listed town isn't one, and nor is the start of a prefix, even after a prefix that has lost its punctuation, as in PAYPAL LONDON.
- By rule 7, `SQ *SAN FRANC` is split as if no listed name began that way. That holds with a region, or with no intermediary. The town may also begin at a later word of the intermediary, as in `SQ *CLOVER VALLEY`, but not at its first word or at a prefix with its punctuation. Full names still match there.
- A piece isn't one if it could be just prefixes and digits, and then nothing, a listed town or the start of another prefix. No separators are needed, and the town may be cut off to `--shortest` letters: PAYPALLONDON, PAYPAL24, PAYPAL SAN FRANC. Otherwise no prefix is looked for inside a word, so SPOTIF matches Spotify, and PAYPALGOOGLE matches a partner called exactly that.

**Branches and towns**
- A branch is a number, which may follow a joined letter (T-1234) or STORE, STR, BRANCH, UNIT, NO or NR. So is a word that has a digit and follows `*` or `#`. A branch after one of those words or signs is *marked*.
- One or two digits that are joined to an unlisted name stay part of it, as in CAFE24.
- Words after the last branch that's marked, or has three digits or more, belong to the branch if a listed town follows. Otherwise they're the town, though it's not listed. That branch has to end a word, so SBUX0042LITTLE NECK is `unknown`. Unlisted words anywhere else are part of the name.
- The last marked branch may end the name in the same way, whatever unmarked numbers follow, as in STARBUCKS #123 HWY 101 SEATTLE. If no listed name is recognized, the name ends there. So CHINA NO 1 BUFF HWY 101 matches China though China No 1 Buffet is listed, since no split ends at BUFF.
- A marked number that goes straight on is all one branch, as in `*800-555-0199 CA 94103`. After a `*` and before a later long number, it needs seven digits to go on past a space. So `*800 555 0199 CA 94103` is kept whole, but two short numbers stay apart, and the branch of `*12 34 HWY 101` is 12.
- A region is part of the town piece. A town that a name runs into needs four letters.

**Outlets**
- A blank or `no` under `outlets` makes no chain, and doesn't undo another row's `yes`. Case and surrounding spaces are ignored, and anything else is refused with its line number.
- The longest chain's name that begins the merchant piece and ends a word becomes that piece. The further words join the branch at its front, and the intermediary and the town are those of the unknown record. So a chain Gym 360 Yoga misses GYM 360 YOGA SOHO, whose piece is GYM, and a chain Clover Food Lab misses CLOVER FOOD LAB KENDALL.
- A chain's name that has only the letters of prefixes takes no words, so PAYPAL JOES is `unknown` though PayPal is a chain.
- A description *goes on toward* a longer name if, from the start of the chain's name, it spells all of it, even running into more. Unless the field has room to spare, it's enough that the chain's name and the next word are the start of it. That word is the description's whole word, even if a town or a number runs into it.
- An outlet is `ambiguous` if it has a rival as any full name may, or goes on toward another merchant's name. It keeps its new pieces, and is grouped under the chain's name.
- There's no outlet where it goes on toward a prefix, with its punctuation or without, and the record is `unknown`. So with the prefix `AMAZON PAY *`, a chain Amazon matches AMAZON PRIME and AMAZON PASEATTLE, but not AMAZON PA SEATTLE or AMAZON PAYJOES.

**Layouts**
- Only a name field, or what comes before the codes, is judged, and the other rules speak of that part. The rest joins the town piece, listed or not, and punctuation around it is padding. The size of a `name` or `whole` layout counts as `--width`, and under `codes` the width is unknown.
- A name field is judged by itself, even if it ends inside a prefix. It takes in the accents of its last letter, even past its size, but not an accent on a space or on punctuation.
- No town is looked for in a name field, for a split or a rival, so words after a branch belong to the branch. A town there is still no shortened name, so `SQ *SEATTLE` is `unknown`.
- A code is two or three letters from A to Z in either case, or five digits. White space of any kind comes before each, and only that after the last. A description with too few is judged whole.
- The first word is never a code, and punctuation isn't a word, so `* BP` has none. Nor does a code start at or inside any of the listed prefixes that open a description, one after another and each ending a word, with their punctuation or without. So with the prefix AMAZON PAY and one code, AMAZON PAY is `no_merchant`, and AMAZON US matches Amazon.
- Under `whole`, a full field that's still `unknown` may be a listed name in full, and straight after it a word that begins the start of a listed town, however short. The name may take in its prefix, and the longest such name overrules the others.
- Sources are compared exactly, after trimming white space, and each may have one row. If no row names a source, the records needn't have that column.
- A kind is in lower case, and spaces around a kind or a size are ignored. A size is a whole number from 1 up, and one that's too large for `--width` is refused.

**Groups**
- Records are grouped by status and merchant name, whatever their source, intermediary, branch and town. Groups are ranked by their records, not by amounts, and those of one size by status and then by name.
- An unknown name joins a longer unknown one if it could be a shortened form of that and of no other group's name, in each of its records under that record's own layout. By rule 11, three SUBWAY stay apart from one SUBWAY TILE CO.
- A group's example is a whole description. A record adds at most five candidates to its group.

**Files**
- Headings are found whatever their case, in any alphabet, so AÇIKLAMA is açıklama and STRASSE is Straße. Accents count, whether they're typed as one character or two. Empty lines are skipped, and so are a list's rows of blank cells.
- A malformed row stops the run, with its line number. Standard output may have earlier rows by then.
- A list is refused if a name has no letters or digits, an id is blank, or an id is on both merchant lists. Records are refused if they already have one of the added columns.
- An output may not be an input. If both outputs are one file, the labeled records are kept and the run fails. Standard output counts when it's redirected to a file.
