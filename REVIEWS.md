# Reviews

## 2027-01-08, at 7de6f84 (after outlets)
**No bug found.** Every wrong credit below follows a rule in NOTES.md or the ticket, so each is for the owner to decide. README.md promised more than the claims do for the first, and is corrected in the next commit.

### What I tried
All of it was on the built program.
- About 300 written cases: outlets against rivals, prefixes, numbers, towns and each layout, cut-off and run-in names, odd apostrophes and spaces, and five scripts besides Latin.
- 480,000 generated records, with marks and without, under each layout and under none. Only `unknown` records changed, and by the longest marked name. The pieces rejoined, the groups added up, and neither the lists' order nor what followed a name field mattered.
- On more generated records, changing the last code changed no result, and adding each unknown group's name as an alias left none of 6,280 records `unknown`.
- Files with a byte-order mark, CRLF, bare CR, bad UTF-8, stray quotes or ragged rows. A file cut short, doubled, or replaced during the run. Outputs that are inputs or each other, by links and redirection. A full disk, formulas in the groups, and the largest sizes that the options take. Nothing was lost, and nothing panicked.
- A million different unknown names took about 11 s.

### For the owner to decide
The most harmful is first. Seattle, WA is a listed town, and Pismo isn't.

1. **Listing a look-alike doesn't always protect it from a marked name.** Mark Shell, and list Shell Beach Cafe among the others, as README.md advises. Each of these is still credited to Shell, and so shows up in no group. Without the mark they're `unknown`.

   | Description | What happened to the cafe's record |
   |-|-|
   | `SHELL BEACH CAF PISMO` | Its name is cut off before an unlisted town |
   | `SHELL BEACH CAF SEATT` | Its name is cut off, and so is the town, to under six letters |
   | `SHELL BEACH CAFEPISMO BEACH` | Its whole name runs into an unlisted town |
   | `SHELL BEACH CAFESEATTLE WA US` | Its whole name runs into a listed town, but a code follows |
   | `SHELL BEACH CAFE12 PISMO` | Its whole name runs into a short number |

   So too, with Hilton marked and Hilton Garden Inn listed, `HILTON GARDEN BOISE` goes to Hilton. Marking the look-alike doesn't help. `--width` or a layout does where it shows that the field is full, or takes off the codes. Should a listed name that the further words spell, or go on toward, make an outlet `ambiguous`?
2. **An intermediary's purchases can go to a marked name that begins its prefix.** With the prefix `AMAZON PAY *` and Amazon marked, `AMAZON PA`, `AMAZON PAYJOES`, `AMAZON PAYLUXEMBOURG` and `AMAZON PAYSEATTLE WA US` are all credited to Amazon. The last two are only a prefix and a town, which is close to what SPEC.md forbids. This is the second open question in NOTES.md.
3. **A town by itself can be credited to a marked name.** With Shell marked and the town Shell Beach, CA listed, `SQ *SHELL BEACH` is `no_merchant`, but `SQ *SHELL BEAC` and `SQ *SHELL BEACH CA US` go to Shell. So does `SQ *SHELL BEACH` in a name field. Rule 7 covers only shortened names.
4. **A name with a long number in it takes no outlet, and its group is a trap.** With 1-800-Flowers marked, `1-800-FLOWERS.COM` stays `unknown`, since its merchant piece is `1`. It shares a group called `1` with `1-800-CONTACTS INC` and `1-800-GOT-JUNK`, and is that group's example if it comes first. Adding that group's name as an alias then credits `1-800-CONTACTS INC` to the florist. A marked Cafe 1919 likewise misses `CAFE 1919 SOHO`.
5. **Only three kinds of apostrophe keep a word whole.** With Marriott marked, `MARRIOTT'S DELI` stays `unknown`. It's credited to Marriott if the apostrophe came as a backtick, `´`, `‘`, `＇`, `?` or a space. A soft hyphen or a zero-width space ends a word too.
6. **A name's own number can be taken for a branch.** `CENTURY 16 SEATTLE` is credited to a listed Century 21, as the shortened CENTURY and branch 16.
7. **The other guesses in README.md and NOTES.md.** I saw `CAFE 1919 BAKERY`, `CORNER CAFE STO`, `MARKET`, `UBER`, `CLOVER VALLEY`, `SHELL BAR`, `TARGET SEA`, `WHOLE FOODS M` and `CHINA NO 1 BUFF HWY 101` matched as they say. `CLOVER FOOD LAB KENDALL` stays `unknown`, as the first open question says.
8. **Thousands of rows for one chain slow down its records.** 100,000 outlets in full name fields take 0.6 s with no aliases, 2.3 s with 8,000 that begin with the marked name, and 10 s with 30,000. If the marked name itself is on 8,000 rows, as in a list with a row for each shop, they take 16 s with no layout. The usual lists are far from that.

## 2027-01-08, at 124e9b6 (a second look)
**One small bug found.** The code is the same as in the review above, so I looked where that didn't.

### The bug
**A heading isn't found if a letter outside A to Z differs in case.**
- **Input:** records with the heading `DÉSIGNATION` and the row `SBUX`, the lists in example/, and `--column Désignation`.
- **Right answer:** the row is labeled `partner`, P2. NOTES.md says "Headings are found whatever their case."
- **What it did:** it exited with 1, saying `there's no column called "Désignation"`. `--column dÉsignation` works. `ОПИСАНИЕ` with `--column описание` fails too, and so does such a `--source-column`. Nothing is lost or wrongly credited.

### What I tried
All of it was on the built program.
- 300,000 purchases built from 87 listed look-alikes and 27 listed towns, under each layout and under none. I read each kind of wrong credit. Those that the other pages and the review above don't explain are in 2 and 3 below.
- 8,112 descriptions that pair 39 ways to write a branch with 13 names and 8 endings.
- 32,000 records shuffled, doubled, padded and put in lower case, and run with the partners listed twice. No result changed. I also added each of their 1,085 unknown and ambiguous groups as an alias, one at a time.
- Names that differ only by a vowel sign or a voicing mark, ligatures, full-width text, trademark signs and superscripts.
- Pipes as inputs and outputs, the program piped into itself, two runs with the same outputs, and runs stopped by four signals. No output was damaged. A stopped run leaves its partial records in a hidden file beside `--out`, until the next run.
- Three million records took 12 s and 13 MB. 16,384 columns, an unclosed quote in 97 MB, and 13 kinds of very long description were all quick.

### For the owner to decide
The most harmful is first.

1. **One stray record can rename the largest group.** 1,000 records such as `SUBWAY #12 SEATTLE` and one `SUBWAY TILE CO` make one group of 1,001. Its name and example are both SUBWAY TILE CO, and SUBWAY shows only as a shortened form, with no count. Adding that name as README.md says gives all 1,000 to the tile company, with rewards if it's a partner. `--width` keeps them apart. Should a name join a much rarer one, or should each form show its count?
2. **A listed name that ends in a digit is missed when its branch number runs on.** With Studio a partner and Studio 54 among the others, `STUDIO 540310 SEATTLE` is credited to Studio. With just Motel 6 listed, `MOTEL 60310 SEATTLE` is `unknown`, in a group called MOTEL.
3. **A cut-off STORE can pass for part of a longer name.** Take Dollar Tree Studios as a partner and Dollar Tree among the others. `PAYPAL *DOLLAR TREE STORE 12`, cut to 22 characters, ends in `ST` and is credited to the studios, even with `--width 22` or in a name field. One letter of a town would make it `ambiguous`. Should the start of STORE or UNIT do so too?
4. **Towns that are ordinary words give strangers' purchases to partners.** With Wood, Haven and Center listed, as a national list would have them, `APPLEWOOD` goes to Apple, `SHELLHAVEN` to Shell and `TARGET CENTER` to Target. With Bell listed, an unknown `TACO BELL` is grouped as TACO. README.md's table of guesses doesn't warn of this.
5. **A partner that's also an unlisted intermediary gets its sellers whose names have a digit.** With Google a partner and no prefix `GOOGLE *`, `GOOGLE *1PASSWORD` is credited to Google, even though 1Password is listed. `GOOGLE *SPOTIFY` stays `unknown`.
6. **Some groups can't be settled by an alias.** With Hilton and Hilton Garden Inn listed, `HILTON0042 SEATTLE` and `HILTONSEATTLE` stay `ambiguous`, even where `--width` shows that nothing was cut off. NOTES.md says so, but such a group keeps its rank, and doesn't show that adding its name is useless.
7. **Two markers hide a partner.** `STARBUCKS STORE NO 12`, `STARBUCKS STORE #A12` and `STARBUCKS #12 UNIT 4 SEATTLE` are `unknown`. The last is grouped as STARBUCKS #12, so each shop needs its own alias.
8. **README.md seems to promise a match after a prefix that has lost its punctuation,** under "What's only tested". `SQ STARBUCKS` is `unknown`, which follows NOTES.md. Only a name that includes the prefix matches, as SP Plus does.
9. **Superscripts, fractions and Roman numeral signs aren't letters or digits.** A listed H₂O Bar misses `H2O BAR` and matches `HO BAR`. `PIZZA` is a full match for Pizza ½. A full-width `＊` or `＃` isn't taken for `*` or `#`, though full-width letters are read.
10. **Two harmless things in a file stop the run.** A line of only spaces is a malformed row, though NOTES.md says that blank lines are skipped. Two unused columns with the same heading are refused too.
