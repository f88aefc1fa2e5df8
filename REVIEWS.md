# Reviews

## 2027-01-08, at 7de6f84 (after outlets)
**No bug found.** Every wrong credit below follows a rule in NOTES.md or the ticket, so each is for the owner to decide. README.md promised more than the claims do for the first, and is corrected in the next commit.

### What I tried
All of it was on the built program.
- About 300 written cases: outlets against rivals, prefixes, numbers, towns and each layout, cut-off and run-in names, odd apostrophes and spaces, and five scripts besides Latin.
- 480,000 generated records, with marks and without, under each layout and under none. Only `unknown` records changed, and by the longest marked name. The pieces rejoined, the groups added up, and neither the lists' order nor what followed a name field mattered.
- On more generated records, changing the last code changed no result, and adding each unknown group's name as an alias left none of 6,280 records `unknown`.
- Files with a byte-order mark, CRLF, bare CR, bad UTF-8, stray quotes or ragged rows. A file cut short, doubled, or replaced during the run. Outputs that are inputs or each other, by links and redirection. A full disk, formulas in the groups, and the largest sizes that the options take. Nothing was lost, and nothing panicked.
- A million different unknown names took about 11 s.

### For the owner to decide
The most harmful is first. Seattle, WA is a listed town, and Pismo isn't.

1. **Listing a look-alike doesn't always protect it from a marked name.** Mark Shell, and list Shell Beach Cafe among the others, as README.md advises. Each of these is still credited to Shell, and so shows up in no group. Without the mark they're `unknown`.

   | Description | What happened to the cafe's record |
   |-|-|
   | `SHELL BEACH CAF PISMO` | Its name is cut off before an unlisted town |
   | `SHELL BEACH CAF SEATT` | Its name is cut off, and so is the town, to under six letters |
   | `SHELL BEACH CAFEPISMO BEACH` | Its whole name runs into an unlisted town |
   | `SHELL BEACH CAFESEATTLE WA US` | Its whole name runs into a listed town, but a code follows |
   | `SHELL BEACH CAFE12 PISMO` | Its whole name runs into a short number |

   So too, with Hilton marked and Hilton Garden Inn listed, `HILTON GARDEN BOISE` goes to Hilton. Marking the look-alike doesn't help. `--width` or a layout does where it shows that the field is full, or takes off the codes. Should a listed name that the further words spell, or go on toward, make an outlet `ambiguous`?
2. **An intermediary's purchases can go to a marked name that begins its prefix.** With the prefix `AMAZON PAY *` and Amazon marked, `AMAZON PA`, `AMAZON PAYJOES`, `AMAZON PAYLUXEMBOURG` and `AMAZON PAYSEATTLE WA US` are all credited to Amazon. The last two are only a prefix and a town, which is close to what SPEC.md forbids. This is the second open question in NOTES.md.
3. **A town by itself can be credited to a marked name.** With Shell marked and the town Shell Beach, CA listed, `SQ *SHELL BEACH` is `no_merchant`, but `SQ *SHELL BEAC` and `SQ *SHELL BEACH CA US` go to Shell. So does `SQ *SHELL BEACH` in a name field. Rule 7 covers only shortened names.
4. **A name with a long number in it takes no outlet, and its group is a trap.** With 1-800-Flowers marked, `1-800-FLOWERS.COM` stays `unknown`, since its merchant piece is `1`. It shares a group called `1` with `1-800-CONTACTS INC` and `1-800-GOT-JUNK`, and is that group's example if it comes first. Adding that group's name as an alias then credits `1-800-CONTACTS INC` to the florist. A marked Cafe 1919 likewise misses `CAFE 1919 SOHO`.
5. **Only three kinds of apostrophe keep a word whole.** With Marriott marked, `MARRIOTT'S DELI` stays `unknown`. It's credited to Marriott if the apostrophe came as a backtick, `´`, `‘`, `＇`, `?` or a space. A soft hyphen or a zero-width space ends a word too.
6. **A name's own number can be taken for a branch.** `CENTURY 16 SEATTLE` is credited to a listed Century 21, as the shortened CENTURY and branch 16.
7. **The other guesses in README.md and NOTES.md.** I saw `CAFE 1919 BAKERY`, `CORNER CAFE STO`, `MARKET`, `UBER`, `CLOVER VALLEY`, `SHELL BAR`, `TARGET SEA`, `WHOLE FOODS M` and `CHINA NO 1 BUFF HWY 101` matched as they say. `CLOVER FOOD LAB KENDALL` stays `unknown`, as the first open question says.
8. **Thousands of rows for one chain slow down its records.** 100,000 outlets in full name fields take 0.6 s with no aliases, 2.3 s with 8,000 that begin with the marked name, and 10 s with 30,000. If the marked name itself is on 8,000 rows, as in a list with a row for each shop, they take 16 s with no layout. The usual lists are far from that.
