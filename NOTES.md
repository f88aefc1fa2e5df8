# Notes

## Open questions
- **Who is a "listed merchant"?** I took it to cover the partners, and an optional second list of merchants that aren't partners. A look-alike that's on neither list can't stop a match.
- **What is a "shortened" name?** I took it to be a name that has lost its end. An abbreviation such as SBUX needs an alias.
- **Can an intermediary be a partner too?** It can be listed as one, but a merchant's name that only spells a prefix never matches, even in `PAYPAL *PAYPAL`.

## Rules that must always hold
1. A shortened name earns a partner match only when no other listed merchant fits it.
2. An intermediary's prefix alone never earns a partner match.
3. The labeled pieces and their separators, put back together, are exactly the original field.
4. A match is never a guess: the partner has a listed name that the merchant piece spells, or begins to.
5. No record is lost, repeated or altered, and each unmatched one is counted in exactly one group.
6. The group whose alias would settle the most records comes first.
