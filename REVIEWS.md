# Reviews

## 2027-01-08, at e4c83b7
**No bug found.** I tried these from a separate program that added the package:
- README.md's four examples, which print what it says.
- 200,000 random series of ten steps, with every edit under both policies, and items that are equal
  without being the same. Half had long rests and items of no width. Each series was grouped, undone
  and redone, and then undone with some inverses left out. In the half with ordinary widths, an
  insert's columns and `NoRoom` matched my own working. A slide's removed offsets were right in all.
- Rectangles as large as a Size allows, swaps below the last row, and a group that was joined in the
  wrong order, held an inverse twice or was applied twice.
- Items that hold a NaN in a list, a map or a `Frozen`, and -0.0 among filler of 0.0.
- The widths of flags, emoji, Hangul, Devanagari, tabs, control characters and a byte order mark.
- Times at 32,768 and 262,144 rows, or items in a row, and for groups of up to 786,432 inverses. They
  grew roughly in step with the input, and 10,000 small groups took under 4 ms among 524,288 rows.

### For the owner to decide
None of these is a bug, since each follows a rule or a claim, but each could surprise a user. Rows and
columns count from 0, and a dot is the filler.
1. **An undo out of turn can put text in the wrong row, with no warning.** Cut column 1 of `abc` and
   `xyz`, swap the two rows, and apply only the cut's inverse, alone or in a group. It's accepted, and
   gives `xbz` and `ayc`. It has nothing to remove, so it checks only the rows' number and lengths.
   README.md allows that, but rule 5 in NOTES.md sounds stronger. Should it be refused?
2. **A cut "to the end of every row" can't safely be inserted.** Cut `abc` and `de` from column 1, with
   a width of `1 << 56`, which costs nothing. Insert that block of three letters at column 0, and the
   program stops, out of memory. Sizes were settled as having no limit. Does that cover this use?
3. **`written_rows` isn't enough for a redraw.** With the one row `ab`, insert `X` at row 3. The group
   lists only row 3, though rows 1 and 2 come and go too. The ticket asks for that, so a caller has to
   watch the number of rows as well.
4. **A cut under exclude doesn't use up filler, as a push does.** Cut column 0 of `abcdZ` and `日..Z`.
   They become `bcdZ` and `日..Z`, so the Zs no longer line up, though there's room. Should they?
5. **Beside a long rest, a slide differs from an erase and then an overwrite.** A track has a note of 2
   steps, a long rest of 4 and a note of 1. Under exclude, slide the first note to column 3. The rest
   moves to column 0, and the notes start at 4 and 6. After an erase and an overwrite, the rest stays,
   and they start at 6 and 8. The slide's answer seems the better one, but only a claim gives that rule.
