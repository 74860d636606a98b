# Reviews

## 2027-01-08, at e4c83b7
**No bug found.** I tried these from a separate program that added the package:
- README.md's four examples, which print what it says.
- 200,000 random series of ten steps, with every edit under both policies, and items that are equal
  without being the same. Half had long rests and items of no width. Each series was grouped, undone
  and redone, and then undone with some inverses left out. In the half with ordinary widths, an
  insert's columns and `NoRoom` matched my own working. A slide's removed offsets were right in all.
- Rectangles as large as a Size allows, swaps below the last row, and a group that was joined in the
  wrong order, held an inverse twice or was applied twice.
- Items that hold a NaN in a list, a map or a `Frozen`, and -0.0 among filler of 0.0.
- The widths of flags, emoji, Hangul, Devanagari, tabs, control characters and a byte order mark.
- Times at 32,768 and 262,144 rows, or items in a row, and for groups of up to 786,432 inverses. They
  grew roughly in step with the input, and 10,000 small groups took under 4 ms among 524,288 rows.

### For the owner to decide
None of these is a bug, since each follows a rule or a claim, but each could surprise a user. Rows and
columns count from 0, and a dot is the filler.
1. **An undo out of turn can put text in the wrong row, with no warning.** Cut column 1 of `abc` and
   `xyz`, swap the two rows, and apply only the cut's inverse, alone or in a group. It's accepted, and
   gives `xbz` and `ayc`. It has nothing to remove, so it checks only the rows' number and lengths.
   README.md allows that, but rule 5 in NOTES.md sounds stronger. Should it be refused?
2. **A cut "to the end of every row" can't safely be inserted.** Cut `abc` and `de` from column 1, with
   a width of `1 << 56`, which costs nothing. Insert that block of three letters at column 0, and the
   program stops, out of memory. Sizes were settled as having no limit. Does that cover this use?
3. **`written_rows` isn't enough for a redraw.** With the one row `ab`, insert `X` at row 3. The group
   lists only row 3, though rows 1 and 2 come and go too. The ticket asks for that, so a caller has to
   watch the number of rows as well.
4. **A cut under exclude doesn't use up filler, as a push does.** Cut column 0 of `abcdZ` and `日..Z`.
   They become `bcdZ` and `日..Z`, so the Zs no longer line up, though there's room. Should they?
5. **Beside a long rest, a slide differs from an erase and then an overwrite.** A track has a note of 2
   steps, a long rest of 4 and a note of 1. Under exclude, slide the first note to column 3. The rest
   moves to column 0, and the notes start at 4 and 6. After an erase and an overwrite, the rest stays,
   and they start at 6 and 8. The slide's answer seems the better one, but only a claim gives that rule.

## 2027-01-08, a second review, at 737499c
**No bug found.** I looked where the review above didn't, from programs that I didn't commit:
- 700,000 random edits of text with tabs and wide letters, of all seven kinds and under both policies,
  against a model of my own that knows only each item's column. Every column, removed item and offset,
  missed row, refusal and number of rows matched. Some 15,000 of the swaps and moves missed their aim.
- One series of all seven edits, grouped, undone and redone, with nine types of item. They included
  optionals with `none` as the filler, lists, sets, tuples, arrays and trees, and all gave one answer.
- Typing letter by letter across wide items, moving a block and moving it back, pasting an item of no
  width alone, and turning rows into lines and back between an edit and its undo.
- The memory of 1,000 undos and their redos, which didn't grow with the row's length, and the time for
  lines of a million flag letters, accents, joined emoji or conjuncts, which grew in step with them.
- The demo, `stet release` of the package and of a caller, and `stet prove deps` in the caller.
- Other targets. All the tests pass as Wasm. As JavaScript, eight files of plain tests pass, as do edits
  of 80,000 rows and of 400,000 items in a row, in seconds. The whole suite didn't finish there: the test
  at tests/model.tests:363 ran out of time, and I stopped the run after 280 s.

### For the owner to decide
Again, each follows a rule in README.md, but could surprise a user. All four use `text_rows`, and `→` is
a tab.

6. **Under exclude, typing into a tab comes out backward.** In `→b`, insert `X` at column 4, `Y` at 5
   and `Z` at 6, as a column cursor would. Each goes just after the tab, so the row becomes `→ZYXb`.
   Likewise `XYZW`, typed from column 1 of `日本`, gives `日YZWX本`. Under include the order is right.
   Should README.md say to undo and insert the whole word again, as it does for dragging?
7. **An undo can be refused if the caller keeps lines, and not rows.** Cut column 1, the space, from
   `क् ष`. Two items are left, but `to_lines` and then `from_lines` make them the one grapheme `क्ष`. The
   inverse doesn't fit those rows, though the text is just as the cut left it. Should README.md say that
   the rows have to be kept for as long as their undos are?
8. **An edit can turn indentation into a tab whose width is wrong.** Take `→foo`, and `bar` after eight
   spaces, and insert `//` at column 0 of both. A terminal still shows `foo` at column 8, but the package
   has it at 10. So a copy of columns 8 to 10 takes `→f` under include, and `f` under exclude. README.md
   says that a tab is safe in indentation. Should it say to expand those too?
9. **A byte order mark doesn't stay first.** Insert `#` at column 0 of a line that's U+FEFF and `ab`. The
   mark goes with the `a`, so it ends up unseen inside the text. Should `from_lines` tell callers to
   strip it, as it does for line endings?
