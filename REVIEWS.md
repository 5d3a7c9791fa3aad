# Reviews

## 2027-01-08, at 0997e9d

**No bug found.** I drove the built site in Chromium, by touch, at 360 by 640 and sideways. No real
phone or other browser was tried.

- About 680 random steps of keeping, correcting, removing, merging, undoing a merge, searching, Undo,
  Redo and reloading. The coins, lines, totals, verdicts and lists all matched a separate model.
- Every way out of Change front's search, double taps, taps beside an edited sheet, scrolling a sheet
  with the keyboard up, a half-composed word, the widest names and a note of 5,000 characters.
- Two tabs, a frozen tab, going Back to the page, full storage, and killing the browser just after
  Keep coin. Backups that were cut short, empty, binary, reformatted or restored twice. Undoing a new
  series.
- Large collections. The slowest tap took 0.3 s with 400 coins and 300 dies, 0.9 s with 1,500 and
  1,000, and 2.5 s with 4,000 and 3,000.

### For the owner to decide

I saw each of these. They may be as you want them, but could cost you something. The likeliest to
give a wrong answer come first, and each starts from the sample.

1. **Should a die's name be found whatever its apostrophe or accents?** Keep a coin with a new front,
   "King’s nose", with the curly apostrophe that some phones type. In Find or add, "King's" finds
   nothing, and "ecu" doesn't find "Écu mark". New die then accepts "King's nose" as a second die, and
   the pair that you own reads as a New pairing. My coins finds a note with either apostrophe.
2. **Should a correction hold if a merge gets there first?** On coin 5, change the front to Long curl.
   Before you save, another tab merges Ring nose into Long curl. Save, and then undo that merge: the
   coin is back on Ring nose. Save took the pick for the coin's own die, and gave no notice.
3. **Should a coin that's corrected and put back still follow its merge?** Merge Chipped crown into
   Cracked crown. Change coin 6's front to Long curl and save, then back to Cracked crown and save.
   Undo merge now leaves it on Cracked crown. README.md gives this rule, but the coin's sheet doesn't
   warn of it, and SPEC.md says that each coin returns to its original die.
4. **Should an unsaved note outlast these?** Type a note on coin 5's sheet. It's lost with no question
   if you drag the sheet down, or if another tab renames one of the coin's own dies, even one that
   you've just picked again. Two quick Escapes from Change back lose it too.
5. **Should a tab be able to recover from a failed save?** Keep a coin while the storage is full, free
   some room, and keep one in another tab. The first tab warns, but can't save again. Each tab now has
   a different coin No. 13, and nothing combines them.
6. **Should the notice keep clear of Done?** At 640 by 360, save a note. The notice covers the left
   half of Done in My coins, label included, so a tap there can land on Undo. Redo is then offered.
7. **Is Undo's limit enough?** It stops after 100 changes, with no word. After keeping 103 coins, three
   couldn't be undone.
8. **Should "by name" be a dictionary's order?** "Crack at top 10" comes before "Crack at top 2", and
   "Écu mark" after "Split chin".
