# Reviews

Points 1, 9, 10, 11 and 14 have since been mended, and README.md has their rules. On point 3, the owner
has confirmed that a corrected side counts its new die as its original. The others stay as they are.

## 2027-01-08, at 0997e9d

**No bug found.** I drove the built site in Chromium, by touch, at 360 by 640 and sideways. No real
phone or other browser was tried.

- About 680 random steps of keeping, correcting, removing, merging, undoing a merge, searching, Undo,
  Redo and reloading. The coins, lines, totals, verdicts and lists all matched a separate model.
- Every way out of Change front's search, double taps, taps beside an edited sheet, scrolling a sheet
  with the keyboard up, a half-composed word, the widest names and a note of 5,000 characters.
- Two tabs, a frozen tab, going Back to the page, full storage, and killing the browser just after
  Keep coin. Backups that were cut short, empty, binary, reformatted or restored twice. Undoing a new
  series.
- Large collections. The slowest tap took 0.3 s with 400 coins and 300 dies, 0.9 s with 1,500 and
  1,000, and 2.5 s with 4,000 and 3,000.

### For the owner to decide

I saw each of these. They may be as you want them, but could cost you something. The likeliest to
give a wrong answer come first, and each starts from the sample.

1. **Should a die's name be found whatever its apostrophe or accents?** Keep a coin with a new front,
   "King’s nose", with the curly apostrophe that some phones type. In Find or add, "King's" finds
   nothing, and "ecu" doesn't find "Écu mark". New die then accepts "King's nose" as a second die, and
   the pair that you own reads as a New pairing. My coins finds a note with either apostrophe.
2. **Should a correction hold if a merge gets there first?** On coin 5, change the front to Long curl.
   Before you save, another tab merges Ring nose into Long curl. Save, and then undo that merge: the
   coin is back on Ring nose. Save took the pick for the coin's own die, and gave no notice.
3. **Should a coin that's corrected and put back still follow its merge?** Merge Chipped crown into
   Cracked crown. Change coin 6's front to Long curl and save, then back to Cracked crown and save.
   Undo merge now leaves it on Cracked crown. README.md gives this rule, but the coin's sheet doesn't
   warn of it, and SPEC.md says that each coin returns to its original die.
4. **Should an unsaved note outlast these?** Type a note on coin 5's sheet. It's lost with no question
   if you drag the sheet down, or if another tab renames one of the coin's own dies, even one that
   you've just picked again. Two quick Escapes from Change back lose it too.
5. **Should a tab be able to recover from a failed save?** Keep a coin while the storage is full, free
   some room, and keep one in another tab. The first tab warns, but can't save again. Each tab now has
   a different coin No. 13, and nothing combines them.
6. **Should the notice keep clear of Done?** At 640 by 360, save a note. The notice covers the left
   half of Done in My coins, label included, so a tap there can land on Undo. Redo is then offered.
7. **Is Undo's limit enough?** It stops after 100 changes, with no word. After keeping 103 coins, three
   couldn't be undone.
8. **Should "by name" be a dictionary's order?** "Crack at top 10" comes before "Crack at top 2", and
   "Écu mark" after "Split chin".

## 2027-01-08, second review, at 2cf33cd

**No bug found.** I drove the released site in Chromium, looking where the first review didn't. No
real phone or other browser was tried.

- About 6,900 random clicks and entries, shared between two open tabs. After each, both tabs' totals,
  markers and verdicts matched a separate model of what was saved, and no coin went unasked.
- Updating the site from 7140c83 with the old tab still open, and then undoing that version's merge.
- Opening from a subfolder and with a query, while the server dropped the line, stopped halfway, or
  gave 404 or 503. Saving a backup with no signal.
- Blocked storage, a broken IndexedDB, a clock put back 400 days, saved data that was unreadable twice
  over, and killing the browser after an Undo.
- Names with markup, quotes, Arabic, emoji, split accents and control characters. Repeated Enter,
  double taps on More and on half-hidden markers, dark mode, an Arabic locale, and My coins' pages.
- Awkward shapes: 400 doubled pairs among 150 dies, a die with 100 partners, a zigzag of 800 dies, 730
  chains, and merges 200 deep. Every line ended level with a marker. With the processor slowed
  fourfold, the slowest tap took 1.9 s with 150 dies, 8 s with 800, and 13 s with 1,460.

### For the owner to decide

I saw each of these, and each starts from the sample. The first review's questions are still open.

9. **Should the question before a restore say what's in the backup?** It names only the collection
   that will go. A backup with no coins gets the same question as your latest, and once you've
   reloaded, Undo can't bring the replaced collection back.
10. **Should My coins find a coin by the words that the page shows for it?** "Ring nose + Stray pellet"
    and "No. 5" both give No results, though "Ring nose Stray pellet" finds coin 5. After Chipped crown
    is merged into Cracked crown, "Chipped" finds nothing there, though Find or add knows that name.
11. **Should an offered name follow a sketch's mark?** Sketch a pellet at the left with no name, and
    try it. Press Edit die, and change it to a ring at the right. It's still called "Pellet at left",
    unless you clear the name.
12. **Should one tap discard a sketched die?** Type a new die's name, try it, and tap its marker. It's
    let go like any pick, but its name and mark go with it, and there's no Undo.
13. **Should My coins keep your place?** Search it, open a coin and press Save. The search is cleared,
    and the list is back on its first page, so correcting several coins means searching for each.
14. **Should the page allow for high contrast and zoom?** With dark forced colors, as in Windows' high
    contrast, the lines of owned coins are nearly black on black. At 277 by 492, which is a phone of
    360 by 640 zoomed to 130%, the penny's right-hand spots in Find or add are mostly off the screen,
    and the picks break in mid-word ("Broke/n arm").
15. **Should the saved page win over a Wi-Fi sign-in page?** If the site's address answers with some
    other page, that one shows in place of the diagram. The collection is unharmed, and opens again
    with no signal. I tried this over plain HTTP only.
