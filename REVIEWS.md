# Reviews

Bugs 1 to 5 below have since been fixed. What's listed for the owner to decide is still open.

## 2027-01-09, of b7350b6

I drove the built page in Chromium, and found two bugs. Both need two tabs.

### Bugs, worst first

**1. After a save has failed, Undo erases what another tab has saved.**

- Input: in tab A, on the sample, enter no for the Weyl algebra and local. Then make a change that
  the browser has no room for. I opened a 5.5 MB file (550 objects and 200 properties, with every
  cell entered), and the page rightly said "That's only in this tab". Open tab B, which shows the
  sample with 43 entries. There, enter no for ℤ[(1+√−19)/2] and Euclidean, with a note. It's saved,
  and B shows 44. Press Undo in A.
- Right answer: B's entry and note stay. README.md says that Undo goes back only "until a reload or
  another tab's edit", and that's what happens when no save has failed.
- What it did: A's Undo was still enabled, and said "Undone." Both tabs then had 43 entries, and B's
  entry and note were gone from storage, with no warning in either tab. Nothing brings them back:
  B's Undo and Redo are disabled, and A's Redo gives the large file.
- It needs no large file. It did the same when other data filled the site's storage, one entry with
  a note failed to save in A, and the room was then freed.

**2. A cell's "Save note" isn't stopped when another tab has changed that cell.**

- Input: on the sample, enter no for ℤ/6ℤ and local, and open that cell in two tabs. In A, type the
  note "two maximal ideals", and don't save it. In B, type another note and press "Change to yes".
  In A, press "Save note" once.
- Right answer: that press is stopped. README.md says "If another tab changes what an open form or
  question is about, the first Save or yes is stopped", and each dialog does so.
- What it did: it said "Note saved." B's note was replaced, and A's argument for no became the reason
  for yes. It also replaces B's note when the answer hasn't changed. A's panel does show B's entry
  above the field, though with no notice, and Undo in A brings B's note back.

### For the owner to decide

I saw each of these. README.md names the first four, and they could still hurt a member.

- A note that's typed and not saved vanishes without a word when another tab renames its object. So
  does a proof that's being typed in a theorem's form, when another tab deletes that theorem.
- Opening a file replaces the catalog as soon as the file is chosen. The dialog says so, but after
  one reload there's no Undo, and the old catalog is gone unless it was downloaded.
- After deleting redundant entries, the next merge of a member's older copy offers them again.
- The page doesn't respond while it works. With 500 objects, 200 properties and 800 theorems,
  Questions took 7 to 10 s. With 150, 80 and 250, and 12,000 facts to merge, the preview took 5 s and
  its first untick 12 s. Later ones took under a second.
- A second press during that wait can enter another fact. With 500 objects, I pressed one Yes on an
  object's page twice, 0.7 s apart, while the first was still being worked out. The second entered
  yes for the next unknown property, and its report doesn't name it. A true double click is safe.
- A wrong theorem can cost a fact that was checked by hand. Merge finite + local ⇒ commutative, delete
  the redundant entries, and later delete that theorem. Whether ℤ/4ℤ is commutative is now unknown,
  though it had been entered. That's as the ticket asks, but its question doesn't warn of it.
- "Change to yes" and "Change to no" drop the entry's saved note without saying so. Undo restores it.
- A hand-written file's note loses its line breaks when it's edited, so words run together.

### Tried, and found right

- 25 random catalogs against a truth table of my own, read from the screen: each cell, the redundant
  list (209 entries, some with blank or invisible notes), deleting them, asking again, Undo, Redo,
  merging them back, a search, and the count of open questions.
- A circle of 200 theorems, a proof of 200 lines, and catalogs of up to 110,000 entries.
- Files that are cut short, empty, doubled, deeply nested, in UTF-16 or Latin-1, or begin with a byte
  order mark. Merging a catalog into itself. HTML and right-to-left marks in names. Odd addresses.
- Double clicks, Ctrl+Z in a note and in a merge's preview, full storage in one tab, damaged saved
  text, and a browser that's killed a second after a deletion.
- The question about 450 redundant entries at 360 × 640 and 568 × 320, with long names and another
  tab's change. I didn't try a real phone, or another browser.

## 2027-01-09, second review, of d4e1229

I drove the released page in Chromium, where the review above didn't go, and found three more bugs.
The code hasn't changed since that review, so its two bugs are still open.

### Bugs, worst first

**3. A theorem is saved without one of its premises, if another tab deleted that property.**

- Input: in tab A, on the sample, press Add theorem. Pick the premises local and Bézout and the
  conclusion Euclidean, and type a proof. In tab B, delete the property local. In A, pick the last
  premise, Noetherian, and press Save once. The theorem that was meant is true.
- Right answer: that Save is stopped. README.md says "If another tab changes what an open form or
  question is about, the first Save or yes is stopped", and it is when B only renames local.
- What it did: local's chip left the form with no notice. The page saved Bézout + Noetherian ⇒
  Euclidean, which is false, with the proof of the true theorem, and said "Theorem saved. 2 new facts
  follow. That settles 1 pinned question!" ℤ[(1+√−19)/2] then read as Euclidean, and "Does PID imply
  Euclidean?" as proved.
- If A picks nothing more after B's deletion, the first Save is stopped, but a second doesn't go
  ahead, as README.md says it does. Each later one says "It refers to something that's missing, or
  has been deleted", though all that the form shows exists. I saw that with local + field ⇒
  commutative.

**4. "Replace it" isn't stopped when another tab has changed the catalog.**

- Input: in tab A, choose "Restore the sample…" or "Start an empty catalog…", and leave the question
  open. In B, enter no for the Weyl algebra and local, with a note. In A, press "Replace it" once.
- Right answer: that yes is stopped, by the same sentence of README.md. The question is about the
  whole catalog, and a copy that was downloaded before it was asked lacks B's work.
- What it did: it replaced the catalog at once. B's entry and note went, with no notice in B, and B's
  Undo was disabled. Undo in A brings them back, but only until B's next edit. After that, neither
  tab could.

**5. While an unsaved note is waiting, Back and Forward have to be pressed twice.** This needs only
one tab, and loses nothing.

- Input: on the sample, pick ℤ/6ℤ's cell for local, and type a note without saving it. Click
  Theorems, and press the browser's Back once.
- Right answer: the table shows, with the note waiting. A move between screens loses nothing, and a
  test is named "Back and Forward work as ever while a note waits".
- What it did: it stayed on Theorems, and said nothing. A second press went back. Forward then did
  nothing at its first press either. Both happened in 10 of 10 tries in Chromium 156, and in none of
  10 with no note. It goes on for each later step back, on screens where the note is out of sight.
  I pressed Back as the mouse's button, and through the browser's history.

### For the owner to decide

I saw each of these. README.md names the first two.

- A stopped form doesn't show what the other tab wrote, and its second Save writes every field. I
  edited only ℚ's description, and that took back the other tab's new name for ℚ.
- When the saved text is damaged, the first edit overwrites it with no question. A banner does warn.
- After a failed save and then another tab's save, the first tab's edits still aren't saved once
  there's room. It says so each time, but never that the two tabs now have different catalogs.
- Names can be typed in TeX, but not looked for that way. In the filter, `Z`, `\Z` and `M_2` find
  none of the sample's rings, and in a picker `T_1` doesn't find the property that was typed as `T_1`.
- The charts cut long names short, so "dominio de ideales principales a izquierda" and "… a derecha"
  have the same column heading.
- A search drops a property that another tab deletes, and answers what's left with no notice. "Does
  PID + local imply Euclidean?" became "Does PID imply Euclidean?".
- Back from an object's page returns to the table's first 25 rows, whichever page it was on.
- A theorem's proof is shown without its line breaks. A long web address in it, or in a description,
  makes the page wider than a phone.
- Back in "Rename…" asks whether to discard the typing. After a yes, the dialog and the typing stay.

### Tried, and found right

- 30 random catalogs against a truth table of my own, read from the screen: each line of 374 proofs
  (two by contradiction), 86 searches' proofs and 38 refusals with their badges, "A yes would also
  give", each theorem's questions and what rests on it, the Questions chart, the properties' counts,
  and deleting a property.
- About 2,900 random clicks and bits of typing across two tabs, with files to open and merge. Nothing
  panicked.
- Hand-written files with a number or a field twice, a missing or null answer, or no premises are
  refused. Numbers past 2⁵³ are kept exactly. A download with odd characters opens unchanged.
- Undo's 100 steps, Ctrl+Z behind a deletion's question, Escape pressed many times, a held Enter, a
  jump through history with a form open, and coming back to a page that the browser had cached
  while another tab edited.
- With 500 objects, 200 properties and 800 theorems, the map, a search, and an object's and a
  theorem's page each took about a second or less. Ten edits there added 23 MB.
- Each screen at 375 × 667. I didn't try a real phone, or another browser.
