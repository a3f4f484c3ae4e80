# Reviews

## 2027-01-09, of b7350b6

I drove the built page in Chromium, and found two bugs. Both need two tabs.

### Bugs, worst first

**1. After a save has failed, Undo erases what another tab has saved.**

- Input: in tab A, on the sample, enter no for the Weyl algebra and local. Then make a change that
  the browser has no room for. I opened a 5.5 MB file (550 objects and 200 properties, with every
  cell entered), and the page rightly said "That's only in this tab". Open tab B, which shows the
  sample with 43 entries. There, enter no for ℤ[(1+√−19)/2] and Euclidean, with a note. It's saved,
  and B shows 44. Press Undo in A.
- Right answer: B's entry and note stay. README.md says that Undo goes back only "until a reload or
  another tab's edit", and that's what happens when no save has failed.
- What it did: A's Undo was still enabled, and said "Undone." Both tabs then had 43 entries, and B's
  entry and note were gone from storage, with no warning in either tab. Nothing brings them back:
  B's Undo and Redo are disabled, and A's Redo gives the large file.
- It needs no large file. It did the same when other data filled the site's storage, one entry with
  a note failed to save in A, and the room was then freed.

**2. A cell's "Save note" isn't stopped when another tab has changed that cell.**

- Input: on the sample, enter no for ℤ/6ℤ and local, and open that cell in two tabs. In A, type the
  note "two maximal ideals", and don't save it. In B, type another note and press "Change to yes".
  In A, press "Save note" once.
- Right answer: that press is stopped. README.md says "If another tab changes what an open form or
  question is about, the first Save or yes is stopped", and each dialog does so.
- What it did: it said "Note saved." B's note was replaced, and A's argument for no became the reason
  for yes. It also replaces B's note when the answer hasn't changed. A's panel does show B's entry
  above the field, though with no notice, and Undo in A brings B's note back.

### For the owner to decide

I saw each of these. README.md names the first four, and they could still hurt a member.

- A note that's typed and not saved vanishes without a word when another tab renames its object. So
  does a proof that's being typed in a theorem's form, when another tab deletes that theorem.
- Opening a file replaces the catalog as soon as the file is chosen. The dialog says so, but after
  one reload there's no Undo, and the old catalog is gone unless it was downloaded.
- After deleting redundant entries, the next merge of a member's older copy offers them again.
- The page doesn't respond while it works. With 500 objects, 200 properties and 800 theorems,
  Questions took 7 to 10 s. With 150, 80 and 250, and 12,000 facts to merge, the preview took 5 s and
  its first untick 12 s. Later ones took under a second.
- A second press during that wait can enter another fact. With 500 objects, I pressed one Yes on an
  object's page twice, 0.7 s apart, while the first was still being worked out. The second entered
  yes for the next unknown property, and its report doesn't name it. A true double click is safe.
- A wrong theorem can cost a fact that was checked by hand. Merge finite + local ⇒ commutative, delete
  the redundant entries, and later delete that theorem. Whether ℤ/4ℤ is commutative is now unknown,
  though it had been entered. That's as the ticket asks, but its question doesn't warn of it.
- "Change to yes" and "Change to no" drop the entry's saved note without saying so. Undo restores it.
- A hand-written file's note loses its line breaks when it's edited, so words run together.

### Tried, and found right

- 25 random catalogs against a truth table of my own, read from the screen: each cell, the redundant
  list (209 entries, some with blank or invisible notes), deleting them, asking again, Undo, Redo,
  merging them back, a search, and the count of open questions.
- A circle of 200 theorems, a proof of 200 lines, and catalogs of up to 110,000 entries.
- Files that are cut short, empty, doubled, deeply nested, in UTF-16 or Latin-1, or begin with a byte
  order mark. Merging a catalog into itself. HTML and right-to-left marks in names. Odd addresses.
- Double clicks, Ctrl+Z in a note and in a merge's preview, full storage in one tab, damaged saved
  text, and a browser that's killed a second after a deletion.
- The question about 450 redundant entries at 360 × 640 and 568 × 320, with long names and another
  tab's change. I didn't try a real phone, or another browser.
