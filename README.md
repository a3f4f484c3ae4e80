# Examples and Counterexamples

This page is an algebra seminar's catalog of mathematical objects, yes-or-no properties and
theorems. Members enter a few facts, and the page deduces the rest, gives a short proof of each, and
shows which questions still lack a counterexample. It has no server, so the catalog is kept in one
browser and is shared as a file.

## Running it

The page is written in Stet. Run these commands from the top of the project.

    stet run --watch    # serves the page at http://127.0.0.1:8080
    stet test           # runs the tests, some of them in Chromium; --scripts adds test/back.mjs
    stet prove          # proves the claims
    stet release        # writes the site to site/dist

Serve site/dist at the top of a site, from a host that answers any unknown path with index.html.

## An example

The page starts with an invented seminar's notes on fifteen textbook rings. If you've already
changed them, choose "Restore the sample…" in the **⋯** menu.

1. The table says "42 facts entered, 188 more deduced, and 10 still unknown."
2. Pick the cell for ℤ[(1+√−19)/2] and Euclidean. The panel says "Unknown. The theorems allow either
   answer." It adds "A no would also give not local."
3. Press **Enter no**. The page says "Entered. 1 new fact follows. That settles 1 pinned question!"
4. Pick the same ring's cell for local. The panel gives this proof:

       1. PID            Entered. From Inés's talk: Minkowski's bound is below 3, and 2 stays prime.
       2. not Euclidean  Entered.
       3. Dedekind       From 1, by theorem 5: PID ⇒ Dedekind
       4. not local      From 2 and 3, by theorem 25 backward: Dedekind + local ⇒ Euclidean

5. Press **Enter yes**. The page says "That would be a contradiction", shows one chain that ends in
   "Euclidean" and one that ends in "not Euclidean", and changes nothing. Press **Close**.
6. Go to **Questions**. The pinned question "Does PID imply Euclidean?" now has a counterexample,
   and says "See ℤ[(1+√−19)/2]."
7. Press **Undo**. The page says "Undone.", and the question is open again.

There are five screens. **Objects** is the table, and each name there leads to a page with that
object's facts and a map of the theorems. **Properties** and **Theorems** are where those are added,
edited and deleted. **Search** finds objects that have some properties and lack others, and can pin
that question. **Questions** charts every "Does A imply B?" The **⋯** menu is for the catalog as a
whole.

## What's proved, and what's only tested

It's proved, for every catalog, that the deductions and their proofs are right, that no
contradiction gets in, and that an edit, a merge or a deletion of redundant entries does just what
it says. Below, each subject gives its proved rules first, and then those that are only tested. All
of the proofs have three gaps:

- They're about the code in site/src/rules, and stop short of the screen and the browser's storage.
  It's only tested that each form and button asks for the right change, and that the result is
  worded, ordered, drawn and saved correctly.
- It's only tested which names count as the same, and which names and notes count as blank.
- They don't rule out a panic or an endless loop.

The tests read the page back against answers that were worked out by hand. They also compare the
deductions with a truth table and merges with a simpler model, check the sample against the
textbooks, and play generated sessions of two tabs, in which saves fail or go unheard.

## The rules

### Deductions

A theorem says that whatever has all of some properties also has another. These rules are proved:

- An answer is yes or no exactly when the object's entered facts and the theorems force it, and is
  otherwise unknown. So an unknown is never taken for a no, and a fact goes with its last support.
- An answer counts as entered just when a member entered it. A deduced fact can be entered too, and
  then outlasts its other support.
- Each answer has a proof. Every line is an entered fact, or follows from earlier lines by a
  theorem, forward or backward. A proof by contradiction also supposes the opposite of its fact.
- A chain has only the lines that its last line rests on. No fact is in it twice, and a line cites
  only what its theorem needs. It may not be the shortest chain.
- "A yes would also give" lists just the other unknowns that would be forced. A theorem's "What
  rests on it" lists just the facts that the other theorems wouldn't force.
- A search's examples are just the objects that are known to fit, and those worth checking are just
  the others that could. A question is open just when it has no example and the theorems allow one.
- The table's totals are exact. So are an edit's counts of the pinned questions that it settles and
  the deduced facts that it adds or withdraws, which leave out a deleted object's or property's own.

These are only tested:

- An entered fact's proof is one line. A proof is by contradiction only when chaining can't reach
  its fact, and otherwise no chain reaches that fact in fewer rounds of theorems.
- A theorem's page asks whether each premise follows from the conclusion. If there are several, it
  then asks whether each could be dropped.

### Edits

An *edit* adds, changes or deletes one thing. These rules are proved:

- An edit makes the change that was asked for, and no other. Entering a fact replaces its cell's old
  entry, note and all. Deleting a property also deletes each entry, theorem and pinned question that
  mentions it.
- No catalog contradicts itself. A refused edit changes nothing, and a refusal for a contradiction
  has a valid, short chain for each side.
- No edit or file brings in a blank name or title, or gives two objects or two properties one name.
- Unless the catalog has clutter (see Files) or another tab has changed it, an edit is refused just
  when it leads to a contradiction or is malformed. It's malformed if it has a blank or taken name,
  a repeated theorem, a property that's listed twice or an empty question, if it mentions something
  that's gone, or if there's no number left to give. Deleting something that's there is never
  refused.

These are only tested:

- Case counts in an object's name, as in SO(3) and so(3), but not in a property's. In both, a little
  TeX such as `M_2(\Z)` is turned into symbols.
- When names are compared, invisible characters and white space at the ends are ignored, and each
  other run of white space counts as one space. A name, title or note with nothing else in it is
  blank. Invisible means Unicode's default ignorable characters, and control characters that aren't
  white space. Different letters that look alike, such as Latin A and Greek Α, stay different.
- Undo goes back 100 steps. An edit, a merge, a deletion of redundant entries and replacing the
  catalog are one step each, and there's no step if there was nothing to add or delete. A reload or
  another tab's save ends Undo and Redo.

### Typing that isn't saved

A note that's typed and not saved *waits* in its cell while the member looks at other things. These
rules are proved, though it's only tested that the notes hear of each change:

- No change moves or rewrites a waiting note.
- After an edit in this tab, a note is kept just if its object and its property are. It's dropped
  when the catalog is replaced, or when another tab renames or deletes either of them.

These are only tested:

- A note outlasts a merge or a deletion of redundant entries. Undo and Redo drop it if they take
  away its object or its property, or cross a replacement, and they never bring it back.
- Another tab doesn't say what it did, so it may have opened a different catalog. A note is
  therefore also dropped if the title, or its object's or its property's description, has changed
  there together with anything else, as can happen in a merge. Otherwise the note stays.
- The browser asks before a reload or closing the tab would lose a note. Back and Forward take one
  press each, whatever is unsaved. In a dialog, though, Escape, Back and a reload ask before they
  discard a change, and only Cancel doesn't.

### Files

The **⋯** menu downloads the catalog. It can also *replace* it with a file, the sample or an empty
one.

*Clutter* is what only an earlier version of the page let in. That's a theorem or a question that's
there twice, a question with no properties or with one twice, numbering that has run out, or names
that now count as blank or the same.

It's proved that a file which has been read opens, unchanged, exactly when it passes the checks that
an edit's result has to pass, and so has no clutter. A theorem or a question that's reported as
repeated really is. These rules are only tested:

- A file is refused if it has a field that the page doesn't know, at any depth, and the reason names
  the field. Descriptions, notes, an object's entries and the pinned questions may be left out. That
  each theorem has a premise, and doesn't conclude one, is checked as the file is read.
- A browser that saved a catalog with clutter still reads it, and can edit it. A download of it
  won't open until the clutter is removed, which may take a text editor. The page says so at the
  download, and names the first clutter that it finds. The tables list a blank name as "(no name)".
- A catalog that an earlier version of the page saved is read until the first edit. That version
  doesn't see later edits, so download a copy before you go back to it.
- If the browser can't store a change, the page says so, keeps the change in the tab, and asks
  before the tab is closed.

That a save outlasts a killed browser has only been tried by hand.

### Merging

"Merge a file…" previews what another member's file has and our catalog lacks, with a tick for each
addition. These rules are proved:

- A merge only adds. All that was entered stays, with its number, and so does the title. Only a
  blank note or description may be filled in. No yes or no flips or becomes unknown, even a deduced
  one.
- Objects and properties match one to one, by name or by hand, and never by number. Those with the
  same name always match.
- Whatever is ticked comes in with the meaning that it had in the file, unless it mentions a new
  object or property that's unticked. The file's entered facts come in as entered. Nothing else
  comes in, so its unknowns say nothing.
- A merge is refused, and changes nothing, if our catalog has clutter or the result wouldn't open. A
  refusal for a contradiction names just the objects that are affected, with both chains for the
  first.

These are only tested:

- A file that wouldn't open is refused for the same reason. Two sound catalogs are refused only for
  a contradiction, such as a yes against our no, or when the numbering runs out.
- A new object or property can be matched by hand with any of ours that nothing else in the file
  matches. A theorem or a pinned question matches one that says the same of the matched properties.
  Whatever has no match takes our next number, in the file's order.
- The preview shows both notes or descriptions where the file's differs from ours and isn't blank.
  In a contradiction, it marks the lines that are the file's facts or apply the file's theorems.
- After another tab's change, the ticks are kept, even those that went with an unticked object or
  property. A match that's still allowed goes to whatever has the name that was picked, and follows
  a rename only if this tab heard of that by itself.

### Redundant entries

An entry is *redundant* if its saved note is blank, and its object's other entries and the theorems
give the same answer, even by contradiction. "Delete redundant entries…" lists such entries, and
asks. These rules are proved:

- Each listed entry has a blank note, and follows from those that stay. The list is empty just when
  no entry is redundant.
- Just the listed entries go, and each of their cells is then deduced. No answer changes, and no
  redundant entry is left.

Entries can follow from each other, as PID does from Dedekind and UFD, and those two from PID. Which
of them stay is only tested. An object's entries are tried from the newest to the oldest, and one is
listed only if it follows without those that are listed already. An entry is as new as its last
Enter, Change or Save note, so what a merge brought in goes before what we had.

### Two tabs

Nothing that's done in one tab erases what another has saved, unless the member had seen it, or was
*stopped* once and told why. A stop changes nothing, and the typing stays. The second try goes ahead
unless there's more news. The rule as a whole is only tested. These parts of it are proved, though
it's only tested that the page asks them and obeys:

- An edit is stopped if what it would replace or delete differs from what the member saw. The page
  takes that to be the catalog as a dialog opened, or as a button is pressed.
- If another tab enters or changes a cell's entry while a note waits there, the next edit of that
  cell is stopped, and just that one. Typing doesn't cancel the stop, and nor does any change that
  leaves the note and an entry there.
- A theorem's form never loses a picked property without a word. At Save, the picks to be named in a
  stop are just those that have gone or have another name, and none is named twice.
- A merge or a deletion of redundant entries is stopped if the catalog has changed since its list
  was made.

These parts are only tested:

- Another tab's change to something else doesn't stop an edit, and a waiting note's stop goes if the
  entry does.
- An open list of additions or of redundant entries follows another tab's change at once, and its
  first confirmation is still stopped.
- Replacing the catalog is stopped if another tab has changed it since the question opened. A file
  that wouldn't open doesn't count as a try.
- If another tab saves after a save here has failed, this tab keeps its own catalog, which can be
  downloaded. Its later edits, and their Undo and Redo, stay in the tab. Replacing the catalog is
  then stopped once for that save, even if the member cancels in between, since Undo couldn't bring
  it back.
- A form closes if another tab deletes what it's about. But if a theorem goes with one of its
  properties, its form stays open, and the second Save adds what it shows as a new theorem.
- A double click on Save, "Replace it" or a cell's button is one try.

## Limits

- The page has only been tried in Chromium, and not on a real phone. Stet's pages are experimental.
- A theorem's premises and conclusion are all positive, so "A and B exclude each other" can't be
  entered.
- TeX with braces is only half converted, so `\Z_{12}` reads ℤ_{12}. The filter and the pickers
  don't take TeX at all.
- Every edit or tick deduces everything again, and the page doesn't respond meanwhile, so a second
  press can land on the next fact. With 150 objects, 80 properties and 250 theorems, an edit takes
  about 0.2 s, Questions 1 s, and a large merge's preview 5 s or more. With 500, 200 and 800, an
  edit takes 2 s, Questions 7 to 10 s, and listing the redundant entries up to 30 s.
- A file replaces the catalog as soon as it's chosen, and the first edit overwrites saved text that
  can't be read. Download a copy first, since Undo doesn't outlast a reload.
- Undoing an addition frees its number, so a link to it may come to lead to something else.
- "Change to yes" and "Change to no" drop the entry's saved note without saying so.
- A merge offers again whatever we've deleted or renamed, including redundant entries, and it
  doesn't remember matches that were made by hand.
- Once a redundant entry is deleted, its fact rests on the theorems, and can be lost with a wrong
  one.
- The browser has no lock on its storage, so if two tabs save within a few milliseconds, one change
  can be lost.
- With a long list, a double click on Merge or "Delete them" counts as two tries, and so goes
  through a stop.
- A stopped form doesn't show what the other tab wrote, and its second Save writes every field.
- The page gives no notice when another tab's change drops a waiting note, closes a form, or takes a
  property out of a search. Nor does it say that two tabs have come to differ after a failed save.
- The charts cut long names short, and a long web address can make the page wider than a phone. A
  theorem's proof is shown without its line breaks, and a hand-written note loses them when it's
  edited.
- Back returns to the table's first 25 rows. In "Rename…", it leaves the dialog open even after a
  yes to discarding the typing.

## The code

It's all in site/src.

- **rules/** has no vars or views. Read logic, chains, trail, deduction and catalog first, in that
  order. status, search and changes answer questions about a catalog.
  - notebook makes the edits, and flaws checks the result. They're proved against effects and
    well_formed, which share no code with them apart from names.
  - matching, combining and merge are proved against merge_effects, and preview and carrying serve
    the merge's dialog. redundancy is proved against redundancy_effects.
  - stops lists every stop, and says why they differ. unseen checks an edit against what the member
    saw, and drafts and picks hold what they've typed or picked.
- **store.stet** has the catalog and the only ways to change it. In **store/**, saving keeps it in
  the browser, history has Undo's steps, and notes has the waiting notes.
- **screens/** has a file for each kind of address, and frame.stet draws what's around them.
- **parts/** has the shared views. Forms and buttons reach the store through editing, and the
  dialogs about the whole catalog through previewing and replacing. reports and refusal say how it
  went.

A test is filed beside the module whose rule it checks, however many tabs it opens. So waiting notes
are in store/notes.tests, and store.tests has the sessions that use the whole store. The page tests
share their steps through helpers.tests. test/back.mjs presses Chromium's own Back and Forward,
which a page test can't.

The page uses Stet's look, data_table, zoomable, undo, uploads, icons, dialog, toasts, menus,
tooltips, shortcuts, Combobox and MultiSelect. It leaves these parts:

- It leaves data_table's grid, since a cell is changed beside its proof and not in place, though it
  borrows the grid's rules for the arrow keys.
- It leaves tree_view for proofs, whose lines share their premises and so aren't a tree. A merge's
  preview and the list of redundant entries use neither that nor data_table, since they have no
  columns and no single selection.
- It leaves diff_view, since two members' notes aren't versions of one text, and tabs, since each
  screen has an address.
- For waiting notes and failed saves, it leaves the router's ways to ask before leaving, since they
  also hold up Back and Forward.
