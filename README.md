# Examples and Counterexamples

A seminar's catalog of mathematical objects, yes-or-no properties and theorems. Members enter a few
facts, and the page deduces the rest, gives a short proof of each, and shows which questions still
lack a counterexample. It starts with an invented seminar's notes on fifteen textbook rings.

It's a web page with no server, written in Stet. Stet's pages are experimental, and this one has
only been tried in Chromium.

    stet run --watch    # serves it at http://127.0.0.1:8080
    stet test           # runs the tests, some of them in Chromium; --scripts adds test/back.mjs
    stet prove          # proves the claims
    stet release        # writes the site to site/dist

Serve it at the top of a site, from a host that answers any unknown path with index.html.

## Using it

- **Objects** is the whole table. Pick a cell to read its proof, or to enter a yes or a no. An
  object's name leads to its page, which has a reason for each fact and a map of the theorems.
- **Properties** and **Theorems** are where those are added, edited and deleted. A theorem's page
  asks whether its converse holds, and lists the facts that would be lost without it.
- **Search** finds objects that have some properties and lack others. If there are none, it either
  proves that none can exist, or lists the objects that are worth checking. A search can be pinned.
- **Questions** charts every "Does A imply B?", and lists those that are still open.
- The **⋯** menu downloads the catalog, opens one from a file, merges a file into it, deletes its
  redundant entries, or starts an empty one.

To see it at work, enter that ℤ[(1+√−19)/2] isn't Euclidean, or try the theorem "UFD ⇒ PID".

## Merging a file

"Merge a file…" adds what another member's file has and our catalog lacks. A merge only adds, brings
in exactly what's ticked, and never leaves a contradiction. One that's refused or cancelled changes
nothing.

- A file that wouldn't open is refused for the same reason. So is any file while our own catalog has
  clutter (see below).
- Objects and properties match by name, and never by number. A new one can be matched by hand with
  one of ours that nothing else in the file matches, and our name stays. A theorem or a pinned
  question matches one that says the same of the matched properties.
- Whatever has no match takes our next number, in the file's order. The file's entered facts come in
  as entered, and its unknowns say nothing. Our title stays, and so does our note or description,
  unless it's empty. If the file's differs, the preview shows both.
- Each addition has a tick. Unticking a new object or property leaves out all that mentions it.
- While what's ticked would lead to a contradiction, nothing can be merged, and a yes against our no
  is one. The preview names each object that's affected, and shows both chains for the first.
- A merge is one step for Undo, and unsaved notes outlast it as they do an edit. With nothing to
  add, there's no step.
- If another tab changes the catalog, the preview follows and the first Merge is stopped. Ticks are
  kept, and so are the matches that are still allowed.

It has two limits. A file doesn't say what was deleted or renamed, so those things are offered again
as additions. And matches aren't remembered for the next merge.

These were left to us:

- A note with nothing to see counts as empty. An empty one in the file says nothing.
- A chain's line is marked if it's one of the file's facts, or applies one of its theorems. The lines
  that follow from it aren't.
- What was left out with an unticked object or property stays unticked if another tab then adds that
  object or property. It can be ticked again.
- After another tab's change, a match goes to whatever has the name that was picked. It follows a
  rename only if this tab heard of that by itself, and is otherwise dropped.
- To another tab, a merge is a change like any other. So one that fills in a description and adds
  something else drops the notes that are waiting there for that object or property (see below).

## Deleting redundant entries

An entry, yes or no, is *redundant* if it has no note, and its object's other entries and the theorems
give the same answer. A proof by contradiction counts, and a note with nothing to see counts as empty.
"Delete redundant entries…" lists such entries under their objects, and asks. It only happens on
request, so entering and merging can still add them.

- Just the listed entries go, and each of their cells then reads as deduced. No answer changes, and
  no redundant entry is left.
- It's one step for Undo, and unsaved notes outlast it. Cancel changes nothing. If there are none,
  the page says so, and there's no step.
- If another tab changes the catalog, the list follows and the first confirmation is stopped.

These were left to us:

- Entries can follow from each other, as PID does from Dedekind and UFD, and those two from PID. Each
  is redundant, but deleting them all would lose the answers. So an object's entries are tried from
  the newest to the oldest, and one is listed only if it follows without those that are listed
  already. What a merge brought in therefore goes before what we had, even if that leaves more
  entries. An entry is as new as its last Enter, Change or Save note.
- A note that's typed and not saved doesn't keep its entry. The note goes on waiting in its cell.
- It works in an old catalog with clutter too (see below), and leaves the clutter as it is.

## Two tabs, and work that isn't saved

Nothing that's done in one tab erases what another has saved, unless the member had seen it before
they began, or was stopped once and told. After a stop the typing stays, and a second try goes ahead
unless there's more news.

- If another tab changes what an open form or question is about, the first Save or yes is stopped.
  If that tab deletes it, the form closes, and what was typed there is lost.
- A saved theorem has every premise that was picked, unless the member removed it or was told by name
  that it's gone. If another tab deletes a picked premise or conclusion, the first Save is stopped
  and names it. The next takes what the form then shows.
- If another tab enters or changes a cell's entry while a typed note waits there, the first press
  that would replace or delete that entry is stopped.
- Opening a file, restoring the sample and starting an empty catalog are stopped if another tab has
  changed the catalog since the question opened, or has saved something that this tab doesn't show.
- If the browser can't store a change, the page says so, keeps it in the tab, and asks before closing.
  If another tab then saves, this one keeps its own catalog, which can be downloaded. Its edits, and
  their Undo and Redo, then stay in the tab.
- Another tab's edit ends Undo and Redo, also after a failed save.
- With no dialog open, Back and Forward take one press each, whatever is unsaved. Escape, Back and a
  reload ask before they discard any change in a dialog, and Cancel doesn't.

The browser has no lock on its storage, so if two tabs save within a few milliseconds, one change can
still be lost.

These were left to us:

- A theorem goes when one of its properties is deleted. If it was being edited, its form stays open
  all the same, and the second Save adds what it shows as a new theorem.
- A pick whose property has a new name is named in the stop too, since it may be another property.
  One that the other tab's Undo has brought back is in the form again, and stops nothing.
- A cell's stop stands even if the note is then erased, and goes if the entry does. It's for the
  cell's own buttons. Deleting an object, a property or the redundant entries asks its own question,
  about the catalog as it is when that opens.
- A member who is stopped from replacing the catalog, and cancels, has been told, and isn't stopped
  again for the same save. A file that wouldn't open doesn't count as a try. Undo brings back what
  this tab showed, so after a failed save it can't bring back the other tab's work. The stop says so.
- A double click on Save, "Replace it" or a cell's button is one try.

## The rules that it keeps

The rules in this table are proved, for every catalog, of the code in site/src/rules. An *edit* is
adding, changing or deleting one thing. Undo, Redo and replacing the whole catalog aren't edits.
*Clutter* is what only an earlier version of the page let in, such as a theorem that's there twice.

All of the rules share three gaps:

- The proofs stop short of the screen and the browser's storage. That each form and button asks for
  the right change, and that the result is shown and saved, is only tested.
- Which names count as the same, and which names and notes count as blank, is only tested.
- The proofs don't rule out a panic or an endless loop.

| Rule | What's proved | Where |
|-|-|-|
| Unknown is never false | An answer is yes or no exactly when the object's entered facts and the theorems force it. Otherwise it's unknown. It counts as entered just when a member entered it. | catalog.stet, deduction.stet, status.stet |
| Each deduced fact has a chain of reasons | Each answer has a proof. Every line is an entered fact, or follows from earlier lines by one of the catalog's theorems. A proof by contradiction also supposes the opposite of its fact. | catalog.stet, chains.stet |
| Proofs are short | A chain has only the lines that its last line rests on. No fact is in it twice, and a line cites only what its theorem needs. It may not be the shortest chain. | chains.stet |
| An edit does just what it says | An edit makes the change that was asked for, and no other. Entering a fact replaces its cell's old entry, note and all. Deleting a property also takes the entries, theorems and pinned questions that mention it. | effects.stet, notebook.stet |
| A fact goes with its last support | After any deletion, the answers are exactly those that the rest force. | effects.stet, catalog.stet |
| A contradiction is refused, with both chains | No catalog contradicts itself. A refused edit changes nothing, and a refusal for a contradiction has a valid, short chain for each side. | catalog.stet |
| A good edit is accepted | In a catalog with no clutter, which hasn't changed since the member began, an edit is refused just when it leads to a contradiction or is malformed. That means a blank or taken name, a repeated theorem, a property that's listed twice, an empty question, a mention of something that's gone, or no number left to give. Deleting something that's there is never refused. | well_formed.stet, catalog.stet, unseen.stet |
| No name is there twice | No edit or file brings in a blank name or title, or gives two objects or two properties the same name. | catalog.stet, flaws.stet |
| An edit erases nothing unseen | An edit is stopped if what it would replace or delete differs from what the member saw. What they saw is taken from the page: the catalog as a dialog opened, or as a cell's button is pressed. | unseen.stet |
| A waiting note replaces nothing unseen | If another tab enters or changes a cell's entry while a note waits there, the next edit of that cell is to be stopped, and just that one. Typing doesn't cancel the stop, and nor does any change that leaves the note and an entry there. That the page asks this before each edit is only tested. | drafts.stet |
| A pick isn't lost without a word | Picking and removing in a theorem's form never drops a property that another tab has deleted. At Save, the picks to be named are just those whose property is gone or has another name. The rest stay, and after that there's none to name. That the reason has those names, and that the theorem is made of the picks, is only tested. | picks.stet |
| An unsaved note stays in its cell | No change moves or rewrites an unsaved note. After an edit in this tab, it's kept just if its object and property are. It's dropped when the catalog is replaced, or when another tab renames or deletes either of them. | drafts.stet |
| A file gets the same checks | Once a file has been read, it opens, unchanged, exactly when it passes the checks that an edit's result has to pass. A theorem or a question that's reported as repeated really is. | catalog.stet, flaws.stet |
| A merge only adds | All that was entered stays, with its number, and so does the title. Only an empty note or description may change. No yes or no flips or becomes unknown, even a deduced one. | merge_effects.stet, merge.stet |
| A merge brings in just what's ticked | Things match only by name or by hand, and one to one. Those with the same name always match. Whatever is ticked comes in with the meaning that it had in the file, unless it mentions something that's left out. Nothing else comes in. | merge_effects.stet, matching.stet, combining.stet |
| No merge leaves a contradiction | A merge is refused if ours has clutter or the result wouldn't open, and stopped if the catalog has changed since the preview. Either way, nothing changes. A refusal for a contradiction names just the objects that are affected, with both chains for the first. | merge.stet |
| Just the listed redundant entries go | The list has only entries with no note, and is empty just when no entry is redundant. Those go, all else that was entered stays, and each of their cells is then deduced. No answer changes, and no redundant entry is left. If the catalog has changed since the list was made, nothing is deleted. | redundancy.stet, redundancy_effects.stet |
| It's right about what follows from what | "A yes would also give" lists just the other unknowns that would be forced. "What rests on it" lists just the facts that the other theorems wouldn't force. | changes.stet |
| The counts are exact | The table's totals are right. So are an edit's counts of the pinned questions that it settles, and of the deduced facts that it adds or withdraws. A deleted object's or property's own facts aren't counted. | changes.stet, status.stet |
| Searches are exact | The examples are just the objects that are known to fit, and those worth checking are just the others that could. A question is open just when it has no example and the theorems allow one. | search.stet |

These are only tested too:

- That Undo, Redo and replacing the catalog erase nothing of another tab's unawares. Generated
  sessions of two tabs try that, with saves that fail and saves that go unheard.
- That Back and Forward take one press. test/back.mjs presses the browser's own, in Chromium.
- That a file goes through its checks, and that the unsaved notes hear of each change.
- What the page draws from the proved answers, including the wording and numbering of proofs, the
  marks, the "your edit" badges and the map. Page tests read these back against answers worked out
  by hand, and generated runs of edits check each proof by its line numbers.
- The order of each list, and that nothing is in one twice.
- Which reason is given for an edit or a file that isn't well formed, and its wording.
- Which questions a theorem's page asks.
- That no field of a file is skipped.
- That a merge of two sound catalogs is refused only for a contradiction, or when the numbering runs
  out.
- A merge's preview, the numbers that its additions take, and that each allowed match by hand is
  made. These are compared with a model that knows only names, on generated catalogs. Which lines
  are marked, and which ticks and matches outlast another tab's change, are tested on examples.
- Which of the entries that follow from each other stay, against a truth table on generated catalogs.
  That the question shows the proved list and its count is tested on examples.
- That names compare as described below, on generated spellings.
- Saving, reading and writing JSON, Undo, and two tabs at once. That includes not stopping an edit
  for another tab's unrelated change. Outlasting a killed browser was only tried by hand.
- That typing isn't thrown away without a question, and which of another tab's changes a note
  outlasts.
- That an entered fact's proof is one line, and that a proof is by contradiction only when chaining
  can't reach its fact.
- That no chain reaches a fact in fewer rounds of theorems than its direct proof does. Another might
  still have fewer lines, and this doesn't cover the two chains of a contradiction.
- That all that's deduced about the sample rings agrees with the textbooks.

The deductions are also compared with a truth table, on generated theorems. That a theorem has a
premise, and doesn't conclude one, is checked at run time as a file is read.

## Where the brief was silent

- Chaining backward can get stuck on a fact that does follow, so the page then tries a proof by
  contradiction. That's why "unknown" can mean that the theorems really allow either answer.
- A theorem's premises and its conclusion are all positive. "A and B exclude each other" can't be
  entered.
- A deduced fact can be entered too, and then outlasts its other support.
- Deleting a property deletes its facts, and each theorem and pinned question that mentions it.
- Case counts in an object's name, as in SO(3) and so(3), but not in a property's. In both, a little
  TeX such as `M_2(\Z)` is turned into symbols.
- In comparing names, invisible characters and white space at the ends are ignored, and each other
  run of white space counts as one space. A name or a title with nothing else in it is blank.
  Invisible means Unicode's default ignorable characters, and control characters that aren't white
  space. Different letters that look alike, such as Latin A and Greek Α, stay different.
- The catalog is kept in one browser, and shared by file. Opening a file replaces the catalog, and
  merging one adds to it. Undo goes back 100 steps, until a reload or another tab's edit.
  Undoing an addition frees its number, so a link to it may come to lead to something else.
- A file with a field that the page doesn't know, at any depth, is refused, and the reason names the
  field. That would go for a later version's files too. Descriptions, notes and an object's entries
  may be left out, as may the pinned questions.
- An unsaved note belongs to the object and the property that it was typed for, and the browser asks
  before the page is left. The note goes when either of them does: by a deletion, by Undo or Redo, or
  when the catalog is replaced, even by one with the same names. Undo doesn't bring it back. It
  outlasts everything else, including a rename in this tab, and Delete entry in its own cell.
- Another tab doesn't say what it did, so a note is dropped where it's unclear that its cell is the
  same. That's when the object or the property has a new name, even by a plain rename. It's also when
  the title or either description has changed together with anything else. If another tab opens a
  catalog in which those names, numbers, descriptions and title all match, the note stays.
- A catalog that an earlier version of the page saved is read until the first edit. That version
  doesn't see later edits, so download a copy before going back to it.
- The page once opened hand-written files with *clutter*: a theorem or a question twice, a question
  with no properties or with one twice, or numbering that has run out. It also took names that are
  now blank or the same, and those are clutter too. A browser that saved such a catalog still reads
  it and can edit it, but a download of it won't open until the clutter is removed, which may take a
  text editor. The page says so at the download. Nothing is cleaned up. That warning and the refusal
  give the first clutter that's found: a repeated theorem by its two numbers, a question by its
  properties, and a nameless object or property by its number. The tables list those as "(no name)".
- Every edit deduces everything again. With 150 objects, 80 properties and 250 theorems, an edit
  took about 0.17 s, and loading the Questions screen about 1 s. With 500, 200 and 800, those
  were 2 s and 7 s. Each tick in a merge's preview deduces everything too, and took about 0.2 s and
  1.5 s.
- Listing the redundant entries takes one deduction for each entry that has no note. At those two
  sizes, with 10 and 20 entries to an object, it took about 0.3 s and 1.5 s. With every cell entered,
  it took 1.5 s and 30 s, and the page doesn't respond meanwhile.

## The code

In site/src, rules/ has no vars or views. Read logic, chains, trail, deduction and catalog in that
order. effects and well_formed say what edits have to do, and share no code with notebook and flaws,
which are proved against them, apart from how names.stet compares names. unseen.stet checks an edit
against what the member saw, and drafts and picks hold what they've typed or picked and not saved.
For merging, read matching, combining and merge, which are proved against merge_effects, and then
preview and carrying. redundancy is proved against redundancy_effects. store.stet keeps the catalog
and the unsaved notes, screens/ has the addresses, and parts/ has the shared views.

It uses Stet's look, data_table, zoomable, undo, uploads, icons, dialog, toasts, menus, tooltips,
shortcuts, Combobox and MultiSelect. It leaves data_table's grid, since a cell is changed beside its
proof and not in place, though it borrows the grid's rules for the arrow keys. It leaves tree_view,
since a proof's lines share their premises and so aren't a tree, and a merge's preview has a tick on
each line where a tree has one selection. That preview has no columns, so it isn't a data_table. It
leaves diff_view, since two members' notes aren't versions of one text. And it leaves tabs, since
each screen has an address. The list of redundant entries is only read, with nothing to select, fold
or sort, so it's neither a tree_view nor a data_table. For unsaved notes and failed saves it leaves
the router's ways to ask before leaving, since they also hold up Back and Forward.
