# What the Audience Knows

This page helps a documentary's editor bring a film down to its slot, which is the time that it has to fit. It sets out the film's acts, sequences and scenes like a book's contents, and keeps the running time. You note what each scene reveals and what it relies on. If moving or lifting a scene leaves viewers without a fact that they need, a note in the margin says so.

## Opening it

The page is written in Stet, and has no server of its own. With Stet and Node 22.15 or later, run this in the project's folder, and then go to http://127.0.0.1:8080.

    stet run --watch

Stet's pages are experimental, and this one has been tried only in Chromium. It saves each change in the browser as you work.

## Bringing a film down to its slot

The page first opens on *Harrow & Sons*, a made-up film about two brothers and a church bell. The bar at the top says that it runs 1:04:00, with 12:00 to come out and 2 margin notes.

1. Answer the two notes. Beside “Two Christmas dinners”, click **Restore it**. Beside “Martin calls it perfect”, click **Bring it here**. The film now runs 1:05:50, with no notes.
2. Lift “Nia does the books” out of the cut, with the scissors on its line. It stays faintly in place, and the film runs 1:02:55. But “The bank says no” now has the note “Not yet told: the foundry is in debt”.
3. Lift that scene too, and “A short history of bronze”. The film runs 57:10, with 5:10 to come out.
4. Click the act “The Note” to open its card. Type `13:30` as its **Length**, and press Enter. Its scenes are trimmed in proportion, to 2:10, 2:25, 1:12, 3:12, 1:34, 2:03 and 0:54.

The bar now says 52:00 running time, 0:00 to spare, 8:40 lifted and 0 margin notes.

For your own film, choose **Start or open another film…** in the menu, which also prints and downloads. These will help as you cut it:

- **Drag** any line to move it. The times and notes change as you go, and Escape puts it back.
- **Choose** a line to edit it. Its card says what lifting it would save and break, and what viewers know by then. Threads in the left margin show where its facts come from and go.
- **Enter a fact** on a scene's card as a short sentence, or pick one that the film has. Click a fact in the index to reword it everywhere.
- **Keep this cut** under a name, on the card that shows while no line is chosen. You can later go back to it, or compare with it to get a change list that can be downloaded.
- **Press `?`** to see the keys.

From here on, a *part* is an act, a sequence or a scene, and a *heading* is an act or a sequence. The *paper* is the outline that you're editing.

## What's proved, and what's only tested

The main calculations are proved, which means that they're checked for all films and not just for examples. A move never loses a scene. The times count just the scenes in the cut, and a note appears exactly when it's due. Restoring what you've just lifted gives back the same film.‡ A heading gets exactly the length that you give it, unless it ran 0:00.† Going back plays exactly what was kept, and a change list's amounts add up.† The marks † and ‡ stand for conditions, which are given below the table.

The proofs are about the functions in site/src/rules, and say nothing of a call that panics or never ends. The page around them is only tested: what a click or a key asks for, and how the answer is drawn. So are saving, Undo, half-typed text, entering and matching facts, the threads, the reel, the index, the focus and everything to do with other tabs.

### In detail

| Rule | Proved | Only tested |
|-|-|-|
| A part moves whole. | A move to any place that has room succeeds. The part arrives with all that's inside it, the rest is unchanged, and no scene is lost, repeated or altered. | Which move a drag or a key asks for. |
| Times count only the cut. | The running time, each line's start and each heading's length are sums of just the scenes in the cut. The running and lifted times add up to all the footage. | How times are written and read, and how much has to come out. |
| Notes are exact. | A scene in the cut gets one note for each fact that it relies on and no earlier scene in the cut reveals, and no others. A note names every other scene that reveals its fact, once each and in order, and those are all later or lifted. | Their wording, and adding them up for the bar. |
| Lifting loses nothing. | Lifting a part takes out every scene in it. Restoring it brings back those that were lifted last, and at least one if any is out. Neither changes anything else. Lifting a part that has a scene in the cut, and then restoring it, gives back the same film.‡ | Which lines show as lifted, and that the style sheets make them faint. |
| The contents are the film. | Every part has one line, in reading order, with its title and just its own scenes. | Numbering the acts and sequences. |
| An edit changes only its part. | A new title, length or list of facts goes to the part that's named, and changes nothing else.† Adding a part leaves the rest as it was. Deleting takes from the paper just the part that the editor saw, or nothing if that has changed.† | That each control names the right part. Where a new part goes, and what it starts with. |
| A heading takes its length. | One that ran longer than 0:00 gets exactly the new length,† shared as “Lengths” says below. Nothing else changes, and nothing at all for the same length. | Refusing 0:00, and all that the field does. |
| Answering a note works. | The note goes, and only the scene that it named is restored or moved. No other scene gains a note, though that one may.† | That the link acts on that scene. |
| A link's warning comes true. | It names exactly the facts that its scene then has notes for, in the order of that scene's Relies on.† | Its wording, and that it's given the same two scenes as its link. |
| A lift costs what its card said. | It saves just that much time, and just the scenes that were named gain a note.†‡ | What restoring would add. |
| A rewording reaches everywhere. | Every scene, even a deleted one that a cut keeps, has the new words in place of the old, and no fact twice. Nothing else changes, and nothing that was told becomes untold. | The order of a scene's facts, and telling that new words are a merge. |
| A kept cut stays as it was. | Keeping records the paper, if the name is accepted. No edit above changes a kept cut.† Nor does going back or keeping another, and renaming changes only a name. | Which names are accepted, and that renaming or removing acts on just the chosen cut. |
| Going back plays what was kept. | From any paper, it plays just the kept scenes, in their order and at their lengths. It takes no part off the paper, and what was playing is then in one of the kept cuts. | That parts keep their titles and facts. The places and lengths of those that the cut doesn't have, and the order of the lifts. That each kept part still has a title, without which it would panic. |
| “On the paper” is true. | If a cut is marked so, each of its parts is in its place, at its length and lifted if it was. Every other scene is lifted. | That it's marked just when going back would change nothing. |
| Cuts share their words. | A kept cut's running time and change list use the scenes and lengths that were kept. A new part is never taken for one that a cut has. | That each cut shows the latest titles and facts, and its count of notes. |
| The change list is exact. | It has every Out, In and Length line that's due and no other, with the right starts and lengths. It's empty just when both play the same, and its amounts add up to the difference in running time.† Given each scene's new place, it calls as few moved as it can, and breaks ties as the rule below says. | Finding those places, and so which scenes are called moved. That no line is given twice. The lines' order and wording, the Total, the marks and the download. |

† These hold for films in which no two parts share an id. That's checked whenever a save or a file is read, and for its kept cuts too. It's proved that no edit above makes two parts share an id, and that keeping a cut and going back don't. The sample and the blank outline are only tested.

‡ These hold until the numbers that are given to lifts run out, which they won't in use. It's proved that a film has at least 2^55 left once it's read, and again whenever going back changes it, and that a lift uses at most one and can't panic while one is left. A file with fewer is renumbered as it opens. It's proved that this changes nothing else, and tested that it keeps the lifts' order.

The tests compare the page with a plain model of a viewer, on generated films, during drags and through shuffled sessions of edits. They compare kept cuts and change lists with a plain model of an assistant, and have three tabs share a storage that fills and empties. A test's browser never crashes, sleeps or loses the focus, so those are imitated.

## The rules

### These must always hold

- A sequence always moves with everything inside it.
- The running time counts only the scenes that are still in the cut.
- A note appears exactly when no earlier scene in the cut reveals the needed fact.
- A lifted scene stays faintly in place, and restoring it loses nothing.
- A kept cut stays as it was kept, and going back plays exactly that.
- A saved or downloaded film opens again as it was, even if an earlier version of the page wrote it.
- No tab writes over saved work that it hasn't shown, and nothing is dropped for another tab's sake in silence.
- What's typed is taken at most once, and only by the part that it was typed for.

### Notes and facts

- A scene can't supply a fact to itself, and a fact that no scene reveals gets a note that says so.
- A lifted scene has no notes, though its card still marks what it would lack.
- If the scene that a note's link brings or restores would then have notes, the link is followed by “It would itself lack:” and those facts. That warning isn't counted as a note.
- A typed fact is the same as a known one if they differ only in case, spacing, the style of apostrophes and quotes, or closing periods. A file's facts open as they're written, and can be merged in the index.
- A scene gains a fact from its card only if it was typed or picked. Enter in an empty field notes nothing, unless the arrow keys have moved to a suggestion.
- After a rewording, the focus is on the reworded fact, or on the one that it was merged with.

### Moving, lifting and deleting

- An edit during a drag ends the drag, and puts the part back. Until then, the notes and their warnings are about the film as it's shown.
- Restoring a heading takes back the latest lift inside it, so a scene that was lifted before that stays out. Its card says how many scenes will come back, and can go on to the earlier lifts.
- After a delete, the focus is on the line above.

### Lengths

- A bare number is a time in minutes, and a time past 99:59:59 is refused. A new scene lasts one minute.
- A heading's length is typed as a scene's is, and is shared straight among all its scenes that are in the cut. Each gets its present length times the new total over the old, rounded down, which may be 0:00. The seconds left over go one each to the scenes that lost most by that, and in a tie to the earlier.
- For a heading, 0:00 is refused with “To take it all out, lift it.” One that already runs 0:00 has no Length field.

### Half-typed text

- A time is taken at Enter, or when its field is left. A fact is taken at Enter. Closing a card in any way takes both, but Escape in a fact's field that has words only empties that field.
- A time's field follows the film unless it has other text that hasn't been taken, which may have been refused. Typing what it already shows is no entry.
- A half-typed fact or time is dropped if its part goes or its film is replaced. If Undo or Redo did that, nothing is said, and the step can still be reversed.
- It's dropped, with the message about another tab, whenever another tab has saved or may have, since the page can't tell which parts that tab replaced. Coming back from another site by Back counts as that.
- Turning to another tab leaves a Length field, and so takes its entry. If none of the new lengths is left by the next press here, the page gives the same message.

### Undo

- Undo goes back 200 steps, until you reload or another tab changes the film. A film that you replace lasts only as long as that.
- Each visit to a title is one step. So is a heading's new length, and so is keeping, renaming, removing or going back to a cut. Entering the same length is none.
- In a card's field, Ctrl+Z and Ctrl+Shift+Z do what Undo and Redo do. But from the first key that's typed there, until the field is left or its entry is taken, they only take back that typing and bring it again.

### Kept cuts

- A kept cut records the parts, their order and lengths, and what's lifted in what order, as they are when its name is sent. The name can't be blank or another's, ignoring case and outer spaces.
- Titles, facts and the slot are the film's, so an edit to one shows in every cut.
- A deleted part stays in the cuts that had it, with its last title and facts, and a new part is never taken for it. A fact that only deleted scenes have isn't in the index, but it's still suggested, matched and reworded.
- On going back, a part that the cut doesn't have stays at the end of what it's in, with its scenes lifted. Those count as lifted after the cut's own, so restoring their sequence brings them back first, last lifted first.
- A cut is “on the paper” whenever going back to it would change nothing. Lifted scenes or empty headings after its own parts make no difference, but the order of its lifts does. If no cut is on the paper, going back first keeps the paper as “Before going back”, “Before going back 2” and so on.
- Removing a cut asks no question, since Undo brings it back.

### The change list

- The list names every difference in what plays and no other. Out lines come first, in the kept cut's order, and the rest follow the paper's.
- It calls as few scenes moved as will explain the new order, and of equal choices leaves unmoved those that come first in the kept cut.
- Comparing marks the changed scenes. It belongs to one tab, and lasts until you stop it, reload or remove its cut.
- On a narrow screen the list stays at the bottom of the window, but goes below the paper while a line's card is open.

### Saves and files

- The browser keeps one film, where it outlasts a crash. Its kept cuts go with it when it's saved, downloaded, opened or replaced.
- A save or a file is refused whole if it repeats an id or one scene's fact, gives a lift's number to a scene in the cut, or has a kept cut that can't be read, has a blank or repeated name or has an unknown part.
- A save that can't be read can be downloaded exactly as it was found, from its warning, and from the menu for as long as the browser has it. That includes an earlier version's, and of several it's the newest.
- If a save fails, work goes on, and is saved with the first change for which there's room.

### Other tabs

- A tab follows another's changes, and says nothing unless that drops something. It then says “Another tab changed the film, so that wasn’t done.”
- Besides half-typed text, these are dropped: whatever is first asked of a tab that slept through the change, a drag that's under way, a delete whose part changed while the question was open, a rewording or a renaming that's sent after its fact or its cut has gone, and an Undo or a Redo by key whose step was forgotten.
- The message stays in sight until it's dismissed or the next change succeeds. If one press drops a change and then makes another, it stays.
- If a tab has failed to save and another then saves, the saved film wins. The first tab shows that film as soon as it hears of it, and by its next change at the latest. It says that its unsaved changes were dropped, and offers the film that it had as a download, until that's dismissed or the tab is reloaded. A save that can't be read doesn't win, and is set aside for the menu to download.

### Printing and looks

- A printout has the notes, but not the change list or its marks. It has no threads either, since the browser misplaces them once the contents are split into sheets.
- The paper stays cream in dark mode.

## Limits

- Ctrl+Y doesn't redo typing in a card's field. Use Ctrl+Shift+Z.
- If you turn to another tab halfway through a length, what you've typed so far is taken. So the `1` of `12` trims a heading to 1:00.
- If you close a card whose length was refused, that length is dropped and nothing says so. A reload drops any length or fact that's still in its field.
- A fact that's still in its field is left out of the download that's offered before you change films. It's also lost if you delete its scene, even after Undo.
- A lifted scene isn't trimmed with its heading, so it comes back at its old length. A scene that has come down to 0:00 doesn't grow when its heading is stretched.
- If you change only a lifted scene's length and then go back to a kept cut, the new length may be in no cut, and only Undo has it.
- Removing the last cut that has a deleted scene loses that scene, with no warning.
- Once you dismiss the warning about a failed save, it doesn't come back, and a reload loses the unsaved work without asking.
- A browser has no lock on its storage, so of two tabs that save within a few milliseconds, one can lose its change.
- A long film with many facts is slow. Moving an act can take 2 s with 300 scenes, and 17 s with 990.
- A film with a very long title, such as 300 letters, may not download, and the page doesn't say so.
- On a phone that's held sideways, the change list has too little room to be read.

## The code

    stet test           # runs the tests, some of which need Chromium
    stet prove          # proves the claims
    stet release        # writes the site to site/dist

In site/src, rules/ has the types and plain functions, and views/ has the markup and its styles. The page's state lies between them.

- **project.stet** makes every change to the film. It calls on **history.stet** for Undo, **saves.stet** for the browser's storage, and **other_tabs.stet** to give way to other tabs.
- **desk.stet** has what's selected or being dragged, and **half_typed.stet** has the whole rule for text that's still in its field.
- **gesture.stet** and **commands.stet** hear the pointer and the keys, and **views/typing.stet** gives a card's fields their Ctrl+Z.
- **comparing.stet** has the change list, **dropped.stet** has the messages about another tab, and **unreadable.stet** finds a save that can't be read.

A kept cut has only ids, lengths and lifts. Titles and facts are stored once, on the paper or in the film's list of deleted parts, and rules/sharing.stet puts the two together.

Six files in rules/ are only for claims and proofs: meaning.stet, positions.stet, differences.stet, shifting.stet, whole_film.stet and whole_cut.stet. A lemma can't call a function that edits its argument, so it calls one such as `after_lift`, which returns the film that `lift` would leave.

Each .tests file is named for what it tests, and readme_example.tests runs the example above. The helpers for the page's tests are in testing/. The spec functions, the viewer in testing/viewer.tests and the assistant in rules/assistant.tests may look like copies of the code that they check. Keep them apart from it, or one slip would change both.

The page uses Stet's look, icons, dialog, menus, toasts, tooltips, shortcuts, Combobox, uploads, extra/undo and extra/sortable/dragging. It leaves these parts:

- **MultiSelect** always has its first option ready for Enter, even in an empty field, and has no setting for that. A fact's field is a Combobox, with chips in the same look.
- **extra/sortable's lists and boards** are flat, and the outline has three levels that all move. Their `dragging` helper follows the pointer here.
- **extra/tree_view** tells of a move only at the drop, and here the notes change during the drag. It also lets a row go to any depth, where a scene has to stay in a sequence.
- **extra/data_table** is for rows to sort and filter, and the contents, the index and the kept cuts each have just one order.
- **extra/diff_view** and **diff** compare texts and lists in their own way, where the change list has set forms and its own rule for which scenes moved.
- **extra/panes** would fill the window, and the paper scrolls as a page.
