# What the Audience Knows

A documentary's outline, set like a book's contents. It keeps the running time, and pencils a note in the margin when a scene relies on something that viewers haven't been told. It opens on *Harrow & Sons*, a made-up film about two brothers and a church bell, which is twelve minutes too long.

It's a web page with no server, written in Stet. Stet's pages are experimental, and this one has been tried only in Chromium.

    stet run --watch    # serves it, with Node 22.15 or later
    stet test           # runs the tests, some of which need Chromium
    stet prove          # proves the claims
    stet release        # writes the site to site/dist

## Using it

- **Drag** a scene, a sequence or an act. The times and notes change as you go, and Escape puts it back.
- **Lift** a scene with the scissors. It stays faintly in place until you restore it.
- **Answer a note** with its link, which restores the scene that it names or brings it forward.
- **Choose** a line to edit it. Its card says what lifting it would save and break, and what the audience knows by then. Threads in the left margin show where its facts come from and go.
- **Give a sequence or an act its length** on its card, and its scenes are trimmed or stretched in proportion.
- **Enter a fact** as a short sentence, or pick one that the film already has. Click a fact in the index to reword it everywhere.
- **Keep this cut** under a name, on the card of kept cuts. That shows while no line is chosen, and `k` or the menu leads to it. **Go back to it** puts a kept cut on the paper again.
- **Compare** lists how the paper differs from a kept cut, and marks the changed scenes, until you stop comparing. The list can be downloaded.
- The menu prints, downloads, opens a film or starts a blank one. Press `?` for the keys.

The browser keeps one film, with its kept cuts, and saves each change where it outlasts a crash. Undo goes back 200 steps, until you reload or another tab changes the film.

## Its rules

The first four rules are the brief's. A part is an act, a sequence or a scene, and a heading is an act or a sequence. The paper is the outline that's being edited. The marks † and ‡ are explained below the table.

| Rule | Proved | Only tested |
|-|-|-|
| A sequence always moves with everything inside it. | A move to any place that has room succeeds. The part arrives whole, the rest of the outline is unchanged, and no scene is lost, repeated or altered. | Which move a drag or a key asks for. |
| The running time counts only scenes still in the cut. | The running time is the sum of those scenes' lengths. A line's start is that sum for the scenes above it, and a heading's length for those inside it. The running and lifted times add up to all the footage. | How times are written and read, and how much has to come out. |
| A note appears exactly when no earlier scene in the cut reveals the needed fact. | A scene in the cut gets one note for each such fact, and no others. A note names every other scene that reveals its fact, once each and in order. Those are all later or lifted. | The notes' wording, adding them up for the bar, and matching what's typed to a known fact. |
| Lifted scenes stay faintly in place, and restoring one loses nothing. | Lifting a part takes out every scene in it. Restoring it brings back those that were lifted last, and always at least one if any is out. Neither changes anything else. Lifting a part that has a scene in the cut, and then restoring it, gives back the same film.‡ | Which lines show as lifted, and that they're faint. That test reads the opacity from the style sheets, and not from the screen. |
| The contents are the film. | Every part has one line, in reading order, with its title. The line stands for just that part's scenes. | Numbering the acts and sequences. |
| An edit changes the chosen part and no other. | A new title, length or list of facts goes to the part that's named, and changes nothing else.† Adding a part leaves the rest as it was. Deleting takes from the paper just the part that the editor saw, or nothing if that has changed.† | That each control names the right part, during a drag or after another tab's change too. Where a new part goes, and what it starts with. |
| A heading shows the length that it was given. | A heading that ran longer than 0:00 gets exactly the new length.† Only the lengths of its scenes that are in the cut change. Each gets its share, rounded down. The seconds left over go to those that lost most by that, and in a tie to the earlier. Giving it the length that it has changes nothing. | Refusing 0:00, which cards have the field, what the field shows, and when what's typed is taken. |
| Answering a note works. | The note goes, and only the scene that it named is restored or moved. No other scene gains a note, though that one may.† | That the link acts on the scene that it names. |
| A link's warning comes true. | It names exactly the facts that its scene has notes for once the link has been used, in the order of that scene's Relies on.† | Its wording, and that the warning and the link are given the same two scenes. |
| A lift costs what its card said. | It saves just that much time, and just the scenes that were named gain a note.†‡ | What restoring would add. |
| Rewording a fact changes it everywhere. | Every scene, even a deleted one that a cut keeps, has the new words in place of the old, with its other facts and none twice, even after a merge. Nothing else changes, and nothing that was told becomes untold. | The order of a scene's facts, and telling that new words are a merge. |
| A kept cut stays as it was kept. | Keeping records the paper, if the name is accepted. No edit above changes a kept cut's order, lengths or lifts.† Nor does going back, keeping another or renaming one. | Which names are accepted. That renaming or removing a cut acts on that one, and leaves the others. |
| Going back plays what was kept. | From any paper, it plays exactly the scenes that were kept, in their order and at their lengths. It takes no part off the paper. What was playing is then in one of the kept cuts, though a lifted scene's length may not be. | That every part keeps its title and facts. Where the parts that the cut doesn't have end up, and that they keep their lengths. The order of the lifts. That the film still has a title for each kept part, without which going back would panic. |
| A cut is marked when it's on the paper. | If a cut is marked, the paper has each of its parts in its place, at its length and lifted if it was. Every other scene is lifted. | That a cut is marked whenever going back would change nothing, and at no other time. |
| Cuts share their titles and facts. | A kept cut's running time and change list use the scenes and lengths that were kept. A new part is never taken for one that a kept cut has. | That each cut shows the latest titles and facts, and a deleted part its last. A cut's count of notes. |
| The change list names every difference and no other. | It has every Out, In and Length line that's due, and no other. Every line has the right starts and lengths. It's empty just when both play the same, and its amounts add up to the difference in running time.† Given each scene's new place, it calls as few moved as it can, and in a tie leaves unmoved those that come first in the kept cut. | Finding those places, and so which scenes are called moved. That no line is given twice. The lines' order and wording, the Total line, the marks and the download. |

† These hold for films in which no two parts share an id. A save or a file is checked for that each time it's read, and so are its kept cuts. It's proved that no edit above makes two parts share an id, and that keeping a cut and going back don't. The sample and the blank outline are only tested. Proofs with no mark hold for every film.

‡ Each lift is numbered, and these hold until the numbers run out, which they won't in use. It's proved that a film has at least 2^55 left once it's read, and again whenever going back changes it. It's also proved that a lift uses at most one, and can't panic while one is left. A file with fewer has its lifts renumbered as it opens. It's proved that this changes nothing else, and tested that it keeps their order.

The proofs are about the functions in site/src/rules, and say nothing of a call that panics or never ends. What the page asks of those functions, when it asks, and how it draws their answers are only tested. So are the threads, the reel, the index, entering facts, the focus, undo, which part takes what's typed, and the messages about another tab. So is saving, including that a saved or downloaded film opens again as it was, and that no tab writes over work that it hasn't shown. The test of a crash can't kill its browser, so it clears what a crash can take.

Tests compare the page with a plain model of a viewer: as generated films open, during drags, and after each step of a shuffled session of moves, lifts, edits and undos. Kept cuts and their change lists are compared with a plain model of an assistant, after each step of 100 shuffled sessions. Three tabs share a storage that fills and empties, in eight more. Ctrl+Z is tried in every field of every card, and half-typed text against each way that its part can go. A test's tab never sleeps or loses the focus, so those are imitated.

Two things are checked as the page runs. A film that's read is refused if it repeats an id or one scene's fact, gives a lift's number to a scene in the cut, or has a kept cut with a blank or repeated name or an unknown part. A time is refused if it's past 99:59:59.

### What the owner has decided

- **A heading's length** is read, refused and taken as a scene's is, and the heading then shows exactly that. Only lengths change, and only inside it. Each scene gets its old length times the new total over the old, rounded down, and may end up at 0:00. The seconds left over go one each to the scenes that lost most by that, and of equals to the earlier. An act shares straight among its scenes. 0:00 is refused with "To take it all out, lift it.", and a heading that runs 0:00 has no Length field. It's one step to undo, and none if the length is the same.
- **A kept cut** holds the acts, sequences and scenes, their order, the lengths, and what's lifted in what order. Its name can't be blank or another's, ignoring case and outer spaces. Titles, facts and the slot are the film's, so an edit to one shows in every cut. A deleted part stays in the cuts that had it, with its last title and facts, which a rewording reaches too. A new part is never taken for a deleted one.
- **Going back** plays exactly the scenes that were kept, in their order and at their lengths, and removes no scene from the paper. A part that the cut doesn't have stays, with its scenes lifted, at the end of what it's in. A cut is "on the paper" whenever going back to it would change nothing. If none is, the paper is first kept as "Before going back", "Before going back 2" and so on.
- **The change list** names every difference in what plays and no other, and its amounts add up to its total. It calls as few scenes moved as will explain the new order, and of equal choices leaves unmoved those that come first in the kept cut. Out lines come first, in the kept cut's order, and the rest follow the paper's.
- **Kept cuts go with their film** when it's saved, downloaded, opened or replaced. Older saves and files have none, and a file with a cut that can't be read is refused whole. Keeping, renaming, removing and going back are each one step to undo.
- **A note's link warns first, with no dialog.** If the scene that "Bring it here" or "Restore it" acts on would then have notes, the link is followed by "It would itself lack:" and exactly those facts, in the order of its Relies on. The warning isn't counted as a note.
- **Nothing is dropped for another tab's sake in silence.** When an edit, a delete, an Undo or a Redo is, the page says "Another tab changed the film, so that wasn’t done." That stays in sight until it's dismissed or the next change succeeds. A tab that merely follows another says nothing.
- **No tab writes over saved work that it hasn't shown.** If a tab has failed to save and another then saves, the saved film wins. The first tab shows that film as soon as it hears of it, and by its next change at the latest. It says that its own unsaved changes were dropped, and offers the film that it had as a download. If no other tab has saved, work goes on, and is saved with the first change for which there's room.
- **What's typed is taken at most once, and only by the part that it was typed for.** A half-typed fact or time is dropped if its part goes or its film is replaced. If Undo or Redo did that, nothing is said, and the step can still be reversed. The page can't tell which parts another tab has replaced, so the rule there is simple: **it's dropped, with the message, whenever another tab has saved, or may have.**
- **A save that can't be read can be downloaded,** exactly as it was found, from its warning, and from the menu for as long as the browser has it. That includes an earlier version's, and of several it's the newest. A film that was replaced on purpose lasts only as long as Undo.
- **Opening a file doesn't merge facts.** It opens as written, and they can be merged in the index.

## Where the brief was silent

- A lifted scene has no margin notes, since nobody sees it. Its card still marks what it would lack.
- A heading's length is shared among its scenes that are in the cut. A lifted scene keeps its own, since the heading doesn't count it and restoring it must lose nothing. So a heading whose scenes are all lifted has no Length field.
- Lengths are shared from what they are now, so a scene that has come down to 0:00 stays there when its heading is stretched again. Undo brings it back.
- A time's field follows the film unless it holds other text that hasn't been taken, which may have been refused. Typing what it already shows is no entry.
- A scene can't supply a fact to itself. A fact that no scene reveals gets a note that says so.
- Restoring a sequence or an act takes back the latest lift inside it, so a scene that had been lifted before that stays out. Its card says how many scenes will come back, and can go on to the earlier lifts.
- A typed fact is the same as a known one if they differ only in case, spacing, the style of apostrophes and quotes, or closing periods.
- A scene gains a fact from its card only if it was typed or picked. Enter in an empty field notes nothing, unless the arrow keys have moved to a suggestion.
- Escape in a fact field that has words in it empties that field, and leaves the card open. Closing a card in any way keeps a length or a fact that's still in its field. A reload doesn't.
- After a rewording, the focus is on the reworded fact, or on the one that it was merged with. After a delete, it's on the line above.
- Each visit to a title is one step to undo.
- In a card's field, Ctrl+Z and Ctrl+Shift+Z do what Undo and Redo do. But from the first key that's typed there, until the field is left or its entry is taken, they only take back that typing and bring it again.
- An edit that's made during a drag ends the drag, and puts the held part back. Until then, a link's warning is about the film as it's shown, as its note is.
- These are dropped for another tab's sake, with the message: whatever is first asked of a tab that slept through the change, a delete whose part changed while the question was open, a rewording whose fact has gone, a drag that's under way, a fact or a time that's still in its field, and an Undo or a Redo by key whose step was forgotten. A rewording that hasn't been sent yet doesn't count as asked for.
- A tab that's brought back from another site by Back can't tell whether another has saved, so it drops what was half typed.
- Turning to another tab leaves a Length field, and so takes its entry. If none of the new lengths is left by the next press here, the page gives the message.
- The offer of a tab's unsaved film stays until it's dismissed or the tab is reloaded. A save that can't be read doesn't win over unsaved work. It's set aside, for the menu to download.
- If one press drops a change and then makes another, the message stays.
- Going back counts as the latest lift. So restoring a sequence first brings back the scenes that the cut doesn't have, last lifted first, and then undoes the cut's own lifts.
- A cut whose lifts were made again in another order isn't on the paper. One whose lifts were made again in the same order is, and so is one with lifted scenes or empty headings after its own.
- A fact that only deleted scenes have isn't in the index, but it's still suggested, and what's typed is matched to it.
- Removing a kept cut asks no question, since Undo brings it back. A deleted part goes with the last cut that had it.
- "Keep this cut" keeps the paper as it is when the name is sent. A renaming whose cut another tab has removed is dropped, with the message.
- Comparing belongs to one tab, and ends at a reload or when its cut goes. The list and the marks aren't printed. On a narrow screen the list stays at the bottom of the window, but goes below the paper while a line's card is open.
- A bare number is a length in minutes, and a new scene lasts one.
- Threads aren't printed, since the browser can't be relied on to place them once the contents are split into sheets. A printed note still names its scenes.
- The paper stays cream in dark mode.

## Limits

REVIEWS.md has the steps for most of these. Its other bugs have been fixed.

- On a phone that's held sideways, the change list has too little room to be read.
- Turning to another tab takes a half-typed length, so the 1 of 12 trims a heading to 1:00.
- Closing a card drops a refused length without saying so, and a reload drops one that hasn't been entered.
- A fact that's still in its field is left out of "download it first", and is lost if its scene is deleted.
- Going back doesn't keep a lifted scene's new length. Only Undo has it.
- Removing the last cut that has a deleted scene loses that scene, with no warning.
- A lifted scene isn't trimmed with its heading, and one at 0:00 doesn't grow again.
- Once it's dismissed, the warning about a failed save doesn't come back, and a reload loses the unsaved work without asking.
- A long film with many facts is slow. Moving an act can take 2 s with 300 scenes, and 17 s with 990.
- A film with a very long title, such as 300 letters, may not download, and the page doesn't say so.
- A browser has no lock on its storage, so of two tabs that save within a few milliseconds, one can lose its change.

## The code

In site/src, rules/ has the types and plain functions, and views/ has the markup and its styles. Between them, project.stet keeps the saved film, desk.stet has what's selected, held or half typed, and gesture.stet and commands.stet hear the pointer and the keys. comparing.stet has the change list, dropped.stet has the messages about another tab, and unreadable.stet finds a save that can't be read. Ids are used again, by other films and by later parts, so what's half typed is held for one id in one of project.stet's editions. views/typing.stet gives a card's fields their Ctrl+Z.

A kept cut has only ids, lengths and lifts. Titles and facts are held once, on the paper or in the film's list of deleted parts, and rules/sharing.stet puts the two together.

Six files in rules/ are only for claims and proofs. meaning.stet and positions.stet say what a place in the outline means, without calling the code that they judge. whole_film.stet carries the rules on notes and times from the flat list of scenes back to the outline, and shifting.stet has lemmas about moves. differences.stet says what a line of the change list means, and whole_cut.stet carries the rules on cuts through to what plays. The plain viewer is site/src/viewer.tests, and the assistant is rules/assistant.tests.

It uses Stet's look, icons, dialog, menus, toasts, tooltips, shortcuts, Combobox, uploads, extra/undo and extra/sortable/dragging. It leaves these parts:

- **MultiSelect** always has its first option ready for Enter, even in an empty field, and has no setting for that. A fact's field is a Combobox, with chips in the same look.
- **extra/sortable's lists and boards** are flat, and the outline has three levels that all move. Their `dragging` helper follows the pointer here.
- **extra/tree_view** tells of a move only at the drop, and here the notes change during the drag. It also lets a row go to any depth, where a scene has to stay in a sequence.
- **extra/data_table** is for rows to sort and filter, and the contents, the index and the kept cuts each have just one order.
- **extra/diff_view** and **diff** compare texts and lists in their own way, where the change list has set forms and its own rule for which scenes moved.
- **extra/panes** would fill the window, and the paper scrolls as a page.
