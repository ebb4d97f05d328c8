# Reviews

## 2027-01-08, at 491b552

I tried the built page in Chromium, with its own mouse, key and touch events, on a desk's screen and an emulated phone's. That covered odd times, names, facts and files, two tabs, the Back button, full storage, killing the browser just after an edit, and 1,000 scenes with 70 kept cuts, where no step took 3 s. I also compared about 800 random edits of 30 films with a model of my own, for headings' lengths, notes, times, going back and the change list. The proved rules all held. Both bugs are in the Length field.

### Bugs

Each starts from the sample as it first opens.

**1. Ctrl+Z after entering a heading's length seems to undo it, but leaves the scenes at other lengths.**

- **Input.** Choose “The Pour”. Select what's in Length, type `8:00` and press Enter, which leaves the focus in the field. Press Ctrl+Z, the page's key for Undo. Then press Escape or Tab, or click Close.
- **Right answer.** The scenes are 3:50, 2:35, 1:25 and 2:50 again, and the field shows 10:40. The ticket says so in its first case, and that the change is one step to undo and the field works by keyboard.
- **What it did.** After Ctrl+Z the field shows 10:40, while the heading still runs 8:00. Once the field is left, the heading and the film have their old lengths, so all looks undone. But the scenes are **3:51**, 2:35, 1:25 and **2:49**, with no warning. That's saved, and against a cut that was kept beforehand the change list has two Length lines that she never meant. Clicking Undo after the Ctrl+Z leaves the heading at 8:00.
- **Also.** A deeper trim strays further: with `0:30`, the scenes come back as 3:55, 2:29, 1:25 and 2:51. An act does the same, as with `15:00` for “The Note”. So does Ctrl+Z in the card's Title field.

**2. On a phone, entering the length that a heading already has can stretch or trim its scenes later.**

- **Input.** On a touch screen, tap “A Silent Tower”, which runs 8:00. Type `8:00` over its Length, and press Enter. Drag “The parish votes” by its grip into “The Foundry”. Tap Close.
- **Right answer.** “A Silent Tower” runs 5:15, its field says so, its scenes are still 2:10 and 3:05, and the film runs 1:04:00. The ticket says that entering the same length changes nothing, and that the field shows the length that's beside the heading. A move changes no length.
- **What it did.** After the drop the heading shows 5:15, and the field still shows 8:00. Close makes the two scenes **3:18** and **4:42**, and the film **1:06:45**, with no warning.
- **Also.** Typing a digit, rubbing it out and pressing Enter does the same. Dragging “Martin opens the yard” in instead trims all four scenes, and the film runs 1:01:30. It didn't happen with a mouse, or after entering a different length.

### For the owner to decide

I saw each of these. They follow README.md, or it doesn't say, but each could cost the editor some work.

- **Should a half-typed length be taken when she looks at another tab?** Type the `1` of `12` for “The Pour”, switch tabs and come back. It has been trimmed to 1:00. Entering `12` then gives 4:24, 2:48, 1:36 and 3:12, where it would have given 4:19, 2:54, 1:36 and 3:11. Switching after the `8` of `8:30`, and then typing the rest, enters 8:00:30.
- **Should going back keep a lifted scene's length too?** Keep “B”, add a scene of 1:00, keep “A”, and go back to “B”. Make the new scene, which is now lifted, 5:00. Go back to “A”. No “Before going back” is kept, since “B” was on the paper, and the 5:00 is in no cut. Only Undo has it.
- **Should “download it first” include a fact that's still in its field?** Type one in Reveals without Enter, choose “Start or open another film…”, download, and start a blank outline. The file lacks the fact, though the film that was replaced has it, as Undo shows.
- **Should closing a card say that its length was refused?** Type `8.30` for “The Pour” and press Escape. The card closes, it still runs 10:40, and no refusal is left to see. A reload drops even a good length that hasn't been entered.
- **Should removing a cut warn when it has the last copy of a deleted scene?** Keep a cut, delete “The hearing test”, remove the cut and reload. The scene and its facts are gone for good.
- **Should a lifted scene be trimmed with its heading?** The ticket says “every scene inside”. Enter 4:00 for “The Foundry”, and restore “A name painted out”. It's still 1:50, so it's now the longest there, and the sequence runs 5:50.
- **Should a scene that has come down to 0:00 grow again?** Enter 0:01 for “The Pour”, and then 0:45. Its first scene has it all, and the other three stay at 0:00.

## 2027-01-08, at a60cf5d

The code is the same as for the review above, so I looked where that didn't, and didn't try its two bugs again. I used the built page in Chromium, with its own mouse, key and touch events, and found four more bugs.

These held: dragging every line away and back, long drags with the wheel or a finger, dragging into empty headings, double clicks, keys in the delete dialog and the menu, very fast typing, an input method for Japanese, the pointer resting on a suggestion, dark mode, plain HTTP, blocked storage (it warns), and files saved again with a byte order mark (opened) or as Latin-1 (refused).

### Bugs

Each starts from the sample as it first opens.

**1. After a save has failed, that tab writes over another tab's saved work, and neither says so.**

- **Input.** In tab A, lift “The bank says no”. Fill the site's storage, which I did with other keys in localStorage. Add a scene to “Easter”, and A says that it couldn't be saved. Open tab B, and delete “Sunday, and no bell”. Free the storage. In B, retitle “A short history of bronze” as “Theirs”. Both of B's changes are now saved. Go back to A, and lift “Nia tells Col”.
- **Right answer.** B's saved work stays, or she's told that one tab's work has to go. README.md says that nothing is dropped for another tab's sake in silence, and a tab that has missed a change otherwise says “Another tab changed the film, so that wasn’t done.”
- **What it did.** A never showed B's changes. Its lift was saved over them, and its warning went away. In both tabs and in the save, the deleted scene is back and **“Theirs” is gone**, with no message in either tab.

**2. Words left on a scene's card are noted on a different scene, even one in another film.**

- **Input.** Start a blank outline, title its scene “Harbour”, and download the film. Start another blank outline, and title its scene “Kennel”. Type `the dog is dead` in Reveals, without Enter. In a second tab, open the downloaded film. Go back to the first tab, and click Close.
- **Right answer.** “Harbour” reveals nothing, and the first tab says “Another tab changed the film, so that wasn’t done.” README.md says so of “words left on the card of a scene that has gone”.
- **What it did.** The card stayed open, now as that of “Harbour”, with the words still in its field. After Close, **“Harbour” reveals “the dog is dead”**. That's saved, with no message.
- **Also.** It happens in one tab, if she clicks Undo with the words in the field, and that step brings back the film before. Redo is then lost too. And it happens within one film: add a scene and leave words on its card, and while that tab is frozen, delete the scene in a second tab and add one to another sequence. The new scene gets the words.

**3. On a printout, the threads point at the wrong lines.**

- **Input.** Print the sample on A4. I used Chromium's printing to PDF, and not the menu's dialog or a printer.
- **Right answer.** As on the screen, threads run from “A name painted out” and “Col’s side of it” to “Two Christmas dinners”, and from “The hearing test” to “Martin calls it perfect”. README.md says that they show where facts come from and go.
- **What it did.** Every thread is drawn two or three lines too high. The first two start under “The parish votes” and at the heading of Act Two, and point at **“Martin opens the yard”**, which lacks nothing. The third runs from **“The first strike” to the heading “The Pour”**. The notes and times are right.
- **Also.** Letter paper does the same, and so do a chosen act's blue threads.

**4. On a phone that's held sideways, the change list can't be read.**

- **Input.** On an emulated touch screen of 844 by 390, keep a cut, lift “The bank says no” and “Nia tells Col”, and tap Compare.
- **Right answer.** The two Out lines and the Total can be read, by scrolling if need be. README.md says that on a narrow screen the list stays at the bottom of the window.
- **What it did.** The Total covers all but 9 pixels of the list, so scrolling never shows a whole Out line. In a window 340 high, as a browser's own bar might leave, only the top of the Total shows. At 740 by 300 the list has no height at all, and there's just its heading and buttons.

### For the owner to decide

- **Should the warning about a failed save come back?** With the storage full, add a scene, click Dismiss, and add another 15 s later. Nothing more is said, and a reload loses both without asking.
- **Is moving an act fast enough in a long film with many facts?** I gave scene n a fact of its own, and had it rely on those of scenes n/2 and n/4. Moving the first of three acts later brings about a note for each scene, and took up to 1 s with 150 scenes, 2 s with 300, 9 s with 600 and 17 s with 990, where Undo took 26 s. With 600 scenes and 8 random facts on each, a letter typed in a title took 1.4 s.
- **Should a very long title be shortened in the download's name?** With a title of 300 letters, or of 120 Japanese characters, “Download this film” saved no file, and the page said nothing. I had no window in which to see whether the browser did.
- **Should deleting a scene first note the words in its field?** Type a fact in Reveals without Enter, delete the scene, and Undo. It comes back without the fact, though README.md says that closing a card in any way keeps it.
