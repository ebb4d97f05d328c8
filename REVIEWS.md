# Reviews

## 2027-01-08, at 491b552

I tried the built page in Chromium, with its own mouse, key and touch events, on a desk's screen and an emulated phone's. That covered odd times, names, facts and files, two tabs, the Back button, full storage, killing the browser just after an edit, and 1,000 scenes with 70 kept cuts, where no step took 3 s. I also compared about 800 random edits of 30 films with a model of my own, for headings' lengths, notes, times, going back and the change list. The proved rules all held. Both bugs are in the Length field.

### Bugs

Each starts from the sample as it first opens.

**1. Ctrl+Z after entering a heading's length seems to undo it, but leaves the scenes at other lengths.**

- **Input.** Choose “The Pour”. Select what's in Length, type `8:00` and press Enter, which leaves the focus in the field. Press Ctrl+Z, the page's key for Undo. Then press Escape or Tab, or click Close.
- **Right answer.** The scenes are 3:50, 2:35, 1:25 and 2:50 again, and the field shows 10:40. The ticket says so in its first case, and that the change is one step to undo and the field works by keyboard.
- **What it did.** After Ctrl+Z the field shows 10:40, while the heading still runs 8:00. Once the field is left, the heading and the film have their old lengths, so all looks undone. But the scenes are **3:51**, 2:35, 1:25 and **2:49**, with no warning. That's saved, and against a cut that was kept beforehand the change list has two Length lines that she never meant. Clicking Undo after the Ctrl+Z leaves the heading at 8:00.
- **Also.** A deeper trim strays further: with `0:30`, the scenes come back as 3:55, 2:29, 1:25 and 2:51. An act does the same, as with `15:00` for “The Note”. So does Ctrl+Z in the card's Title field.

**2. On a phone, entering the length that a heading already has can stretch or trim its scenes later.**

- **Input.** On a touch screen, tap “A Silent Tower”, which runs 8:00. Type `8:00` over its Length, and press Enter. Drag “The parish votes” by its grip into “The Foundry”. Tap Close.
- **Right answer.** “A Silent Tower” runs 5:15, its field says so, its scenes are still 2:10 and 3:05, and the film runs 1:04:00. The ticket says that entering the same length changes nothing, and that the field shows the length that's beside the heading. A move changes no length.
- **What it did.** After the drop the heading shows 5:15, and the field still shows 8:00. Close makes the two scenes **3:18** and **4:42**, and the film **1:06:45**, with no warning.
- **Also.** Typing a digit, rubbing it out and pressing Enter does the same. Dragging “Martin opens the yard” in instead trims all four scenes, and the film runs 1:01:30. It didn't happen with a mouse, or after entering a different length.

### For the owner to decide

I saw each of these. They follow README.md, or it doesn't say, but each could cost the editor some work.

- **Should a half-typed length be taken when she looks at another tab?** Type the `1` of `12` for “The Pour”, switch tabs and come back. It has been trimmed to 1:00. Entering `12` then gives 4:24, 2:48, 1:36 and 3:12, where it would have given 4:19, 2:54, 1:36 and 3:11. Switching after the `8` of `8:30`, and then typing the rest, enters 8:00:30.
- **Should going back keep a lifted scene's length too?** Keep “B”, add a scene of 1:00, keep “A”, and go back to “B”. Make the new scene, which is now lifted, 5:00. Go back to “A”. No “Before going back” is kept, since “B” was on the paper, and the 5:00 is in no cut. Only Undo has it.
- **Should “download it first” include a fact that's still in its field?** Type one in Reveals without Enter, choose “Start or open another film…”, download, and start a blank outline. The file lacks the fact, though the film that was replaced has it, as Undo shows.
- **Should closing a card say that its length was refused?** Type `8.30` for “The Pour” and press Escape. The card closes, it still runs 10:40, and no refusal is left to see. A reload drops even a good length that hasn't been entered.
- **Should removing a cut warn when it has the last copy of a deleted scene?** Keep a cut, delete “The hearing test”, remove the cut and reload. The scene and its facts are gone for good.
- **Should a lifted scene be trimmed with its heading?** The ticket says “every scene inside”. Enter 4:00 for “The Foundry”, and restore “A name painted out”. It's still 1:50, so it's now the longest there, and the sequence runs 5:50.
- **Should a scene that has come down to 0:00 grow again?** Enter 0:01 for “The Pour”, and then 0:45. Its first scene has it all, and the other three stay at 0:00.
