# What the Audience Knows

A documentary's outline, set like a book's contents. It keeps the running time, and pencils a note in the margin when a scene relies on something that viewers haven't been told. It opens on *Harrow & Sons*, a made-up film about two brothers and a church bell, which is twelve minutes too long.

It's a web page with no server, written in Stet. Stet's pages are experimental, and this one has been tried only in Chromium.

    stet run --watch    # serves it, with Node 22.15 or later
    stet test           # runs the tests, some of which need Chromium
    stet prove          # proves the claims
    stet release        # writes the site to site/dist

## Using it

- **Drag** a scene, a sequence or an act. The times and notes change as you go, and Escape puts it back.
- **Lift** a scene with the scissors. It stays faintly in place until you restore it.
- **Answer a note** with its link, which restores the scene that it names or brings it forward.
- **Choose** a line to edit it. Its card says what lifting it would save and break, and what the audience knows by then. Threads in the left margin show where its facts come from and go.
- **Enter a fact** as a short sentence, or pick one that the film already has. Click a fact in the index to reword it everywhere.
- The menu prints, downloads, opens a film or starts a blank one. Press `?` for the keys.

The browser keeps one film, and saves each change. Undo goes back 200 steps, until you reload or another tab changes the film.

## Its rules

| Rule | Proved, for every film | Only tested |
|-|-|-|
| A sequence always moves with everything inside it. | A move to any place that has room succeeds. The part arrives whole, the rest of the outline is unchanged, and no scene is lost, repeated or altered. | Which move a drag, a key or a link asks for. |
| The running time counts only scenes still in the cut. | The running time is the sum of those scenes' lengths, and a start time is that sum for the scenes before. The running and lifted times add up to all the footage. | Which scenes a heading's times cover, and how times are written and read. |
| A note appears exactly when no earlier scene in the cut reveals the needed fact. | A scene in the cut gets notes for just those facts. Each note has every other scene that reveals its fact, and they're all later or lifted. | The notes' wording, and matching what's typed to a known fact. |
| Restoring a lifted scene loses nothing. | Lifting changes nothing but the scene's mark, and restoring it gives back the same film. | That the scene is still drawn in its place. |

The proofs are about the functions in site/src/rules, and cover calls that return. The claims on moving and lifting take their meaning of a place from four short functions in film.stet (`has`, `has_room_at`, `part_at` and `without`), which the code shares and which are only tested.

Laying the outline out flat for the rules, and drawing their answers, are only tested, partly against a plain model of a viewer on generated films. So are the threads, the reel, the cost of a lift, adding, deleting, rewording, saving and undo.

## Where the brief was silent

- A lifted scene has no margin notes, since nobody sees it. Its card still marks what it would lack.
- A scene can't supply a fact to itself. A fact that no scene reveals gets a note that says so.
- Lifting or restoring a sequence or an act does so to every scene in it, so a scene that had been lifted on its own comes back too. Undo keeps it lifted.
- A typed fact is the same as a known one if they differ only in case, spacing, the style of apostrophe or closing periods. It isn't noted until you press Enter or pick it.
- A bare number is a length in minutes, and a new scene lasts one.
- The paper stays cream in dark mode.

## The code

In site/src, rules/ has the types and plain functions, and views/ has the markup and its styles. Between them, project.stet keeps the saved film, desk.stet has what's selected or held, and gesture.stet and commands.stet hear the pointer and the keys.

It uses Stet's look, icons, dialog, menus, tooltips, shortcuts, MultiSelect, uploads, extra/undo and extra/sortable/dragging. It leaves these parts:

- **extra/sortable's lists and boards** are flat, and the outline has three levels that all move. Their `dragging` helper follows the pointer here.
- **extra/tree_view** tells of a move only at the drop, and here the notes change during the drag. It also lets a row go to any depth, where a scene has to stay in a sequence.
- **extra/data_table** is for rows to sort and filter, and the contents and the index each have just one order.
- **extra/panes** would fill the window, and the paper scrolls as a page.
