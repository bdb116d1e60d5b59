# The Bowerbird Disagrees

Help a bowerbird decorate his courtship stage, and learn his taste from the parts of your work that he undoes each night. You have until day 10, when the female makes up her mind. Every season has a new bird, with a taste of his own.

It's a web page of HTML and SVG, written in Stet. Stet's pages are experimental, and this one has only been tried in Chromium.

    stet run --watch    # serves it at http://127.0.0.1:8080, with Node 22.15 or later
    stet test           # runs the tests, some of them in Chromium
    stet prove          # proves the claims

## How to play

- **Lay out the day's six finds.** Drag one, or tap it and then a spot, or use the arrow keys and Enter. Dropping one object on another trades them, and Escape lets go. What you put on the gift leaf he'll place himself, when he has a move to spare. What's left in the basket at dusk is gone by morning.
- **Let night fall,** and see what he moves. The field notes tally his moves, and the guesses that you tick there are chalked on the stage.
- **Replace what wilts.** Flowers last three nights, and berries four.
- **Look around.** Her view shows whether the sizes make an even illusion, and which object he's proudest of. The young males show what they've copied, and the diary has every night and the heap.

The game is saved in the browser, and is the same in every tab.

<details>
<summary>How he judges a stage, which spoils a little</summary>

He gives four colors a wedge each, and can't stand the fifth. Each row has a size, which never shrinks with distance, and he treasures one kind of object. An object on the stage earns 1 point, 5 more in its wedge, 4 more in a row of its size, and 3 more if it's his treasure. Two neighbors of one color earn 1. A wilted object, or one of the fifth color, costs 12. The female stays a second for each point, and 300 at the last dawn wins her.

</details>

## The rules that it keeps

These are proved, for every taste and every arrangement, by the claims in site/src/rules.

- **He only moves an object if that improves the arrangement.** Each move raises its score, by a taste that stays the same all season.
- **He makes at most three moves a night,** and only stops sooner if no single move would help. A move takes one object to an empty spot or to the heap, and disturbs nothing else. In the morning, everything on the stage and the leaf is where he left it.
- **What he rejects stays on his heap.** It's added that night, nothing is taken off, and nothing on the heap is ever back on the stage, on the leaf or in the basket. He never throws out a fresh object of a color that he likes.
- **Apprentices copy only displays that they've visited.** Each object on a practice stage is like one that its owner saw in that spot on a visit, and what he remembers of a visit was really there at that dawn.

The rest is only tested: that the score and his dislikes are as described above, that he picks the best of his moves, when things wilt, that the apprentices do get on with their copying, and how long she stays. So is the balance, on eight seasons, in which a player who knows his taste wins and one who just fills the stage loses. Page tests cover the controls, saving, two tabs at once, and the figures, lists and drawings. Nothing about what's drawn is proved, and the animation has only been checked from still pictures.

## The code

| In site/src | |
|-|-|
| rules/ | The game, with no vars or views. Start at season.stet. |
| art/ | Geometry, and drawings that know nothing of the game in progress. |
| game.stet, hand.stet | The saved game, and the object that's being carried. |
| The other files | One part of the page each, put together by app.stet. |

It uses Stet's look, tabs, dialog and icons. It leaves out these parts:

- extra/sortable orders lists, but here an object goes to a fixed spot in a picture.
- extra/data_table shows rows of records. The field notes are a grid of toggles, with nothing to sort or filter.
- extra/undo isn't needed, since any move of yours can be moved back, and a night is meant to be final.
