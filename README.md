# The Bowerbird Disagrees

Help a bowerbird decorate his courtship stage, and learn his taste from the parts of your work that he undoes each night. You have until day 10, when the female makes up her mind. Every season has a new bird, with a taste of his own.

It's a web page of HTML and SVG, written in Stet. Stet's pages are experimental, and this one has only been tried in Chromium.

    stet run --watch    # serves it at http://127.0.0.1:8080, with Node 22.15 or later
    stet test           # runs the tests, some of them in Chromium
    stet test --scripts # also tries high contrast and other fonts, with Python 3
    stet prove          # proves the claims

## How to play

- **Lay out the day's six finds.** Drag one, or tap it and then a spot, or use the arrow keys and Enter. Dropping one object on another trades them, and Escape lets go. What you put on the gift leaf he'll place himself, when he has a move to spare. What's left in the basket at dusk is gone by morning.
- **Let night fall,** and see what he moves. The field notes tally his moves, and the guesses that you tick there are chalked on the stage. You can change them until the last dawn.
- **Put it back your way,** if you disagree. One press takes back last night's moves, though what he threw out stays on his heap.
- **Replace what wilts.** Flowers last three nights, and berries four.
- **Grant her wishes,** from day 5. He ignores them, so keep him busy with things that bother him more.
- **Look around.** Her view shows whether the sizes make an even illusion, and which object he's proudest of. The young males show what they've copied, and the diary has every night and the heap.

The game is saved in the browser, and is the same in every tab. If a tab has fallen behind, a press that would change the game only brings that tab up to date.

<details>
<summary>How he judges a stage, which spoils a little</summary>

He gives four colors a wedge each, and can't stand the fifth. Each row has a size, which never shrinks with distance, and he treasures one kind of object. An object on the stage earns 1 point, 5 more in its wedge, 4 more in a row of its size, and 3 more if it's his treasure. Two neighbors of one color earn 1. A wilted object, or one of the fifth color, costs 12. The female stays a second for each point, and 20 more for each wish granted so far, but never less than no time. 400 seconds at the last dawn wins her.

</details>

### Her wishes

- On each of days 5 to 9 she wishes for one color in one spot. The five spots differ. The color is never the one that he gives that wedge, and may be the one that he can't stand.
- Wishes vary between seasons. Neither play nor a reload changes them, and none shows before its day. The page never foretells whether one will survive the night.
- A wish is granted if its spot holds a fresh object of its color at the next dawn, whoever put it there. Otherwise it's missed for good.
- He undid a missed wish if the stage showed it at dusk or after one of his moves. The move that's named is the last one that took it away.
- The part of a stay that came from wishes is how much longer she stayed than she would have without them. So with a score of -12 and one wish, it's all 8 seconds, and the page says where the other 12 went.

### His trades

- He can trade two objects on the stage, if both are fresh and of colors that he likes. That's one move.
- Among equally good moves, the others come before trades. Trades go by their earlier spot and then by their later one, row by row from the avenue and from left to right.
- A trade has one number and one sentence, which names the earlier spot first, and the field notes tally both objects. He carries the earlier object over, and the other slides back, as when you drop one on another. Its track has an arrow at each end, and is rubbed out when you change what's at either.
- The number is on the track, and never covers the middle of a spot.

### His tracks

- Each track has its own number on it, drawn over all the tracks, and no two numbers overlap. A plain move's is at the start of its track, unless it has to make room for another. Rubbing out a track doesn't move the other numbers.
- Every night has room for that. Where three short tracks crowd together, a number may lie on part of an arrow or on the rim of a large object.

### Skipping the night

- Skipping gives the same morning as watching. "Replace N wilted" appears where "Skip to dawn" was, so it ignores clicks and taps for 0.8 seconds after dawn. The keyboard can press it at once.

### Putting it back

- "Put it back my way" is offered on days 2 to 9, if one of last night's moves wasn't a throw, whenever each place on the stage and the leaf has the kind, color and size that he left there. Age and the basket don't matter. It isn't offered while a night is acted out.
- A press lays out the stage and the leaf as they were at dusk. The place of anything that he threw out is left empty, and the page says why.
- It goes by place, so a replacement, or any other object that looks the same, goes where the one that he left there would have gone. Each object keeps its age, and the basket is untouched.
- It doesn't ask first, and is saved like any move. What you're holding is let go. All his tracks are rubbed out for the rest of the day, whatever you move next.
- It never changes what has happened: her stays, her wishes, the report, the diary, the field notes, or what a young male saw. He judges the result as if you'd laid it out by hand.

### Saves and endings

- A season that was saved before she had wishes keeps its history, has no wishes, and is won at 300 seconds. He may trade on its remaining nights. An unfinished one is still won at 300, though his trades make that easier.
- An older version of the page needn't read a newer save.
- An edited save gets no checks beyond those listed below, so it can pass off a history that never happened.
- A save that can't be read gets no notice. The page shows a new first morning, which differs on each reload until it's played. The first move sets the old text aside, under the key `bowerbird.unread`.
- Leaving a finished season doesn't ask first, and the diary and the notes go with it.
- Dawn's visitors see the stage as he left it, and things age just afterward. So a flower can be wilted on your stage, though it granted her wish that morning and is fresh in what Pip saw.
- The ending counts the wishes that were granted. It counts the secrets that you worked out only if a guess is ticked.

### What's shown

- The caption of her view is under the picture, which shrinks to make room for it.
- With forced colors, the ending fills the boxes of his ten secrets with the theme's text color, and calls them filled and not dark. Your ticks and crosses still show, and so do the chart's bars.

### Known limits

- The diary's pictures show only what was fresh.
- A move's number can lie on an object that he later moved into that spot.
- Replacing a wilted object can rub out a track.
- On day 9, the line about wilting comes before the last-chance warning.
- The season's result isn't announced to a screen reader.

## The rules that it keeps

### Proved

These hold for every taste and every arrangement, by the claims in site/src/rules. They're about the game's rules, so it's only tested that the page follows them and shows their results. Nights that were already in a save get only the checks in the next section.

- **He only moves an object if that improves the arrangement.** Each move raises the score, and no other move would raise it more. The score and his dislikes are as "How he judges a stage" says, and his taste stays the same all season. His night depends only on that taste and on what's laid out, so her wishes never sway him.
- **He makes at most three moves a night,** and only stops sooner if no single move would help. A move takes one object to an empty spot or to the heap, or trades two, and disturbs nothing else.
- **He only trades two objects on the stage that are fresh and of colors that he likes,** and only if no other kind of move is as good. Of equal trades, he makes the one with the earliest spots.
- **A wish is granted exactly when the stage shows it at the next dawn.** Once it's granted or missed, it stays so. The move that's blamed for a missed wish is the last one that took it off the stage. None is blamed if the stage never showed it that night.
- **A new season has a wish for each of days 5 to 9,** in five different spots, and never for the color of that wedge. They never change, and each is kept from the page until its day.
- **Her stay is his score plus 20 seconds for each wish granted so far,** each counted once, and is never below zero. You win her exactly when her stay on day 10 is at least 400 seconds, or 300 in a season with no wishes.
- **What he rejects stays on his heap.** The heap is always just what he has rejected, in order and each object once. Nothing on it is ever back on the stage, on the leaf or in the basket. He never throws out a fresh object of a color that he likes.
- **Apprentices copy only displays that they've visited.** There's one Pip, one Tuck and one Wisp, and each has come on all of his days so far and on no other. He remembers the fresh objects that were on the stage at that dawn, and each object on his practice stage is like one that he saw in that spot. Each day he makes as many more spots match his latest visit as his pace allows.
- **Morning finds the stage and the leaf as he left them,** with the same objects, each a night older. What was in the basket is gone, and it has six new finds. On day 10 the basket is empty, and nothing has aged since she saw it.
- **Flowers wilt after three nights and berries after four,** and nothing else does.
- **Your changes do just what they say.** A move trades what's in two places. Replacing brings a fresh object of the same kind, color and size, and only for one that has wilted. Neither touches anything else, and once the season is over, nothing in it changes.
- **Things can be put back on days 2 to 9,** exactly when one of last night's moves wasn't a throw and the stage and the leaf look as he left them. A press then always moves some object. Afterward they look as they did at dusk, except for what he threw out. A replacement goes where the object that it replaced would have gone.
- **Putting things back changes nothing else.** No object is gained, lost or made fresher, and the basket is untouched. His taste, the nights, the heap, her wishes and the young males stay as they were, so her stays do too, and he judges the result like any other layout.

A few more are proved outside rules/.

- While a night is acted out, nothing leaves the heap (playback.stet).
- The list of objects to draw leaves out nothing on the ground or the heap (pieces.stet).
- A night's tracks get one number each, and no two overlap (trails.stet). That's checked on every call, by a search that would give up if there were no room. It's only tested that there always is.
- No saved guess repeats or contradicts another (game.stet). Deciding which guesses clash is only tested.
- Starting over leaves an unfinished season only after you've said yes (app.stet). It's only tested that no other control begins a season.
- All saving goes through one function, `game.change` (app.stet). It's only tested that this leaves alone a game that you haven't seen.

Those last two rest on Stet's experimental model of a page.

### Checked when a save is read

A save can be edited by hand, so it's checked against the claims on its types, and if it breaks one, a new season begins. That covers his four different colors, that each night has at most three moves and each is an improvement, the heap, who has visited, when, and what he saw and copied, and that your guesses agree. It doesn't cover whether he chose his best move or stopped too soon, whether one day's ground follows from the last, an apprentice's pace, whether he likes what he traded, whether her wishes are ones that she could have made, or on which day his tracks were rubbed out. Nor does it cover an id or an age so large that it overflows, which breaks that season until you start over.

### Only tested

- The figures that the proofs take as given: the ten days, the six finds, each young male's days and pace, and each row's size, of which it's only proved that it never shrinks with distance.
- What the forest provides: the storm's litter, that each basket has every color and differs from the last, that birds differ, and that the finds give away nothing of his taste.
- That wishes vary between seasons and can be for any other color, and his order among equal moves that aren't trades.
- Which object he's proudest of, and the field notes.
- The balance, on eight seasons, in which a player who knows his taste and keeps him busy wins, and one who just fills the stage loses. Measured once on 1,000 seasons, the first won 985 and the second none. One who knew his taste but ignored her won 23.
- That each number is on its track, that a trade's is off the middle of every spot, for all 496 pairs of spots, and that any three moves leave room for their numbers.
- The button for putting things back: that it's withheld in the night, changes how the stage or the leaf looks, rubs out his tracks, lets go, leaves your guesses alone, keeps the keyboard's place and fits a phone.
- That for half a second after dawn, no click or tap where "Skip to dawn" was changes the game, at six widths.
- That no caption lies on a picture, in 32 sizes of window, and for her view in three other fonts.
- The ending in forced colors, light and dark, by its pixels. That's Chromium's imitation of a high-contrast theme, and no real one was tried.
- The page: that each control calls the right rule, saving, two tabs at once, touch screens of several sizes, that saves from earlier versions still load with their history, what it says of wishes, and the figures, lists and drawings. No test sees the animation, though a trade's glide was measured once in Chromium.

## The code

| In site/src | |
|-|-|
| rules/ | The game, with no vars or views. Start at season.stet. |
| art/ | Geometry, and drawings that know nothing of the game in progress. |
| game.stet, hand.stet | The saved game, and the object that's being carried. |
| golden/ | Saves from earlier versions, for tests. Don't regenerate them. |
| The other files | One part of the page each, put together by app.stet. |

test/ has a script for the display settings that Stet's page tests can't turn on.

It uses Stet's look, tabs, dialog and icons. It leaves out these parts:

- extra/sortable orders lists, but here an object goes to a fixed spot in a picture.
- extra/data_table shows rows of records. The field notes are a grid of toggles, with nothing to sort or filter.
- extra/undo goes back to an earlier copy of a value. Putting things back has to keep the night's history, the heap and each object's age, and any move of yours can just be moved back.
