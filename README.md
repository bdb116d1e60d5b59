# The Bowerbird Disagrees

Help a bowerbird decorate his courtship stage, and learn his taste from the parts of your work that he undoes each night. A female looks in at every dawn, and the better the stage, the longer she stays. On day 10 she makes up her mind. Those ten days are a season, and every season has a new bird with a taste of his own.

The game is a web page of HTML and SVG, written in Stet.

## Start it

You need Stet and Node 22.15 or later. Run this at the top of the checkout, and open http://127.0.0.1:8080.

    stet run --watch

The picture shows his **stage**, a fan of 32 **spots** in front of an avenue of twigs. It has four **wedges**, called far left, left, right and far right, and four **rows**, of which row 1 is nearest the avenue. Each wedge has two spots in each row. Below the stage are your **basket**, a **gift leaf** with room for two objects, and his discard **heap**.

### A first day and night

These steps work with any bird. If you've played before, press "Start over" first.

1. It's "Day 1 of 10". A storm has left eight objects on the stage, and your basket has six finds.
2. Click a find. The line under the picture asks where it should go. Click an empty spot, and it goes there.
3. Press "Let night fall". The line says "Hush. He's at work." Watch him, or press "Skip to dawn".
4. It's "Day 2 of 10". A report of the night lists his moves, and there's at least one, since the storm always leaves something that bothers him. Each move has left a dotted **track** on the stage, with its number. Under the report is how long she stayed, and your basket has six new finds.
5. Look at where he took things, and make a guess in the **field notes**. Tick the box for blue under "far left", and that wedge is chalked in blue.

## The rules

### Your day

- Drag an object to move it, or click it and then a place, or use the arrow keys and Enter. Dropping it on another trades them, and Escape lets go.
- He'll place what you leave on the leaf when he has a move to spare.
- Morning finds the stage and the leaf as he left them, a night older. Six new finds replace whatever was in the basket.
- Flowers wilt after three nights and berries after four, and nothing else does. "Replace N wilted" exchanges them for fresh ones that look the same.
- The field notes tally his moves, counting both objects of a trade. You can change your guesses until the last dawn.

### His night

- He scores the arrangement by a taste that stays the same all season, and nothing else sways him.
- He makes up to three moves, each time the one that raises the score most. He only stops sooner if no move would raise it.
- A **plain move** takes one object to an empty spot, a **throw** takes one to his heap for good, and a **trade** exchanges two on the stage. Nothing else is disturbed.
- He only trades fresh objects of colors that he likes, and he never throws those out.
- He only trades if no other kind of move is as good. Equal trades go by their earlier spot and then their later one, row by row from the avenue and from left to right.

<details>
<summary>How he scores a stage, which spoils a little</summary>

He gives four colors a wedge each, and can't stand the fifth. He gives each row a size, which never shrinks with distance, and he treasures one kind of object.

An object on the stage earns 1 point, 5 more in its wedge, 4 more in a row of its size, and 3 more if it's his treasure. Two fresh neighbors of one color earn 1. A wilted object, or one of the fifth color, costs 12 instead, even on the leaf.

</details>

### Following his moves

- Skipping a night gives the same morning as watching it. "Replace N wilted" appears where "Skip to dawn" was, so it ignores clicks and taps for 0.8 seconds after dawn. The keyboard can press it at once.
- In a trade, he carries the earlier object while the other slides back. The report names that one first, and the track has an arrow at each end.
- A track is rubbed out when you change what's at its start, or at either end of a trade's. The other numbers stay where they are.
- Each track has one number on it, drawn over all the tracks and clear of the other numbers. A trade's never covers the middle of a spot. Any other is at its track's start, unless it has to make room.

### Putting it back

- "Put it back my way" is offered in the daytime on days 2 to 9, if one of last night's moves wasn't a throw. Each place on the stage and the leaf must have the kind, color and size that he left there.
- A press lays those out as they were at dusk, without asking first. The place of anything that he threw out is left empty, and the page says why.
- It goes by place, so a replacement or any look-alike goes where the original would have gone. Each object keeps its age, and the basket is untouched.
- It lets go of what you're holding, and rubs out his tracks for the day. It never changes what has already happened, and he judges the result like any other layout.

### Her wishes and her stay

- On each of days 5 to 9 she wishes for one color in one spot. The five spots differ. The color is never the one that he wants there, and may be one that he can't stand, so keep him busy with things that bother him more.
- Neither play nor a reload changes a season's wishes. None shows before its day, and the page never foretells whether one will survive the night.
- A wish is granted if its spot holds a fresh object of its color at the next dawn, whoever put it there. Otherwise it's missed for good, and the report blames the last of his moves that took it off the stage, if any did.
- She stays a second for each point of his score, and 20 more for each wish granted so far, but never less than no time. Wishes get the credit for the time that they added. With a score of -12 and one wish, that's all 8 seconds, and the page says where the other 12 went.
- Visitors see the stage just before things age, so a flower can grant her wish and be wilted that same morning.

### Looking around

- "Her view" shows the stage from the avenue. The caption under it says whether the sizes make an even illusion, and which object he's proudest of.
- "Young males" shows three apprentices' practice stages. Pip visits on the even days, Tuck on days 3 and 7, and Wisp on day 8. Each copies only fresh objects that he saw, into the same spots. Every day, Pip makes up to four more spots match his latest visit, Tuck six and Wisp seven.
- "Diary" has every night so far, and the heap.

### The ending

- You win her if she stays at least 400 seconds on day 10. The stage then stays just as she saw it, and the basket is empty.
- The ending counts the wishes that were granted, and if you ticked any guess, the secrets of his that you worked out.
- The field notes mark his ten secrets with dark boxes. A high-contrast theme fills those with its text color, and the page calls them filled. Your ticks and crosses and the chart's bars still show.
- Starting over discards the season, with its diary and notes. It asks first, unless the season is over.

### Saving

- Every change is saved in the browser, and is the same in every tab. If a tab has fallen behind, a press that would change the game only brings it up to date.
- Older saves still load, with their history, and play on by today's rules. But a season from before she had wishes gets none, and is won at 300 seconds.

### Known limits

- Stet's pages are experimental, and this one has only been tried in Chromium.
- A save that can't be read gets no notice. The page shows a new first morning, which differs on each reload until it's played. Your first change sets the old text aside, under the key `bowerbird.unread`.
- An older version of the page may not read a newer save.
- The diary's pictures show only what was fresh.
- A move's number can lie on an object that he later moved there. Where three short tracks crowd together, it can also lie on part of an arrow or a large object's rim.
- Replacing a wilted object can rub out a track.
- On day 9, the line about wilting displaces the warning that it's your last chance.
- The season's result isn't announced to a screen reader.

## How the rules are checked

    stet prove           # proves the claims
    stet test            # runs the tests, some of them in Chromium
    stet test --scripts  # also tries high contrast and other fonts, with Python 3

### Proved

The claims in site/src/rules prove these for every taste and arrangement. Nights that were already in a save get only the checks in the next section.

- Every rule under "His night" is proved, and so is the scoring. The heap is always just what he threw out, in order, and none of it is anywhere else.
- It's proved what each morning finds, when things wilt, that moving or replacing an object touches nothing else, and that a finished season never changes.
- It's proved on which days and layouts things can be put back, and where each object goes. A press always moves something, and changes nothing else in the season.
- It's proved that her wishes have the days, spots and colors given above, and never change or come early. So are each wish's outcome and blame, her stay, and exactly when you win her.
- It's proved that each young male comes on just his own days, remembers what was really there, copies only that, and keeps to his pace.

A few more are proved outside rules/.

- Nothing leaves the heap while a night is acted out (playback.stet), and the list of objects to draw leaves none out (pieces.stet).
- A night's tracks get one number each, and no two overlap (art/numbering.stet). That's checked on every call, by a search that would give up if there were no room.
- No saved guess repeats or contradicts another (game.stet).
- Starting over leaves an unfinished season only after a yes, and all saving goes through `game.change` (app.stet). These two rest on Stet's experimental model of a page.

### Checked when a save is read

A save can be edited by hand, so one that breaks the claims on its types counts as unreadable. Those cover his four different colors, that each night has at most three moves and each is an improvement, the heap, each young male's visits and copies, and that your guesses agree.

They don't cover whether he chose his best move, stopped too soon or liked what he traded, whether one day follows from the last, a young male's pace, whether she could have made those wishes, or when things were put back. So an edited save can pass off a false history. An id or an age that overflows breaks that season until you start over.

### Only tested

- It's only tested that the page follows the rules and shows their results. That includes the controls, old saves, two tabs at once, that `game.change` spares a game that you haven't seen, and that no other control begins a season.
- The proofs take as given the ten days, the six finds, each young male's days and pace, and each row's size, though they show that it never shrinks with distance.
- Tests cover the storm's litter, and that birds and wishes vary, each basket has every color and differs from the last, and the finds give away nothing of his taste.
- They cover his order among equal moves that aren't trades, which object he's proudest of, the tallies, and which guesses clash.
- They show that each number is on its track, that a trade's is off the middle of every spot, and that any three moves leave room for their numbers.
- On eight seasons, a player who knows his taste and keeps him busy wins, and one who just fills the stage loses. Measured once on 1,000 seasons, the first won 985 and the second none. One who knew his taste but ignored her won 23.
- High contrast is tested in Chromium's imitation of it, and not in a real theme. No test sees the animation.

## The code

The page is in site/src.

- **rules/** has the game and its claims, with no vars or views. Start at season.stet.
- **art/** has geometry, and drawings that know nothing of the game in progress. There track.stet shapes a track, and numbering.stet places the numbers.
- **game.stet** saves the game, keeps tabs in step, and makes the player's changes.
- **clock.stet** times a night's beats and catches a late click, and **playback.stet** says what each beat shows.
- **shown.stet** is the game as the player sees it. Views read that, so that a night doesn't give away its morning.
- **hand.stet** follows what's being carried, **arrows.stet** says where the arrow keys lead, **pieces.stet** lists the objects to draw, and **wording.stet** puts things into words.
- Each other .stet file draws one part of the page, and **app.stet** puts them together.
- **golden/** has saves from earlier versions, for old_saves.tests. Don't regenerate them.

A file's styles and tests are beside it, and other tests are named for their subject. They share the helpers in rules/samples.tests and browsing.tests. The script for high contrast is in test/, at the top.

Some spec functions and slow models, such as `described_points` and `model_choice`, restate the code with figures of their own. Keep them apart from it, so that one slip can't change both.

The page uses Stet's look, tabs, dialog and icons. It leaves out these parts:

- extra/sortable orders lists, but here an object goes to a fixed spot in a picture.
- extra/data_table shows rows of records. The field notes are a grid of toggles, with nothing to sort or filter.
- extra/undo goes back to an earlier copy of a value. Putting things back has to keep the night's history, the heap and each object's age, and any move of yours can just be moved back.
