# Reviews

## 2027-01-09, at 4221cad

One small bug, in the drawing. No wrong move, stay or ending was found.

### What was tried

All of it was in Chromium.

- Twenty random seasons, by mouse, keyboard and touch, against a separate model of the README's rules. They had 180 nights, 203 trades, 88 presses of "Put it back my way", and reloads by day and night. Every layout, stay, wish, heap and practice stage agreed.
- Double presses and late clicks at widths from 320 px, Escape, a drag off the picture, a full stage, and the keyboard's place among the buttons.
- Two tabs, with one putting things back during the other's night, and starting over in the night.
- The four saves from earlier versions, played to the end. A save cut short, one with an id that overflows, and storage that's full or blocked. The last two give a notice, and the game plays on.

### Bugs

1. **One trade's number can hide another's completely.**
   - Input: the bird wants blue, white, red and yellow from left to right, and his rows are small, medium, medium and large. The stage has only four shells: medium red in left row 1, spot 1; medium blue in left row 1, spot 2; small white in far left row 2, spot 2; and small white in right row 2, spot 1. Let night fall.
   - The right answer: a 1 and a 2, each on its own track. The report lists two trades, and README.md says that each trade has a number, which is on its track.
   - What it did: the 2 is drawn exactly over the 1, where the tracks cross. The stage shows one number with four arrows, so you can't tell from it which shell was traded with which.

### For the owner to decide

- **A late click on "Skip to dawn" replaces everything that has wilted.** When a night ends by itself, "Replace 1 wilted" appears in the same place. A click there 0.1 s later replaced the flower, at all four window sizes tried. That can't be undone, and it costs a player who was keeping wilted things as decoys.
- **The diary's pictures leave out what had wilted,** though it shortened her stay. With four wilted flowers at dusk he threw out three, and the diary showed an empty stage.
- **"Put it back my way" can be offered with nothing to put back.** If all he did was throw out a green shell, a press leaves its spot empty, and the button stays. This is the question at the top of README.md.
- **A save that can't be read gets no notice,** as README.md says. With its last 30 characters cut off, a season on day 2 became day 1 of a new bird. The old text is kept, but the page has no way back to it.
- **On day 10, "Start over" doesn't ask,** though it does on every other day. One click loses the ending, the diary and the notes. README.md says so too.

## 2027-01-09, a second look, at 6b7641c

Two small bugs, both in what's shown. No wrong figure or lost game was found.

### What was tried

This looked where the review above didn't. All of it was in Chromium, with touch and the display settings emulated.

- Thirty seasons, half of them played at random and half knowing his taste, with three won. On all 300 days, a separate model agreed with the report's moves, the field notes, the chart, the object he's proudest of, the young males' counts, the diary and the ending.
- Sixteen window sizes, from 280 to 2,560 px wide. Only the one at 280 px scrolls sideways. Also the light theme, high contrast, reduced motion and red-green color blindness.
- Dragging with a second finger down, after a pinch, after a long press, while scrolling, and as night falls. Late clicks as the last night ends, none of which hit "Help another bird".
- The Back button, both in the night and after another tab had played on. Storage that's cleared during play, or that fills up and is freed three days later, which loses nothing.
- A processor slowed six times, on day 9. No press took over a quarter of a second.

### Bugs

In these and the cases below them, the bird wants blue, white, red and yellow from left to right. His rows are small, medium, medium and large, and he treasures feathers.

1. **In a smallish window, the caption in "Her view" hides the front row.**
   - Input: a window of 900 by 700. The stage has only a small white feather in left row 1, spot 2, a small red shell in right row 1, spot 1, and a small blue shell in far left row 4, spot 1. Open "Her view".
   - The right answer: all three objects, with the glow around the feather. README.md says that her view shows the illusion and which object he's proudest of, and row 1 is the one nearest to her.
   - What it did: the dark caption lies over both objects in row 1, so the stage seems to hold just the blue shell. On a full stage it covers six of that row's eight objects, and half of the other two.
   - Other sizes: it covers 55% of the red shell's height at 960 by 950, which is half of a common monitor. It covers 69% at 932 by 430, 41% at 1024 by 768 and 46% at 1280 by 600. The shell is clear at 896 by 700 and at 1366 by 657. These figures will vary with the font.
2. **In a high-contrast theme, the ending doesn't show the secrets that you missed.**
   - Input: turn on forced colors, as Windows' contrast themes do, and finish a season with some of his secrets not ticked.
   - The right answer: all ten are marked. The page says "They're all in your notes now" and "The dark boxes show what he really wanted."
   - What it did: only the ones that were ticked are marked. A true box that wasn't ticked looks just like a false one, in both the dark and the light theme. The bars in the chart of her visits are invisible too.

### For the owner to decide

- **A move's number can sit on an object that it didn't move.** This is the blemish that was mended for trades. Put a small green shell in far left row 2, spot 1, and a medium blue shell in far right row 2, spot 1. He throws out the green one and moves the blue one into its spot. The 1 is then on the blue shell, with a track from there to the heap.
- **"Replace 1 wilted" can rub out a track.** Put a large yellow flower that has been out two nights in far left row 1, spot 1, and a small blue shell in far right row 4, spot 2. He trades them, and replacing the flower removes the track, though "Put it back my way" counts the stage as unchanged.
- **On day 9, anything wilted displaces the warning that it's the last chance to help.** The line under the stage speaks only of wilting, until you replace it. A player who keeps wilted decoys never sees the warning.
- **The ending isn't announced.** After the last night, the keyboard's focus falls to the page's body. "She stays!" or "She flies on" is outside the regions that a screen reader reads out as they change, so they give the end of the season but not its result. No real screen reader was tried.
