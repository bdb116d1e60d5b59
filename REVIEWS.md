# Reviews

## 2027-01-09, at 4221cad

One small bug, in the drawing. No wrong move, stay or ending was found.

### What was tried

All of it was in Chromium.

- Twenty random seasons, by mouse, keyboard and touch, against a separate model of the README's rules. They had 180 nights, 203 trades, 88 presses of "Put it back my way", and reloads by day and night. Every layout, stay, wish, heap and practice stage agreed.
- Double presses and late clicks at widths from 320 px, Escape, a drag off the picture, a full stage, and the keyboard's place among the buttons.
- Two tabs, with one putting things back during the other's night, and starting over in the night.
- The four saves from earlier versions, played to the end. A save cut short, one with an id that overflows, and storage that's full or blocked. The last two give a notice, and the game plays on.

### Bugs

1. **One trade's number can hide another's completely.**
   - Input: the bird wants blue, white, red and yellow from left to right, and his rows are small, medium, medium and large. The stage has only four shells: medium red in left row 1, spot 1; medium blue in left row 1, spot 2; small white in far left row 2, spot 2; and small white in right row 2, spot 1. Let night fall.
   - The right answer: a 1 and a 2, each on its own track. The report lists two trades, and README.md says that each trade has a number, which is on its track.
   - What it did: the 2 is drawn exactly over the 1, where the tracks cross. The stage shows one number with four arrows, so you can't tell from it which shell was traded with which.

### For the owner to decide

- **A late click on "Skip to dawn" replaces everything that has wilted.** When a night ends by itself, "Replace 1 wilted" appears in the same place. A click there 0.1 s later replaced the flower, at all four window sizes tried. That can't be undone, and it costs a player who was keeping wilted things as decoys.
- **The diary's pictures leave out what had wilted,** though it shortened her stay. With four wilted flowers at dusk he threw out three, and the diary showed an empty stage.
- **"Put it back my way" can be offered with nothing to put back.** If all he did was throw out a green shell, a press leaves its spot empty, and the button stays. This is the question at the top of README.md.
- **A save that can't be read gets no notice,** as README.md says. With its last 30 characters cut off, a season on day 2 became day 1 of a new bird. The old text is kept, but the page has no way back to it.
- **On day 10, "Start over" doesn't ask,** though it does on every other day. One click loses the ending, the diary and the notes. README.md says so too.
