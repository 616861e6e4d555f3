# Reviews

## 2027-01-09, at c79c47d

No bug found. All of this was tried on the built page, in Chromium:

- 600 random moves and undos on the 20 levels of the tours, with reloads, against a model that was
  written for this review. Every par, club's standing, loss and hint agreed.
- Some 40 odd, cut or altered links, odd text before the `#`, Back and Forward, a link of 300,000
  moves (2 s), and 23 entries in the field in Levels.
- Held keys, modifiers and double clicks. Two tabs, a frozen tab, and storage that's full or blocked.
- 320x568 with a touch screen on both tours and three scrambles, and 14 other sizes of window.

### For the owner to decide

README.md allows each of these, but a player could be hurt by it. The worst is first.

1. **After a link, the player's own game is easily lost for good, while the page says that it can be
   had back.** On Grand Tour press C, D, A, B, and open `#tour/12/3/BAABCA`. The page says "To get your
   own game back, undo to 0 moves and then once more.", and that works. But after any one of these,
   C, D, A, B is gone, with no warning:
   - Press Restart, as the quick way to 0 moves. The page says "Undo brings your game back.", and Undo
     brings the friend's B, A, C.
   - Open a second link, `#tour/12/1/DA`. The same line about "your own game" is shown, and following
     it brings the first link's B, A, C.
   - Press B, and open the same link again. The line is shown, and following it brings B, A, C, B.
   - Finish the friend's game, as its message asks, by B, C, D, A.
2. **A tab that's still on a build from before the tides wipes out a tide game.** Keep a tab open on
   9479368. In another, on today's build, press B on Two Tides. Make a move in the old tab. Two Tides
   is back at 0 moves.
3. **A link in a new tab clears a win in the old one.** Win First Closure by A, C, and open
   `#tour/12/3/BAABCA` in a new tab. The first tab goes to 0 moves and loses its card, so the win can no
   longer be shared. The best score is kept.
4. **A browser that's killed forgets a win.** Killed 1 s after a win, it came back with no moves and no
   score. Killed after 15 s, it had both.
5. **A link shows tomorrow's daily early.** At 02:00 on 2027-01-09 in Los Angeles,
   `#daily/2027-01-10/0` opens, so a player can practise it for 22 hours.

## 2027-01-09, a second review, at 8adc6c3

Three bugs found. This review looked where the one above didn't, on the built page in Chromium. These
showed no fault:

- Some 3,000 random moves, undos and hints on 110 numbered scrambles, with tides and without, and the
  first nine dailies, against a new model. Every par, hint, warning, ending and rider in the notes
  agreed. The model took each deal from the page's own notes.
- Play by Tab, Enter and Space, held too. Double taps on tiles, cards and bridges. A win behind a dialog.
- Six locales and time zones, dark mode, an iframe, the Back button's cache, a window shrunk to one
  pixel and back, and 320x568 with a best score beside each title.
- 300 scrambles begun in one tab, and three slow deals and hints at a quarter of the speed (0.8 s at most).

### Bugs

1. **When two links load together, one opens with none of its moves.**
   - Input: have nothing saved or cached, and a server that takes 2 s to send the page's script, with
     `Cache-Control: max-age=3600`. On another site, middle-click a link to `#tour/12/3/BAABCA`, and a
     second later one to `#tide-tour/2/1/BA`.
   - Right: Grand Tour with 3 moves in one tab, and Two Tides with 1 in the other. The ticket says that
     "A game that's opened from a link has exactly the level and the moves that were shared."
   - Seen, 10 times in 10: one tab, either of them, has its level at 0 moves, with nothing to undo and no
     word of it. The link has left the address, and its game isn't saved. With no delay at the server it
     happened 8 times in 10 if both tabs were opened at once, and never if they were 0.4 s apart.
   - The player's own move can go too. On Grand Tour press C, D, A. Load `#tide-scramble/932/0` in a
     background tab, and 60 to 200 ms later press B in the first. It shows 4 moves and then goes back to
     3, also after a reload. README.md says that a link's game "changes no other level's game".
2. **The page is blank at an address that has a name and password in it.**
   - Input: serve it behind HTTP Basic authentication, as a preview might be, and open
     `http://me:pw@HOST/` or `http://me:pw@HOST/#tour/12/3/BAABCA`.
   - Right: the game, since the password is right, and the ticket wants links to work "wherever the page
     is served".
   - Seen: an empty page with no message, and an uncaught `SecurityError` in the console. The same link
     without `me:pw@` then works.
3. **A won game is listed among the games to go back to.** Nothing is lost by it.
   - Input: on Grand Tour press C. Open `#tour/1/1/AB` in a new tab, win by C, and close that tab. Open
     Levels in the first.
   - Right: no game to go back to. README.md keeps that list for unfinished games, and says "Leaving one
     that's won keeps only its score."
   - Seen: "First Closure · 2 moves", just as if it were unfinished. It opens on the card of the win.

### For the owner to decide

The five questions above are still open. Nothing rules out these either, and the worst is first.

1. **In high contrast the notes can't be read.** With `forced-colors: active`, the riders in the notes
   and the checklist are empty outlines, the same for every club. In Levels, a level that was never
   played shows three solid stars. The map is fine.
2. **A reload can change the level.** Open the page, which comes up on an unfinished Grand Tour, and make
   no move. Open `#scramble/7/0` in another tab, and reload the first. It's on Scramble 7. No move is lost.
3. **The letter keys do nothing on a Russian or Greek keyboard layout.** The buttons still work.
4. **A lost game's notes still look ahead,** though README.md says that they "foretell nothing". Its
   riders' forecasts do go, which may be all that's meant. `#tide-tour/8/2/ADBA` is lost, and says
   "comes down next" at B and "tide barge leaves in 2 moves" at A.
