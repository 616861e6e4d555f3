# Reviews

## 2027-01-09, at c79c47d

No bug found. All of this was tried on the built page, in Chromium:

- 600 random moves and undos on the 20 levels of the tours, with reloads, against a model that was
  written for this review. Every par, club's standing, loss and hint agreed.
- Some 40 odd, cut or altered links, odd text before the `#`, Back and Forward, a link of 300,000
  moves (2 s), and 23 entries in the field in Levels.
- Held keys, modifiers and double clicks. Two tabs, a frozen tab, and storage that's full or blocked.
- 320x568 with a touch screen on both tours and three scrambles, and 14 other sizes of window.

### For the owner to decide

README.md allows each of these, but a player could be hurt by it. The worst is first.

1. **After a link, the player's own game is easily lost for good, while the page says that it can be
   had back.** On Grand Tour press C, D, A, B, and open `#tour/12/3/BAABCA`. The page says "To get your
   own game back, undo to 0 moves and then once more.", and that works. But after any one of these,
   C, D, A, B is gone, with no warning:
   - Press Restart, as the quick way to 0 moves. The page says "Undo brings your game back.", and Undo
     brings the friend's B, A, C.
   - Open a second link, `#tour/12/1/DA`. The same line about "your own game" is shown, and following
     it brings the first link's B, A, C.
   - Press B, and open the same link again. The line is shown, and following it brings B, A, C, B.
   - Finish the friend's game, as its message asks, by B, C, D, A.
2. **A tab that's still on a build from before the tides wipes out a tide game.** Keep a tab open on
   9479368. In another, on today's build, press B on Two Tides. Make a move in the old tab. Two Tides
   is back at 0 moves.
3. **A link in a new tab clears a win in the old one.** Win First Closure by A, C, and open
   `#tour/12/3/BAABCA` in a new tab. The first tab goes to 0 moves and loses its card, so the win can no
   longer be shared. The best score is kept.
4. **A browser that's killed forgets a win.** Killed 1 s after a win, it came back with no moves and no
   score. Killed after 15 s, it had both.
5. **A link shows tomorrow's daily early.** At 02:00 on 2027-01-09 in Los Angeles,
   `#daily/2027-01-10/0` opens, so a player can practise it for 22 hours.
