# Bridge Up, Riders Wait

This is a puzzle that runs in a browser. Three cycling clubs have got mixed up on a circuit of canal
paths, and you keep the drawbridges. A raised bridge deals the riders into waiting lanes, and they
leave in a new order when it comes down. Your job is to get every club riding together and every
barge through, in as few moves as you can.

## Running it

You need Stet, the language that it's written in, and Node 22.15 or later. In this folder, run:

    stet run --watch

1. Open http://127.0.0.1:8080. The first level, First Closure, has six riders heading for bridge A.
2. Press A, on the keyboard or on the map. A goes up, B comes down, and each club ends in its own
   lane.
3. Press C. A comes down, the riders leave club by club, and the barge passes under C.

A card then shows three stars, and says "All together now!" and "2 moves. It can't be done in
fewer."

`stet prove` checks the proofs. `stet test --scripts` runs the tests, which need Chromium and
Python.

## The rules of play

- **A move** raises any one bridge that's down, lowers any one that's up, and leaves the rest alone.
  Then everyone rides up to the next bridge. Those who get past it end on the stretch beyond, in the
  order that they went. No rider is ever lost or duplicated.
- **Nobody crosses a raised bridge.** Riders reach it leader first, and each joins the back of the
  shortest lane. On a tie they take the nearest to the road. They keep their places while the bridge
  is up.
- **Impatient riders** take the side path round a raised bridge instead. They are those with a
  pennant, and anyone who finds every lane full.
- **A lowered bridge holds nobody.** Its lanes leave one after another, nearest first, each in the
  order that its riders entered. They go ahead of anyone who's just arriving.
- **A barge** with a number takes that many moves to arrive. It then passes in the first move that
  has its bridge up. A bridge that comes down in a move isn't up for it. An ordinary barge waits as
  long as it must.
- **A tide barge** arrives and passes in the same way, but waits only 1, 2 or 3 moves. If it hasn't
  passed in the last of them, it turns back. Everybody still rides in that move.
- **A club is together** when none of it is waiting, and all of it is on one stretch with no
  stranger in between. Clubs may share a stretch.
- **You win** when every club is together and every barge has passed. **You lose** when a barge
  turns back, even if every club is together. A game that's won or lost takes no more moves.

## Playing at the page

### Moves

Press a bridge, or its letter, to raise it. The bridge with the dark button comes down, which is the
one that has been up longest. Where two are up, you can press the other to pick it instead. A double
click or a held key counts as one press of a bridge. The ? key opens How to play.

The notes beside the map say what each closure would do, and pointing at a bridge marks where its
riders would go. On the map, the nearest lane is the one on the road itself, and the side path has a
high footbridge of its own. A white disc counts the moves until a barge arrives. A tide barge is
purple, with a sail, and a tag with an hourglass counts the moves that it will wait. If raising a
bridge would lose at once, given the one that comes down next, its button and its note have a
warning sign. The move is still allowed.

When a game is lost, a card comes up once the riders stop. It names each bridge whose barge turned
back, and offers Undo and Restart. No bridge can be picked to come down, and pointing at one marks
nothing. The notes show no riders, but still tell of each bridge and its barge, as in "Up, comes
down next" or "tide barge leaves in 2 moves". In the rules below, a lost game counts as unfinished.

### Stars and hints

Par is the fewest moves that win, and earns three stars. Up to two moves more earn two, and any
other win earns one. Only a win earns stars or a best score. Undo and hints cost nothing.

Hint (H) gives the first move of a shortest win, and says how long that win is. If the game is lost,
or there's no win within five more moves, or within par if that's more, it says how many moves to
undo to get back on par. That may go back further than the move that lost. A hint and the pick of a
bridge last until the position changes, and are never saved or shared.

### Undo, Restart and the kept game

Undo (U) takes back one move, and goes on while U is held. Restart (R) goes back to 0 moves, and
does nothing if you're there already.

When Restart or a link takes an unfinished game off the board, that game is **kept**. At 0 moves,
Undo brings all of it back at once, and a line under the buttons says so. That works once, and needs
a fresh press, so a held U stops at 0 moves. Each level has only one kept game, so the next one
takes its place. Playing on leaves it alone, but winning the level forgets it. A won game is never
kept.

### Levels

Levels (L) offers these, and all of them are open from the start.

- The tour has twelve levels, and the tide tour has eight, with 24 stars of its own. Next level
  leads through the first and into the second.
- Scrambles and tide scrambles are each numbered from 1 to 65535, and a number gives everyone the
  same puzzle. A tide scramble has two or more tide barges, a par of 5 to 7, and four or five
  bridges, of which one or two are up.
- The daily scramble is the same for everyone on a date, and changes at your own midnight.

Winning a tide scramble, or the tide tour's last level, leads on to a new tide scramble. Winning any
other scramble leads on to a new ordinary one.

The field in Levels opens a scramble by its number in digits, or a tide scramble by T or t directly
before its number. It opens a daily by a date such as 2027-01-31, from 2027-01-01 up to your own
today. It ignores spaces around the whole, and zeros before a number. Anything else changes no game,
and is refused by a sentence that says what's accepted. For a real date after today, it first says
that the daily isn't out yet. Typing there works no shortcut, and the field doesn't take the focus
when Levels opens, so a phone's keyboard stays down.

### Saved games

The browser saves each level's game, kept game and best score. They outlast a reload and a visit to
another level, and every tab on that level shares them. A saved best below par is damage, and counts
as none. If there's no room to save a game, play goes on, and the page says so until it has been
saved. If another tab saves on that level first, its game stands.

A level opens with the unfinished game that you left there. Levels lists those that have a move on
the board under "Games to go back to", newest first, and marks any that's lost. A won game is never
listed. Leaving it saves only its score, so its level next opens at 0 moves. Another tab that's
showing the win keeps its card, until it reloads or there's another move on that level.

### Links

Share (S), which is on a win's card too, copies a line of text, a space and a link, and says
"Copied". If the browser won't copy, a dialog shows them. Sharing changes no game.

A link is the page's own address, in whatever folder, and then a part such as `#tour/12/3/BAABCA`.
That gives the level, the number of moves, and the bridges that each move raised and lowered. The
page and its links work at an address that has a name and password in it, and Share never copies
those.

- An unfinished game's link opens its level with those moves on the board, and play goes on as
  usual. A won game's link has no moves, and a link with no moves opens its level just as Levels
  does.
- A link acts once, as it's opened, and then leaves the address. It never earns a star or a best
  score.
- A link changes nothing if it names no level, has been cut short, or has moves that can't all be
  played or that win. The page then says "That link isn't a game." until the position changes.
- A link can name a daily from 2027-01-01 on, once its date has begun anywhere on Earth. That's
  because a friend's today may be your tomorrow.
- A link asks first if its moves would replace your unfinished game, and don't just repeat it or
  carry it further. Any other link asks nothing, and leaves the kept game as it was.
- The question names the level and both counts of moves. It says how long your game would be kept,
  and whether an earlier kept game would go at once. It follows what other tabs do meanwhile, and a
  yes is for just what it shows.
- "Open the link" makes yours the kept game, and a line says how to get it back. "Keep my game",
  Escape, a click outside or a reload leaves everything as it was, and the tab on its own level.

### Small screens and high contrast

In a window of 320x568 or 844x390 or larger, each bridge's button is whole, at least 38 pixels
across, and clear of the decks and lanes. A small map shrinks to make room for them. A barge's
figures are in type of 11 pixels or more, and cover no rider, deck or lane. Today's scramble is in
view when Levels opens. At 320x568 with a touch screen, the three buttons at the top, Hint and Share
are whole and in view. A hint's words are scrolled into view when you ask for it.

With the system's forced colors on, light or dark, words take the system's colors. The map, the
bridges' buttons and the riders in the notes keep their own. The hinted bridge has a ring round it,
a star that isn't earned is hollow, and the current level has a double border in Levels.

## Limits

- Stet's pages are experimental, and this one has only been tried in Chromium. A browser without CSS
  `@property` shows no map.
- The letter keys do nothing on a Russian or Greek layout, though the buttons work.
- Opening a tide scramble, or any hint, takes a second at most. To keep it so, a circuit with five
  bridges and two up has a par of 6 at most.
- A browser that's killed may forget its last minute of moves and scores.
- A tab that has neither made a move nor opened a level may reload onto another tab's level.
- If two tabs change the same level at the same instant, either change may stand. An instant is a
  few milliseconds, or the fraction of a second that a tab is busy with loading or dealing. Leaving
  a win by Levels or by its card is a change to that level. No timing lets a tab change an
  unfinished or kept game on any other.
- Games that earlier builds saved or kept still open. Those builds marked no wins, so a scramble
  that one of them saved is taken for unfinished if it has no score. A tab that's still on such a
  build doesn't see the games that are saved now, and its own moves on a level don't count once this
  build has saved a game there.

## What's proved

The proofs hold for every input. They cover the functions below, and not the page or the browser.

| What's proved | Where |
|-|-|
| Every rule under "The rules of play" holds, for every circuit and every move. | `Lanes`, `Bridge.meet`, `Barge.after_move`, `bridge.keeps_its_tide`, `Circuit.allows`, `Circuit.after`, `goal`, `Game` |
| Playing a move, and searching for a win, always finish without a crash. | `Game.play`, `solver.shortest_win` |
| A game's position is always the one that its moves lead to, after Undo too. Its moves alone bring it back whole. | `Game`, `game.comes_back_from_its_moves` |
| A move is said to lose at once exactly when it would. | `forecast.would_lose` |
| A scramble of any kind can be won in its par, and not in fewer. A tide scramble's par is 5 to 7. | `Choice.level`, `tide_scramble.level` |
| A hint's move begins a shortest win of the length that it says, and never loses. It says to undo only when the rule above allows, and always on a lost game. If the level's par is right, it goes back to the last position that could make par. | `hints.hint_for` |
| Given today's date, the field accepts just the numbers and dates above, and finds the scramble that was typed. | `lookup.find_scramble` |
| Restart keeps the unfinished game, a win forgets it, and playing on doesn't. It comes back exactly, only once, and only at 0 moves. | `Progress.restart`, `.set_game`, `.take_back_restart` |
| A game is saved with marks that say truly whether it's lost or won, and they come back with a kept game. | `Progress.set_game`, `.restart`, `.take_back_restart` |
| Opening a level gives its unfinished game, or 0 moves after a win, and leaves its kept game alone. Leaving a win clears the saved game only if that's still won. | `Progress.open`, `.forget_win` |
| No two levels are saved under the same key. | `saved.key_names_its_level` |
| A saved best counts exactly if it's par or more. A win in par or more leaves the fewer of its moves and that best, and changes no other level's. | `Records.best_in`, `.add_win` |
| An unfinished game comes out of what follows its link's # as the very same game. A won game's link has no moves. | `Link.to`, `link.arrives_whole` |
| A well-formed link opens exactly if its level is available, and its moves can all be played and don't win. The game has just that level and those moves. | `Link.game` |
| A link asks exactly when the rule above says, and changes nothing until there's a yes for the level's games as they then stand. A yes makes your game the kept one. A link that doesn't ask costs no move of an unfinished game, and leaves the kept game alone. Once a link opens, any moves that it has are the level's saved game. | `Progress.receive` |
| Opening a link never calls the function that records a score. | `incoming_link.open`, `.agree` |

Outside a move and the search, the proofs don't rule out a crash, or a wait that never ends.

Three things are checked on every call instead, and the page crashes if one fails. A circuit has at
least two bridges and starts with empty lanes, only an allowed move is made, and Undo only goes back
to a move that the game has.

## What's only tested

- **The page** gives the rules the right game, move and date, and shows what they answer. That
  includes its words, keys, focus, cards, dialogs and stars, which bridge comes down next, and that
  pressing whatever glows follows the hint. Long sessions, in one tab and in three, are compared
  with a plainer account of them.
- **The tours'** pars are checked by a search of every shorter game. Each tide level has a game that
  would make par if barges waited, and is lost. A level's letters give its riders their clubs and
  pennants.
- **Scrambles** differ from one another, are well mixed and have their barges, and tide scrambles
  come in every shape and par. Four deals are written out in full, since a saved game only names its
  scramble. One-off runs dealt every numbered scramble of both kinds, and every daily from 2027 to
  2126, with no crash or hang.
- **Saving** is tested through reloads, other tabs, damage, full storage and what earlier builds
  wrote, and so is the list of games to go back to. The keys and some saved texts are written out in
  full. Opening an unfinished game writes no level's key, and a move writes only its own. Each kind
  of save is tried on top of one that it hasn't heard of, and links are loaded side by side in the
  built page.
- **A link** gets to the clipboard and back from the address bar, also in a folder, behind a
  password, or in a browser that won't copy. It acts once, earns no star by another way, and can't
  be read if it's cut short or misspelt. Which numbers and dates are available is only tested too.
- **The notes** and the markers on the map come true in generated games.
- **The animation** is sampled in generated games. Nobody jumps, collides or is on a deck that isn't
  flat, and no barge is under a deck that isn't fully up.
- **The map's** riders, decks, barges and figures are read back from the canvas's pixels. Figures
  stay upright and buttons stay on their bridges when it's turned, and it comes back if the browser
  wipes it.
- **The layout** is checked on every level of both tours and a few scrambles at the smallest sizes,
  and on a sample of larger windows and scales. It depends on the fonts, and only the test machine's
  were tried. Forced colors are checked from pictures, in Chromium's emulation.
- **Speed** is timed in the built page, on the slowest deals and hints that a one-off run found, and
  on a link of 10,000 moves.

The scenery was only checked by eye. Nobody has listened to the sounds.

## The code

The page is in site/src. A .tests file is named for its module or its subject, and helpers.tests has
what they share. The scripts in test/ drive the built page through test/browser.py.

| Part | Files |
|-|-|
| The rules of play | riders, lanes, bridge, circuit, goal, game, forecast |
| Levels | level, layout, tour_levels, tide_levels, choice, lookup |
| Scrambles and hints | dealing, scramble, tide_scramble, solver, hints |
| Why the solver misses no win, and a tide barge keeps to its wait | proofs/ |
| The game in progress | keeper, commands, playback, sounds |
| Games and scores, which are read and written only by saved | saved, progress, records, bookmark (what earlier builds wrote) |
| Links | link (their form), sharing, incoming_link, address |
| Where things are, and how they move | track, approach, scene, figures, ride |
| Painting | paint/ |
| The page and its words | app, board, checklist, endings, logbook, chips, star_row, overlay, level_picker, help, words |

It uses Stet's look, icons, dialog, toasts, tooltips and shortcuts. It leaves out these parts:

- It doesn't use extra/undo, since a game is already a list of moves, which is saved so that Undo
  outlasts a reload.
- A hint or a line about a link isn't a toast, since it has to stay until the position changes, and
  go as soon as it does.
- Games aren't in storage.records, which reads and saves a moment later. The page would open without
  its game, and a move could miss a quick reload.
- It has no router, since with one the page doesn't start at an address that has a name and
  password.
- It doesn't use extra/zoomable or extra/panes, since the map always fits its window and is needed
  whole.
- It doesn't use extra/data_table, since the notes are a short list in the circuit's own order.
