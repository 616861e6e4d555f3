# Bridge Up, Riders Wait

A puzzle on a canvas. Three cycling clubs have got mixed up on a circuit of canal paths, and you keep
the drawbridges. Each closure deals the riders into waiting lanes, and they leave in a new order.
Get every club riding together and every barge through, in as few moves as you can.

Press a bridge, or its letter, to raise it. The bridge with the dark button comes down, and everybody
rides one stretch. Where two are up, press one to make it the next to come down. The notes beside the
map say what each closure would do, and there's Undo (U), Restart (R) and a Hint (H). Levels (L) has a
tour of twelve, a tide tour of eight, a daily scramble and random ones with or without tides, and opens
any scramble by its number or date. Share (S) copies a link for a friend. The browser remembers your
games and your best scores.

    stet run --watch    # serves it at http://127.0.0.1:8080
    stet test --scripts # the page's tests need Chromium, and the scripts need Python too
    stet prove

It's written in Stet, whose pages are experimental. It has only been tried in Chromium.

## Tide barges

- A tide barge arrives as any other does, and then waits only 1, 2 or 3 moves. It passes in the first
  of those that has its bridge up. A bridge that comes down in a move isn't up for it.
- If it hasn't passed in the last of them, it turns back and the game is lost. Everybody still rides.
- It's purple, with a sail. A white disc counts the moves until any barge arrives, and a purple tag
  with an hourglass counts the moves that a tide barge will wait.
- If raising a bridge would lose in that very move, given the one that comes down next, its button and
  its note have a warning sign. The move is still allowed.

## A lost game

- It takes no more moves, and earns no stars or best score, even if every club is together. No
  bridge can be picked to come down. Its notes show no riders, but still give each bridge's lanes, its
  barge and whether it comes down next.
- Once the riders stop, a card names each bridge whose barge turned back, and offers Undo and Restart.
- Otherwise it's an unfinished game. It outlasts a reload and a visit elsewhere, tabs share it, and its
  Restart can be taken back. "Games to go back to" marks it "lost".
- Par and hints count only games that aren't lost. On a lost game, Hint says how many moves to undo to
  get back on par, which may be more than the one that lost.

## The tide tour and tide scrambles

- The tide tour has its own 24 stars. Next level leads into it from Grand Tour. Its last level, and any
  tide scramble, lead on to a new tide scramble.
- Tide scrambles are numbered 1 to 65535, apart from the others, and are the same for everyone. Each
  has two or more tide barges and a par of 5 to 7, with four or five bridges, of which one or two are up.

## Taking back a Restart

- At 0 moves, Undo takes back the level's last Restart, and a line under the buttons says so. All the
  moves return at once, and Undo then goes on a move at a time. Any moves made since have to be undone
  first. As after a reload, a hint and the pick of a bridge don't come back.
- Each level keeps only the latest Restart that threw moves away, and it can be taken back once.
  Restart at 0 moves does nothing.
- It's kept as a game is: it outlasts a reload and a visit to another level, and tabs on that level
  share it. "Games to go back to" lists only games that have a move on the board.
- Only a fresh press takes it back. A held U stops at 0 moves.
- Winning the level forgets it, and restarting a won game leaves nothing to take back.

## Opening a scramble again

- The field in Levels takes a number from 1 to 65535, in digits, or a date written as 2027-01-31, from
  2027-01-01 up to the player's own today. T or t directly before a number asks for a tide scramble.
  Spaces around the whole, and zeros before a number, are ignored. The scramble opens with its
  unfinished game and its best score.
- Anything else is refused by a sentence that says what's accepted, and no game changes. For a real
  date after today, it first says that that daily isn't out yet.
- Typing there works no shortcut. The field doesn't take the focus when Levels opens, so a phone's
  keyboard stays down.

## Sending a link

- Share, or S, copies a line of text, a space and a link, and says "Copied". If the browser won't copy,
  a dialog shows both. The card of a won game has Share too. It changes no game.
- An unfinished game's link, lost or not, opens its level with those moves on the board, and play goes
  on as in any game. A hint or the pick of a bridge isn't sent.
- A won game's link, and one at 0 moves, has no moves. It opens the level as Levels does, with any
  unfinished game that the player has there.
- A link asks first if its moves would replace an unfinished game, lost or not, and don't just repeat
  it or carry it further. The dialog names the level and both counts of moves, and says how long the
  player's game would be kept. If a game is already kept there, it says that that one would go at once.
  Other links ask nothing, and leave any Restart as it was.
- "Keep my game", Escape, a click outside or a reload leaves everything as it was, and the tab on its
  own level. The dialog follows what other tabs do meanwhile, and a yes is for just what it shows.
- After "Open the link", the player's game is kept as a Restart keeps it, and a line says how to get it
  back: by Undo at 0 moves. A level keeps only one such game, so this one replaces an earlier Restart's,
  and a later Restart, win or link that takes a game's place forgets it.
- A link acts once, as it's opened, and then leaves the address. It never earns a star or a best score.
- A link changes nothing if it names no level, has been cut short, or has moves that can't all be
  played or that win. The page then says "That link isn't a game." until the position changes.
- A link opens a daily once that date has begun anywhere on Earth, since a friend's today may be the
  player's tomorrow. A later date, or one before 2027-01-01, names no level. The field in Levels still
  waits for the player's own midnight.
- A link is the page's own address, in whatever folder, and then a part such as `#tour/12/3/BAABCA`.
  That's the level, the number of moves, and the bridges that each move raised and lowered.
- The page and its links work at an address that has a name and password in it. Share never copies those.

## High contrast

- With the system's forced colors on, light or dark, words take the system's colors. The map, the
  bridges' buttons and the riders in the notes keep their own, so the dark button is still the next to
  come down.
- There the hinted bridge has a ring round it, a star that isn't earned is hollow, and the current level
  has a double border in Levels.

## Limits

- A browser without CSS `@property` shows no map.
- The letter keys do nothing on a Russian or Greek layout, though the buttons work.
- A tab that has neither made a move nor opened a level may reload onto another tab's level.
- A browser that's killed may forget its last minute of moves and scores.
- On every level, in a window of 320x568 or 844x390 or larger, each bridge's button is whole, at least
  38 pixels across, and clear of the decks and lanes. A small map shrinks to make room for them.
- In those windows a barge's figures are in type of 11 pixels or more, and cover no rider, deck or
  lane. Today's scramble is in view when Levels opens.
- At 320x568 with a touch screen, the three buttons at the top, Hint and Share are whole and in view.
  A hint's words are scrolled into view when it's asked for.
- Opening a tide scramble, or any hint, takes a second at most. The slowest found took under 0.2 s on a
  server. To keep it so, a circuit with five bridges and two up has a par of 6 at most.
- If two tabs change the same level at the same instant, either change may stand. An instant is a few
  milliseconds, or the fraction of a second that a tab is busy with loading or dealing. Leaving a win by
  Levels or by its card is a change to that level. No timing lets a tab change an unfinished game or a
  Restart on any other.
- Games and Restarts that earlier builds saved still open. But a tab that's still on such a build
  doesn't see the games that are saved now, and its own moves on a level don't count once this build
  has saved a game there.
- If there's no room to save a game, play goes on, and the page says so until it has been saved. If
  another tab saves on that level first, its game stands.

## Where the brief was silent

- **Impatient** riders are those with a pennant, and anyone who finds every lane full. The side path
  has a high footbridge of its own, and brings them to the next stretch in the same move.
- The **nearest** lane is the one on the road itself. When a bridge comes down its lanes all leave in
  that move, nearest first, and ahead of anyone who's just arriving.
- A club is **together** when none of it is waiting, and all of it is on one stretch with no stranger
  in between. Clubs may share a stretch.
- A **barge** with a number takes that many moves to arrive. It passes in any later move that has its
  bridge up. An ordinary one waits as long as it must, so only a tide barge can lose you the game.
- **Par** is the fewest moves that win, and earns three stars. Up to two moves more earn two, and any
  other win earns one. Undo and hints cost nothing. A saved best below par is damage, and counts
  as none.
- The **daily** scramble changes at the player's own midnight.
- Each level keeps its own **game**, which every tab on that level shares. If you leave one unfinished,
  Levels has a way back to it. One that's won is never listed, and leaving it keeps only its score,
  so its level next opens at 0 moves. Any other tab that's showing the win keeps its card, until it
  reloads or there's another move on that level.
- A double click or a held key is one **press** of a bridge. Holding U goes on undoing, down to
  0 moves.

## The rules that it keeps

These rules of play are proved, for every circuit and every move:

| Rule | Where |
|-|-|
| A rider who joins a lane goes to the back of the shortest, which is the nearest on a tie. | `Lanes.join` |
| Riders leave lane by lane, each lane in the order that they entered it, and ahead of those who are just arriving. They keep their places while the bridge is up. | `Lanes.release`, `Bridge.meet` |
| Nobody crosses a raised bridge, and nobody is held at a lowered one. | `Bridge.meet` |
| Riders reach a raised bridge leader first. Each one with no pennant joins a lane, if any lane has room. | `Bridge.meet` |
| Only riders with a pennant, and those who find the lanes full, take the side path. They keep their order. | `Bridge.meet` |
| A move raises any one bridge that's down, and lowers any one that's up. The rest stay as they were. | `Circuit.allows`, `Circuit.after` |
| In a move, everyone on a stretch rides up to its bridge. Those who get past end on the next stretch, in the order that they went. | `Circuit.after` |
| No move loses or duplicates a rider. In any game, everyone who set out is there just once. | `Circuit.after`, `Game` |
| A barge comes nearer with each move. Once it has arrived, it passes in the first move that has its bridge up. | `Barge.after_move` |
| A tide barge passes if its bridge is up in one of the moves that it waits. If not, it turns back in the last of them. A bridge that comes down in a move isn't up for it. | `bridge.keeps_its_tide`, `Circuit.after` |
| The game is won exactly when every club is together and every barge has passed. It then takes no more moves. | `goal.is_won`, `Game.play` |
| The game is lost exactly when a barge has turned back. It then takes no more moves, and is never won. | `goal.is_lost`, `goal.lost_for_good`, `Game.play` |
| A move gets a warning exactly when it would lose the game at once. | `forecast.would_lose` |
| Playing a move, and searching for a win, always finish without a crash. | `Game.play`, `solver.shortest_win` |
| A game's position is always the one that its moves lead to, after Undo too. Playing those moves again gives the same game. | `Game`, `Game.rewound`, `Game.new` |

These are proved of scrambles and hints:

| Rule | Where |
|-|-|
| The field in Levels accepts a number from 1 to 65535, with or without a T or t before it, or a date from the first daily up to today, and nothing else. It finds the scramble that was typed. | `lookup.find_scramble` |
| A scramble of any kind can be won in its par and can't be won in fewer. A tide scramble's par is 5 to 7. | `Choice.level`, `tide_scramble.level`, `solver.shortest_win` |
| A hint's move begins a shortest win, which takes as many moves as the hint says. That move never loses. On a lost game, the hint is to undo. | `hints.hint_for` |
| A hint says to undo only if there's no win within five more moves, or within par if that's more. It points back to the last position from which par could be made. That relies on the level's par, which in the tours is only tested. | `hints.hint_for` |

These are proved of saved games, scores and links:

| Rule | Where |
|-|-|
| No two levels are saved under the same key. That a tab writes only the key of the level that changed is only tested. | `shelf.key_names_its_level` |
| Restart keeps the unfinished game that it throws away, in place of any that it kept before. Playing on doesn't forget that game, but a win does. Restart keeps nothing of a won game, and does nothing at 0 moves. | `Progress.restart`, `Progress.keep` |
| A Restart can be taken back only at 0 moves, and only once. That gives back exactly the game that was thrown away. | `Progress.take_back_restart`, `game.comes_back_from_its_moves` |
| A saved game is marked "lost" exactly when it's lost, and as won exactly when it's won, also after a Restart is taken back. | `Progress.keep`, `.restart`, `.take_back_restart` |
| A saved best counts exactly if it's par or more. A win in par or more leaves the fewer of its moves and that best, and changes no other level's. | `Records.best_in`, `.add_win` |
| An unfinished game, lost or not, comes out of its link as the very same game. A won game's link has no moves. | `Link.to`, `link.reads_back`, `link.arrives_whole` |
| A well-formed link opens if its level is available, and its moves can all be played and don't win. No other does. The game has exactly that level and those moves. | `Link.game` |
| Unless the player has agreed, a link leaves every move of their unfinished game on the board, and their Restart as it was. A yes counts only while the level's game and Restart are the ones that it was given for. | `Progress.receive` |
| A link asks exactly when it has moves, and they don't begin with all those of the player's unfinished game. Until there's a yes, it changes nothing. | `Progress.receive`, `.game_replaced_by` |
| Once a link opens, its moves become its level's saved game. A link with no moves leaves the player's unfinished game as it was. | `Progress.receive` |
| If a link replaces the player's unfinished game, that game is kept as the level's one Restart, in place of any earlier one. It isn't kept for good: the next Restart, win or such link on that level forgets it. | `Progress.receive`, `.restart`, `.keep` |
| Leaving a win clears the level's saved game only if that's still won. | `Progress.forget_win` |
| Opening a link never calls the function that records a score. That no star comes by another way is only tested. | `keeper.open_link`, `.agree_to_link` |

The proofs cover the rules, and not the page or the browser. These parts are only tested:

- The page gives the rules the right game, move and date, and shows what they answer.
- Games and scores reach the browser's storage, and come back after a reload or in another tab. So do
  those that earlier builds saved.
- Tabs that act at once on different levels keep their games and Restarts. Each kind of save is tried
  on top of one that it hasn't heard of, and links are loaded side by side in the built page.
- A link gets to the clipboard and back from the address bar. The proofs cover only what follows its #.

Outside a move and the search, the proofs don't rule out a crash, or a wait that never ends. Dealing a
scramble is where that might happen. One-off runs dealt every numbered scramble, with tides and
without, and every daily one from 2027 to 2126, and met neither.

These are checked on every call, and the page crashes if one fails: a circuit has at least two bridges
and starts with empty lanes, only an allowed move is made, and Undo only goes back to a move that the
game has.

These are only tested too:

- The par of each level in both tours is right, by a search of every shorter game. Each tide level has
  a game that would make par if barges waited, and is lost.
- A level's letters give its riders their clubs and pennants.
- Each day and each press of New scramble deals another puzzle, which is well mixed and has a barge.
  Four deals are written out in full, since a saved game only names its scramble.
- Tide scrambles have two or more tide barges, and come in every shape and par. The slowest deals and
  hints that a one-off run found are timed in the built page.
- A lost game at the page: its card, its notes, its lack of a score, and its mark in Levels. Which
  bridges warn is compared with the plainer account below.
- The keys, Undo, Restart, a reload, the checklist, the best scores, and which bridge comes down next.
  Long sessions at the page, in one tab and in three, are compared with a plainer account of them.
- That a held U stops at 0 moves, and that a Restart outlasts a reload and is shared between tabs.
- The field in Levels: which day is today, the wording of a refusal, the focus, and the keys.
- Share at the page: its words, "Copied", a browser that won't copy, and a page that's served in a folder
  or behind a password.
- A link's dialog: its words, its focus, and that only "Open the link" is a yes.
- That a link acts once, that one that's cut short or misspelt can't be read, and which numbers and
  dates are available. Links are among the steps of the long sessions. One of 10,000 moves, and the
  slowest tide scrambles' links, are timed in the built page.
- At 320x568 with a touch screen, the buttons are in view on every level of both tours and one scramble
  of each kind. That depends on the fonts, and only the test machine's were tried.
- The way back to an unfinished game, and that a won one isn't listed, on each kind of level. Earlier
  builds marked no wins, so a scramble that one of them saved is taken for unfinished if it has no score.
- That pressing whatever glows follows the hint.
- The notes and the markers on the map come true, in generated games.
- The animation keeps the rules too. In sampled frames of generated games, nobody jumps, collides or is
  on a deck that isn't flat, and no barge is under a deck that isn't fully up.
- The numeral on a barge counts down, and stays upright when the map is turned. It's read back from
  the canvas's pixels, as are some of the riders, their jerseys and the decks. So are a tide barge, its
  turning back and its tag, and the size of the figures on Two Tides at 320x568.
- By their outlines, no figure covers another, or anywhere that a rider can be, at a sample of scales.
- The buttons turn with the map at any zoom, and the map comes back if the browser wipes its canvases.
- The buttons are whole and clear of the decks and lanes: on every level of both tours and three tide
  scrambles at the two smallest sizes, and on four levels in a sample of larger windows.
- In Chromium's light and dark forced colors, the words on each screen stand out from their ground, and
  clubs, pennants, stars and the states of a bridge differ by more than hue. That's read from pictures.
- The rest of the page: its words, the stars, saving, and the layout on a phone.

The scenery was only checked by eye. Nobody has listened to the sounds.

## The code

It's all in site/src, apart from the scripts in test/.

| Part | Files |
|-|-|
| The rules, with no vars or views | riders, lanes, bridge, circuit, goal, game, forecast, progress, bookmark, records, link |
| Levels and hints | layout, levels, tide_levels, scramble, tide_scramble, choice, lookup, solver, hints |
| Why the solver misses no win, and a tide barge keeps to its wait | proofs/ |
| Where things are, and how they move | track, approach, scene, figures, ride |
| Painting | paint/ |
| State and sound | keeper, playback, saved, shelf, address, commands, sounds |
| Views and their words | app, board, checklist, logbook, chips, level_picker, link_question, sharing, help, words |

It uses Stet's look, icons, dialog, toasts, tooltips and shortcuts. It leaves out these parts:

- extra/undo, since a game is already a list of moves, which is saved so that Undo outlasts a reload.
- widgets/toasts for a hint or a line about a link, since that has to stay until the position changes,
  and go as soon as it does.
- storage.records for the games, since it reads and saves a moment later. The page would open without
  its game, and a move could miss a quick reload.
- router, since with it the page doesn't start at an address that has a name and password.
- extra/zoomable and extra/panes, since the map always fits its window and is needed whole.
- extra/data_table, since the notes on the bridges are a short list in the circuit's own order.
