# Bridge Up, Riders Wait

A puzzle on a canvas. Three cycling clubs have got mixed up on a circuit of canal paths, and you keep
the drawbridges. Each closure deals the riders into waiting lanes, and they leave in a new order.
Get every club riding together and every barge through, in as few moves as you can.

Press a bridge, or its letter, to raise it. The bridge with the dark button comes down, and everybody
rides one stretch. Where two are up, press one to make it the next to come down. The notes beside the
map say what each closure would do, and there's Undo (U), Restart (R) and a Hint (H). Levels (L) has a
tour of twelve, a daily scramble and random ones. The browser remembers your game and your best scores.

    stet run --watch    # serves it at http://127.0.0.1:8080
    stet test           # the page's tests need Chromium
    stet prove

It's written in Stet, whose pages are experimental. It has only been tried in Chromium.

## Where the brief was silent

- **Impatient** riders are those with a pennant, and anyone who finds every lane full. The side path
  has a high footbridge of its own, and brings them to the next stretch in the same move.
- The **nearest** lane is the one on the road itself. When a bridge comes down its lanes all leave in
  that move, nearest first, and ahead of anyone who's just arriving.
- A club is **together** when none of it is waiting, and all of it is on one stretch with no stranger
  in between. Clubs may share a stretch.
- A **barge** with a number takes that many moves to arrive. It passes in any later move that has its
  bridge up, and waits as long as it must. So you can't lose, though you may have to undo.
- **Par** is the fewest moves that win, and earns three stars. Up to two moves more earn two, and any
  other win earns one. Undo and hints cost nothing.

## The rules that it keeps

These are proved, for every circuit and every move:

| Rule | Where |
|-|-|
| A rider who joins a lane goes to the back of the shortest, which is the nearest on a tie. | `Lanes.join` |
| Riders leave lane by lane, each lane in the order that they entered it. They keep their places while the bridge is up. | `Lanes.release`, `Bridge.meet` |
| Nobody crosses a raised bridge, and nobody is held at a lowered one. | `Bridge.meet` |
| At a raised bridge, riders with a pennant take the side path. Others take it only if that move leaves the lanes full. | `Bridge.meet` |
| A move leaves one chosen bridge up, another down and the rest as they were. Whoever gets past a bridge ends on the next stretch. | `Circuit.after` |
| No move loses or duplicates a rider. | `Circuit.after` |
| A barge passes just when it has arrived and its bridge is up. | `Barge.after_move` |
| The game is won just when every club is together and every barge has passed. It then takes no more moves. | `goal.is_won`, `Game.play` |

These are only tested:

- A raised bridge deals with its arrivals in order, leader first, and the side path keeps that order.
  Generated games are compared with a second, plainer account of the rules.
- Only a lowered bridge can be raised, and only a raised one lowered.
- Each tour level's par is right, by a search of every shorter game. Generated scrambles can be won
  in their par, and following the hints wins the tour's levels.
- The animation keeps the rules too. In sampled frames of generated games, nobody jumps, collides or is
  on a deck that isn't flat, and no barge is under a deck that isn't fully up.
- What the page shows and does: the notes, the score, the canvas's pixels, the keys, saving, and the
  layout on a phone.

The scenery and the numeral on a barge were only checked by eye. Nobody has listened to the sounds.

## The code

It's all in site/src.

| Part | Files |
|-|-|
| The rules, with no vars or views | riders, lanes, bridge, circuit, goal, game, forecast |
| Levels and hints | layout, levels, scramble, choice, solver, hints |
| Where things are, and how they move | track, approach, scene, ride |
| Painting | paint/ |
| State and sound | keeper, playback, saved, commands, sounds |
| Views and their words | app, board, checklist, logbook, chips, level_picker, help, words |

It uses Stet's look, icons, dialog, tooltips and shortcuts. It leaves out these parts:

- extra/undo, since a game is already a list of moves, which is saved so that Undo outlasts a reload.
- widgets/toasts, since a hint has to stay until the position changes, and go as soon as it does.
- extra/zoomable and extra/panes, since the map always fits its window and is needed whole.
- extra/data_table, since the notes on the bridges are a short list in the circuit's own order.
