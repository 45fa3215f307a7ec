# Who Held That Domino

This web page settles arguments about a hand of Cuban partnership dominoes. You enter one player's tiles and everyone's moves. The page replays the hand from that player's seat, and shows at each step who could have held each hidden tile. So you can go back to a disputed play, and see what could have been known at that moment.

The game uses the double-nine set. Each player has ten tiles, and the fifteen that are left out are called *asleep*. The page is in English and Spanish. It has no server, so hands stay in your browser unless you share one.

## Starting it

The page is written in Stet, whose pages are experimental, and it has been tried only in Chromium. With Stet and Node 22.15 or later installed, run this in the project's folder, and open http://127.0.0.1:8080.

    stet run --watch

It opens on one of two made-up hands, just before a disputed play.

## An example

1. Press *New hand*, and pick these ten tiles. Their player sits South, and opens.

       3-0  3-2  4-0  4-4  5-5  6-6  8-2  9-4  9-7  9-9

2. Type these moves under *Plays and passes*, and press *Save*. The `p` is a pass.

       99 91 11 17 94 p

3. The page says "Move 6: East passes on 4 and 7" and "That crosses East off 14 hidden tiles." On the chart, each hidden tile has four letters under it: E, N and W for the other players, and z for asleep. The E is now crossed off every hidden tile that shows a 4 or a 7.
4. Pick the 8-7 on the chart. It gives that pass as the reason for East's cross. North and West each have a 27% chance of holding the tile, and there's a 45% chance that it's asleep.
5. Press the left arrow key to go back one move. The crosses go, since nobody knew of the pass yet.

## What else it does

- **Add moves** by tapping or typing them at the end of the hand. The pencil corrects any part of a hand later.
- **Rewind** with the slider, the arrow keys or the list of moves.
- **Weigh the odds.** *Number by number* gives each player's chance of holding each number, and the table has each player's pips by their name.
- **Dispute a play** to mark it, note the argument and go back to the moment before.
- **Turn up the tiles** that East, North and West had left, at the last step of a hand that's over. You can correct or clear them later. Once all are known, that step shows the pips, the winners and their points.
- **Change seat** to replay the hand as another player saw it. A dispute offers its player's seat.
- **Show who really held it** is a switch that marks each hidden tile's real holder, beside the crosses.
- **Share** a link that has the whole hand inside it.

## What is proved, and what is only tested

A proof covers every possible hand, and a test covers only the hands that it tries.

Most of what the page works out is proved: the chart's crosses, the flags on false passes, the ranges of pips, which moves are legal, and the score once it's known how the hand ended. It's also proved that the page asks before it deletes a hand or a written note, or clears turned-up tiles. [The rules that must always hold](#the-rules-that-must-always-hold) say exactly how far each proof goes.

These things are only tested:

- **Everything that the page draws is only tested.** Tests read the page back, to check that it shows the proved answers.
- **The odds and the average pips are only tested,** apart from their rounding. So is the chart's crossing off *all* that it could.
- **Reading and storing text are only tested.** That covers typed moves and tiles, links, saving, and what the browser does in a crash. Only tests show that a correct form is accepted, and that a link opens its hand as it was sent, even beside a kept hand with the same moves.

The proofs don't rule out a panic or a hang, and those about asking first rest on Stet's experimental model of a page. Three things are checked as the page runs: that South has ten different tiles in a link or a saved hand, that each number there is from 0 to 9, and that some deal was counted before an average is given.

## Limits

**The deductions believe the passes.** If a pass was false and no play has shown it yet, a cross, a "certain" tile or a hidden hand's pips can be wrong, even when the pips are one number.

These limits can cost someone work:

- If two tabs save within a few milliseconds, one change can be lost. Of two links that are opened at the same moment, one may have to be followed again.
- A hand that couldn't be saved, as when the browser's storage is full or blocked, is lost on leaving the page. That includes a reload, and changing language.
- Deleting a hand also deletes what another tab has just added to it.
- Following a link closes the form for turning up tiles, and what was typed there is lost.
- A form or typed moves that were never saved don't outlast a crash.
- A move or note that's added to a saved hand just before recovery from a crash can be lost.
- On paper, a very long list of moves is cut off.

## The rules that must always hold

In each rule, what follows the heading is proved, up to the words "Tests alone", and the rest is only tested. A *deal that fits* is a way that the hidden tiles could lie. In it, each hand has the right number of tiles, and nobody holds a number that they passed on, unless a play has already contradicted that pass.

### The chart and the pips

- **All fifty-five tiles are accounted for at every step.** From every seat, each tile is in exactly one place: played, in that seat's hand, or hidden. The hidden ones are just enough for the other three hands and the fifteen asleep.
- **A holder is ruled out only by evidence.** If a deal that fits gives someone a tile, they aren't crossed off it. A pass crosses its player off both open numbers until a play contradicts it, and just those numbers are listed as passed on. The reason that's given for a cross is true, and a tile that's called certain has that holder in every deal that fits. Tests alone show that counting is used in full: if passes leave one, two or three players only as many candidates as they hold tiles, nobody else has those.
- **The chart uses only what was known at that step.** It's made from all the moves up to there, in order, and is the same whatever moves come after, even if they show a pass to be false. Tests alone show the same of the pips.
- **A false pass is flagged.** A play that contradicts a pass is accepted, and both are flagged. From that play on, the pass is evidence for neither number, and that player's other passes are still believed. If a player's tiles are known, each pass where they could have played is flagged too, with exactly the tiles that they could have played. No other move gets that flag. Tests alone show that the list of moves has these flags at every step, from every seat.
- **Passes that can't all be true are put in doubt.** They're the uncontradicted passes of each smallest group of players that's left too few tiles to fill its hands. Someone in that group did pass falsely, and if there's no such group, some deal fits. While there is one, nothing is counted and no tile is made certain by such a pass. A pass in doubt still crosses its player off, and a cross is in doubt exactly when its pass is, at that step. If the only false passes still believed are those in doubt, every wrong cross is in doubt. Tests alone show the rest:
  - Each such group gets its own flag. Its passes get a question mark in the list of moves, as does the move that left it short.
  - A cross in doubt has a dashed frame and a question mark. The key, the picked tile's reason and the tile's label for screen readers all say that it's in doubt.
  - Meanwhile no tile is called certain, and there are no odds and no list of possible plays.
- **Another seat shows what that player would get as South.** A seat can be replayed exactly when its tiles are known. It has the same moves, all still legal, and the ten tiles that its player laid or had left. Other players' turned-up tiles don't change its chart, even at the last step, so long as its own still fit. Tests alone show the same of its counts, odds and pips, and that it's drawn at the bottom while everyone keeps their name, letter and color.
- **A range of pips is as narrow as it can be.** Some deal that fits gives a hidden hand the fewest, some gives it the most, and none goes beyond them. It's one number exactly when those agree, and "not known" exactly when no deal fits. Whoever has gone out holds 0, even then, and the pips at the bottom are the sum of the tiles there. An average is rounded to the nearest pip, and a half goes up. Tests alone show that a range comes with the average over those deals, as in "17–59, about 38 pips".
- **The odds treat every deal that fits as equally likely.** Rounding gives 0% or 100% only when none or all of the counted deals agree. Tests alone show that the deals are counted rightly. The count reads nothing into which tile a player chose.

### Moves and the result

- **Each pass has the right player and numbers.** Anyone may open, with any tile, and play goes to the right: South, East, North, West. A play changes only the end that it's laid on, and a pass is recorded with the numbers that were open.
- **Only an impossible move is refused.** A move is refused exactly when the hand is over, it's an opening pass, or its tile is already down, doesn't match the line, or can't be that player's given South's hand. The hand is over exactly when someone has gone out or four have passed in a row. Tests alone show that the right reason is given. If a tile would fit only with the play before it on the other end, its refusal says so, and how to write that play.
- **A hand has only legal moves.** That's so of a hand from the form or a link, and after adding a move or taking one back, though no proof says that moves change in no other way. Each typed word gives one move, in order. A saved hand is called damaged exactly when it has an illegal move. Its replay then stops just before that move, and no move can be added. Tests alone show that the page says so until the form corrects it, and that a tile which fits both ends is laid on the number that's typed first.
- **The list of possible plays marks the one that was made, and no other.** Two legal plays count as the same exactly when they lay the same tile and leave the same numbers open. The pips that a play would leave are those in the hand, less its tile's two numbers. Tests alone show that every possible play is listed once, on the turn of the seat that's showing, with each player's chance of answering it.
- **A player's turned-up tiles are accepted exactly when they fit.** They *fit* if the hand is over, they're as many as that player had left, and none was played, is South's or is given twice. So tiles that prove a pass false are accepted. They're entered whole or not at all, nobody else's are touched, and the reason for a refusal is true. Tiles from a link or a saved hand count as known only if they fit, and no tile that was left was also played, or left with someone else. South's tiles are always known, and so are those of whoever went out. Tests alone show that a link whose tiles don't fit is called damaged. In a saved hand, the page points such tiles out, doesn't share them, and keeps them until someone corrects or clears them.
- **Tiles that can't be a player's are set apart in their form.** They're exactly those that were played, are South's or were given to another player, and none of them would be accepted. Tests alone show that they can't be tapped in, and that one which was typed can be tapped out.
- **A finished hand is scored as it was played.** There's a result exactly when the hand is over and all four players' tiles are known, and its pips are the sums of those tiles. Given how the hand ended, the side that went out wins. A blocked hand goes to the side of the single player with the fewest pips, whatever the partner holds, or to partners who tie for fewest. If opponents tie for fewest, nobody scores. The winners score both opponents' pips. Tests alone show that the page tells who went out, or that the hand was blocked.
- **A tile's real holder is named when it's known.** It's exactly whoever played it, or is known to have had it left. Any other tile is asleep once all four players' tiles are known, and "not known" until then. Tests alone show that this makes fifteen, and that the switch changes no cross, odds or pips.

### Saved work

- **A change to one hand costs nothing else.** A change is saved only if the saved hand is still the one that it was made from, though deleting makes no such check. Neither touches another hand. Taking back a move removes only that move and its dispute, and leaves turned-up tiles to the next rule. Tests alone show that a change goes to the hand that was showing, and that disputing or settling one play leaves the other disputes alone. If another tab has changed the hand, the page says so and catches up, and a correction from the form is saved as a separate hand.
- **Work is lost only when someone agrees.** No written note is removed, no hand is deleted and no unreadable text is discarded until a question has been answered yes. Nor do a player's turned-up tiles go, unless new ones were entered for that player. The rule that picks which tiles to clear picks exactly those that no longer fit. Tests alone show that taking back and correcting use that rule, that each question is about the right thing and shows the note or the tiles, and that only typing in their own field or form changes them.
- **Recovering from a crash costs no hand.** After a crash, the hands that come back are joined with those that were opened meanwhile. The rule that joins them loses or changes none of the first, and keeps each of the second that they never included. It adds no other, and none that's there already. Tests alone show that the browser brings the latest hands back a moment after the page opens, that the page then uses that rule, that the same hand stays open, and that a hand which another tab deletes stays deleted.
- **Damage to one saved hand never costs another.** Once the saved text has been split into hands, each one opens or has its text kept. That text stays until it's discarded, and discarding removes only what was offered. Tests alone show that the text is split rightly, that each hand is read with all its moves, notes and tiles, and that a notice at each visit counts the unreadable hands and offers their text as a file.

## The other rules

These are only tested.

- Each change is saved at once, in storage that outlasts a crash of the browser. Turned-up tiles are saved with their hand, and travel in its link.
- The page asks before Escape closes a changed form, and before a reload loses that form or typed moves.
- If the saved hands can't be told apart, the notice offers the whole text and the samples show, along with any hand that's still in one piece. In a browser that has hands from before the storage outlasted a crash, those show in place of the samples.
- Each hand opens from South, with the switch off. Changing seat keeps the step, and a correction keeps the seat and the switch. Changing language keeps this tab's hand, step, seat and switch, and which chart is showing.
- If the seat's tiles are no longer known, the page goes back to South and stays there.
- Disputes and notes are shared by all seats, and the hand's form always has South's tiles.
- On paper, even without background graphics, and with forced colors, the chart has the screen's crosses, and no mark depends on its color. A possible holder is a solid block, one that's ruled out has a stroke through it, and the picked tile has a double frame. The table is drawn without its cloth.
- In one column, as on a phone, the chart comes straight after the table, with its key after its tiles. Only the choice of seat, the entry of the next move and a notice of damage come between them.
- On a narrow phone, the hand's title and the slider each have a row to themselves, so that the title can be read and dragging reaches every step.
- Any names that the form accepts fit a phone that's 360 px wide. A long one wraps, or is cut short on the table and the chart. The pips cover neither the line of play nor anything else on the table.

## Working on it

    stet test           # needs Chromium
    stet test --scripts # also runs test/, which needs Python 3
    stet prove
    stet release        # writes site/dist, which any static host can serve from any folder

The code is in site/src/.

- **rules/** has the game and the deductions, with no vars or views. It has all the claims, apart from those about asking first, which are in app.stet and state/changes.stet.
- **state/** has what the page knows. shelf.stet stores the hands and recovers from a crash, and open_hand.stet has the one that's open. place.stet has the step and the seat, and review.stet what could be told from there. players.stet has the names, changes.stet every change and its questions, and address.stet the links.
- **views/** draws it. words.stet has the English, and site/catalogs/es.json has the Spanish, which no native speaker has checked.

The rules always see a hand from South, so another seat is shown by rotating the table. A `Seat` from a position or a chart therefore says where someone is shown, and a `Player` says who they are.

The page tests share the helpers in steps.tests, and the hands in rules/games.tests. The tests compare the chart, the question marks, the odds and the average with slow searches through the deals. They compare a rewound page with one whose later moves were taken back, and each seat's page with one where that player was entered as South. They also damage each letter of three saved hands in turn. Two scripts in test/ drive Chromium themselves: crash.py kills it and then follows a link, and marks.py reads the marks from gray pictures, with print styles and with forced colors.

The page uses Stet's look, data tables, dialogs, menus, tabs, toasts, tooltips, shortcuts and icons. It leaves out these parts:

- The chart and the list of moves don't use extra/data_table, since they're grids of buttons in fixed places, with no rows to sort.
- The seats aren't tabs, since a seat changes the whole page and not one panel.
- Tiles aren't picked with the combobox's MultiSelect, since players find a tile by its face and not by typing.
- The notice of unreadable hands is the look's alert and not a toast, since it has two buttons and stays until its text is discarded.
- Taking back a move doesn't use extra/undo, since it changes the saved hand, and has to work after a reload too.
- There's no need for extra/zoomable or extra/panes, since the line of play shrinks to fit and the chart has one shape.
