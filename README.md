# Who Held That Domino

A web page that replays a hand of Cuban partnership dominoes from one seat, and shows what each play and pass gave away. It uses the double-nine set, with ten tiles each and fifteen left out, or *asleep*. It has no server, and is in English and Spanish.

It's written in Stet, whose pages are experimental. It has been tried only in Chromium.

## Using it

The page opens on one of two made-up hands, just before a disputed play.

- **Enter a hand.** Press *New hand* and pick one player's ten tiles. That player sits South. Then tap in the moves, or type them, as in `99 95 p 53`. A tile that fits both ends is laid on the number that's typed first. If a later tile would fit only with that play on the other end, its refusal says so, and how to write the play. The pencil corrects any of it later.
- **Rewind** with the slider, the arrow keys or the list of moves.
- **Read the chart.** Under each hidden tile are its four possible holders, crossed off as they're ruled out. A cross with a dashed frame and a question mark rests on a pass that's in doubt. Pick a tile for its odds and the reason for each cross. *Number by number* gives each player's chance of holding each number.
- **Count the pips.** By each name on the table are the pips in that player's hand at that step, as far as the seat that's showing can tell.
- **Dispute a play** to mark it, note the argument and go back to the moment before. On the turn of the seat that's showing, every play that was open is listed, with the pips that it would leave in the hand and the chance that each player could answer it, unless the passes can't all be true.
- **Turn up the tiles** at the last step of a hand that's over. Tap or type what East, North and West had left, and correct or clear it later. With all four known, that step shows the pips, the winners and their points.
- **Change seat** to replay the hand as any player whose tiles are known saw it. A dispute offers its player's seat.
- **Show who really held it** marks each hidden tile's real holder, beside the crosses.
- **Change language** with *Español* or *English*. That keeps this tab's hand, step, seat and switch, and which chart is showing.
- **Share** gives a link with the whole hand inside. Otherwise hands stay in the browser.

## Keeping people's work

- Each change is saved at once, in storage that outlasts a crash of the browser.
- After a crash, the latest hands come back a moment after the page opens. A hand that was opened from a link or entered in that moment stays open, and is kept with them, once.
- Apart from typing in its own field, a note is erased only when someone agrees to erase that note, or to delete its hand. So *Settled*, taking back a move and a correction each show the note and ask first, unless it's blank.
- Turned-up tiles are saved with the hand, and travel in its link. Apart from correcting them in their own form, they go only when someone agrees to clear them, or to delete their hand. Taking back a move or a correction asks first if it would leave a player's not fitting, and clears only those.
- The page asks before Escape closes a changed form, and before a reload loses that form or typed moves. A form or typed moves that were never saved don't outlast a crash.
- A change is made only to the hand that was showing. If another tab has changed that hand, the page says so and catches up, and a correction from the form is saved as a separate hand. If two tabs save within a few milliseconds, one change can still be lost.
- If a saved hand has an illegal move, its replay stops just before that move and says so, until the hand is corrected in the form.
- Damage to one saved hand never costs another. A notice says how many hands couldn't be read, and offers their saved text as a file. It's back at each visit, whatever is saved meanwhile, until someone discards that text and confirms it.
- If the hands can't be told apart, the notice offers the whole text and the samples show, along with any hand that's still in one piece. In a browser that has hands from before the storage outlasted a crash, those show in place of the samples.

These limits can still cost someone work:

- Of two links that are opened at the same moment, one may have to be followed again.
- A hand that couldn't be saved, as when the browser's storage is full or blocked, is lost on leaving the page. That includes a reload, and changing language.
- Deleting a hand also deletes what another tab has just added to it.
- Following a link closes the form for turning up tiles, and what was typed there is lost.
- A move or note that's added to a saved hand just before recovery from a crash can be lost.
- On paper, a very long list of moves is cut off.

## The rules that it keeps

A *deal that fits* is a way that the hidden tiles could lie. Each hand has the right number of tiles, and nobody holds a number that they passed on, unless a play has already contradicted that pass.

These limits apply to every rule below:

- **The deductions believe the passes.** If a pass was false and no play has shown it yet, the real deal may not fit. Then a cross, a "certain" tile or a hidden hand's pips can be wrong, even when the pips are one number.
- **Nothing that the page draws is proved.** The proofs are about what it works out. Tests read the page back, to check that it shows those answers.
- **Reading and storing text are only tested.** That covers typed moves and tiles, links, the place that's kept on changing language, saving, and what the browser does in a crash. Only tests show that a correct form is accepted, and that a link opens its hand as it was sent, even beside a kept hand with the same moves.
- **The proofs don't rule out a panic or a hang.** Those about asking first also rest on Stet's experimental model of a page.

### The chart and the pips

| Rule | What's proved | What's only tested |
|-|-|-|
| All fifty-five tiles are accounted for at every step. | From every seat, each tile is in exactly one place: played, in that seat's hand, or hidden. The hidden ones are just enough for the other three hands and the fifteen asleep. | |
| A holder is ruled out only by evidence. | If a deal that fits gives someone a tile, they aren't crossed off it. A pass crosses its player off both open numbers until a play contradicts it, and just those numbers are listed as passed on. The reason given for a cross is true. A tile that's called certain has that holder in every deal that fits. | That the chart crosses off, and calls certain, *all* that it could. |
| The chart uses only what was known at that step. | It's made from all the moves up to there, in order. It's the same whatever moves come after. | |
| A play that contradicts an earlier pass is flagged along with that pass. | Both are flagged, every time. If a player's tiles are known, so is each pass where they could have played, with exactly the tiles that they could have played. No other move gets that flag. | |
| Passes that can't all be true are put in doubt. | They're the uncontradicted passes of each smallest group of players that's left too few tiles to fill its hands. Someone in that group did pass falsely, and if there's no such group, some deal fits. A cross is in doubt exactly when its pass is, and no tile is made certain by such a pass. If the only false passes still believed are those in doubt, every wrong cross is in doubt. | Which moves get a question mark in the list of moves. |
| Another seat shows what that player would get as South. | A seat can be replayed exactly when its tiles are known. It has the same moves, all still legal, and the ten tiles that its player laid or had left. Other players' turned-up tiles don't change its chart, so long as its own still fit. | That everyone keeps their name, letter and color. That each hand opens from South with the switch off, and that the page leaves a seat whose tiles are no longer known. |
| A range of pips is as narrow as it can be. | Some deal that fits gives a hidden hand the fewest, some gives it the most, and none goes beyond them. It's one number exactly when those agree, and "not known" exactly when no deal fits. Whoever has gone out holds 0, even then. | The average. Only its rounding is proved. |
| The pips at the bottom are the sum of the tiles shown there. | They're the sum of the tiles in the showing seat's hand. Playing one leaves that sum, less the tile's two numbers. | Which plays are listed as possible. |
| The odds treat every deal that fits as equally likely. | Rounding gives 0% or 100% only when none or all of the counted deals agree. | Counting the deals, and so the odds themselves. |

### Moves and the result

| Rule | What's proved | What's only tested |
|-|-|-|
| Each pass has the right player and numbers. | The opener moves first, and the turn goes to the right. A play changes only the end that it's laid on. A pass is recorded with the numbers that were open. | |
| The play that was made is marked "chosen", and no other. | Two legal plays count as the same exactly when they lay the same tile and leave the same numbers open. So an opening tile is one play, whichever way it was typed. | That the play is listed, once. |
| Only an impossible move is refused. | A move is refused exactly when the hand is over, it's an opening pass, or its tile is already down, doesn't match the line, or can't be that player's given South's hand. The hand is over exactly when someone has gone out or four have passed in a row. | The reason that's given, and the hint about the other end. |
| A hand has only legal moves. | That's so of a hand from the form or a link, and after adding a move or taking one back. Each typed word gives one move, in order. A saved hand is called damaged exactly when it has an illegal move. Its replay then stops just before that move, and no move can be added. | Which end a typed tile goes on. No proof says that the page changes moves in no other way. |
| A player's turned-up tiles are accepted exactly when they fit. | They're entered whole or not at all, and nobody else's are touched. The reason for a refusal is true. Tiles from a link or a saved hand count as known only if they fit. No tile that was left was also played, or left with someone else. | |
| Tiles that can't be a player's are set apart in their form. | They're exactly those that were played, are South's or were given to another player. None of them would be accepted. | That they can't be tapped in. |
| A finished hand is scored by the rules under "Turned-up tiles". | There's a result exactly when the hand is over and all four players' tiles are known. Its pips are the sums of those tiles. Given how the hand ended, its winners and points are right. | Telling how it ended: who went out, or that it was blocked. |
| A tile's real holder is named when it's known. | It's exactly whoever played it, or is known to have had it left. Any other tile is called asleep exactly when all four players' tiles are known. | That this makes fifteen, and that the switch changes no cross or odds. |

### Saved work

| Rule | What's proved | What's only tested |
|-|-|-|
| A change to one hand costs nothing else. | A change is saved only if the saved hand is still the one that it was made from. Deleting makes no such check. Neither touches another hand. Taking back a move removes only that move and its dispute. Clearing tiles has its own rule, below. | That the change goes to the hand that was showing, and that disputing or settling one play leaves the other disputes alone. |
| Notes and hands are lost only when someone agrees. | No written note is removed, no hand is deleted and no unreadable text is discarded until a question has been answered yes. | That the question is about the right thing, and that only typing changes a note's words. Asking before an unsaved form or typed moves are lost. |
| Turned-up tiles are lost only when someone agrees. | When a hand is saved, each player's tiles are kept, unless a question was answered yes or new ones were entered for that player. The rule that picks which to clear picks exactly those that no longer fit. | That taking back and correcting use that rule, that the question shows the tiles, and that only the player's own form enters new ones. |
| Recovering from a crash costs no hand. | The rule that joins the hands that come back with those opened meanwhile loses or changes none of the first, and keeps each of the second that they never included. It adds no other, and none that's there already. | That the browser brings the hands back, that the page then uses that rule, and that the same hand stays open. That a hand which another tab deletes stays deleted. |
| Damage to one saved hand never costs another. | Once the saved text has been split into hands, each one opens or has its text kept. That text stays until it's discarded, and discarding removes only what was offered. | Splitting the text, reading each hand with all its moves, notes and tiles, and the file that's offered. |

The tests compare the chart, the question marks, the odds and the average with slow searches through the deals. They compare a rewound page with one whose later moves were taken back, and each seat's page with one where that player was entered as South. They also damage each letter of three saved hands in turn. Two scripts in test/ drive Chromium themselves. One kills it and then follows a link. The other reads the marks and the text from pictures in shades of gray, with forced colors, and with print styles and no backgrounds.

Three things are checked as the page runs: that South has ten different tiles in a link or a saved hand, that each number there is from 0 to 9, and that some deal was counted before an average is given.

The claims are in site/src/rules/, apart from those about asking first, which are in app.stet and review.stet.

## Pips

- A player's pips are one number if every deal that fits the evidence gives the same. Otherwise they're the fewest, the most and the average over those deals, as in "17–59, about 38 pips". The average is rounded to the nearest pip, and a half goes up.
- A range is as narrow as it can be: some deal that fits gives its fewest, and some gives its most.
- The pips of the player at the bottom are always the sum of the tiles shown there, and whoever has gone out holds 0.
- Like the chart, the pips use only what the showing seat knew at that step. Later moves, other players' turned-up tiles and the switch don't change them, even at the last step. A known player's real pips show from that player's own seat.
- While the passes can't all be true, no deal fits, so the pips of each hidden hand are "not known".

## Turned-up tiles

- A player's tiles are entered whole or not at all. They *fit* if the hand is over, they're as many as that player had left, and none was played, is South's or is given twice. A refusal says which. A link in which they don't fit is damaged.
- In a player's form, the tiles that were played, are South's or were given to another player are set apart, and can't be tapped in. One that has been typed can still be tapped out, and is refused on saving.
- South's tiles are always known, and so are those of whoever went out. Once all four are known, the other fifteen were asleep.
- The side that went out wins. A blocked hand goes to the side of the single player with the fewest pips, whatever the partner holds, and to partners who tie for fewest. If opponents tie for fewest, nobody scores. The winners score both opponents' pips.
- Tiles that prove a pass false are accepted, and the hand is scored as played. Each pass by a player whose tiles are known, and who could have played, is flagged with the playable tiles, from every seat.
- A seat's chart, counts and odds are exactly those of a hand entered with that player as South. Nobody else's turned-up tiles change them, even at the last step, and nor does the switch.
- The seat that's showing is at the bottom, and everyone keeps their name, letter and color. Changing seat keeps the step. Disputes and notes are shared by all seats, and the form always has South's tiles.
- Each hand opens from South, with the switch off. A correction keeps the seat and the switch, as does changing language. If the seat's tiles are no longer known, the page goes back to South and stays there.
- A hidden tile's real holder is whoever later played it or had it left. Any other is asleep once all four are known, and "not known" until then.
- If a saved hand is damaged so that a player's tiles don't fit, the page says so, and neither uses nor shares them. They're kept until someone corrects or clears them.

## What the brief left open

- Play goes to the right: South, East, North, West. Anyone may open, with any tile. A hand ends when someone goes out, or after four passes in a row.
- Counting is evidence too. If passes leave a player with eight tiles only eight candidates, nobody else has those. The same goes for two or three players together.
- A play that contradicts a pass is accepted, since that does happen. From that play on, the pass is evidence for neither number, and that player's other passes are still believed. Rewound to before it, the chart still believes the pass, as the table did. The list of moves shows both flags at every step.
- Passes can leave players too few tiles to fill their hands, with no play to show which was false. Those passes get a question mark, as does the move that brought it on. Each player or group that's short gets its own flag, and a group isn't doubted if part of it is short without the rest. While a shortfall lasts, the chart shows the passes, with no counting or odds, and calls no tile certain.
- A pass that's in doubt still crosses its player off, since most such crosses are true. A cross is marked as in doubt exactly when its pass is in doubt at the step that's showing. The key, the picked tile's reason and the tile's label for screen readers all say so.
- On paper, even without background graphics, and with forced colors, the chart has the screen's crosses, and no mark depends on its color. A possible holder is a solid block, one that's ruled out has a stroke through it, and the picked tile has a double frame. The table is drawn without its cloth.
- In one column, as on a phone, the chart comes straight after the table, with its key after its tiles. Only the choice of seat, the entry of the next move and a notice of damage come between them.
- On a narrow phone, the hand's title and the slider each have a row to themselves, so that the title can be read and dragging reaches every step.
- Any names that the form accepts fit a phone that's 360 px wide. A long one wraps, or is cut short on the table and the chart. The pips cover neither the line of play nor anything else on the table.
- The odds treat every deal that fits the evidence as equally likely. They read nothing into which tile a player chose.

## Working on it

    stet run --watch    # serves the page
    stet test           # needs Node 22.15 or later, and Chromium
    stet test --scripts # also runs test/, which needs Python 3
    stet prove
    stet release        # writes site/dist, which any static host can serve from any folder

In site/src/, rules/ has the game and the deductions, with no vars or views. They always see a hand from South, so another seat is shown by turning the table. holding.stet has the pips, and extremes.stet and deals.stet have the search for a range's two ends and its proof. review.stet has the state, and views/ draws it. words.stet has the English, and site/catalogs/es.json the Spanish, which no native speaker has checked.

The page uses Stet's look, data tables, dialogs, menus, tabs, toasts, tooltips, shortcuts and icons. It leaves out these:

- extra/data_table for the chart and the list of moves, which are grids of buttons in fixed places, with no rows to sort.
- Tabs for the seats, since a seat changes the whole page and not one panel.
- The combobox's MultiSelect, since players find a tile by its face and not by typing.
- A toast for the notice of unreadable hands, which has two buttons and stays until its text is discarded. It's the look's alert.
- extra/undo, since taking back a move is a change to the saved hand, which has to work after a reload too.
- extra/zoomable and extra/panes, since the line of play shrinks to fit and the chart has one shape.
