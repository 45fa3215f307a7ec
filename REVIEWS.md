# Reviews

## 2027-01-08, at 2cebb7f

I tried the built page in Chromium, from a folder on a static server.

- I replayed 81 random hands, honest and with false passes, at all 3,117 of their steps. Each was seen from one of the four seats, in English or Spanish, at 360 to 1,400 px. The crosses, the pips, the list of plays with its odds, the flags and the score were compared with a separate model that deals the tiles in every way. All agreed, apart from bug 2.
- A hand of 129 moves takes about 50 ms a step. A line with 37 tiles, all on one arm, fits a phone.
- I also tried the form for turning up tiles, double clicks, correcting the first move, markup and JSON in a title, typing in the middle of a note, damaged links, Back and Forward, changing language, two tabs, and killing the browser. No hand that had been saved before a kill was lost.

### Bugs

**1. After a crash, a link's hand is dropped without a word, and another hand shows in its place.**

- Input: Save a new hand, wait 7 seconds, and save a second. Five seconds later, kill the browser with SIGKILL. Start it on the same profile, with a Share link to a third hand as the first page that it opens.
- Right answer: The link's hand opens, and is listed with the others. README.md says that a link opens its hand as it was sent, and that each change is saved at once.
- What happened: The page ended up on "El tranque del sábado". The link's hand wasn't in the list, even after a reload. There was no notice, and the address had been cut to `#`, so the hand was gone from there too. The two saved hands were kept, and following the link again from where it was sent worked.
- It happened in all 14 tries with an earlier save and a kill 2 to 20 seconds after the last change. It didn't after 80 seconds, or when all the saves had been made in a new profile's first few seconds.

**2. The opening play isn't marked "chosen" if it was typed with its lower number first.**

- Input: In a new hand, South has 3-0 3-2 4-0 4-4 5-5 6-6 8-2 9-4 9-7 9-9 and opens, and the moves are `49 91 p p`. Go back to the deal, and read "What South could play next".
- Right answer: The 9-4 is marked "chosen", as it is after `94 91 p p`. It's the same play, and the form accepts it either way round.
- What happened: None of the ten plays is marked. It's the same from any opener's seat. The figures in the list are right.

### For the owner to decide

None of these is counted as a bug. I saw each one.

- **Should the table warn when its pips rest on a pass that's known to be false?** In "El tranque del sábado", turn up 00 22 33 98 for Chucho, 41 42 for Ibrahim and 53 for Omara. At the last step, Caridad's table gives Chucho a plain "16 pips", while the result on the same page has 27. That follows README.md, since the table uses only what the seat knew. But one number looks like a fact, and arguments about blocking turn on it.
- **Should the possible plays be listed while the passes can't all be true?** The whole list goes, though the plays and the pips that they'd leave don't depend on any pass. To see it, give South 3-2 4-0 4-4 5-4 6-0 7-0 7-6 9-4 9-5 9-6, and type `44 p 48 41 p p 87 16 p p 77 79 p p 62 93 p p 30 24`. South has six plays, and there's no list.
- **Should deleting notice another tab's changes?** Open "Delete this hand", add moves and a note in a second tab, and then agree in the first. The hand goes, with those, and nothing says that it had changed. Every other change is refused in that case.
- **Should following a link ask before it closes the form for turning up tiles?** Type some tiles there, and open a link to another hand in the same tab. The form closes unasked, and what was typed is lost. Escape and a reload do ask, and the form for a new hand stays open.
- **Does a crowded corner at 360 px matter?** In the hand above, name South "Caridad" and add `p p`. The end of "Passed on 0 1 2 3 4 6 7 8 9" runs under "Open: 0 and 4". I saw it only in made-up hands where South passes at almost every turn, and not in honest ones with seven numbers passed on.

### What's called proved

README.md said that a result's winners and points are proved. But no claim says who went out. In a scratch copy, I made `Position.ending` name the next seat, which gives the hand to the wrong side, and all 140 claims were still proved. The committed code is right, and tests check it. README.md now says that this part is only tested.

## 2027-01-08, at 4b32366

A second review of the same code, which looked where the first didn't. I tried the released page in Chromium, from a folder on a static server. The first review's two bugs haven't been fixed, and aren't repeated here.

- I replayed 51 random hands, honest and with false passes, at all 2,020 of their steps, each from one of the four seats. A separate model checked *Number by number*, one picked tile's odds at each step, the real holders, the rings, what each move is said to reveal, and the passes that a dispute cites. The line of play was checked for matching halves and overlaps. All agreed.
- Hands, notes and links from three earlier builds still open. A saved text that's cut short keeps its whole hands, and gets its notice. With 1,500 hands saved, a letter of a note takes about 0.2 seconds.
- No saved hand was lost in a crash that was followed by several tabs at once, a slow start or a second crash, or that came after the clock had been changed.
- I also tried the keyboard in menus and forms, Escape many times over, composed accents, odd names and typed moves, links between the two languages, the Replay button, full and blocked storage, touch screens, printing, and dark and high-contrast colors.

### Bugs

Both are in how the chart is drawn. I found no wrong deduction or figure.

**1. A printed chart has no crosses, and looks like the opposite of what's known.**

- Input: Open the page, which shows "El tranque del sábado" at move 24. Print it to PDF with "Background graphics" off, as it is by default.
- Right answer: The same holders are crossed off as on the screen, since SPEC.md says that the chart crosses them off at every step. Under the 0-0, E stands and N, W and z are crossed off, because that tile is certainly Chucho's.
- What happened: No letter under any tile has a cross. The holders that are still possible are pale gray, and those that are ruled out are darker. So under the 0-0, Chucho's E looks faded out, and N, W and z stand. The key's two samples differ only in that same shade and weight. With background graphics on, the chart is right.

**2. In high-contrast mode, the chart has no crosses.**

- Input: Open the same page with forced colors on, as under a Windows contrast theme. I used Chromium's emulation of `forced-colors: active`, both light and dark.
- Right answer: As in bug 1.
- What happened: Every hidden tile shows "E N W z" in one color, with nothing crossed off. The only difference is that a possible holder is bold, in letters about 10 px high. The rings for what the latest move changed are gone too, as are the tiles' backs on the table. In the list of moves, the current one can't be read, since it's white on pale or black on dark.

### For the owner to decide

None of these is counted as a bug. I saw each one.

- **Should two links that are opened together both be kept?** Open two Share links in two tabs at once, as "Open all" on a folder of bookmarks would. One hand is dropped with no notice. Its tab shows "El tranque del sábado", and the link is gone from its address. That happened in all 12 tries with the tabs started 0 or 20 ms apart, in 4 of 6 at 50 ms, and in none of 6 at 100 ms. With three at once, two were dropped. README.md names this gap for saves "within a few milliseconds", but here one action is enough to hit it.
- **Should the page ask before a reload loses a hand that it couldn't save?** Fill the browser's storage, and enter a new hand. A notice says that it couldn't be saved, but the hand opens and takes moves like any other. A reload then loses it unasked, though a half-filled form does get a question. With storage blocked, pressing "Español" does the same.
- **Should a dispute follow its tile to another player?** South has 3-0 3-2 4-0 4-4 5-5 6-6 8-2 9-4 9-7 9-9 and opens, the moves are `99 91 11 17 94 77`, and East's 7-7 has a dispute and a note. Correct the moves to `99 91 11 17 94 45 77`. The dispute and its note are now against North's play, and nothing says so.
- **Is the slider wide enough at 360 px?** On a touch screen of that width it's 34 px long, handle included. Dragging it a pixel at a time reached 20 of the first sample's 49 steps. The buttons reach them all, and so does the slider at 390 px.
- **Should a picked tile's odds come into view?** On a phone that's held sideways, at 740 by 360, pick the 9-8. The tile gets a frame, but its odds open above the top of the screen, and no scrolling shows both. On an upright phone they stay in view.
- **Should Share warn about a damaged hand?** If a saved hand has an illegal move, Share gives a link as usual. Whoever follows it is told that the link is "damaged or cut short", and gets none of the hand.
