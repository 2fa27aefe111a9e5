# Reviews

## 2027-01-09, of 4526d71

I found one small bug, in the workshop, and none in taking over from Show me.

Tosses are (lean, strength). "My Arch" is a made room with her at 150, an arch that fits 4 at 600, and the cottage at 950, wanting 4. (20, 100) and (85, 95) win it. Each case below was seen in the built page, in Chromium.

### What I tried

- Take over by button, key and touch: twice running, in mid-air, between quick stops and starts of Show me, and on five sizes of phone, with Undo and reloads afterward.
- Pulls that leave the picture or begin with a long press. Keys after the focused control is disabled, and with a dialog open.
- Every kind of piece at its largest and furthest, and the toys at their smallest. Links with markup, odd characters, a title of the twelve, 50, 51 and 20,000 tosses, 15,000 pieces and deeply nested text.
- Two tabs in one room, a full browser, and one that blocks storage. Some 3,000 random clicks, keys and drags in two tabs brought no panic.
- Over a million random tosses in the twelve, which all won or settled, and more in 300 generated rooms.

### The bug

**1. A sizing drag that ends where it began changes the toy, and drops the room's par, link and best score.**

- **Input.** In a window of 1366 by 768, make My Arch. Add books at 1,060 and make them 100 wide, leaving them 66 high. Add one cube at 0. Win the room, go back to building and choose the books. Press their gold corner, move the mouse 20 pixels left, bring it back to the very same pixel, and let go.
- **Right answer.** The books are still 100 by 66, and par is still 2. README.md says of a drag, "If it ends where it began, it drops nothing."
- **What it did.** The books are 100 by 64, which is too small a change to notice, and the room has no par or link. Only Undo brings them back, so a reload loses them for good.
- A drag that's only sideways changes the height too. On a bare floor with a drum at 700, widening new books at 300 also takes them from 66 high to 72.

### For the owner to decide

These follow README.md or look deliberate, but could hurt a player. The worst is first.

1. **Should the workshop's Undo throw away a win for good?** Make My Arch, win it, press Back to building, and press Z once. The arch goes, and with it the par, the link and the best score, with no warning. There's no Redo, and putting the arch back leaves "No par yet". The line under the picture had said "Changing a piece drops the par and the link, unless you undo it."
2. **Should the game that Take over replaces outlast leaving the room?** In The Low Arch, toss (0, 30) and (20, 100). Press Show me, which says "Your own game is waiting just as you left it", and take over. After a reload, or a look at another room, Undo can't reach that game. That's so even if you took over before the first toss, and got only an aim. Restart does the same, but its name warns of it.
3. **Should the page say when a game or a win isn't being kept?** Play My Arch in one tab while another moves her start. Winning gives the usual card, "2 tosses, and par is 2", but Rooms says "No par yet". And in a full browser, a room's card says "Under way, 1 toss", but a reload finds the room at its start.
4. **Should the finale come with the twelfth win, whichever room that's in?** With a best score saved for the other eleven, winning The Low Arch gives 36 of 36 stars and only "She's home!". That's the path of anyone who goes back to win a room that they were helped in.
5. **Should the arc warn of a toss that knocks off a shell and then never settles?** README.md says that it warns with "Never settles", but also that it looks only as far as the first knock. Put books 300 by 440 at 0, a drum 150 by 72 at 300 and books 150 by 440 at 450, with her at 200 on the first books. For (90, 100) the arc says "Knocks off shell 5", and the toss is taken back 20 seconds later.
6. **Should a shell fall when the gate that it leans on lifts?** With her at 150, put one cube at 360, a gate at 500, and its bell at 150, 300 up. Toss (25, 95), (15, 95), (90, 80), (10, 90), (50, 80) and (-30, 100). Shells 5 and 4 are left hanging in the air beside the cube.

## 2027-01-09, again, of 9c7a2fa

I looked where the review above didn't, and found three small bugs. None is in the rules of play. The code hasn't changed since that review, so its bug and its questions still stand.

Tosses and My Arch are as above. Each case below was seen in the released page, in Chromium.

### What I tried

- The workshop's lists and number fields by keyboard, keys pressed during a drag or a pull, and deleting a room from inside the workshop or while it's chosen in Start from.
- A later visit, the browser's Back button after another tab has played, storage cleared from another tab, and a damaged list of scores. All Five Again, won with a reload after every toss.
- A double click and a double tap on Build, where the second would land on a button that adds a piece. It added none.
- Links with a query, with index.html or with a stray character, and links opened during Show me or while Delete is asking. Making a room and copying its link on a site without HTTPS.
- Making, trying and winning a room at twelve sizes of window, including tablets. High contrast, reduced motion, and taking over on a processor slowed 20 times.
- 200 made rooms of 40 pieces each. The page opens in about a second, and Rooms in about two.

### The bugs

**1. Stepping through Fits or Wants by keyboard and back again drops the room's par, link, best score and half-played game.**

- **Input.** Make My Arch, win it, press Play again and toss (0, 30). Press Build, and choose the arch. With the focus on Fits, press Up and then Down, so that it goes from 4 to 3 and back to 4.
- **Right answer.** Par is still 2. README.md says, "A drag, a held arrow key, or all that's typed in one field, is one change. If it ends where it began, it drops nothing." Stepping away and back in From the left does keep the par.
- **What it did.** The room is just as it was, but its card says "No par yet", and it has no link or game under way. It takes two Undos to get them back, and a reload loses them for good. The cottage's Wants does the same, also if you type 3 and then 4.
- A held arrow isn't one change there either. Hold Up until Fits goes from 4 to 1, and Undo makes it 2.

**2. A reload leaves the workshop, if the visit began there.**

- **Input.** Make My Arch, press Try it and then Build, and move her to 0, which breaks a rule. Close the tab, and open the page in a new one, which starts in the workshop. Move her back to 150, and reload.
- **Right answer.** The workshop. README.md says, "A reload stays in the workshop."
- **What it did.** It opens My Arch for play. No change is lost, and Build goes back.

**3. In dark high contrast, the title of the room that you're in can't be read in Rooms.**

- **Input.** Turn on forced colors with a dark scheme (I used Chromium's emulation of them), and press Rooms in The Low Arch.
- **Right answer.** "1. The Low Arch" can be read, as the other eleven titles can.
- **What it did.** That title is black on a card that's nearly black.

### For the owner to decide

The worst is first.

1. **Should the card for a win take a key before it can be seen?** In The Low Arch, toss (20, 100) and (85, 95), and tap Space a quarter of a second after she's home, as a player who's eager for the next toss would. The card is still invisible, but Space presses its Next room. The score is kept, and the player is in Smaller Still without having seen the card or its stars.
2. **Should a toy be able to hide what a plate needs?** Make a room with a gate at 800, its plate at 500 needing 5, and a new shelf at 380, 108 up. No piece is marked, and in play the shelf covers all of "NEEDS 5". Someone who's sent the room can't read why a smaller shell won't lift the gate.
3. **Should a reload keep each tab in its own room?** Play My Arch in one tab, and choose Drum Roll in another. Toss again in the first, and reload it. It opens Drum Roll, though My Arch was played last.
4. **Should the page say when a best score in the twelve isn't kept?** This adds to question 3 above. In a full browser, win The Low Arch. Rooms says "3 of 36 stars", and after a reload "0 of 36 stars". README.md warns of this for a game, but not for a score.
