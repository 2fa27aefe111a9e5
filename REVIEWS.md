# Reviews

## 2027-01-09, of 4526d71

I found one small bug, in the workshop, and none in taking over from Show me.

Tosses are (lean, strength). "My Arch" is a made room with her at 150, an arch that fits 4 at 600, and the cottage at 950, wanting 4. (20, 100) and (85, 95) win it. Each case below was seen in the built page, in Chromium.

### What I tried

- Take over by button, key and touch: twice running, in mid-air, between quick stops and starts of Show me, and on five sizes of phone, with Undo and reloads afterward.
- Pulls that leave the picture or begin with a long press. Keys after the focused control is disabled, and with a dialog open.
- Every kind of piece at its largest and furthest, and the toys at their smallest. Links with markup, odd characters, a title of the twelve, 50, 51 and 20,000 tosses, 15,000 pieces and deeply nested text.
- Two tabs in one room, a full browser, and one that blocks storage. Some 3,000 random clicks, keys and drags in two tabs brought no panic.
- Over a million random tosses in the twelve, which all won or settled, and more in 300 generated rooms.

### The bug

**1. A sizing drag that ends where it began changes the toy, and drops the room's par, link and best score.**

- **Input.** In a window of 1366 by 768, make My Arch. Add books at 1,060 and make them 100 wide, leaving them 66 high. Add one cube at 0. Win the room, go back to building and choose the books. Press their gold corner, move the mouse 20 pixels left, bring it back to the very same pixel, and let go.
- **Right answer.** The books are still 100 by 66, and par is still 2. README.md says of a drag, "If it ends where it began, it drops nothing."
- **What it did.** The books are 100 by 64, which is too small a change to notice, and the room has no par or link. Only Undo brings them back, so a reload loses them for good.
- A drag that's only sideways changes the height too. On a bare floor with a drum at 700, widening new books at 300 also takes them from 66 high to 72.

### For the owner to decide

These follow README.md or look deliberate, but could hurt a player. The worst is first.

1. **Should the workshop's Undo throw away a win for good?** Make My Arch, win it, press Back to building, and press Z once. The arch goes, and with it the par, the link and the best score, with no warning. There's no Redo, and putting the arch back leaves "No par yet". The line under the picture had said "Changing a piece drops the par and the link, unless you undo it."
2. **Should the game that Take over replaces outlast leaving the room?** In The Low Arch, toss (0, 30) and (20, 100). Press Show me, which says "Your own game is waiting just as you left it", and take over. After a reload, or a look at another room, Undo can't reach that game. That's so even if you took over before the first toss, and got only an aim. Restart does the same, but its name warns of it.
3. **Should the page say when a game or a win isn't being kept?** Play My Arch in one tab while another moves her start. Winning gives the usual card, "2 tosses, and par is 2", but Rooms says "No par yet". And in a full browser, a room's card says "Under way, 1 toss", but a reload finds the room at its start.
4. **Should the finale come with the twelfth win, whichever room that's in?** With a best score saved for the other eleven, winning The Low Arch gives 36 of 36 stars and only "She's home!". That's the path of anyone who goes back to win a room that they were helped in.
5. **Should the arc warn of a toss that knocks off a shell and then never settles?** README.md says that it warns with "Never settles", but also that it looks only as far as the first knock. Put books 300 by 440 at 0, a drum 150 by 72 at 300 and books 150 by 440 at 450, with her at 200 on the first books. For (90, 100) the arc says "Knocks off shell 5", and the toss is taken back 20 seconds later.
6. **Should a shell fall when the gate that it leans on lifts?** With her at 150, put one cube at 360, a gate at 500, and its bell at 150, 300 up. Toss (25, 95), (15, 95), (90, 80), (10, 90), (50, 80) and (-30, 100). Shells 5 and 4 are left hanging in the air beside the cube.
