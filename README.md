# Dolls Within Dolls

A puzzle game in twelve rooms, and a workshop for making more. Toss a nesting doll across a toy shelf. Each hard knock pops off her outer shell, and a smaller, livelier doll flies on. The empty shells stay where they fall, where they can hold a plate down or catch her later. Get her to the cottage wearing just the number of layers on its sign.

- **To toss her,** press anywhere on the shelf, pull back and let go. Or use the sliders, or the arrow keys and Space. A short window has no sliders. A dotted arc shows what the toss will do, as far as its first knock.
- **Undo** (Z) and **Restart** (R) are free. **Show me** (S) plays one way through, scores nothing, and then gives your game back. **Take over** (T) carries on from where it has got to.
- Every room is open from the start. Par or better earns three stars, and up to three tosses over earns two. The browser keeps your best scores, the room that you're in, and every half-played room. A full browser may not keep a best score.
- A reload opens the room that was chosen last in any tab, and can leave a workshop that the visit began in.
- The win that first gives all twelve a best score brings the finale, in whichever room it comes. After that, only a win in All Five Again does.
- In any room, a toss that has neither won nor settled after 20 seconds is taken back, and the page says so. The arc warns of it with "Never settles", but only if no knock comes first.
- **Muting** (M) stops new tones. One that's already sounding may die away.
- The game isn't meant to be playable without sight, so neither the room nor the arc is described to a screen reader.

It's written in Stet, whose pages are experimental, and it has only been tried in Chromium. These need Node 22.15 or later:

    stet run --watch    # serves it at http://127.0.0.1:8080
    stet test           # runs the tests, some of them in Chromium
    stet prove          # proves the claims
    stet release        # writes the site to site/dist

## A half-played room

- Each room keeps its own unfinished game. Coming back by any way finds her, the shells, the bells, the gates and the count of tosses as they were, with no sounds or sparks. The aim isn't kept. The room's card says "Under way".
- Undo then still goes back, toss by toss, to the room's start. It doesn't take back a Restart from before you left.
- What's kept follows Undo and Restart. A toss that's still playing out when you leave is taken back, unless it has won. Nothing that Show me does is kept, unless you take over.
- A won room starts afresh the next time, unless you undo the winning toss. Leaving and coming back never loses a best score, and never earns one.
- With two tabs open, a room keeps the game that was played in it last, and neither tab touches what's kept for another room. A tab goes on with the game on its screen until you choose the room again or reload.
- A kept game that can't be read, or that no play in that room could reach, is dropped, and that room alone starts afresh. What's kept is the tosses, which are played again, and where they left things. So a game is also dropped if a later version would end it differently, if one of its tosses doesn't settle in 20 seconds, or if they add up to over two hours of flight, which would hang the page.
- If the browser refuses to save a game, it's kept only until the page is closed, and the page doesn't say so.

## Taking over from Show me

- **Take over** is there while Show me plays, until it has won. It gives you that game as its last finished toss left it, aimed for the toss that Show me was making or would have made next. A toss that's still playing out is taken back.
- It's as if you had pressed Restart and made those tosses. Undo goes back through them, and then to the game that you had. As after Restart, if that game was won or in mid-air, you get it as it was before its last toss. The game that Take over replaces lasts until you leave the room or reload.
- A game says "Helped", by its count of tosses, while it has any of Show me's tosses in it. It still does after a reload, or in another tab. The room's card says only that it's under way.
- Taking over before the first toss has finished gives you the room's start and the aim, and isn't helped. Undo brings back the game that you had.
- A helped win's card has its count of tosses, and no stars, par or best. That win sets no best score or par, and never brings the finale. What you earned before stays.
- The button is beside the tip, since a phone has no room for a fourth by Undo. Taking over moves the focus to Toss, so that Space makes the next toss.
- Unless you take over, Show me gives your own game back as it was.

## Your rooms

**Make a room,** under Rooms, opens the workshop on a bare floor, or on a copy of the room that's chosen in **Start from**.

### Building

- Drag a piece to move it, and a toy's gold corner to size it. An edge that's dragged near another is drawn to it. Sizing only sideways keeps the height, and only up or down the width. Places and sizes can be typed too. The arrow keys move the chosen piece, N and P choose another, Delete removes it, Z undoes, and T tries the room.
- A room has a title of 1 to 40 characters, a tip of up to 120, and at most 40 pieces besides her and the cottage. Up to three are gates, each with one to three switches.
- Places are whole numbers, from the left wall and up from the floor, in a room 1,200 by 620. A toy, an arch or a gate goes by its left side, and she, the cottage, a plate or a bell by its middle. Arches and gates' walls reach the ceiling.
- Pieces may touch, but not overlap or leave the room. She, the cottage, arches, gates and plates stand on the floor or on wood. She can't start on a plate. A piece that breaks a rule is marked, with the reason, and the room can't be played.
- Every change is kept at once, even in a broken room, and can be undone until the page is closed or reloaded. Two tabs never lose each other's rooms. If the browser won't save a room, the page says so. Deleting a room asks first.

### Playing

- **Try it** plays the room by the usual rules, with a best score and a half-played game. **Build** goes back.
- A room has no par, stars, Show me or link until its maker wins it in 50 tosses or fewer. Par is then the maker's fewest tosses without help, and Show me plays them. A copy has to be won afresh.
- Changing a piece, her start or the cottage drops the par, the link, the best score and the half-played game, and Undo brings them back. A new title or tip drops nothing.
- When Undo would change the pieces of a room that has a par or a best score, it asks first, and says what would be lost. Saying no changes nothing, and no other Undo asks. If another tab changes what would be lost while it's asking, it asks again.
- The 36 stars, the finale and Next room concern only the twelve.
- Making, changing, opening or deleting a room never changes another room, its score or its half-played game, even if their titles match.

### Sharing

- **Copy link** copies the link and shows it. The link holds the whole room, as it was then, and the tosses that win it.
- Opening one adds the room to Your rooms, marked "Shared", with the maker's par and no best score. Beating that par doesn't change it. A shared room can be passed on, copied or deleted, but not changed.
- If Your rooms already has that title with those pieces, the link goes there, and keeps its score and game. The lower par stands, with its tosses.
- A link that can't be read, breaks a rule or has tosses that don't win adds nothing. The page says so, and opens your last room. So any room that opens from a link can be won within its par, and Show me does it.
- No link or damaged save may hang the page. A saved room that can't be read is left out of the list, and one whose tosses no longer win loses only its par.

### What the ticket left open

- Each piece takes up a box, which the workshop outlines. Hers is 96 square, the cottage's goes out to its eaves, and an arch's or a gate's takes in its opening. A piece *stands* if the floor, a shelf, cubes or books are right under its middle. Toys and bells may hang in the air.
- A stack of cubes is one piece. Shelves, books, cushions and drums come in any size from 1. A number can be typed up to 9,999 either way, and a stack up to 99 cubes, which is far outside the room.
- A switch that works no gate is marked too. A new switch works the gate that has fewest, and a new gate takes the switches that work none.
- Characters are Unicode code points. Words past a limit are cut off, and a title that's left blank stays as it was.
- A drag, a held arrow key, or all that's typed or picked in one field before leaving it, is one change. If it ends where it began, it drops nothing. Once another tab has changed a room, this one can't undo its own earlier changes to it. Deleting can't be undone.
- A reload stays in the workshop, unless the visit began there. Choosing a broken room opens it there.
- If another tab rebuilds or deletes the room that you're playing, you play on in the room on your screen, and that game and its score aren't kept.
- A copy is titled "Copy of" its original. It has only the first of a room's two tips, and the wallpaper and window of Your rooms.
- Rooms match if their titles are exactly equal, and their pieces are the same in any order. Their tips may differ, and yours stays. A link can match a room that you made and haven't won, which then gets the link's par. If several match, it goes to the shared one, or else the oldest.
- It has to be a link's last toss that wins.

## What's in view

- Wherever she rests, no cup, toy or part of the arc covers her face. She's drawn in front of any cup that could. A passing "Pop!", your own pull and the card for a win still go on top.
- The arc's words stay inside the picture and near the arc's end. They never cover her face, or the number on an arch, a plate or the cottage.
- Every plate's tag and every gate's lamps are inside the picture, and no toy or wall covers them, in the workshop or in play. None covers her face, or another number. She or a shell may still come to rest in front of one.
- A tag goes up to 100 units from its usual place to get off the toys, and otherwise is drawn on them. It also keeps clear of her start, the switches and the other tags. If it has moved, a cord ties it to its plate.
- A gate's lamps are on its wall. Any that a short wall has no room for hang in its doorway, behind her.
- The Low Arch, A Soft Landing and Down the Well have a second tip, for while she wears the four layers that they want. No tip in the twelve then says that she can spare a shell, or suggests a knock. Smaller Still's stays, since it warns against one too many.

## What the brief left open

- The five layers are four shells and a solid baby, who has nothing to lose. Every room starts her with all five.
- An impact is *hard* if she goes into wood at 640 units a second or more, which is a fall of about one and a half times her starting height. Everything is wood but cushions and drums. Two surfaces that she meets in the same tick are one impact, which is hard if either is. She meets the second at whatever speed the first has left her.
- A knock lasts a sixteenth of a second. Anything else that she hits in that time is part of it, even another surface, so one bang in a corner or a gap never costs two shells.
- If she *jams* in a gap that's too small, that's an impact at her whole speed, on whichever side of the gap she ran into harder.
- A drop is *gentle* if her feet come down through a shell's opening at 620 or less.
- A shell can't catch her during the toss that knocked it off, or she'd often bounce straight back in.
- Empty shells aren't solid. She passes any that doesn't catch her, and never moves one.
- A plate is on while she or a shell rests on it, and a heavy one needs a given size. Weights don't add up. Only she can ring a bell, and it stays rung. A gate lifts when all its switches are on, and stays up while anything is under it.

## What's proved

These hold at every tick, for any room and any toss. The claims are in site/src/rules.

- Every shell is either worn or loose, and never both, neither or twice over. A loose shell's center is always inside the room. (nest, body)
- Shells come off from the outside. She loses exactly one, if she has one, just when a tick takes her hard into wood, whether that's a floor, a wall, an underside, a corner, a gate or a jam, unless she lost one in the 15 ticks before. Nothing else takes any off. (game, doll, body, nest)
- She can put on only the shell that's one size larger than she is. She does so just when her feet come down gently through its opening, once it's at rest and from an earlier toss, unless she takes a hard knock in that same tick. (doll, nest)
- A shell starts from where she was knocked, and once it has come to rest it stays there until she puts it on, even if a gate that it leaned on has lifted. She can't be tossed while a shell or a gate is still moving. (doll, game)
- A room is won just when she's in its exit with the number of layers that it asks for, and then she stays there. (game)
- A toss sends her as it was aimed, by the top speed of the size that she is then. (doll, game)
- Each smaller size has a higher top speed and more bounce. The gap for a size is taller than that size, and shorter than any larger one. (sizes)
- A bell is on just when she has touched it. A plate is on just when she, or a shell, rests on it and is large enough. (gate, game)
- A shut gate starts to lift just when all its switches are on. It never comes down while she or a shell is in its doorway, and does come down when the doorway is clear and a switch is off. (gate, game)

These are about scores, kept games and what's seen and heard.

- Recording a win never makes a best score worse, and changes no other room's. Only a tick of the game on the screen can record one. (progress, own_room, app)
- Whatever was saved, the game that's brought back is never a won one. It's either the room's start, or is ready for another toss, with just the kept tosses and as much help as was kept. That it's the very game you left is only tested. (kept, game)
- Entering a room saves no game. That leaving one saves none either is only tested. (play)
- A place that's found for the arc's words or a plate's tag is inside the room, and clear of every area that it was asked to avoid. Which areas those are, and that a place is found near the arc's end or the plate, is only tested. (placing)
- No tone starts while the sound is off, and the compiler checks that there's no other way to make a noise. (sound, app, package.stet)

These hold for any room that's made or sent. Most of the claims are in site/src/making.

- A room can be played just when every piece keeps the rules of building, and a piece is marked just when it breaks one. The rules go by each piece's box. That the boxes fit the room that's played, and which reason is given, is only tested. (faults, own_room)
- Whatever a link or a save holds, a room that has a par keeps those rules, and comes with that many tosses, 50 or fewer, that win it. That's checked by playing them, each time that they're read or won. That Show me plays them the same way on the page is only tested. (design, own_room, link)
- A room has a link just when it has a par. That link's text reads back as the same title, tip, pieces and tosses, in a shared room with no best score. (link)
- A maker's unhelped win becomes the par just when it takes 50 tosses or fewer, and beats any par so far. A win never changes a shared room's par, and its pieces and words can't be changed. A link to a room that you have never raises its par, or changes its pieces, words or best score. (own_room)
- Changing a piece drops the par, the best score and the half-played game, and a new title or tip drops none of them. Undoing a change to a piece brings back the par, score and game from before it, and loses any from since. Undoing a title or a tip loses nothing. What counts as one change, and which change Undo picks, is only tested. (own_room, changes)
- A change that leaves the pieces as they are never loses a par or a best score. Nor does Undo, unless it's given leave, and the compiler checks that the page undoes only by the one action that asks. That this gives leave only after a yes, and that no other Undo asks, is only tested. (changes, app)
- Sizing a toy only sideways keeps its height, and only up or down its width. Moving a piece that's inside the room changes its place only along the axes that it's pushed along. So neither changes anything if it ends where it began. How far the pointer has gone is only tested. (moving)
- Saving a change to a room, or deleting it, writes over nothing but that room and its half-played game. Keeping the room that a link brings takes at most one save. That each goes to the right room, and that a new room never takes an old one's place, is only tested. (own_rooms, saved, building, sharing)

These are about Show me. (showing, game, play, saved)

- Every toss that it makes marks its game as helped, playing on never clears the mark, and a helped game's win is never recorded. That Undo and Restart leave the mark right is only tested.
- Taking over between tosses gives exactly Show me's game, aimed for its next toss. In mid-air, it gives just what it would have before that toss. With that aim, your toss sends her off just as Show me's would have. That the rest of the flight is the same is only tested.
- It sets your game and aim aside as they are, its tosses leave them alone, and stopping gives them back. That nothing else on the page changes them, their Undo or what's saved meanwhile is only tested.

### Where the proofs stop

- The claims follow a flight a tick at a time, in the same floating-point sums as the code, and look at the first two surfaces that she meets in a tick. They take some things from the code: gravity, each size's radius, how an aim becomes a speed and a direction, how a body bounces, when it counts as resting, and where a gate stands for a given lift. Those are only tested.
- Nothing proves that a shell falls, or that anything comes to rest. A toss has run out of time just when 20 seconds of ticks have left it neither won nor settled, but that the page then takes it back is only tested.
- Most of the claims are about the rules, and not the page that uses them. That the page passes them the right tosses, wins, changes and links, and then draws and saves what they give back, is only tested.
- The claims about the page itself, on saving, sound and setting your game aside, rest on Stet's model of a page, which is experimental.

### What's checked as it runs

Neither she nor a shell is ever inside a wall, a floor or a toy, even when she changes size, and neither moves into a gate. That's proved too, but it rests on two checks. Each step of a flight is checked before it's taken, and becomes a jam if it wouldn't fit. And a room whose starting place doesn't fit her is refused.

Each time that a kept game is brought back, it's checked to leave her and the shells within a unit of where they were, and the switches as they were.

## What's only tested

- Bounces, slides, cushions and drums, against answers worked out by hand.
- However she's thrown into a corner or a gap that's too small, those 15 ticks are enough, and she loses only one shell.
- Every room can be won within par. One test plays all twelve through the page.
- In every room, each arch's gap is the one for its size, with no way over it, and each plate lies level with what it's set in.
- Generated tosses all come to rest, with her and every shell lying on something. They leave nothing inside a moving gate at any tick, and do what their arc said.
- Generated games come back exactly as they were left. Random play in two tabs, with Undo, Restart, Show me, Take over and leaving in mid-air, keeps the games, help and scores that a plain model does.
- At every tick of the twelve solutions, taking over gives the game as the last finished toss left it, which plays on tick for tick as Show me's does. The Take over ticket's seven cases are tests, as are the helped win's card, the finale, made and shared rooms, and fitting a phone.
- A copy of each of the twelve has exactly the original's layout. In generated crowded rooms that keep the rules, no blocks overlap, and she starts standing, with no plate on.
- Random making, changing, playing, opening and deleting in two tabs leaves every room, score and game as a plain model says. The workshop ticket's eight cases are tests too.
- Undo's question: when it comes, what it names, a no, and another tab's win or change meanwhile. In every field of a room with each kind of piece, stepping away and back drops nothing, and several steps are one change.
- In Chromium, in generated cluttered rooms, every tag and lamp is inside the picture, under nothing, and over no face, number or other sign.
- Which wins bring the finale, in each of the twelve, and that no tip speaks of a spare shell or suggests a knock while she wears what the exit wants. The eight cases of the ticket on losing a par are tests too.
- The workshop: dragging by mouse and touch, the keys, typing, a browser that won't save, and fitting a phone. Links that are cut short, out of range or can't be won.
- In Chromium, in all twelve rooms, nothing is drawn over her face when she rests among shells, and the arc's words are where they should be on a laptop and on a phone.
- The page: pulling by mouse and touch, interrupted pulls, a hidden tab, the keys in every layout, held keys, Undo, Show me, saving, damaged saves, the tips and advice, the figures and drawings, and fitting windows from 320 pixels wide.
- Which tones a toss, a knock, a catch, a miss, a switch and a win ask for, and that the button and the M key mute them, even partway through a tune.

The tests listen in place of the browser's speaker, so it's neither proved nor tested that a tone can really be heard.

## The files

All are in site/src.

| Where | What |
|-|-|
| rules/ | The physics and the rules, with no vars or views. Time moves in fixed ticks, so a toss ends the same way at any frame rate |
| rooms/ | The twelve rooms, each with a solution. A change to the physics may need new solutions, and a test will say so |
| making/ | A maker's plan, the rules of building, par, Undo and links, with no vars or views |
| play, slingshot, keys, saved, sound, effects, own_rooms, building, places, sharing | The page's state, and what changes it |
| speaker | The only code that uses the browser's audio. It's behind a port, so that tests can listen |
| workshop/ | The workshop's views, pointer and keys, and Undo's question |
| art/ | The SVG drawings, and where the plates' tags hang |
| app, and the rest | The views |

The page uses Stet's look, icons, dialog, shortcuts, storage, router and extra/undo. It uses toasts only for a link that won't open and a room that won't save, since any other message belongs at the spot where the thing happened. It leaves out these:

- Tooltips, because they don't show under a finger and only four familiar icons have no words.
- Tabs and menus, because Your rooms go in the same list as the twelve, and a plain select does for each choice.
- extra/sortable, which puts rows in order, and extra/zoomable and extra/gestures, which move a whole picture, where the workshop drags one piece to any place.
- extra/panes, because the picture's shape sets the workshop's columns.
- `storage.records`, which loads after the page has opened, when the last room is needed at once.
