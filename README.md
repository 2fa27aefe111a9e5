# Dolls Within Dolls

This is a puzzle game in twelve rooms, with a workshop for making more. You toss a nesting doll across a toy shelf. Each hard knock pops off her outer shell, and a smaller, livelier doll flies on. The empty shells stay where they fall, where they can hold a plate down or catch her later. To win a room, get her to the cottage wearing just the number of layers on its sign.

It's a web page, written in Stet. To start it, run the first of these commands and open http://127.0.0.1:8080. They need Node 22.15 or later.

    stet run --watch    # serves the page
    stet test           # runs the tests, some of them in Chromium
    stet prove          # proves the claims
    stet release        # writes the site to site/dist

## A first game

A first visit opens The Low Arch. She's wearing 5 layers, the exit wants 4, and the tip says "Five layers won't fit that gap. Toss her high, and the hard landing will knock a shell off."

1. Set the Lean slider to 20 and Strength to 100. The dotted arc says "Knocks off shell 5".
2. Press Toss. She lands hard, and leaves her red shell on the floor. Now she's wearing 4, and the tip says "Four layers fit. Now toss her low, through the arch and home."
3. Set Lean to 85 and Strength to 95. The arc says "Home!"
4. Press Toss. She slides under the arch to the cottage. A card with three stars says "She's home!" and "2 tosses, and par is 3."

## The rules of play

### Tossing

- To toss her, press anywhere on the shelf, pull back and let go. You can also use the sliders, which a short window doesn't have, or the arrow keys and Space.
- A dotted arc shows what the toss will do, as far as its first knock.
- She can't be tossed while she, a shell or a gate is still moving.
- A toss that has neither won nor settled after 20 seconds is taken back, and the page says so. The arc warns of it with "Never settles", but only if no knock comes first.
- Undo (Z) and Restart (R) are free.
- Muting (M) stops new tones. One that's already sounding may die away.

### Knocks and shells

- Her five layers are four shells and a solid baby, who has nothing to lose. Every room starts her with all five. Each smaller size has a higher top speed and more bounce.
- Shells come off from the outside, one for each hard impact. Every shell is always either worn or loose in the room.
- An impact is *hard* if she goes into wood at 640 units a second or more, which is a fall of about one and a half times her starting height. Everything is wood but cushions and drums.
- If she *jams* in a gap that's too small, that's an impact at her whole speed, on whichever side of the gap she ran into harder. An arch's gap lets through the size that it shows, and no larger one.
- Two surfaces that she meets in the same tick, which is a 240th of a second, are one impact, and it's hard if either is. She meets the second at whatever speed the first has left her.
- A knock lasts a sixteenth of a second, or 15 ticks. Anything else that she hits in that time is part of it, so one bang in a corner or a gap never costs two shells.
- A shell falls from where she was knocked. Once it's at rest it stays there until she puts it on, even if a gate that it leaned on has lifted. It isn't solid, so she passes any that doesn't catch her, and never moves one.
- She can put on only the shell that's one size larger than she is. It catches her if it's at rest and the drop is *gentle*, which means that her feet come down through its opening at 620 or less. It doesn't if she takes a hard knock in that same tick.
- A shell can't catch her during the toss that knocked it off, or she'd often bounce straight back in.

### Plates, bells and gates

- A plate is on while she or a shell rests on it. A heavy one needs the size on its tag, or a larger one, and weights don't add up.
- Only she can ring a bell, and it stays rung.
- A gate lifts when all its switches are on. It comes down when one is off, but not while she or a shell is in its doorway.

### Winning and scores

- A room is won when she's in its exit with the number of layers that it asks for, and then she stays there. Every room is open from the start.
- Par or better earns three stars, up to three tosses over earns two, and more earns one. The browser keeps your best score in each room.
- The win that first gives all twelve a best score brings the finale, in whichever room it comes. After that, only a win in All Five Again does.
- The 36 stars, the finale and Next room concern only the twelve.

### Show me and Take over

- Show me (S) plays one way through, and scores nothing. Unless you take over, it then gives your own game back as it was.
- Take over (T) is there until Show me has won. It gives you that game as its last finished toss left it, aimed for the toss that Show me was making or would have made next. A toss that's still playing out is taken back.
- Taking over is as if you had pressed Restart and made those tosses. Undo goes back through them, and then to the game that you had, which lasts until you leave the room or reload. As after Restart, a game that was won or in mid-air comes back as it was before its last toss.
- A game says "Helped", by its count of tosses, while it has any of Show me's tosses in it. It still does after a reload or in another tab, though the room's card says only that it's under way. Taking over before the first toss has finished gives you just the room's start and the aim, so that game isn't helped.
- A helped win's card has its count of tosses, and no stars, par or best. That win sets no best score or par, and never brings the finale. What you earned before stays.
- The Take over button is beside the tip, since a phone has no room for a fourth by Undo. Taking over moves the focus to Toss, so that Space makes the next toss.

### Leaving and coming back

- A reload opens the room that was chosen last in any tab. In the workshop it stays there, though it can leave a workshop that the visit began in.
- Each room keeps its own unfinished game, and its card says "Under way". Coming back by any way finds her, the shells, the bells, the gates and the count of tosses as they were, with no sounds or sparks. The aim isn't kept.
- Undo then still goes back, toss by toss, to the room's start. It doesn't take back a Restart from before you left.
- What's kept follows Undo and Restart. A toss that's still playing out when you leave is taken back, unless it has won. Nothing that Show me does is kept, unless you take over.
- A won room starts afresh the next time, unless you undo the winning toss. Leaving and coming back never loses a best score, and never earns one.
- With two tabs open, a room keeps the game that was played in it last, and neither tab touches what's kept for another room. A tab goes on with the game on its screen until you choose the room again or reload.
- What's kept of a game is its tosses, which are played again, and where they left things. The game is dropped, and that room alone starts afresh, if it can't be read, if no play in that room could reach it, or if a later version would end it differently. It's also dropped if one of its tosses doesn't settle in 20 seconds, or if they add up to over two hours of flight, which would hang the page.

### What stays in view

- Wherever she rests, no cup, toy or part of the arc covers her face. She's drawn in front of any cup that could. A passing "Pop!", your own pull and the card for a win still go on top.
- The arc's words stay inside the picture and near the arc's end. They never cover her face, or the number on an arch, a plate or the cottage.
- Every plate's tag and every gate's lamps are inside the picture, in the workshop and in play. No toy or wall covers them, and none covers her face or another number. She or a shell may still come to rest in front of one.
- A tag goes up to 100 units from its usual place to get off the toys, and otherwise is drawn on them. It also keeps clear of her start, the switches and the other tags. If it has moved, a cord ties it to its plate.
- A gate's lamps are on its wall. Any that a short wall has no room for hang in its doorway, behind her.
- While she wears what the exit wants, no tip in the twelve says that she can spare a shell, or suggests a knock. The Low Arch, A Soft Landing and Down the Well have a second tip for that time. Smaller Still's stays, since it warns against one knock too many.

## The rules of Your rooms

### Making a room

- Make a room, under Rooms, opens the workshop on a bare floor, or on a copy of the room that's chosen in Start from. A copy is titled "Copy of" its original, and has to be won afresh. It has only the first of a room's two tips, and the wallpaper and window of Your rooms.
- Drag a piece to move it, and a toy's gold corner to size it. An edge that's dragged near another is drawn to it. Sizing only sideways keeps the height, and only up or down keeps the width. Places and sizes can be typed too.
- The arrow keys move the chosen piece, N and P choose another, Delete removes it, Z undoes, and T tries the room.
- A room has a title of 1 to 40 characters and a tip of up to 120, counted in Unicode code points. Words past a limit are cut off, and a title that's left blank stays as it was.
- A room has at most 40 pieces besides her and the cottage, and up to three of them are gates. A stack of cubes is one piece.
- Places are whole numbers, from the left wall and up from the floor, in a room 1,200 by 620. A toy, an arch or a gate goes by its left side, and she, the cottage, a plate or a bell by its middle. Arches and gates' walls reach the ceiling.
- Shelves, books, cushions and drums come in any size from 1. A number can be typed up to 9,999 either way, and a stack up to 99 cubes, which is far outside the room.
- A new switch works the gate that has fewest, and a new gate takes the switches that work none.

### The rules of building

A piece that breaks one of these is marked, with the reason. Its room is *broken*, which means that it can't be played, and that choosing it opens the workshop.

- Each piece takes up a box, which the workshop outlines. Hers is 96 square, the cottage's goes out to its eaves, and an arch's or a gate's takes in its opening. Boxes may touch, but not overlap or leave the room. She can't start on a plate.
- She, the cottage, arches, gates and plates have to *stand*, with the floor, a shelf, cubes or books right under their middles. Toys and bells may hang in the air.
- Each gate has one to three switches, and each switch works a gate.

### Par

- Try it plays the room by the usual rules, with a best score and a half-played game. Build goes back.
- A room has no par, stars, Show me or link until its maker wins it in 50 tosses or fewer. Par is then the maker's fewest tosses without help, and Show me plays them.
- Changing a piece, her start or the cottage drops the par, the link, the best score and the half-played game. A new title or tip drops nothing.

### Undo in the workshop

- Every change can be undone until the page is closed or reloaded, and that brings back whatever it dropped. Once another tab has changed a room, this one can't undo its own earlier changes to it.
- A drag, a held arrow key, or all that's typed or picked in one field before leaving it, is one change. If it ends where it began, it drops nothing.
- When Undo would change the pieces of a room that has a par or a best score, it asks first, and says what would be lost. Saying no changes nothing, and no other Undo asks. If another tab changes what would be lost while it's asking, it asks again.

### Keeping and deleting rooms

- Every change is kept at once, even in a broken room. Deleting a room asks first, and can't be undone.
- Making, changing, opening or deleting a room never changes another room, its score or its half-played game, even if their titles match. Two tabs never lose each other's rooms.
- If another tab rebuilds or deletes the room that you're playing, you play on in the room on your screen, and that game and its score aren't kept.
- No link or damaged save may hang the page. A saved room that can't be read is left out of the list, and one whose tosses no longer win loses only its par.

### Sharing

- Copy link copies the link and shows it. The link holds the whole room, as it was then, and the tosses that win it.
- Opening one adds the room to Your rooms, marked "Shared", with the maker's par and no best score. Beating that par doesn't change it. A shared room can be passed on, copied or deleted, but not changed.
- If one of Your rooms has exactly that title, and the same pieces in any order, the link goes there instead. That room keeps its tip, its score and its game, and the lower par stands, with its tosses. So a room that you made and haven't won gets the link's par. If several match, the link goes to the shared one, or else the oldest.
- A link adds nothing if it can't be read, if it breaks a rule, or unless it's the last of its tosses that wins. The page says so, and opens your last room. So any room that opens from a link can be won within its par, and Show me does it.

## Limits

- Stet's pages are experimental, and this one has only been tried in Chromium.
- If the browser refuses to save a room or a game, that's kept only until the page is closed. The page says so for a room, but not for a game. A full browser may not keep a best score either.
- The game isn't meant to be playable without sight, so neither the room nor the arc is described to a screen reader.
- In forced colors, the current room's title can't be read in Rooms.
- Space can press the win card's button just before the card shows.

## What's proved, and what's only tested

A proof holds for any room, toss, link or save, and a test holds only for the cases that it tries. Each row names the files in site/src that have its claims. No rule is proved unless it's under Proved.

| Subject | Proved | Only tested |
|-|-|-|
| Tossing (rules/doll, game) | A toss sends her as it was aimed, by the top speed of her size. She can't be tossed while anything is moving. A toss runs out of time just when the rules say. | The page takes such a toss back. Bounces, slides, cushions and drums match answers worked out by hand. Generated tosses come to rest with everything lying on something, and do what their arc said. |
| Knocks (rules/body, doll, game, nest, sizes) | She loses her outer shell just when the rules say, whatever she hits. Smaller sizes are livelier, and each size's gap fits no larger one. | A knock's 15 ticks are enough, however she's thrown into a corner or a gap. |
| Shells (rules/body, doll, game, nest) | No shell is lost or doubled, and a loose one's center is inside the room. It starts, stays at rest and goes back on just as the rules say. | A shell falls, and comes to rest. |
| Switches and gates (rules/gate, game) | Plates and bells are on, and gates lift and come down, just when the rules say. | A moving gate never has anything inside it. |
| Winning (rules/game, progress, making/own_room, app) | A room is won just when the rules say, and she stays there. Recording a win never makes a best score worse, and changes no other room's. Only a tick of the game on the screen can record one. | The stars are right, and the right wins bring the finale. |
| The twelve | Nothing more is proved. | Each can be won within par, on the page too. Each arch's gap is the one for its size, with no way over it, and each plate lies level. The tips keep their rule. |
| Show me (rules/showing, game, play, saved) | Each of its tosses marks its game as helped, playing on never clears the mark, and a helped win is never recorded. It sets your game and aim aside, its tosses leave them alone, and stopping gives them back. | Undo and Restart leave the mark right. Nothing else on the page changes your game, its Undo or what's saved meanwhile. |
| Take over (rules/showing) | Between tosses it gives exactly Show me's game, aimed for its next toss, and in mid-air what it would have before that toss. With that aim, your toss sends her off as Show me's would have. | The rest of that flight is the same, at every tick of the twelve solutions. |
| Coming back (rules/kept, game, play) | The game that's brought back is never a won one. It's either the room's start, or is ready for another toss, with just the kept tosses and as much help as was kept. Entering a room saves no game. | It's the very game that you left, and leaving saves none either. Random play in two tabs keeps the games, help and scores that a plain model does. |
| What's in view (rules/placing) | A place that's found for the arc's words or a tag is inside the room, and clear of every area that it was asked to avoid. | Those are the right areas, and a place is found nearby. In Chromium, her face and the arc's words are in view in the twelve, and so are the tags and lamps in generated cluttered rooms. |
| Sound (sound, app, and package.stet) | No tone starts while the sound is off, and there's no other way to make a noise. | Each event asks for its tones, and the button and the M key mute them, even partway through a tune. |
| Building (making/faults, own_room) | A room can be played just when every piece's box keeps the rules of building, and a piece is marked just when it breaks one. | The boxes fit the room that's played, and the right reason is given. A copy of each of the twelve has exactly the original's layout. |
| Moving and sizing (making/moving) | Sizing keeps the side that isn't dragged. A piece that's inside the room moves only along the axes that it's pushed along. So neither changes anything if it ends where it began. | The page knows how far the pointer has gone. |
| Par (making/design, own_room) | A maker's win becomes the par just when the rules say. A room that has a par keeps the rules of building, and comes with that many tosses that win it. | Show me plays them the same way on the page. |
| Changes (making/own_room, changes) | A change drops the par, the best score and the half-played game just when it changes a piece. Undoing that brings back those from before it, and loses any from since. Undoing a title or a tip loses nothing. | The right steps count as one change, and Undo picks the right change. |
| Undo's question (making/changes, app) | Undo never loses a par or a best score unless it's given leave for the room just as it stands. The page undoes only by the one action that asks. | That action gives leave only after a yes, names what would be lost, and asks at no other time. |
| Keeping rooms (own_rooms, kept_games, building, places) | Saving a change to a room, or deleting it, writes over nothing but that room and its half-played game. Keeping the room that a link brings takes at most one save. | Each save goes to the right room, and a new room never takes an old one's place. Random work in two tabs leaves every room, score and game as a plain model says. |
| Sharing (making/link, own_room) | A room has a link just when it has a par. Its text reads back as the same title, tip, pieces and tosses, in a shared room with no best score. A win never changes a shared room's par, and its pieces and words can't be changed. A link to a room that you have never raises its par, or changes its pieces, words or best score. | The page refuses a link that's cut short, out of range or can't be won, and goes to the right room for any other. |
| The rest of the page | Nothing is proved. | It passes the rules the right tosses, wins, changes and links, and draws and saves what they give back. It works by mouse, touch and keys, copes with a hidden tab, a damaged save or a full browser, and fits windows from 320 pixels wide. |

### What's checked as the page runs

- Neither she nor a shell is ever inside a wall, a floor or a toy, even when she changes size, and neither moves into a gate. That's proved, but it rests on two checks. Each step of a flight is checked before it's taken, and becomes a jam if it wouldn't fit. And a room whose starting place doesn't fit her is refused.
- A par's tosses are checked by playing them, each time that they're read or won.
- Each time that a kept game is brought back, it's checked to leave her and the shells within a unit of where they were, and the switches as they were.

### Where the proofs stop

- The claims follow a flight a tick at a time, in the same floating-point sums as the code, and look at the first two surfaces that she meets in a tick.
- They take some things from the code: gravity, each size's radius, how an aim becomes a speed and a direction, how a body bounces, when it counts as resting, where a gate stands for a given lift, and the size of each piece's box. Those are only tested.
- The claims on saving, sound and setting your game aside rest on Stet's model of a page, which is experimental.
- The tests listen in place of the browser's speaker, so it's neither proved nor tested that a tone can really be heard.

## The files

These are all in site/src. A file's tests and styles are beside it, in files that end in .tests and .css.

| Where | What it has |
|-|-|
| rules/ | The physics and the rules of play are here, with no vars or views. Time moves in fixed ticks, so a toss ends the same way at any frame rate. |
| rooms/ | The twelve rooms are here, with the kit that they're built from and the key that says which room is meant. Each has a solution. A change to the physics may need new ones, and a test will say so. |
| making/ | A maker's plan, the rules of building, par, Undo and links are here, with no vars or views. |
| saved, kept_games, own_rooms | These are what the browser keeps: the scores and the last room, the half-played games, and Your rooms. The last two each use a keyed_store. |
| catalog, places, sharing | These find a room by its key, go to it, and open a link. |
| play, finale, slingshot, keys, effects, sound | These hold the game that's being played, and what changes it or follows from it. |
| speaker | This is the only code that uses the browser's audio. It's behind a port, so that tests can listen. |
| building, workshop/ | The first holds the room that's being built. The second has the workshop's views, pointer and keys, and Undo's question. |
| scene, art/ | These are the SVG drawings, and where the tags and the arc's words go. |
| app, and the rest | These are the page's views. |
| Tests with no file beside them | coming_back, helped and taking_over each span several files. The tests share what's in helpers, rules/helpers, making/samples and making/clutter. |

The page uses Stet's look, icons, dialog, shortcuts, storage, router and extra/undo. It uses toasts only for a link that won't open and a room that won't save, since any other message belongs at the spot where the thing happened. It leaves out these parts:

- Tooltips don't show under a finger, and only four familiar icons have no words.
- Tabs and menus aren't needed, since Your rooms go in the same list as the twelve, and a plain select does for each choice.
- extra/sortable puts rows in order, and extra/zoomable and extra/gestures move a whole picture, but the workshop drags one piece to any place.
- extra/panes isn't needed, since the picture's shape sets the workshop's columns.
- extra/undo serves play but not the workshop, which has to see what a step would lose before it takes it.
- `storage.records` loads after the page has opened, and the last room is needed at once.
