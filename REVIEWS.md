# Reviews

Since these were written, the first review's three bugs and the second's first two have been fixed, and
the owner has agreed that Skip is dimmed over a bridge that would fail. Their other points are open.

## 2027-01-09, after Skip (947f6f2)

Places are in the hall's units. To "lead" is to hold the pointer at a place, and then let go.

### Bugs, worst first

**1. The player is told that a bridge is safe, and it tips under the cart.**

- Input: in hall 1, hold Space. Lead to (790, 415) for 2 s, and to (903, 534) for 2 s. Once the advice
  says "Hold still. The cart is crossing.", let go of Space, and touch nothing more.
- Right answer: a warning to clamp, as there is when a joint would break. README.md has it that the
  advice calls a bridge too weak just when it is, and the game knows in time, since it dims Skip.
- What it did: the advice stayed at "Hold still. The cart is crossing.", and "With the cart" read 85%.
  After 1.8 s the chain tipped, and the attempt was lost. The card said "The bridge gave way", and to
  arch higher "until “With the cart” is under 100%", which it already was. No joint had given way.
- It did so in six runs of six, which also used (781, 419) then (868, 526), and (795, 416) then
  (904, 555).

**2. On a small phone, Skip and Clamp are out of view.**

- Input: open the page with a touch screen, in a window of 375 by 553. That's about what a browser's
  own bars leave of a 375 by 667 phone.
- Right answer: both buttons in view. The ticket says that Skip fits on a phone, and Clamp is a touch
  player's only way to clamp.
- What it did: both buttons start 41 px below the window, and the advice is cut off in its first line.
  A swipe on the hall leads the head and doesn't scroll, though one on the top bar does.
- At 667 by 331, only the top 11 px of the buttons show. At 320 by 568, the page is 339 wide. On a
  desktop at 1280 by 560, the buttons run 21 px below the window. The three phone sizes didn't fit
  before Skip was added, either.

**3. After a few tips, robots pile on top of each other.**

- Input: in hall 3, with the clamps off, lead to (560, 160) for 4 s, (450, 250) for 2 s, (1100, 400)
  for 6 s, (1130, 250) for 4 s and (490, 540) for 7 s. Then lead to (670, 100) for 5 s, and with Space
  held to (740, 460) for 2 s. The timing matters, so use `open_hall` and `lead` from helpers.tests.
- Right answer: each robot stays 12 to 40 from its neighbors, as README.md has it. A link is 30 long,
  and a robot is drawn 23 wide.
- What it did: after the fifth move, robots 6 and 7 were 9.1 apart, with the chain holding. After the
  last, robots 14 and 15 were 6.5 apart, and the chain was folded flat on itself, so that several
  robots couldn't be told apart.
- Random games without the page, in hall 10, reached gaps of under 3 and over 48.

### For the owner to decide

- **Skip is dimmed over a bridge that would fail.** README.md says so, but the ticket makes no such
  exception. In hall 2, hold Space, lead to (1020, 505) for 3 s, and let go of Space. "With the cart"
  reads 124%, and Skip is dimmed though the cart has set out.
- **Letting go of the clamps can strand the cart with no warning.** The tail's wait leaves out a change
  of the clamps. In hall 4, hold Space and lead to (658, 505) for 0.1 s, (754, 463) for 0.5 s,
  (851, 442) for 0.6 s, (947, 442) for 3 s, (1043, 463) for 0.8 s, (1139, 505) for 0.6 s, (1507, 505)
  for 2.4 s and (1590, 505) for 0.4 s, where the tail waits. Let go of Space and lead to (1306, 628).
  The chain walks off, and the advice says "The cart is stranded."
- **Clamping can break a joint with no warning,** as README.md says, which would cost a mark. No random
  game got a chain that was holding, with no warning showing, to do it.
- **Tapping Clamp while Space is held doesn't leave the clamps on.** They go off when Space is let go.
- **S does nothing on a Russian keyboard layout,** where that key types "ы". The button still works.

### What else was tried, and was right

- The built page in Chromium: S with Caps Lock, Shift and Ctrl, and with the help open. Skip twice,
  after a win, and again after R. Both mouse buttons at once. A reload, saved marks that were cut
  short, and full storage, which the page reports. The layout was measured in 29 windows.
- Over 10,000 random games of the rules, in all ten halls. Some 28,000 bridges in them were waited out,
  and with the cart aboard, Skip was offered just when it then got across. No robot sank into a wall,
  no chain that was holding was unable to move, and nothing panicked.
- Not tried: other browsers, a real phone, and the sound.

## 2027-01-09, a second look (4f91185)

This looks where the review above didn't. No code has changed since, so its findings stand. Each bug
here was seen on the built page in Chromium.

### Bugs, worst first

**1. A press on the hall can hit an invisible button, and wipe the checkpoints.**

- Input: in hall 8, cross the first chasm, light the lamp, and press R. With the clamps off, hold the
  right and down arrows until the attempt is lost. Within 0.3 s of the loss, tap the hall at
  (1845, 310) in a window of 390 by 800. That's where an arch over the second chasm would be drawn.
  At 844 by 390 the place is (1700, 240), and with a mouse at 1440 by 860 it's (1760, 185).
- Right answer: the lamp stays lit. README.md has a fresh attempt begin on "Start the hall over", and
  the player can't have chosen a button that wasn't showing.
- What it did: the card was still wholly transparent, but its "Start the hall over" took the press. The
  top bar went from "Chasm 2 of 3" to "Chasm 1 of 3", the card never showed, and there's no way back to
  the lamp. It did so in all three windows. The moment is short, but the target is large on a phone:
  about 260 by 75 of the hall's units upright, and 330 by 110 on its side.

**2. The help opens at its end, past how to play.**

- Input: open the page in a window of 390 by 664, and tap "How to play".
- Right answer: the help starts at its title, and with how to lead and clamp.
- What it did: it opened scrolled down by 544 px, at "Depots". The title, "Lead", "Clamp", "Curve" and
  "Hold still" were all above the view. At 844 by 390, a phone's player sees only a line on marks and a
  list of keys. A laptop at 1366 by 650 starts at "Curve". It was also scrolled at 390 by 800 and
  1536 by 730, and was right at 1440 by 860. Scrolling up shows the rest.

**3. Under open air, the advice says that the cart won't fit, and to keep lower.**

- Input: in hall 1, hold Space. Lead to (820, 450) for 2 s, and to (900, 540) for 2 s. That's a low arch
  which lands a little short, with the head clamped to the far corner.
- Right answer: advice that fits the hall, such as to land on top of the bank. Hall 1 has nothing
  overhead, and the head is too low already.
- What it did: it said "The cart won't fit under there. Back up and keep lower.", and went on saying so.
  It did the same with (815, 445) then (900, 545), and in hall 2 with (1150, 560) then (810, 610).
  Random games of the rules also got it in halls 3, 5 and 8, which have no roof either.

### For the owner to decide

- **One click on the current hall's number wipes its checkpoints,** with no question and no way back.
  So does a reload. README.md says both, but the help says neither, and in hall 10 that's up to four
  chasms of play.
- **With a touch screen, there's no sound until the first finger lifts.** Hold a finger at (1570, 505)
  as the first touch in hall 1, and the hall is won in silence. Its two tones were still queued when
  the next sound, in hall 2, started the audio.

### What else was tried, and was right

- The page: R, H, M and Space with the help open, and closing it with Enter held. Letting go of the
  pointer outside the hall. Wins in two tabs, which both kept their marks. Storage that's blocked, which
  the page reports. Tones start for clamps and a skip with a mouse, though nobody listened to them.
- In nine windows, a change of advice or hall moved the picture by 13 px at most. Hall 10 ran at 60
  frames a second in a phone's window, and at 36 or more with the processor slowed four times.
- In the rules, each of the 19 chasms can be bridged for its cart by the arrow keys and the clamps alone.
- In 2,000 random games, from every start and checkpoint, the advice was compared with what came next.
  "Clamp now" saved the attempt 570 times of 571. No bridge that was called too weak got the cart over,
  and no link or cart went through a wall.
- README.md says that a chain that's called wedged can creep free. In 9,000 more games, one of 103 did,
  after 0.6 s of that advice, which is too brief to do much harm.
- Not tried: other browsers, a real phone, and a screen reader.
