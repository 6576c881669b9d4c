# Reviews

## 2027-01-09, after Skip (947f6f2)

Places are in the hall's units. To "lead" is to hold the pointer at a place, and then let go.

### Bugs, worst first

**1. The player is told that a bridge is safe, and it tips under the cart.**

- Input: in hall 1, hold Space. Lead to (790, 415) for 2 s, and to (903, 534) for 2 s. Once the advice
  says "Hold still. The cart is crossing.", let go of Space, and touch nothing more.
- Right answer: a warning to clamp, as there is when a joint would break. README.md has it that the
  advice calls a bridge too weak just when it is, and the game knows in time, since it dims Skip.
- What it did: the advice stayed at "Hold still. The cart is crossing.", and "With the cart" read 85%.
  After 1.8 s the chain tipped, and the attempt was lost. The card said "The bridge gave way", and to
  arch higher "until “With the cart” is under 100%", which it already was. No joint had given way.
- It did so in six runs of six, which also used (781, 419) then (868, 526), and (795, 416) then
  (904, 555).

**2. On a small phone, Skip and Clamp are out of view.**

- Input: open the page with a touch screen, in a window of 375 by 553. That's about what a browser's
  own bars leave of a 375 by 667 phone.
- Right answer: both buttons in view. The ticket says that Skip fits on a phone, and Clamp is a touch
  player's only way to clamp.
- What it did: both buttons start 41 px below the window, and the advice is cut off in its first line.
  A swipe on the hall leads the head and doesn't scroll, though one on the top bar does.
- At 667 by 331, only the top 11 px of the buttons show. At 320 by 568, the page is 339 wide. On a
  desktop at 1280 by 560, the buttons run 21 px below the window. The three phone sizes didn't fit
  before Skip was added, either.

**3. After a few tips, robots pile on top of each other.**

- Input: in hall 3, with the clamps off, lead to (560, 160) for 4 s, (450, 250) for 2 s, (1100, 400)
  for 6 s, (1130, 250) for 4 s and (490, 540) for 7 s. Then lead to (670, 100) for 5 s, and with Space
  held to (740, 460) for 2 s. The timing matters, so use `open_hall` and `lead` from helpers.tests.
- Right answer: each robot stays 12 to 40 from its neighbors, as README.md has it. A link is 30 long,
  and a robot is drawn 23 wide.
- What it did: after the fifth move, robots 6 and 7 were 9.1 apart, with the chain holding. After the
  last, robots 14 and 15 were 6.5 apart, and the chain was folded flat on itself, so that several
  robots couldn't be told apart.
- Random games without the page, in hall 10, reached gaps of under 3 and over 48.

### For the owner to decide

- **Skip is dimmed over a bridge that would fail.** README.md says so, but the ticket makes no such
  exception. In hall 2, hold Space, lead to (1020, 505) for 3 s, and let go of Space. "With the cart"
  reads 124%, and Skip is dimmed though the cart has set out.
- **Letting go of the clamps can strand the cart with no warning.** The tail's wait leaves out a change
  of the clamps. In hall 4, hold Space and lead to (658, 505) for 0.1 s, (754, 463) for 0.5 s,
  (851, 442) for 0.6 s, (947, 442) for 3 s, (1043, 463) for 0.8 s, (1139, 505) for 0.6 s, (1507, 505)
  for 2.4 s and (1590, 505) for 0.4 s, where the tail waits. Let go of Space and lead to (1306, 628).
  The chain walks off, and the advice says "The cart is stranded."
- **Clamping can break a joint with no warning,** as README.md says, which would cost a mark. No random
  game got a chain that was holding, with no warning showing, to do it.
- **Tapping Clamp while Space is held doesn't leave the clamps on.** They go off when Space is let go.
- **S does nothing on a Russian keyboard layout,** where that key types "ы". The button still works.

### What else was tried, and was right

- The built page in Chromium: S with Caps Lock, Shift and Ctrl, and with the help open. Skip twice,
  after a win, and again after R. Both mouse buttons at once. A reload, saved marks that were cut
  short, and full storage, which the page reports. The layout was measured in 29 windows.
- Over 10,000 random games of the rules, in all ten halls. Some 28,000 bridges in them were waited out,
  and with the cart aboard, Skip was offered just when it then got across. No robot sank into a wall,
  no chain that was holding was unable to move, and nothing panicked.
- Not tried: other browsers, a real phone, and the sound.
