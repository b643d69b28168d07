# Reviews

## 2027-01-09, of d18a115
I called the package from programs that aren't committed, and went only by what's drawn.
- Over two million small scenes on round numbers, for ties. Where a tag faded after one went back, I ran the scene again without `go_back_after`. That found bugs 1 and 3. The rest came from scenes built by hand, except 7.
- 80,000 scenes that stand or pan for 40 s, with marks, obstacles and mixed options, for coming to rest. Only tags with no width failed (bug 7).
- 15,000 scenes with the lists reversed, and with marked targets added far away. The order never mattered. Far targets changed three scenes, each of which had a tag with no width.
- 3.6 million frames of the largest and smallest numbers and times. None panicked, and every number was finite.
- Sudden zooms of 10,000 and 100,000 targets, with marks and going back, and without.

In the cases below, frames are 20 ms apart from 0. Unless a case says otherwise, options are the defaults, there's no view, nothing moves, and tags are 20 high. Targets have no radius, positions are those at time 0, and velocities are for a second.

### Bugs, worst first
The first three have `go_back_after: 2s`, and break rule 13: no tag fades because it, or another, went back. Without the option, no tag fades in any of them.

**1. A tag that goes back takes away another's dodge, and that one fades.**
- Input: target 1 is at (100, 100), with velocity (10, 40), priority 3 and a tag 60 wide. Target 2 is at (300, 210), with priority 3 and a tag 160 wide. Target 3 is at (280, 290), with velocity (40, -20), priority 4 and a tag 180 wide. An obstacle from (140, 130) to (180, 170) is only given before 1 s.
- Right: all three stay fully visible. Without the option, tag 2 dodges tag 3 by going `above_left` at 2,000 ms. So it has a second's warning, and it's hit within a look-ahead of tag 1's arrival.
- Seen: tag 1 goes back at 2,000 ms, and arrives by 2,260 ms. Tag 2 never dodges, starts to fade at 2,800 ms, and isn't back until 3,980 ms.

**2. A tag that goes back close behind one that's sliding into view keeps it from holding, and it fades.**
- Input: target 1 is at (420, 200) with priority 1, and target 2 is at (300, 200) with priority 0. Both tags are 200 wide. An obstacle from (405, 0) to (415, 400) is only given before 1 s. The view from (0, 0) to (350, 400) is given from 3 s, and an obstacle from (0, 0) to (130, 400) from 3,100 ms.
- Right: both stay fully visible. The new obstacle appears 52 ahead of tag 2, and without the option, tag 2 stops there and turns back.
- Seen: tag 2 sets off `above_left` at 3,000 ms, and tag 1 goes back in its wake at 3,020 ms. Neither stops. Tag 2 starts to fade at 3,200 ms, slides into the obstacle, and isn't back until 4,380 ms.

**3. A tag whose way back just touches another's corner sets off, and fades.**
- Input: target 1 is at (60, 250), with velocity (60, -20), priority 0 and a tag 60 wide. Target 2 is at (380, 270), with velocity (-30, -20), priority 1 and a tag 100 wide. An obstacle from (10, 160) to (230, 200) is only given before 1 s.
- Right: tag 1 stays fully visible, since both targets fly straight. It does if target 1 starts at x = 59.9, where it goes back at 2 s, or at 60.1, where it goes back at 4 s.
- Seen: tag 1 sets off at 2,000 ms, starts to fade at 2,040 ms, and isn't back until 4,060 ms.

**4. A tag dodges straight into a lesser one that's within `spacing` of it, though the other way is as short and is empty.**
- Input: target 1 is at (200, 200), with priority 1. Target 2 is at (270, 200), with velocity (-1, 0) and priority 0. Both tags are 60 wide. One obstacle starts from (198, -280) to (202, -260), with velocity (0, 50). Another is from (310, 0) to (400, 400).
- Right: tag 1 dodges `above_left`, and nothing fades. NOTES.md says that a tag that has to choose a side spares lesser tags if it can. It does just that if target 2 starts at x = 272.
- Seen: at 7,600 ms the tags are 2.4 apart. Tag 1 goes `above_right`, over tag 2, which starts to fade in that frame and isn't back until 8,780 ms.

**5. A lesser tag fades in front of two that follow one another off marked targets.** This is the exception that README.md and NOTES.md name.
- Input: `max_speed` is 60. Target 1 is at (300, 200) with priority 1, and target 2 is at (510, 200) with priority 2. Both tags are 200 wide. Target 3 is at (70, 200), with priority 0 and a tag 60 wide that's wanted from 1,100 ms. Targets at (295, 180) and (600, 180) have unwanted tags, and are marked from 1 s. Obstacles are from (0, 195) to (800, 400), and from (0, 0) to (30, 400).
- Right: tag 3 never fades, by rule 12. Without the mark at (600, 180), tag 1 stops for it.
- Seen: tag 3 appears at 1,100 ms, starts to fade at 2,480 ms, and stays hidden.

**6. A tag that's blocked on its way off a marked target stays sticking out of the view, though it has a clear way in.**
- Input: `max_speed` is 60. Target 1 is at (300, 200), with priority 1 and a tag 200 wide. Target 3 is as in bug 5. A target at (390, 180) has an unwanted tag, and is marked from 1 s. Obstacles are from (0, 195) to (85, 400), and from (0, 0) to (30, 400). The view from (0, 0) to (350, 400) is given from 1,100 ms.
- Right: tag 1 ends in view, since README.md says that a tag takes any clear way in, however long. The way clockwise to `below_left` touches nothing. Without the mark, it's in view from 2,960 ms.
- Seen: from 1,140 ms to the end of the run at 30 s, it holds from x = 192.8 to 392.8.

**7. A tag with no width, as an empty name might have, swings for ever.**
- Input: `go_back_after` is 2 s. One target is at (200, 200), with a tag 0 wide. An obstacle from (0, 0) to (400, 203) is only given before 1 s. Two more are from (210, 0) to (400, 200), and from (0, 0) to (195, 200).
- Right: it comes to rest, by rule 7, and a touch doesn't block a way back. A tag 1 wide, with the obstacle's edge at 211, rests `above` from 2,320 ms.
- Seen: every 2.4 s it sets off `above`, stops after 7.2, and returns to `below_right`. Of 20,000 drawn scenes that allowed such tags, 44 weren't at rest after 36 s, some without the option.

### For the owner to decide
All of these have `go_back_after: 2s`.
- **Should a tag that's nearly all in view go back to a side that's wholly outside it?** NOTES.md goes by whether a tag sticks out, and not by how far. Take the view from (0, 0) to (800, 450), a target at (400, -11) with a tag 60 wide, and an obstacle from (0, -100) to (800, -8) before 1 s. The tag sticks out by 1 until 2 s, and from 2,480 ms can't be seen at all.
- **Should a way back keep inside the view when it can?** Only its end is judged. Take the same view, a target at (55, 200) with a tag 100 wide, and obstacles from (0, 0) to (800, 203) and from (120, 0) to (800, 400) before 1 s. The tag goes from `below` to `above` by the left, and sticks out for 0.8 s, by up to 55. The way by the right is as short, and is clear and in view.
- **May a lesser tag fade when holding wouldn't save it?** NOTES.md lets the sliding tag go on then, but rule 13 and README.md have no such exception. Target 1 is at (-80, 270), with velocity (80, -20), priority 2 and a tag 100 wide. Target 2 is at (240, 90), with velocity (-20, 30), priority 0 and a tag 180 wide that's wanted from 2 s. Obstacles from (110, 160) to (190, 200) and from (150, 170) to (370, 210) are given before 1 s. Tag 1 goes back from 2,000 to 2,360 ms, and tag 2 starts to fade for it at 3,000 ms. Without the option, it never fades.
- **Is a frame of 22 s acceptable in a sudden zoom, with marks and going back together?** I scattered 100,000 marked targets, with a radius of 12 and tags 60 by 16, over a square of side 47,000. After 3 s I shrank that to 100. The frame took 22 s, against 0.8 s without the option and 0.25 s without the marks. For 10,000 it took 136 ms, against 44 ms without the option.
