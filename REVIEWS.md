# Reviews
Of the bugs below, 6, 7, 11 and 15 are still open, and the rest are mended. The owner has settled all six questions, and README.md gives the answers.

## 2027-01-09, of d18a115
I called the package from programs that aren't committed, and went only by what's drawn.
- Over two million small scenes on round numbers, for ties. Where a tag faded after one went back, I ran the scene again without `go_back_after`. That found bugs 1 and 3. The rest came from scenes built by hand, except 7.
- 80,000 scenes that stand or pan for 40 s, with marks, obstacles and mixed options, for coming to rest. Only tags with no width failed (bug 7).
- 15,000 scenes with the lists reversed, and with marked targets added far away. The order never mattered. Far targets changed three scenes, each of which had a tag with no width.
- 3.6 million frames of the largest and smallest numbers and times. None panicked, and every number was finite.
- Sudden zooms of 10,000 and 100,000 targets, with marks and going back, and without.

In the cases below, frames are 20 ms apart from 0. Unless a case says otherwise, options are the defaults, there's no view, nothing moves, and tags are 20 high. Targets have no radius, positions are those at time 0, and velocities are for a second.

### Bugs, worst first
The first three have `go_back_after: 2s`, and break rule 13: no tag fades because it, or another, went back. Without the option, no tag fades in any of them.

**1. A tag that goes back takes away another's dodge, and that one fades.**
- Input: target 1 is at (100, 100), with velocity (10, 40), priority 3 and a tag 60 wide. Target 2 is at (300, 210), with priority 3 and a tag 160 wide. Target 3 is at (280, 290), with velocity (40, -20), priority 4 and a tag 180 wide. An obstacle from (140, 130) to (180, 170) is only given before 1 s.
- Right: all three stay fully visible. Without the option, tag 2 dodges tag 3 by going `above_left` at 2,000 ms. So it has a second's warning, and it's hit within a look-ahead of tag 1's arrival.
- Seen: tag 1 goes back at 2,000 ms, and arrives by 2,260 ms. Tag 2 never dodges, starts to fade at 2,800 ms, and isn't back until 3,980 ms.

**2. A tag that goes back close behind one that's sliding into view keeps it from holding, and it fades.**
- Input: target 1 is at (420, 200) with priority 1, and target 2 is at (300, 200) with priority 0. Both tags are 200 wide. An obstacle from (405, 0) to (415, 400) is only given before 1 s. The view from (0, 0) to (350, 400) is given from 3 s, and an obstacle from (0, 0) to (130, 400) from 3,100 ms.
- Right: both stay fully visible. The new obstacle appears 52 ahead of tag 2, and without the option, tag 2 stops there and turns back.
- Seen: tag 2 sets off `above_left` at 3,000 ms, and tag 1 goes back in its wake at 3,020 ms. Neither stops. Tag 2 starts to fade at 3,200 ms, slides into the obstacle, and isn't back until 4,380 ms.

**3. A tag whose way back just touches another's corner sets off, and fades.**
- Input: target 1 is at (60, 250), with velocity (60, -20), priority 0 and a tag 60 wide. Target 2 is at (380, 270), with velocity (-30, -20), priority 1 and a tag 100 wide. An obstacle from (10, 160) to (230, 200) is only given before 1 s.
- Right: tag 1 stays fully visible, since both targets fly straight. It does if target 1 starts at x = 59.9, where it goes back at 2 s, or at 60.1, where it goes back at 4 s.
- Seen: tag 1 sets off at 2,000 ms, starts to fade at 2,040 ms, and isn't back until 4,060 ms.

**4. A tag dodges straight into a lesser one that's within `spacing` of it, though the other way is as short and is empty.**
- Input: target 1 is at (200, 200), with priority 1. Target 2 is at (270, 200), with velocity (-1, 0) and priority 0. Both tags are 60 wide. One obstacle starts from (198, -280) to (202, -260), with velocity (0, 50). Another is from (310, 0) to (400, 400).
- Right: tag 1 dodges `above_left`, and nothing fades. NOTES.md says that a tag that has to choose a side spares lesser tags if it can. It does just that if target 2 starts at x = 272.
- Seen: at 7,600 ms the tags are 2.4 apart. Tag 1 goes `above_right`, over tag 2, which starts to fade in that frame and isn't back until 8,780 ms.

**5. A lesser tag fades in front of two that follow one another off marked targets.** This is the exception that README.md and NOTES.md name.
- Input: `max_speed` is 60. Target 1 is at (300, 200) with priority 1, and target 2 is at (510, 200) with priority 2. Both tags are 200 wide. Target 3 is at (70, 200), with priority 0 and a tag 60 wide that's wanted from 1,100 ms. Targets at (295, 180) and (600, 180) have unwanted tags, and are marked from 1 s. Obstacles are from (0, 195) to (800, 400), and from (0, 0) to (30, 400).
- Right: tag 3 never fades, by rule 12. Without the mark at (600, 180), tag 1 stops for it.
- Seen: tag 3 appears at 1,100 ms, starts to fade at 2,480 ms, and stays hidden.

**6. A tag that's blocked on its way off a marked target stays sticking out of the view, though it has a clear way in.**
- Input: `max_speed` is 60. Target 1 is at (300, 200), with priority 1 and a tag 200 wide. Target 3 is as in bug 5. A target at (390, 180) has an unwanted tag, and is marked from 1 s. Obstacles are from (0, 195) to (85, 400), and from (0, 0) to (30, 400). The view from (0, 0) to (350, 400) is given from 1,100 ms.
- Right: tag 1 ends in view, since README.md says that a tag takes any clear way in, however long. The way clockwise to `below_left` touches nothing. Without the mark, it's in view from 2,960 ms.
- Seen: from 1,140 ms to the end of the run at 30 s, it holds from x = 192.8 to 392.8.

**7. A tag with no width, as an empty name might have, swings for ever.**
- Input: `go_back_after` is 2 s. One target is at (200, 200), with a tag 0 wide. An obstacle from (0, 0) to (400, 203) is only given before 1 s. Two more are from (210, 0) to (400, 200), and from (0, 0) to (195, 200).
- Right: it comes to rest, by rule 7, and a touch doesn't block a way back. A tag 1 wide, with the obstacle's edge at 211, rests `above` from 2,320 ms.
- Seen: every 2.4 s it sets off `above`, stops after 7.2, and returns to `below_right`. Of 20,000 drawn scenes that allowed such tags, 44 weren't at rest after 36 s, some without the option.

### For the owner to decide
All of these have `go_back_after: 2s`.
- **Should a tag that's nearly all in view go back to a side that's wholly outside it?** NOTES.md goes by whether a tag sticks out, and not by how far. Take the view from (0, 0) to (800, 450), a target at (400, -11) with a tag 60 wide, and an obstacle from (0, -100) to (800, -8) before 1 s. The tag sticks out by 1 until 2 s, and from 2,480 ms can't be seen at all.
- **Should a way back keep inside the view when it can?** Only its end is judged. Take the same view, a target at (55, 200) with a tag 100 wide, and obstacles from (0, 0) to (800, 203) and from (120, 0) to (800, 400) before 1 s. The tag goes from `below` to `above` by the left, and sticks out for 0.8 s, by up to 55. The way by the right is as short, and is clear and in view.
- **May a lesser tag fade when holding wouldn't save it?** NOTES.md lets the sliding tag go on then, but rule 13 and README.md have no such exception. Target 1 is at (-80, 270), with velocity (80, -20), priority 2 and a tag 100 wide. Target 2 is at (240, 90), with velocity (-20, 30), priority 0 and a tag 180 wide that's wanted from 2 s. Obstacles from (110, 160) to (190, 200) and from (150, 170) to (370, 210) are given before 1 s. Tag 1 goes back from 2,000 to 2,360 ms, and tag 2 starts to fade for it at 3,000 ms. Without the option, it never fades.
- **Is a frame of 22 s acceptable in a sudden zoom, with marks and going back together?** I scattered 100,000 marked targets, with a radius of 12 and tags 60 by 16, over a square of side 47,000. After 3 s I shrank that to 100. The frame took 22 s, against 0.8 s without the option and 0.25 s without the marks. For 10,000 it took 136 ms, against 44 ms without the option.

## 2027-01-09, of 6389476
The code is as the review above found it, so its bugs stand, and the numbers here go on from its own. I added the package to a project that isn't committed, and looked where that review hadn't.
- Times for smooth zooms and turns of the camera, with true velocities (bug 8). Rows, columns, gridlines, opposing streams, a long look-ahead and a small view were all quick.
- 100,000 still scenes with views, radii and tags that change size, against a model of the ways round a target (bug 11). None ended with a tag on its own target.
- 240,000 scenes with a view and 160,000 with marks, each run again without them where a tag faded (bug 13). I saw no tag fade by trying to get into view.
- 40,000 scenes whose velocities were exact, smoothed or worked out from positions. All came to rest. Bug 14 and the rest were built by hand.
- README.md's two examples print what it says, and the demo's SVG is well formed.

The cases below have the same conventions as those above. Tags are 60 wide and have priority 0, unless a case says otherwise. None uses `go_back_after`.

### Bugs, worst first
**8. A smooth zoom out makes each frame a thousand times slower.**
- Input: 10,000 targets with tags 60 by 16 and random priorities are scattered over a square of side 15,000, centered on (0, 0). After the first frame, the camera zooms out by about half each second. So each position is its first one times e^(-0.7 t), and each velocity is -0.7 times the position. README.md asks for velocities "with the camera's movement included".
- Right: something near the 15 ms a frame that README.md gives for 10,000 on a large map. The same positions with velocities of zero take 15 ms. Nothing is crowded yet, and 97% of the tags are still showing after ten frames.
- Seen: those ten frames took 147 s, and the worst took 19 s. One frame of 30,000, as thinly spread, took 286 s, against 72 ms standing still. It hurts small scenes too: 1,000 on a 1920 by 1080 screen took up to 134 ms a frame, against 2 ms with velocities of zero.

**9. A new tag displaces a wanted one, to spare one that's no longer wanted.** Handing a target's place from one tag to another does this.
- Input: target 2 is at (200, 200) with priority 2, and is unwanted from 1 s. Target 1 is at the same spot with priority 5, and is only given from 1 s. Target 3 is at (200, 240), with priority 1. Obstacles are from (0, 235) to (400, 400), from (0, 0) to (165, 400), and from (235, 0) to (400, 400).
- Right: tag 1 appears `above`, where tag 2 is fading out, and tag 3 stays. By NOTES.md, a tag that's choosing a side spares lesser tags if it can. It does just that if target 2 is left out from 1 s.
- Seen: tag 1 appears `below`, on top of tag 3, which starts to fade at 1,000 ms and stays hidden. The place above stays empty.

**10. A tag whose slide outlasts the look-ahead runs into a lesser one, though the other way is as short and is empty.**
- Input: target 1 is at (200, 200), with priority 1 and a tag 300 wide. Target 2 is at (400, 245). An obstacle is from (-1000, 245) to (1000, 400). The view from (-1000, 205) to (1000, 400) is given from 1 s.
- Right: tag 1 goes `below_left`, and nothing fades, by the same rule on sparing. It does if target 2 is at y = 243.
- Seen: tag 1 goes `below_right`. Tag 2 starts to fade at 1,840 ms, and is still hidden at 30 s.

**11. A tag whose text has grown stays sticking out of the view, though it has a clear way in.**
- Input: one target is at (400, 200). Its tag is 100 wide, and 250 wide from 1 s. The view is from (0, 0) to (440, 450), and an obstacle is from (170, 160) to (190, 185).
- Right: it ends in view, since README.md says that a tag takes any clear way in. The way clockwise to `below_left` touches nothing. In the same scene mirrored about x = 400, the tag goes the long way round, and is in view by 3,900 ms.
- Seen: from 1,000 ms to the end of the run at 30 s, it holds from x = 211.4 to 461.4.

**12. A tag dodges into a lesser one, sooner than end within `spacing` of an obstacle.** Unlike in bug 4, the two tags begin 20 apart.
- Input: target 1 is at (200, 200) with priority 1, and target 2 is at (280, 200). One obstacle starts from (198, -80) to (202, -60), with velocity (0, 50). Two more are from (0, 0) to (128, 400), and from (316, 0) to (400, 400).
- Right: tag 1 dodges `above_left`, 2 clear of the obstacle, and nothing fades. By README.md, `spacing` is only needed in order to appear, and by NOTES.md a tag spares lesser ones if it can. It does if that obstacle ends at x = 125.
- Seen: at 3,600 ms tag 1 goes `above_right`. Tag 2 starts to fade in that frame, and isn't back until 4,780 ms.

**13. A tag that slides off a marked target takes away another's dodge, and that one fades.** This is like bug 1, but breaks rule 12, and isn't the one exception that README.md names.
- Input: target 1 is at (110, 140), with priority 3 and a tag 100 wide. Target 2 is at (160, 141), with priority 1. A target at (90, 125) has an unwanted tag, and is marked from 1 s. An obstacle starts from (290, 60) to (350, 120), with velocity (-60, 40).
- Right: both stay fully visible. Without the mark, tag 2 dodges `left` at 1,340 ms. So it has a second's warning, and it's hit within a look-ahead of tag 1's arrival.
- Seen: tag 1 slides `left` from 1,000 to 1,480 ms. Tag 2 never dodges, starts to fade at 2,140 ms, and isn't back until 3,320 ms.

**14. With smoothed velocities, two tags swing for ever among targets that have stopped.**
- Input: `max_speed` is 20. Target 1 has a tag 200 wide, and moves from (10, 0) to (0, 0) in the first second, and then stands. Its velocity is smoothed, as README.md advises: each frame, it goes a fifth of the way to the true one. Target 2 is at (-140, -15), with a radius of 15 and a tag 20 wide. An obstacle is from (-206, -1) to (-204, 1). Six targets have unwanted tags, and are marked from 3 s: at (0, -20) and (-140, 20) with no radius, (150, 0) and (-175, 0) with 15, (-140, -50) with 30, and (-110, -15) with 1.
- Right: the tags come to rest, by rule 7, since nothing moves after 1 s. Without the smoothing, tag 1 changes side once, and rests `below` from 16,040 ms.
- Seen: tag 1 changes side every 400 ms from 3 s to the end of the run at 120 s, which is 293 times. With no smoothing and a velocity of (10⁻⁹, 0), the two tags swing as well.

**15. With a `max_speed` of 0, `tag.side` names a side that the tag will never be on.**
- Input: `max_speed` is 0, and one target is at (200, 200). The view from (0, 205) to (800, 450) is given from 1 s.
- Right: `side` stays `above`, since it's the side that the tag is on or is sliding to. NOTES.md has such a tag not set off on a way back.
- Seen: `side` is `below_right` from 1,000 ms to the end of the run at 30 s, while the tag stays from (170, 170) to (230, 190).

### For the owner to decide
- **Should a more important tag fade to spare a lesser one?** NOTES.md allows it, but SPEC.md says that the lower priority yields, and here both lose. Take bug 9's obstacles, and another that starts from (-20, 170) to (0, 190), with velocity (70, 0). Target 1 is at (200, 200) with priority 9, and is only given from 1 s. Target 2 is at (200, 240). Tag 1 appears `above`, and starts to fade at 2,240 ms. At 3,420 ms it returns `below`, and displaces tag 2 after all. Without target 2, it appears `below` and never fades.
- **With a `max_speed` of 0, may a tag that has grown cover its own target for good?** NOTES.md says "for a moment". With `preferred_side: :right`, a target at (200, 200) whose tag grows to 120 wide at 1 s is still covered at 30 s, from x = 180 to 300.
