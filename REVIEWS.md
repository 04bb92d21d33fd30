# Reviews

## 2027-01-08, of 083a6a7
I read the rules and their claims, and drove the built page in Chromium, on a software GPU at 30 frames to a second of the world's time. The trials over many seeds stepped the world outside the browser. It hasn't been tried on a real GPU or a real phone.

### Bugs, worst first
**1. Back can leave a new tipping with no plume.** Begin on seed 1, with a clear sky and both sliders at 50.
1. After 8 seconds press the right arrow. Pause 1.4 seconds after the count shows 1 plume, when the tree stands again.
2. Press Back until it's greyed out, set the spring to 0, and go on. The tree doesn't tip, and the first plume draws itself with no goats, as README.md says.
3. After 4 seconds put the spring back to 50. About 3 seconds later the tree whips, and the count shows 2 plumes. Pause within a third of a second.
4. Press Back seven times or more, and go on.

The right answer is that the tree tips again and there are 2 plumes. SPEC.md says that each tipping adds a plume. README.md says that after a tipping is averted "the next tipping adds its own", and the page had already counted this one as the second.

The tree tips and throws about 13,000 goats, but they leave no threads. The count stays at 1, nothing is said, and a reload shows 1 plume. With six presses in step 4, the very same tipping, with the same counts of goats, leaves its plume and a reload shows 2.

**2. On a short upright phone, the controls cover the foot of the tree.** This is a small one. Open the page on a touch screen with a clear sky, in a window of 360 by 512, which is about what a browser's bars leave of 360 by 640.

The tree should be in full view, since the ticket says that the controls mustn't hide it on a phone, either way up.

They cover the roots, the lowest 5 meters of the trunk, and the ground where the crown will touch down. At 320 by 454 they cover 12 meters. At 360 by 560 and 375 by 553 the foot is just clear.

### For the owner to decide
The first three are what README.md's "Choices about Back" come to when the spring is moved. Each begins with step 1 above, and then Back until it's greyed out.
- **A tipping that's only delayed leaves two plumes.** Set the spring to 40 and go on. The first plume draws itself with no goats, the tree touches down 3 seconds later than before, and a second plume is added and kept. That happened on 3 seeds of 16.
- **The goats can be far from their threads,** where README.md says "a little off". Set the spring to 80 and go on. The tree touches down over a second early, so 17,000 goats fan across a sky with no threads, which are drawn afterward. Save picture would show that.
- **A plume can be kept for a tipping that never happens.** Set the spring to 30 and go on. On 15 seeds of 16 the tree didn't touch down in the next 14 seconds, and only Forget can remove that plume.
- **A reload during a long Forget leaves part of the sky, and nothing says so.** With 3,001 plumes, a reload 2 seconds after the yes left 1,396.
- **The notice for a bad seed covers the controls until it's dealt with.** Enter 99999999999. At 390 by 800 it lies over Pause and Back. At 1040 by 650 it lies over New tree, and takes the click that was meant for that.

### Tried, with no fault found
- Back and Go on with the sliders left alone, around 94 tippings on 16 seeds, with uneven frames. Each touched down within 0.05 seconds of its first time, and left one plume.
- 24 worlds of random strokes, sliders, frame lengths and Backs. None panicked, sank into the earth or stayed down, and each finished plume was given out once and read back from its file.
- Save picture twice, after Back, and after the GPU was lost in a pause. Going back to the opening gave the opening's picture, byte for byte.
- Two tabs on one seed, Forget while the other tab plays, Escape from Forget, full storage, a file cut short, and a file under another seed's name.
- A sky of 3,000 plumes, with a tipping, Back and a reload under it.
- Seeds that are empty, negative, too large, padded or in other digits, and one that's typed just before a button is pressed.
- About 125 window sizes, by mouse and by touch. Go on was always where Pause had been.

## 2027-01-08, a second review, of 42f4d8c
The code is the same as in the review above, so its findings stand. This one looked at play without Back, at the browser's own mouse, touch and key events, and at long visits. I drove the built page in Chromium, on a software GPU at 30 frames to a second of the world's time. The trials over many seeds stepped the world outside the browser. It still hasn't been tried on a real GPU, a real phone or another browser.

### Bugs, worst first
**1. Waggling the spring at a touchdown can count and keep a plume that has no threads.** Back isn't used. Begin on seed 1, with a clear sky and both sliders at 50.
1. After 8 seconds press the left arrow.
2. 7.8 seconds later the remark says that the crown touches the earth. At once drag the spring to 20, then to 100, and so on to and fro, changing every sixth of a second.
3. After eleven moves, which is just under 2 seconds, put it back to 50.

The right answer is a whip that leaves a plume in the sky. SPEC.md says that each tipping adds a plume to the picture. README.md says that a whip which is stopped by more spring is finished later, and that its tests of this move the sliders in mid-tipping.

The tipping ends with the tree still leaning and over 17,000 goats in it, and the fruit is gone. The page says 1 plume, but the sky has no thread. A reload shows 1 plume over an empty sky, and Skies lists "Seed 1, 1 plume".

It takes a quick hand and some luck. In the page, the plume was empty when step 2 began 234 to 237 frames after the arrow, and nearly empty a frame or two to either side. Outside the browser, 3 of 800 steady waggles on seed 1 left under a dozen threads. With the spring lowered whenever the crown rested and raised whenever it whipped, 52 of 175 tippings left none, on many seeds. Some 8,000 tippings with two to four slower moves, or a smooth wave, all left 45 or more.

**2. After the clock is put back, Skies can list an older tipping first.** This is a small one. With the computer's clock an hour fast, tip seed 1. Correct the clock, enter seed 2, reload, and tip that.

Seed 2 should be first, since README.md says that the most recently tipped is.

Skies lists seed 1 and then seed 2.

### For the owner to decide
- **"All on their feet" is said while thousands are still falling.** After an ordinary tipping it stood beside a count of 5,094 in the air. The count catches up within a second, but a pause holds the two together.
- **If the GPU is lost and stays away, the notice is hard to read on an upright phone.** At 390 by 800, "This page needs WebGPU." is printed over the counts of goats. Play went on when the GPU came back.

### Tried, with no fault found
- Every seed that New tree can choose, from 0 to 999,999. Each passed the check on a new tree, and had its lowest twig over 30 meters up.
- One arrow on each of 150 seeds, with the sliders at 50. Each touched down within 11 seconds, and left one plume.
- 782 tippings with the sliders held still, at stubbornness 0 to 100 and spring 50 to 100, under low, two-sided, random and endless strokes. Each whipped within 3 seconds, and left at least 89 threads.
- Back to before a finished tipping on 24 seeds, and then a stroke on either side or another stubbornness. Each touched down within 0.1 seconds of its first time, and left one plume.
- A drag that's let go over the controls or outside the window, a pinch whose second finger is a little late, quick clicks and taps on Back and Pause, and a seed that's typed slowly during play.
- A double click or double tap on Forget. The question's own Forget can come up under the same finger, but a second tap within half a second didn't answer it.
- Storage that's blocked, site data that's cleared during play, and leaving the page and returning by the browser's history.
- Following the top goat through a whip, its flight and its landing.
- Eight minutes of the sun's tipping, and then 40 new trees. The JavaScript heap stayed at 16 MB or less.
