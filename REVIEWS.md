# Reviews

## 2027-01-08, of 083a6a7
I read the rules and their claims, and drove the built page in Chromium, on a software GPU at 30 frames to a second of the world's time. The trials over many seeds stepped the world outside the browser. It hasn't been tried on a real GPU or a real phone.

### Bugs, worst first
**1. Back can leave a new tipping with no plume.** Begin on seed 1, with a clear sky and both sliders at 50.
1. After 8 seconds press the right arrow. Pause 1.4 seconds after the count shows 1 plume, when the tree stands again.
2. Press Back until it's greyed out, set the spring to 0, and go on. The tree doesn't tip, and the first plume draws itself with no goats, as README.md says.
3. After 4 seconds put the spring back to 50. About 3 seconds later the tree whips, and the count shows 2 plumes. Pause within a third of a second.
4. Press Back seven times or more, and go on.

The right answer is that the tree tips again and there are 2 plumes. SPEC.md says that each tipping adds a plume. README.md says that after a tipping is averted "the next tipping adds its own", and the page had already counted this one as the second.

The tree tips and throws about 13,000 goats, but they leave no threads. The count stays at 1, nothing is said, and a reload shows 1 plume. With six presses in step 4, the very same tipping, with the same counts of goats, leaves its plume and a reload shows 2.

**2. On a short upright phone, the controls cover the foot of the tree.** This is a small one. Open the page on a touch screen with a clear sky, in a window of 360 by 512, which is about what a browser's bars leave of 360 by 640.

The tree should be in full view, since the ticket says that the controls mustn't hide it on a phone, either way up.

They cover the roots, the lowest 5 meters of the trunk, and the ground where the crown will touch down. At 320 by 454 they cover 12 meters. At 360 by 560 and 375 by 553 the foot is just clear.

### For the owner to decide
The first three are what README.md's "Choices about Back" come to when the spring is moved. Each begins with step 1 above, and then Back until it's greyed out.
- **A tipping that's only delayed leaves two plumes.** Set the spring to 40 and go on. The first plume draws itself with no goats, the tree touches down 3 seconds later than before, and a second plume is added and kept. That happened on 3 seeds of 16.
- **The goats can be far from their threads,** where README.md says "a little off". Set the spring to 80 and go on. The tree touches down over a second early, so 17,000 goats fan across a sky with no threads, which are drawn afterward. Save picture would show that.
- **A plume can be kept for a tipping that never happens.** Set the spring to 30 and go on. On 15 seeds of 16 the tree didn't touch down in the next 14 seconds, and only Forget can remove that plume.
- **A reload during a long Forget leaves part of the sky, and nothing says so.** With 3,001 plumes, a reload 2 seconds after the yes left 1,396.
- **The notice for a bad seed covers the controls until it's dealt with.** Enter 99999999999. At 390 by 800 it lies over Pause and Back. At 1040 by 650 it lies over New tree, and takes the click that was meant for that.

### Tried, with no fault found
- Back and Go on with the sliders left alone, around 94 tippings on 16 seeds, with uneven frames. Each touched down within 0.05 seconds of its first time, and left one plume.
- 24 worlds of random strokes, sliders, frame lengths and Backs. None panicked, sank into the earth or stayed down, and each finished plume was given out once and read back from its file.
- Save picture twice, after Back, and after the GPU was lost in a pause. Going back to the opening gave the opening's picture, byte for byte.
- Two tabs on one seed, Forget while the other tab plays, Escape from Forget, full storage, a file cut short, and a file under another seed's name.
- A sky of 3,000 plumes, with a tipping, Back and a reload under it.
- Seeds that are empty, negative, too large, padded or in other digits, and one that's typed just before a button is pressed.
- About 125 window sizes, by mouse and by touch. Go on was always where Pause had been.
