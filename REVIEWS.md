# Reviews

## 2027-01-08, at dfb3579

One small bug, in the controls. None was found in the jumps, the colors, the records or the codes.

### Bug: the second half of a double tap makes a jump that nobody chose

**Input.** On a touch screen of 390 by 800 or 320 by 480, open Bus Stop Lane, ask the cook, and toss on gold. On the bus, wait until the big button says "misses", and open the list of streets or the help. Tap "Close" twice in one place, 130 ms apart.

**Right answer.** The dialog closes, and the morning glory is still on the bus with its spice. When to go is the player's one choice (SPEC.md), and both taps were meant for "Close". The page does ignore a second tap that falls on another ordinary button, as with "Back" and then "Close".

**What it did.** The morning glory jumped, missed, and went back to the wok. The sign went from 1 spice to 0. No saved record changed.

A new street is tossed in the same way, before it has been seen or aimed:

- at 1280 by 720 with a mouse, and at 390 by 800 by touch, a double press on "Next street", or on Bell Alley in the list, opens the street already in the air;
- at 320 by 480, a double tap on Bell Alley opens it with the reach moved from 15 to 13.

### For the owner to decide

Each of these was seen, and may be as intended.

1. **A wrong code can't be undone.** After loading "supper" and 108 3's, loading the browser's own earlier code says "Loaded 2 suppers." and leaves all 108 at 3. Nothing on the page gets the real records back. This follows from README.md's open question.
2. **"Loaded" doesn't mean saved.** With storage full, the panel says "Loaded 108 suppers.", and a reload has none. The page's notice that it couldn't save does show.
3. **A browser that's killed loses its newest records,** with no warning. A code loaded one second before Chromium was killed was gone afterward. One loaded twelve seconds before was kept.
4. **One unreadable record hides all the others,** with no warning. With `{"spices":{"bus_stop_lane":3,"night_4":2,"night_5":4}}` saved, every street is hungry and the code is all x's. The next save moves the old text to "progress.unread", which the page never offers. No way was found to make the game itself write such a record.
5. **Some invisible characters spoil a code.** One with a soft hyphen, a word joiner or a left-to-right mark in it looks right, but is refused. The ticket allows that, though mail and chat can add them.
6. **Night orders share tosses.** The hundred have 81 different cook's tosses, and orders 3, 32, 59 and 85 all have 12/27. That matters only if "its own cook's toss" meant that no two are the same.

### What was tried

Unless it says otherwise, this was the built page in Chromium. Safari, real phones and listening to the sound weren't tried.

- **Play.** A script crossed all 108 streets on gold with the cook's toss. It crossed each again one notch off, after some jumps at random moments. Every jump ended as the button said, every night hint was true, nothing panicked, and the code after a reload had each street's best supper.
- **The camera,** in a test that isn't committed: 25 tosses round the cook's on every street, on three phone screens, with a whole round on each tray that gold led to. The rider and the end of every gold jump stayed on the screen.
- **Codes.** Copying and pasting, a clipboard that's denied or missing, eleven kinds of space and line break, a megabyte of spaces, look-alike letters and digits, two codes run together, the same code twice, and an older code.
- **Saving.** Two tabs, leaving the page and coming back, storage that's blocked, and storage that's full and then freed.
- **Controls.** Double presses, a held Enter, Escape and a click outside with two dialogs open, a drag that ends off the street, keys after the focused control is disabled, and windows from 1 by 1 to 5,000 wide.
- **Pictures** of the panel, the card and the help on small phones, of dark mode, and of thirteen night orders.

## 2027-01-08, at 251b7da

This looked where the review above didn't. It found two bugs, both in what's shown, and neither changes a record. The code is the same as it was then, so the double tap still stands.

### Bug: after a graphics reset, the street freezes while the game goes on

**Input.** Open Bus Stop Lane in Chromium with a canvas that the GPU draws, and have the GPU process restart, as it may when a driver resets or a phone reclaims memory. Here the flags were `--enable-gpu --use-gl=angle --use-angle=swiftshader --enable-gpu-rasterization --ignore-gpu-blocklist --enable-unsafe-swiftshader`, and the restart was DevTools' `Browser.crashGpuProcess`. The canvas got `contextlost`, and then `contextrestored`. Wait half a minute, ask the cook, and toss.

**Right answer.** The street is drawn again once the browser has restored the canvas, as a plain animated canvas in another tab was. "The dotted preview never lies" (SPEC.md).

**What it did.** In both of two runs, the street was left as part of one frame on plain mint, with no scenery and no plate, and no message. In the longer run:

- that picture was unchanged after 36 seconds, and after the toss;
- it showed the old aim's white dots and a cross, while the button was gold and said "lands on the bus";
- the toss was made and gathered a spice, while the picture kept the morning glory in the wok;
- choosing Bus Stop Lane again didn't help, and resizing the window left it wholly blank. Going to another street brought the picture back.

### Bug: with larger text, the street hides the wok's warning

**Input.** Set the browser's font size to 24, which is Chromium's "Very large". In a window of 1024 by 700, open Bell Alley and wait a second.

**Right answer.** "This toss has no sure way across." can be read, with the hint under it, as it can in a window 900 wide with the same font. README.md says that the wok warns of such a toss, and the help says to "aim until the warning stays away".

**What it did.** The whole warning was behind the street, so a hopeless toss seemed to have none. The hint was one word wide, ran over "Reach" and "Height", and went 231 pixels off the bottom. The warning was also wholly hidden at widths of 1000 and 1100, and mostly at 1200. With a font size of 20 ("Large"), over half of it was hidden at 1000 and 1024. At the usual 16, it showed at every width tried.

### For the owner to decide

Each of these was seen, and may be as intended.

1. **A bicycle doesn't fold a long toss backward, though the page says that it does.** On night order 9, with the cook's 23/12, the rider is told "An oncoming bicycle folds your jump backward", but every jump from it goes forward. The dots are true.
2. **Letter keys don't work in a Thai layout.** The C key, which types "แ" there, doesn't ask the cook.
3. **Space doesn't press a focused button on the street.** With the focus on "Mute", "Streets" or "Ask the cook", it tosses.
4. **Two tabs that save at the same instant lose one's record.** That happened in ten tries of ten, and never with 10 ms between them, so it takes a script. README.md's "No saved supper is ever lost" doesn't allow for it.

### What was tried

All of it was the released page in Chromium. Safari, real phones, a real GPU and listening to the sound weren't tried.

- **The preview, against what's drawn.** A script read the canvas's drawing calls for 1,018 jumps on all 108 streets, with tosses up to six notches from the cook's. The morning glory flew within a tenth of a pixel of each dot before the last. The dots differed from the toss by no more than the carrier's top speed. Their color and the ending matched the button, and as many spices were gathered as were ringed.
- **Long play.** An hour of the street's time in the wok and then a crossing, and 36 streets in one tab. The page's JavaScript heap stayed under 6 MB.
- **Sound,** measured through a crossing. It peaks at a fifth of full scale, and is silent when muted.
- **Controls.** Tossing in the middle of a slider's drag, by key and by a second finger, two mouse buttons at once, Caps Lock, Ctrl+C, a long Space on the card, and one press outside a dialog, over the big button.
- **Codes.** One that a phone's keyboard is still composing, a selection dragged out of the panel, and a load in a tab that had been frozen while another saved.
- **Layout.** The usual card and the last one in twelve windows from 320 by 480, three font sizes at ten widths, and the help in forced colors.
