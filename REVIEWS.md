# Reviews

## 2027-01-08, at dfb3579

One small bug, in the controls. None was found in the jumps, the colors, the records or the codes.

### Bug: the second half of a double tap makes a jump that nobody chose

**Input.** On a touch screen of 390 by 800 or 320 by 480, open Bus Stop Lane, ask the cook, and toss on gold. On the bus, wait until the big button says "misses", and open the list of streets or the help. Tap "Close" twice in one place, 130 ms apart.

**Right answer.** The dialog closes, and the morning glory is still on the bus with its spice. When to go is the player's one choice (SPEC.md), and both taps were meant for "Close". The page does ignore a second tap that falls on another ordinary button, as with "Back" and then "Close".

**What it did.** The morning glory jumped, missed, and went back to the wok. The sign went from 1 spice to 0. No saved record changed.

A new street is tossed in the same way, before it has been seen or aimed:

- at 1280 by 720 with a mouse, and at 390 by 800 by touch, a double press on "Next street", or on Bell Alley in the list, opens the street already in the air;
- at 320 by 480, a double tap on Bell Alley opens it with the reach moved from 15 to 13.

### For the owner to decide

Each of these was seen, and may be as intended.

1. **A wrong code can't be undone.** After loading "supper" and 108 3's, loading the browser's own earlier code says "Loaded 2 suppers." and leaves all 108 at 3. Nothing on the page gets the real records back. This follows from README.md's open question.
2. **"Loaded" doesn't mean saved.** With storage full, the panel says "Loaded 108 suppers.", and a reload has none. The page's notice that it couldn't save does show.
3. **A browser that's killed loses its newest records,** with no warning. A code loaded one second before Chromium was killed was gone afterward. One loaded twelve seconds before was kept.
4. **One unreadable record hides all the others,** with no warning. With `{"spices":{"bus_stop_lane":3,"night_4":2,"night_5":4}}` saved, every street is hungry and the code is all x's. The next save moves the old text to "progress.unread", which the page never offers. No way was found to make the game itself write such a record.
5. **Some invisible characters spoil a code.** One with a soft hyphen, a word joiner or a left-to-right mark in it looks right, but is refused. The ticket allows that, though mail and chat can add them.
6. **Night orders share tosses.** The hundred have 81 different cook's tosses, and orders 3, 32, 59 and 85 all have 12/27. That matters only if "its own cook's toss" meant that no two are the same.

### What was tried

Unless it says otherwise, this was the built page in Chromium. Safari, real phones and listening to the sound weren't tried.

- **Play.** A script crossed all 108 streets on gold with the cook's toss. It crossed each again one notch off, after some jumps at random moments. Every jump ended as the button said, every night hint was true, nothing panicked, and the code after a reload had each street's best supper.
- **The camera,** in a test that isn't committed: 25 tosses round the cook's on every street, on three phone screens, with a whole round on each tray that gold led to. The rider and the end of every gold jump stayed on the screen.
- **Codes.** Copying and pasting, a clipboard that's denied or missing, eleven kinds of space and line break, a megabyte of spaces, look-alike letters and digits, two codes run together, the same code twice, and an older code.
- **Saving.** Two tabs, leaving the page and coming back, storage that's blocked, and storage that's full and then freed.
- **Controls.** Double presses, a held Enter, Escape and a click outside with two dialogs open, a drag that ends off the street, keys after the focused control is disabled, and windows from 1 by 1 to 5,000 wide.
- **Pictures** of the panel, the card and the help on small phones, of dark mode, and of thirteen night orders.
