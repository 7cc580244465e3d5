# Reviews

## 2027-01-08, a second look, at 3d5a1e8

Three more bugs were found, and two of them lose saved work. The code hasn't changed since the review
below, so its two bugs are still open.

### Bugs

**1. Hurrying the mule to the hall by touch can wipe the result before it's read.**

Use a touch screen at 390 by 800, with the save `{"progress":{"stage":"descent","ballots":49},"throws":14}`.
Throw 28° at 100%. When the page says "Press and hold to hurry it", hold a finger on the middle of the
screen, at (195, 400), and lift it as the result appears, about 0.7 seconds later.

The result should stay, with 15 throws and its returns. README.md says that a press and hold hurries the
mule, and that only a call for another election changes the result. **The page goes to Apricot Terrace
with 0 ballots and 0 throws, and saves that.** The lift counts as a press of "Hold another election",
which wasn't there when the finger went down. The result showed for a sixth of a second, and can't be
got back. The album is kept.

It happened on every try at that spot, and at (220, 225) in 800 by 360 and (170, 245) in 667 by 375. The
touch was Chromium's emulation, and a real phone may treat a long hold differently. But quick taps to
hurry the mule do it too, and so do repeated clicks of a mouse, at (340, 372) in 1366 by 768. Holding
the mouse's button or Space is safe.

**2. A throw made just as the page opens after a crash loses ballots for good.**

With a new profile, throw 40° at 80%, and then 72° at 100%. Wait three seconds at Weavers' Shelf, with 8
ballots, and kill the browser. Open the page again. For a moment it shows an older save, Millstone with
3 ballots. Throw in that moment, by a drag or by Space twice, wait six seconds, and reload.

There should be 8 ballots. README.md says that each one outlasts a crash, and this is none of its four
limits. A copy of the same profile does come back to 8 if the throw is made later. **The pair stay at
Millstone with 3, and there's no warning.**

The moment lasted about half a second from opening the page. With the processor slowed four times, to
stand for a phone, it lasted 1.5 to 2.8 seconds. All 9 throws that were made within it lost ballots.

**3. After the browser's graphics restart, the mountains vanish and whatever moves leaves a smear.**

Open `{"progress":{"stage":"stair","ballots":29},"throws":7}` at 1000 by 640. Restart Chromium's GPU
process, as a reset of the graphics driver does, by DevTools' `Browser.crashGpuProcess`. Wait ten
seconds, and throw 62° at 100%.

The picture should come back, since the browser restores its canvases. **The sky, the snows, the ground
and the border are gone, and the mule stands on blank paper.** The throw then leaves dozens of mules
and boxes on the screen, and they're still there at Saltgate. Resizing the window mends it. No ballot
is lost.

### For the owner to decide

- **"Hold another election" doesn't ask first,** though "Start again" does, and it's beside "Returns".
  Even without bug 1, one slip of a finger loses the result. Should it ask?
- **Space can't let go of a swing once a button has been used.** At Swallows' Eave, open and close the
  album, and Space opens it again. After "Sound on", it switches the sound. On a ledge an arrow key
  gives Space back to the game, but on a swing it doesn't.
- **A damaged save at the hall is mended without a word.** With `"throws":-1` the election is shown as
  taking 0 throws. With `"winner":null` the pair are back on the last ledge, so the lot is drawn again.

### What else was tried, and held

The released site was driven in Chromium.

- A whole election by touch, missing until the gold dots showed and then following them. Each swing was
  missed once, caught again, and let go on gold. Memory leveled off, and 40 turns of the phone added none.
- Double taps on "Returns", "Album", "Start again", "Carry on" and each "Close", in four windows.
- Reading and scrolling the returns by the keys, and playing on by them after another election.
- Reaching the hall with the album open, and visiting from there before the result had been seen.
- Fifteen odd saves of the journey, three of the album, and three of the sound's switch.
- Calling off an earlier version's journey with two tabs open, and opening two tabs at once after a crash.
- The longest directions in 13 windows. They fit the three sizes that README.md promises, and can overrun
  their box by up to 8 pixels in others, such as 700 by 900 with the keys' line showing.
- Windows from 200 by 150 to 7680 by 4320, and text up to twice the size. Nothing panicked.

## 2027-01-08, at ed052b1

Two bugs were found. The first loses saved work, though only after storage has been full.

### Bugs

**1. What's won while storage is full isn't saved once there's room, and a reload loses it.**

README.md says that the page then "warns and plays on, and saves once there's room", and that this
holds for a flower too. So each reload below should keep everything. Storage was filled by writing
other keys to the site's `localStorage` until it refused, and room was made by removing them. Only one
tab was open.

- *A flower, though later throws are saved.* The journey is
  `{"progress":{"stage":"stair","ballots":29},"throws":7}`, and the album is
  `{"flowers":["musk_rose"],"reached":"stair"}`. Fill storage. Visit Millstone and throw 72° at 100%,
  which wins the Himalayan Balsam. Dismiss the warning, make room, and wait ten seconds. Go back to
  the election, miss three times with 10° at 50%, and reload. The album should have 2 flowers.
  **It has 1.** The three throws were saved, and there was no second warning. The same happens to a
  flower that's won in the election itself.
- *Ballots.* With no save, fill storage and throw 40° at 80%. At Millstone, with 3 ballots, make room,
  wait 30 seconds and reload. The pair should be at Millstone with 3 ballots and the Musk Rose.
  **They're at Apricot Terrace with 0, and nothing is saved.**

**2. The heading of "Start again?" is printed on top of its text.** Press "Start again", at 390 by 800,
1000 by 640 or 1366 by 768. The two should be clear of each other. Their boxes overlap by 8 pixels, so
the heading's letters touch those of "This election will be called off". It can still be read.

### For the owner to decide

README.md or a claim names each of these gaps. Each was tried, and could hurt a player.

- **A miss can be called just before a catch.** At The House Beyond, 82° at 82% is called a miss a
  thirtieth of a second before the box would have reached the ring. Nine throws there are that close,
  to within a tenth of a second. Left to tumble, 467 of its misses would be caught, and 616 at The Dry
  Brook and 403 at The Greatest Peak would land, though mostly seconds later. Should they be waited for?
- **A lone dissenter can read the returns.** Apricot Terrace always splits 2 to 1, and Millstone 4 to 1,
  so the odd voter learns how all the others voted. Is secrecy from an onlooker enough?
- **One bad entry costs the whole album.** `{"flowers":["aster","aster","x"],"reached":"hall"}` is
  written over about three seconds after the page opens, unasked, and no copy is kept. A reload then
  removes the report, though README.md says that it stays until the album is next closed. A test expects
  that. Should the album be rescued, or left alone as a damaged journey is?
- **A journey that can't be read stops all saving of the journey** until "Start again", even if it's
  only `{}`, which has no ballot to protect. The page does say so.
- **A tab that couldn't save loses to any save in another.** One with 8 unsaved ballots went on to 14
  after a second tab had made one throw, and a reload then gave 0. The warning was showing.
- **Two tabs that write at once can lose a write.** Two throws at the same moment were counted as one in
  2 tries of 6. No ballot or flower was seen to be lost that way.
- **Clearing the site's data** empties the journey and the album in an open tab, with no word on the page.

### What else was tried, and held

The built site was driven in Chromium, by mouse, touch and keys.

- All fourteen listed throws, and each a degree off either way.
- Some 4,000 random steps in pairs of tabs, with visits, dialogs, reloads and resizes. The tabs agreed,
  no ballot or flower was lost, and nothing panicked.
- Two tabs sharing a poll, and racing to the hall. They always declared the same winner.
- Killing the browser during a poll, and just after "Start again". Storage that's refused altogether.
  Leaving the page and coming back. Damaged saves, and counts of throws up to 2^56 and beyond.
- The result and the returns in 33 windows, with and without a touch screen, and in dark mode. A press
  outside the sheet doesn't reach "Hold another election". In a few short windows, such as 750 by 342,
  the result scrolls once the keys' line shows.
- Letting go outside the picture, and pressing a second mouse button during a pull.

Outside the browser, all 14,661 throws were made on arriving at each of the fifteen stages. Neither of
the pair jumped or entered the rock, and the mule stayed in sight on a laptop and an upright phone.

### What the claims permit

These four slips were put into a copy together, and `stet prove` still passed. None is in the program.

- A press meant to let go of a swing sends the election back to Apricot Terrace (outing.stet).
- Opening the album at the hall calls another election.
- The Blue Poppy wins however the lot falls.
- The album opens a stage that hasn't been passed.

Two others were refused: wiping the save from another handler by its slot, and by `localStorage`. From
reading it, the claim about a missed swing shows that the pair cross, but not that they catch the ring.
