# Reviews

## 2027-01-08, at ed052b1

Two bugs were found. The first loses saved work, though only after storage has been full.

### Bugs

**1. What's won while storage is full isn't saved once there's room, and a reload loses it.**

README.md says that the page then "warns and plays on, and saves once there's room", and that this
holds for a flower too. So each reload below should keep everything. Storage was filled by writing
other keys to the site's `localStorage` until it refused, and room was made by removing them. Only one
tab was open.

- *A flower, though later throws are saved.* The journey is
  `{"progress":{"stage":"stair","ballots":29},"throws":7}`, and the album is
  `{"flowers":["musk_rose"],"reached":"stair"}`. Fill storage. Visit Millstone and throw 72° at 100%,
  which wins the Himalayan Balsam. Dismiss the warning, make room, and wait ten seconds. Go back to
  the election, miss three times with 10° at 50%, and reload. The album should have 2 flowers.
  **It has 1.** The three throws were saved, and there was no second warning. The same happens to a
  flower that's won in the election itself.
- *Ballots.* With no save, fill storage and throw 40° at 80%. At Millstone, with 3 ballots, make room,
  wait 30 seconds and reload. The pair should be at Millstone with 3 ballots and the Musk Rose.
  **They're at Apricot Terrace with 0, and nothing is saved.**

**2. The heading of "Start again?" is printed on top of its text.** Press "Start again", at 390 by 800,
1000 by 640 or 1366 by 768. The two should be clear of each other. Their boxes overlap by 8 pixels, so
the heading's letters touch those of "This election will be called off". It can still be read.

### For the owner to decide

README.md or a claim names each of these gaps. Each was tried, and could hurt a player.

- **A miss can be called just before a catch.** At The House Beyond, 82° at 82% is called a miss a
  thirtieth of a second before the box would have reached the ring. Nine throws there are that close,
  to within a tenth of a second. Left to tumble, 467 of its misses would be caught, and 616 at The Dry
  Brook and 403 at The Greatest Peak would land, though mostly seconds later. Should they be waited for?
- **A lone dissenter can read the returns.** Apricot Terrace always splits 2 to 1, and Millstone 4 to 1,
  so the odd voter learns how all the others voted. Is secrecy from an onlooker enough?
- **One bad entry costs the whole album.** `{"flowers":["aster","aster","x"],"reached":"hall"}` is
  written over about three seconds after the page opens, unasked, and no copy is kept. A reload then
  removes the report, though README.md says that it stays until the album is next closed. A test expects
  that. Should the album be rescued, or left alone as a damaged journey is?
- **A journey that can't be read stops all saving of the journey** until "Start again", even if it's
  only `{}`, which has no ballot to protect. The page does say so.
- **A tab that couldn't save loses to any save in another.** One with 8 unsaved ballots went on to 14
  after a second tab had made one throw, and a reload then gave 0. The warning was showing.
- **Two tabs that write at once can lose a write.** Two throws at the same moment were counted as one in
  2 tries of 6. No ballot or flower was seen to be lost that way.
- **Clearing the site's data** empties the journey and the album in an open tab, with no word on the page.

### What else was tried, and held

The built site was driven in Chromium, by mouse, touch and keys.

- All fourteen listed throws, and each a degree off either way.
- Some 4,000 random steps in pairs of tabs, with visits, dialogs, reloads and resizes. The tabs agreed,
  no ballot or flower was lost, and nothing panicked.
- Two tabs sharing a poll, and racing to the hall. They always declared the same winner.
- Killing the browser during a poll, and just after "Start again". Storage that's refused altogether.
  Leaving the page and coming back. Damaged saves, and counts of throws up to 2^56 and beyond.
- The result and the returns in 33 windows, with and without a touch screen, and in dark mode. A press
  outside the sheet doesn't reach "Hold another election". In a few short windows, such as 750 by 342,
  the result scrolls once the keys' line shows.
- Letting go outside the picture, and pressing a second mouse button during a pull.

Outside the browser, all 14,661 throws were made on arriving at each of the fifteen stages. Neither of
the pair jumped or entered the rock, and the mule stayed in sight on a laptop and an upright phone.

### What the claims permit

These four slips were put into a copy together, and `stet prove` still passed. None is in the program.

- A press meant to let go of a swing sends the election back to Apricot Terrace (outing.stet).
- Opening the album at the hall calls another election.
- The Blue Poppy wins however the lot falls.
- The album opens a stage that hasn't been passed.

Two others were refused: wiping the save from another handler by its slot, and by `localStorage`. From
reading it, the claim about a missed swing shows that the pair cross, but not that they catch the ring.
