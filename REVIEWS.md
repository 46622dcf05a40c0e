# Reviews

## 2027-01-07, at 137767b
Two bugs, both on unusual word lists. None was found in `/log`, or on words.txt.

### Bugs, worst first
**1. On a very dense list, players who are reading are thrown out of the race, and another wins it.**
- **Input:** the list of 10,000 two-character words that README.md says will load: 一 followed by each of U+4E00 to U+750F. ann and bo join a room, and read everything as it arrives. ann types `/start`. At the same moment or 50 ms later, bo types `/start` too. A `/pass` from bo does as well.
- **Right answer:** the race begins, bo is told "A race is on already.", and both play on. NOTES.md disconnects a client that "stops reading", and README.md says that a player who keeps reading stays connected whatever the others do.
- **What it did:** bo gets his journey, then "You fell too far behind.", and is disconnected. ann is told "ann wins!" before anyone has stepped. With a third player, cy, who types nothing, both bo and cy are thrown out. Each of these happened in 5 tries of 5. With 9,000 such words, none did.

**2. İ typed as I and a combining dot isn't read as i.**
- **Input:** a list of İKİ and İLİ, with each İ written as U+0049 U+0307. A player types `/look İKİ`, with just the bytes that the list has.
- **Right answer:** "From iki: ili". NOTES.md says that İ is i, and the list's own line was read as iki. `/look iki` gets that answer, and so does İKİ written with U+0130. Other letters are accepted in either form, such as É written as U+0045 U+0301.
- **What it did:** "That isn't in the word list." It's the same if the list uses U+0130.

### For the owner to decide
- **A friend can still decide who wins.** README.md names this gap, and unlimited debt is settled, but here is its size. On words.txt, bo followed ann over 30 new roads. Within seven seconds she had 70 coins and no journeys, and he had -82. Someone who finishes all five journeys and collects no tolls has under 60. Rooms are open, so the friend can be ann's own second connection.
- **`/log NAME` hides where a passed journey was bound,** which the ticket doesn't ask for. It works as NOTES.md's open question says, and that still needs an answer.

### What was tried, on the built server
- 48 random games of two to five players, on words.txt and three tiny lists, against a separate model: 5,760 commands, and 1,243 finished or passed journeys. Coins, prices, hints, cheapest routes and every log agreed, including those read by a watcher who took a departed player's name.
- A log of over 1,700 entries, read 200 times while others stepped and read it too.
- Names and lines at their limits, names such as `GET attic`, a command typed in two parts while news arrived, silence before a name, a race's deadline, and a shutdown during a race.
- Turkish, Greek, French and Korean words. Lists that were empty, repeated, cut short inside a character, not UTF-8, or had a byte order mark and CR LF. Extreme values of `--time` and `--journeys`.
- 50 hints at once on all 456,976 strings of four letters, which held up another room for a second, as the owner has accepted. README.md's figures for memory on dense lists are right.

### What's called proved
README.md said that the proofs reach from a parsed command to its messages, and that a hint's price is proved. But no claim says that `/hint` charges anyone: in a scratch copy whose `/hint` was free and never counted, all 265 claims were still proved. The committed program does charge. README.md now lists that link, and the same one for `/pass`, as only tested.
