# Reviews

## 2027-01-07, at 137767b
Two bugs, both on unusual word lists. None was found in `/log`, or on words.txt.

### Bugs, worst first
**1. On a very dense list, players who are reading are thrown out of the race, and another wins it.**
- **Input:** the list of 10,000 two-character words that README.md says will load: 一 followed by each of U+4E00 to U+750F. ann and bo join a room, and read everything as it arrives. ann types `/start`. At the same moment or 50 ms later, bo types `/start` too. A `/pass` from bo does as well.
- **Right answer:** the race begins, bo is told "A race is on already.", and both play on. NOTES.md disconnects a client that "stops reading", and README.md says that a player who keeps reading stays connected whatever the others do.
- **What it did:** bo gets his journey, then "You fell too far behind.", and is disconnected. ann is told "ann wins!" before anyone has stepped. With a third player, cy, who types nothing, both bo and cy are thrown out. Each of these happened in 5 tries of 5. With 9,000 such words, none did.

**2. İ typed as I and a combining dot isn't read as i.**
- **Input:** a list of İKİ and İLİ, with each İ written as U+0049 U+0307. A player types `/look İKİ`, with just the bytes that the list has.
- **Right answer:** "From iki: ili". NOTES.md says that İ is i, and the list's own line was read as iki. `/look iki` gets that answer, and so does İKİ written with U+0130. Other letters are accepted in either form, such as É written as U+0045 U+0301.
- **What it did:** "That isn't in the word list." It's the same if the list uses U+0130.

### For the owner to decide
- **A friend can still decide who wins.** README.md names this gap, and unlimited debt is settled, but here is its size. On words.txt, bo followed ann over 30 new roads. Within seven seconds she had 70 coins and no journeys, and he had -82. Someone who finishes all five journeys and collects no tolls has under 60. Rooms are open, so the friend can be ann's own second connection.
- **`/log NAME` hides where a passed journey was bound,** which the ticket doesn't ask for. It works as NOTES.md's open question says, and that still needs an answer.

### What was tried, on the built server
- 48 random games of two to five players, on words.txt and three tiny lists, against a separate model: 5,760 commands, and 1,243 finished or passed journeys. Coins, prices, hints, cheapest routes and every log agreed, including those read by a watcher who took a departed player's name.
- A log of over 1,700 entries, read 200 times while others stepped and read it too.
- Names and lines at their limits, names such as `GET attic`, a command typed in two parts while news arrived, silence before a name, a race's deadline, and a shutdown during a race.
- Turkish, Greek, French and Korean words. Lists that were empty, repeated, cut short inside a character, not UTF-8, or had a byte order mark and CR LF. Extreme values of `--time` and `--journeys`.
- 50 hints at once on all 456,976 strings of four letters, which held up another room for a second, as the owner has accepted. README.md's figures for memory on dense lists are right.

### What's called proved
README.md said that the proofs reach from a parsed command to its messages, and that a hint's price is proved. But no claim says that `/hint` charges anyone: in a scratch copy whose `/hint` was free and never counted, all 265 claims were still proved. The committed program does charge. README.md now lists that link, and the same one for `/pass`, as only tested.

## 2027-01-07, second review, at 6f4a766
One small new bug, which shows in ordinary play, and a second way to meet bug 1 above. The code hasn't changed since that review, so both of its bugs are still open.

### Bugs, worst first
**3. The closing table puts the finisher on the wrong word.**
- **Input:** the list cold, cord, card, ward, warm, with `--journeys 1`. ann and bo join, and ann types `/start`. She's dealt warm to cold, and types ward, card, cord and cold.
- **Right answer:** her row says that she's at cold. That's her last step, as the arrival just above the table says. The race is over, so she's told of no fresh journey.
- **What it did:** everyone is shown `  ann        16         1  ward`, or cord in other tries. The word was wrong in 20 races of 20. It was also wrong in 10 of 10 on words.txt with the default options, as when ann arrived at veto and was shown at bits. Her coins and the winner were right.

**Bug 1 again: a burst of ordinary commands also throws out a player who's reading.** This takes words far longer than any language's, so it matters mainly as a second check for whoever fixes bug 1.
- **Input:** a list of two words, which are 200 a's, and 199 a's and a b, with `--journeys 1`. Six players join, and read everything as it arrives. Two of them each send `/start`, the first word and the second, 16 times over, at once. That's 48 lines each, within the burst of 50.
- **Right answer:** everyone stays connected, as README.md says of a player who keeps reading.
- **What it did:** someone got "You fell too far behind." in 4 tries of 10. With five senders and words of 100 letters it was 3 of 10, and with 60 letters or fewer, none.

### For the owner to decide
- **One stranger can keep people out of a room that has free seats.** NOTES.md lets in one person a second. A script that kept joining ann's room and leaving took nearly every turn, and bo was told "Too many have just joined that room. Try again in a second." in 11 tries of 12. They can move to another room, but anyone can do this to the default one.
- **One accidental paste loses the race.** As NOTES.md says, a line of 257 bytes disconnects its sender, and nobody gets a seat back. With two players, the other won at once. Any shorter mistake is forgiven.

### What was tried, on the built server
- 12,000 six-player races dealt on words.txt. Every destination was two to five steps away, and 99.5% were three or more. No two players began on the same word, no seat was noticeably favored, and memory stayed at 4 MB.
- 7,000 rooms racing at once, in 328 MB. Every race ended when its time ran out.
- An eight-minute race of 24,254 journeys among five players. A sixth never read, and was dropped without harm to the others.
- A client that closes its sending side or hangs up with commands waiting, `/quit` and an instant return under the same name, a full server, and 100 nameless clients flooding it during play.
- Telnet's control bytes, Unicode spaces, HTTP and TLS openings in mid-session, and Thai and Greek words.
- A list of 2.4 million words, which loaded in 25 seconds and 1 GB, and one of 20,902 near-identical words. A list reached through a link or a pipe, and one overwritten while in use.
- SIGTERM while a player was being slowed, SIGINT, SIGHUP and SIGKILL during a race, a restart on the same port, a port in use, and listening on IPv6.

As its issue asked, this review didn't check what README.md calls proved.
