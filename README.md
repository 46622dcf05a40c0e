# Toll Roads Between Words

A word-ladder race where the first player to make a step owns it and charges everyone who follows. It's a TCP server, for players with a plain line-by-line client.

## Run it
    stet build
    tmp/main --listen 127.0.0.1:7000 --words words.txt

words.txt has 1,406 common four-letter words. Any UTF-8 file with a word on each line will do. Words of one letter are skipped, since each is a step from every other and they make no ladder. A letter with its marks, such as का, is one letter. A race ends when someone finishes five journeys, or after ten minutes, and `--journeys 3 --time 5m` changes those. To let other machines in, listen on `0.0.0.0:7000`. There are no passwords and no encryption, and nothing is saved.

Words that differ in the same one place are all a step from each other, so a group of n of them takes about 4n² bytes. 5,000 two-character words with the same first character take 100 MB, and 10,000 take 400 MB. There's no limit on that, since you choose the list.

What a player has yet to read waits in memory, so nobody is dropped for being sent a lot. A client that takes nothing for a minute is dropped. If memory runs short, a room waits for its slowest reader. The memory is the machine's or the container's, unless you set a limit, as in `STET_MEMORY=1G`.

## Play it
Connect, as with `nc 127.0.0.1 7000`, and type your name. Once two to six of you are in the room, anyone can type `/start`. For a room of your own, type its name after yours, as in `ann attic`. Anyone who knows a room's name can join it.

There are no turns. Type a word to step to it. You begin with 10 coins, and each journey that you finish wins 10 more. Everyone sees every step, and each finisher's cheapest route. The richest player wins, and those who are equally rich share the win.

| A step that is | Costs |
|-|-|
| new | 1 coin, and becomes your road |
| your road | nothing |
| someone else's road | 3 coins, paid to them |
| a road that you've paid for in this journey | nothing, in either direction |

    You're at card, bound for cold, with 8 coins.
      yours, free: ward
      ann's, toll 3: cord
    cord
    You paid ann 3 for card > cord.

You pay for a road once in a journey, and each fresh journey begins with nothing paid. If you can't afford a toll, you go into debt, which has no limit. So a friend can still hand over one toll for each road in each journey, including one that they pass.

`/look` shows where you are, and `/look WORD` prices the steps from any word, so you can plan a detour. There are also `/scores`, `/help` and `/quit`, and the last two work before you have a name. NOTES.md has the finer rules.

### If you're stuck
`/hint` tells you your best next step, at your own prices now. Of equally cheap ways it takes a shortest, and then the next word that's first by code point.

    /hint
    Hint: go to card. The cheapest way from here costs 3, in 3 steps. You have 7 coins.

It costs 3 coins, which go to nobody and may put you in debt. The others hear only that you took one. Until your next step or fresh journey, asking again is free, isn't counted and is told to nobody else. Hints aren't part of what a journey spent, but its arrival says how many you took, and is never "Perfect!".

`/pass` gives up your journey, twice a race at most. It costs, wins and refunds nothing, doesn't count as a finished journey, and leaves roads with their owners. You alone are shown the cheapest route. Then you're dealt a fresh journey with no steps, hints or paid roads, which on a tiny list may be the same one. The others hear only where you start again.

### Looking back
`/log` lists the journeys that you've finished or passed in this race, oldest first. Steps, spending and hints are counted as in an arrival, and "cheapest" is the cost of the route that was shown when the journey ended. Asking is free, and nobody else hears of it.

    /log
    bo's journeys:
      1. ward to cold: 3 steps, spent 9, cheapest 3, 1 hint
      2. warm to cold: 1 step, spent 3, cheapest 12, 2 hints, passed

`/log NAME` lists another player's, even if they've left, and watchers may use it too. A destination that was given up stays secret, and so does its cheapest cost. So anyone but bo sees his second line as:

      2. warm to (secret): 1 step, spent 3, 2 hints, passed

## How it's checked
**Proved,** under the numbers of the rules in NOTES.md. A race's *district* is the group of up to 24 connected words where all its journeys begin and end.
1. Dealing always finds a journey. Its two ends differ, and at most five legal steps join them. No step leaves you unable to reach your destination. When you're dealt a fresh journey, you start on a word that nobody stands on, if the district has one (src/journeys.stet, src/race.stet).
2. A step is accepted exactly when it changes one letter and lands on a listed word. A refused step changes nothing. Every step between listed words keeps at least one letter (src/race.stet, src/words.stet).
3. A race begins with no roads. A new step becomes the mover's, has the same owner in both directions, and never changes hands (src/roads.stet, src/race.stet).
4. The first time that you use someone else's road in a journey, you pay one toll, which goes to the owner in full. For the rest of that journey, the road is free to you in both directions. Paying changes no price for anyone else, and a race, and each fresh journey, begins with nothing paid. During a race, only a step or a hint changes anyone's coins. Nobody else can take a coin from you, move you or change your journey, by a command or by joining or leaving (src/race.stet, src/room.stet).
5. While a race goes on, nothing that another player or a watcher is told depends on where you're bound, or on a destination that you gave up. That covers the deal, joining, leaving, and every command and refusal. After a pass, only your log remembers that destination, and the announcement that ends a race uses nothing from the logs (src/race.stet, src/secrecy.stet).
6. The cheapest route for a journey that you finish or pass joins its two ends by legal steps, has no word twice and costs what it says. At the prices when you were dealt it, no route in the whole list was cheaper, and none as cheap was shorter. You can't finish for less, even by going back over roads that you've paid for (src/links.stet, src/routes.stet, src/race.stet).
7. A race begins with two to six players, and a room has at most six people.
8. A hint always finds a way of legal steps, which costs what it says. At your prices then, no way is cheaper, none as cheap is shorter, and ties go to the next word that's first by code point. Its step is accepted. If you follow hints to the end, and nobody else changes your prices, you arrive in just the steps, and for just the coins, that the first one said (src/routes.stet, src/race.stet, src/hints_proof.stet).
9. Your hint or pass changes no road, and nothing of another player's. Buying a hint costs 3 coins and is counted, unless you've bought one since your last step or deal. It adds nothing to what the journey spent. You begin a race with two passes. A pass uses one, and changes neither your coins nor your finished journeys. With none left, it changes nothing (src/race.stet, src/room.stet).
10. A race begins with empty logs. Each time that you finish or pass a journey, one entry is added to the end of your log. It has the journey's two ends, its cheapest cost, and the steps, spending and hints that were counted on the way. Nothing else changes a log (src/race.stet).
11. Asking for a log changes nothing in the room, and only the asker is told anything. The exception is a race whose time has already run out, which any command ends (src/room.stet).

Of rule 13, it's proved that a step leaves you on the word that you stepped to, unless it finishes a journey and you have more to make (src/race.stet). That you're told of each fresh start, and that a table prints your place, is only tested.

A room also finishes every command without a panic. The exceptions are running out of memory, overflowing a player's 64-bit counts, and a panic inside the library's `Table.put`, which stores a road or a paid toll.

**Where the proofs stop:**
- They cover one room, after the word list and a player's line have been read, and before its messages are sent. They assume the claims of Stet's libraries.
- They say what buying a hint or making a pass does, but not that typing `/hint` or `/pass` does it. So it's only tested that you're charged for `/hint`, and that it's counted in your arrival and your log. That neither command touches a road or another player, or gives a destination away, is proved.
- They don't say that a message shows the right thing. It's only tested that an arrival prints the cheapest route, that `/hint` prints the way that was found, and that `/log` prints the named player's entries.
- They take from the code the price of a road and a toll, the prize, the starting coins, and which characters are marks on a letter (src/letters.stet). A mistake in those is left to the tests.
- The proof of secrecy leaves out how long a reply takes. It also leaves out what's said as a race ends, except that the announcement uses no log.
- A secret destination may still be easy to guess. The proof treats the district and everyone's starting words as public. A destination is a word of the district that has few letters in common with its start, and a small list may have only one. On words.txt, someone who keeps track of a long race can guess about one in three.

**Only tested:**
- Reading the word list and players' lines, including long lines, the name prompt, and that a word is read alike in both (rule 14).
- The wording of messages, the prices that `/look` lists, and how a race ends and who wins.
- That a connection acts under its own name and from its own seat, and gets just the messages for that name in its room.
- That a player who keeps reading stays connected and misses nothing, whatever the others do (rule 12), and that one who stops is dropped. Besides simulated floods, that's tried on real sockets, with 10,000 near-identical words (test/dense.stet), and with more mail than the server has memory for (test/late_readers.stet).
- How fast a room lets people in.
- That journeys are usually three steps or more, and avoid other journeys' starts.
- Players who join, step, ask for hints, pass or read logs at the same moment, on a simulated network.
- A six-player race on real sockets, with all 456,976 strings of four letters as the list (test/run.stet). On that list, starting a race holds up the server for about a second, and each pass or hint, even a free one, for up to a third of a second.

Tests also compare routes, hints, coins and logs with slow models, follow hints to the end while another player moves, and play generated games beside twins that have other destinations.
