# Toll Roads Between Words

A word-ladder race where the first player to make a step owns it and charges everyone who follows. It's a TCP server, for players with a plain line-by-line client.

## Run it
    stet build
    tmp/main --listen 127.0.0.1:7000 --words words.txt

words.txt has 1,406 common four-letter words. Any UTF-8 file with a word on each line will do. Words of one letter are skipped, since each is a step from every other and they make no ladder. A letter with its marks, such as का, is one letter. A race ends when someone finishes five journeys, or after ten minutes, and `--journeys 3 --time 5m` changes those. To let other machines in, listen on `0.0.0.0:7000`. There are no passwords and no encryption, and nothing is saved.

## Play it
Connect, as with `nc 127.0.0.1 7000`, and type your name. Once two to six of you are in the room, anyone can type `/start`. For a room of your own, type its name after yours, as in `ann attic`.

There are no turns. Type a word to step to it. You begin with 10 coins, and each journey that you finish wins 10 more. The richest player wins.

| A step that is | Costs |
|-|-|
| new | 1 coin, and becomes your road |
| your road | nothing |
| someone else's road | 3 coins, paid to them |
| a road that you've paid for in this journey | nothing, in either direction |

    You're at card, bound for cold, with 8 coins.
      yours, free: ward
      ann's, toll 3: cord
    cord
    You paid ann 3 for card > cord.

You pay for a road once in a journey, and each fresh journey begins with nothing paid. If you can't afford a toll, you go into debt, which has no limit. So a friend can still hand over one toll for each road in each journey.

`/look` shows where you are, and `/look WORD` prices the steps from any word, so you can plan a detour. There are also `/scores`, `/help` and `/quit`. NOTES.md has the finer rules.

## How it's checked
**Proved,** under the numbers of the rules in NOTES.md:
1. Dealing always finds a journey. Its two ends differ, and at most five legal steps join them. A finisher's next journey starts on a word that nobody stands on, if the district has one (src/journeys.stet, src/race.stet).
2. A step is accepted exactly when it changes one letter and lands on a listed word. A refused step changes nothing. Every step between listed words keeps at least one letter (src/race.stet, src/words.stet).
3. A race begins with no roads. A new step becomes the mover's, has the same owner in both directions, and never changes hands (src/roads.stet, src/race.stet).
4. The first use of someone else's road in a journey costs one toll, which goes to the owner in full. For the rest of that journey, the road is free to that player in both directions. During a race, only a step changes anyone's coins. Nobody's command, joining or leaving takes a coin from another player, moves them or changes their journey (src/race.stet, src/room.stet).
5. While a race goes on, nothing that a room tells someone depends on a destination that another player has yet to reach. That covers joining, leaving, each command, each refusal and the deal itself, and those who only watch (src/secrecy.stet).
6. The route that's kept for a finisher is made of legal steps, joins their journey's two ends, has no word twice and costs what it says. At the prices of the deal, no route in the whole list was cheaper, and none as cheap was shorter. The finisher never paid less, even by going back over roads that they'd paid for (src/links.stet, src/routes.stet, src/race.stet).
7. A race has two to six seats, and a room has at most six people.
8. Paying a toll changes no price for anyone else. A race, and each fresh journey, begins with nothing paid (src/race.stet).

A room also finishes every command without a panic, including a step that ends in a fresh deal. The exceptions are running out of memory, overflowing a player's 64-bit counts, and a panic inside the library's `Table.put`, which stores a road or a paid toll.

**Where the proofs stop:**
- They cover one room, from the parsed word list and a parsed command to the letters that it addresses by name. They assume the claims of Stet's libraries.
- They share the code's prices, and its test of which characters are marks on a letter (src/letters.stet). A mistake in those is left to the tests.
- They say nothing of what a message's words mean, such as that the line about the cheapest route prints the route that was kept.
- The proof of secrecy leaves out how long a reply takes, and the letters of an event that ends the race or comes just after its deadline. It treats the district and everyone's starting words as public, and doesn't say that a destination is hard to guess. Each is a word of the district that has few letters in common with its start, and a small list may have only one. On words.txt, someone who keeps track of a long race can guess about one in three.

**Only tested:**
- Reading the word list and players' lines, the wording of messages, the prices that `/look` lists, and how a race ends and who wins.
- That a connection acts under its own name and from its own seat, and gets just the letters for that name in its room.
- That a player who keeps reading stays connected whatever the others do, and how fast a room lets people in.
- That journeys are usually three steps or more, and avoid other journeys' starts.
- Players who join or step at the same moment, on a simulated network.
- A six-player race on real sockets, with all 456,976 strings of four letters as the list (test/run.stet). On that list, starting a race holds up the server for about a second.

Tests also compare routes and coins with slow models, and play generated games beside twins that have other destinations.
