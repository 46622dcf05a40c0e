# Toll Roads Between Words

A word-ladder race where the first player to make a step owns it and charges everyone who follows. It's a TCP server, for players with a plain line-by-line client.

## Run it
    stet build
    tmp/main --listen 127.0.0.1:7000 --words words.txt

words.txt has 1,406 common four-letter words. Any UTF-8 file with a word on each line will do. A race ends when someone finishes five journeys, or after ten minutes, and `--journeys 3 --time 5m` changes those. To let other machines in, listen on `0.0.0.0:7000`. There are no passwords and no encryption, and nothing is saved.

## Play it
Connect, as with `nc 127.0.0.1 7000`, and type your name. Once two to six of you are in the room, anyone can type `/start`. For a room of your own, type its name after yours, as in `ann attic`.

There are no turns. Type a word to step to it. You begin with 10 coins, and each journey that you finish wins 10 more. The richest player wins.

| A step that is | Costs |
|-|-|
| new | 1 coin, and becomes your road |
| your road | nothing |
| someone else's road | 3 coins, paid to them |

    You're at card, bound for cold, with 8 coins.
      yours, free: ward
      ann's, toll 3: cord
    cord
    You paid ann 3 for card > cord.

`/look` shows where you are, and `/look WORD` prices the steps from any word, so you can plan a detour. There are also `/scores`, `/help` and `/quit`. NOTES.md has the finer rules.

## How it's checked
**Proved,** for calls that return (src/race.stet, src/roads.stet, src/journeys.stet and src/words.stet):
- Every player's destination can be reached from their starting word, by one-letter changes through listed words.
- A step is accepted exactly when it changes one letter and lands on a listed word. A refused step changes nothing.
- A race begins with no roads. A new step becomes the mover's, has the same owner in both directions, and never changes hands.
- A step costs the mover its price once, and a toll goes to the owner in full. It never takes coins from another player, moves them or changes their journey.
- A race has two to six seats, and a room has at most six people.

**Only tested:**
- That the route shown is a real one and the cheapest, against a slow model.
- That destinations stay secret, over generated games.
- That dealing always finds a journey, on generated lists. If it didn't, that player's connection would end, and the race would stay as it was before their command.
- Reading the word list and players' lines, matching a connection to its seat, the steps that `/look` lists, the wording of messages, and how a race ends and who wins.
- Players who join or step at the same moment, on a simulated network.
- A six-player race on real sockets, with all 456,976 strings of four letters as the list (test/run.stet). On that list, starting a race holds up the server for most of a second.
