# Toll Roads Between Words

This is a server for a word-ladder race among two to six players. Each player gets a starting word and a secret destination, and travels by changing one letter at a time, as when cold becomes cord. The first player to make a step owns it as a road, and charges everyone who follows. Players connect with any plain line-by-line client, such as `nc`.

## A first race
Build the server, and start it on a list of five words:

    stet build
    printf '%s\n' cold cord card ward warm > tmp/five.txt
    tmp/main --listen 127.0.0.1:7000 --words tmp/five.txt

In each of two other terminals, run `nc 127.0.0.1 7000`. Type `ann` in the first, and then `bo` in the second. Each player is greeted with a list of the commands. From there on, this is what ann sees, where `>` at the start of a line marks what she types. bo makes one step, by typing `ward`.

    > /start
    ann starts a race, with ann at cold, bo at warm.
    It ends when someone finishes 5 journeys, or in 10:00. The richest player wins.
    Your secret journey: cold to warm.
    You're at cold, bound for warm, with 10 coins.
      new, 1 coin: cord
    > cord
    You built cold > cord.
    You're at cord, bound for warm, with 9 coins.
      new, 1 coin: card
      yours, free: cold
    bo built warm > ward.
    > card
    You built cord > card.
    You're at card, bound for warm, with 8 coins.
      new, 1 coin: ward
      yours, free: cord
    > ward
    You built card > ward.
    You're at ward, bound for warm, with 7 coins.
      yours, free: card
      bo's, toll 3: warm
    > warm
    You paid bo 3 for ward > warm.
    * ann got from cold to warm in 4 steps, spent 6 and wins 10.
    * The cheapest route cost 4: cold > cord > card > ward > warm

She is then dealt a fresh journey, and the race goes on. The deal is random, so your journeys may differ from these. This one comes up about one time in three, and any other runs along the same five words.

## Hosting
For a real game, use `--words words.txt`, which has 1,406 common four-letter words. Any UTF-8 file with a word on each line will do. A race ends when someone finishes five journeys, or after ten minutes, and `--journeys 3 --time 5m` changes those.

To let other machines in, listen on `0.0.0.0:7000`. There are no passwords and no encryption, and nothing is saved.

## Playing
Connect, and type your name to join the main room. For a room of your own, type its name after yours, as in `ann attic`. Anyone who knows a room's name can join it. Once two to six of you are in the room, anyone can type `/start`.

There are no turns. Type a word to step to it. You begin with 10 coins, and each journey that you finish wins 10 more. Everyone sees every step, and the cheapest route that each finisher could have taken. The richest player wins, and those who are equally rich share the win.

| A step that is | Costs |
|-|-|
| new | 1 coin, and becomes your road |
| your road | nothing |
| someone else's road | 3 coins, paid to them |
| a road that you've paid for in this journey | nothing, in either direction |

Each fresh journey begins with nothing paid. If you can't afford a toll, you go into debt, which has no limit. So a friend can hand you one toll for each of your roads in each of their journeys, including one that they pass.

`/look` shows where you are, and `/look WORD` prices the steps from any word, so you can plan a detour. `/scores` shows everyone's coins and the time left, `/help` lists the commands, and `/quit` leaves. NOTES.md has the finer rules.

### If you're stuck
`/hint` tells you your best next step, at your own prices now. Of equally cheap routes it takes a shortest, and then the next word that's first by code point.

    > /hint
    Hint: go to card. The cheapest way from here costs 3, in 3 steps. You have 7 coins.

A hint costs 3 coins, which go to nobody and may put you in debt. The others hear only that you took one. Until your next step or fresh journey, asking again is free, isn't counted and is told to nobody else. Hints aren't part of what a journey spent, but its arrival says how many you took. Only a journey that's made at the cheapest cost, with no hint, is called "Perfect!".

`/pass` gives up your journey, twice a race at most. It costs, wins and refunds nothing, doesn't count as a finished journey, and leaves roads with their owners. You alone are shown the cheapest route. Then you're dealt a fresh journey with no steps, hints or paid roads, which on a tiny list may be the same one. The others hear only where you start again.

### Looking back
`/log` lists the journeys that you've finished or passed in this race, oldest first. Steps, spending and hints are counted as in an arrival, and "cheapest" is the cost of the route that was shown when the journey ended.

    > /log
    bo's journeys:
      1. ward to cold: 3 steps, spent 9, cheapest 3, 1 hint
      2. warm to cold: 1 step, spent 3, cheapest 12, 2 hints, passed

`/log NAME` lists another player's, even if they've left, and someone who is only watching may use it too. A destination that was given up stays secret, and so does its cheapest cost. So anyone but bo sees his second line as:

      2. warm to (secret): 1 step, spent 3, 2 hints, passed

## Limits
The server puts no limit on the word list, since the host chooses it, but an unusual one has its costs:
- Words that differ in the same one place are all a step from each other, so a group of n of them takes about 4n² bytes. 5,000 two-character words with the same first character take 100 MB, and 10,000 take 400 MB.
- With all 456,976 strings of four letters as the list, starting a race holds up the server for about a second. Each pass or hint, even a free one, holds it up for as much as a third of a second.

What a player has yet to read waits in memory, so nobody is dropped for being sent a lot. A client that takes nothing for a minute is dropped, and a very slow reader may look like one. If memory runs short, a room waits for its slowest reader. The memory is the machine's or the container's, unless you set a limit, as in `STET_MEMORY=1G`.

## What is proved
The compiler proves these for every game, when you run `stet prove`. The numbers are those of the rules in NOTES.md.
1. You're always dealt a journey that can be made in one to five legal steps, and no step leaves you unable to finish it. A fresh one starts on a word that nobody stands on, if the race's district of up to 24 words has one.
2. A step is accepted exactly when it changes one letter and lands on a listed word. A refused step changes nothing, and every step keeps at least one letter.
3. A race begins with no roads. A new step becomes the mover's road in both directions, and never changes hands.
4. You pay for someone else's road once in a journey, and its owner gets the whole toll. Paying changes no price for anyone else, or for your next journey. Nobody else can take a coin from you, move you or change your journey.
5. While a race goes on, nothing that anyone else is told depends on where you're bound, or on a destination that you gave up.
6. The cheapest route is made of legal steps, has no word twice and costs what it says. When you were dealt the journey, none was cheaper and none as cheap was shorter, and you can't finish for less.
7. A race begins with two to six players, and a room has at most six people.
8. A hint finds the best route at your prices, with ties broken as above. If you follow hints to the end, and nobody else changes your prices, you arrive in just the steps, and for just the coins, that the first one said.
9. Your hint or pass changes no road, and nothing of another player's. Buying a hint costs 3 coins, once between one step or deal and the next. You have two passes in a race, and using one changes neither your coins nor your finished journeys.
10. Your log begins empty. Each journey that you finish or pass adds one entry, with the steps, spending and hints that were counted on the way. Nothing else changes it.
11. Asking for a log changes nothing, and only the asker is told anything. The exception is a race whose time has run out, which any command ends.

Of rule 13, it's proved that a step leaves you on the word that you stepped to, unless it finishes a journey and you have more to make. A room also finishes every command without a panic, unless memory runs out, a 64-bit count overflows, or the library's `Table.put` panics.

### Where the proofs stop
- They cover one room, after the word list and a player's line have been read, and before its messages are sent. They assume the claims of Stet's libraries.
- They say what buying a hint or making a pass does, but not that typing `/hint` or `/pass` does it. So it's only tested that `/hint` is charged for and counted.
- They don't say that a message shows the right route, hint, log, price or place. That's only tested.
- They take from the code the price of a road and a toll, the prize, the starting coins, and which characters are marks on a letter. A mistake in those is left to the tests.
- The proof of secrecy leaves out how long a reply takes. It also leaves out what's said as a race ends, except that the announcement uses no log.
- A secret destination may still be easy to guess, since the proof treats the district and everyone's starting words as public. A small list may allow only one, and on words.txt, someone who keeps track of a long race can guess about one in three.

## What is only tested
`stet test --scripts` runs the tests, which are the only check of these:
- The word list and players' lines are read as described, and a word is read alike in both (rule 14).
- Messages are worded correctly and reach the right connection, which acts under its own name. Tables show players where they are (rule 13).
- A race ends when it should, and the right players win.
- A player who keeps reading stays connected and misses nothing (rule 12), and one who stops is dropped. Commands and joins are slowed as NOTES.md says.
- Journeys are usually three steps or more, and avoid other journeys' starts.
- Players can join, step, ask for hints, pass or read logs at the same moment.

The tests also compare routes, hints, coins and logs with slow models, and play generated games beside twins that have other destinations. The scripts in test/ play on real sockets, with the two largest lists above, and with more mail than the server has memory for.
