# Notes

## Rules that must always hold
1. I can always get from my starting word to my destination.
2. Every step changes exactly one letter and lands on a listed word. Any such step is allowed, and any other costs me nothing.
3. If I'm the first to make a step, that road is mine, in both directions, for the whole race.
4. In one journey I pay for someone's road exactly once, however often I use it, and its owner gets that whole toll. What I've paid never changes the price for anyone else, or for my next journey. Nobody else's move ever costs me a coin.
5. Nobody else is told my destination until I reach it or the race is over, though they're free to guess it. If I give it up, they're never told it or its cheapest cost, and it has no bearing on my next deal. My hint or pass tells nobody else anything of my destination, and tells me nothing of theirs. Whoever takes my name after I leave counts as someone else.
6. The route that I'm shown when I finish or pass is one that I could have taken, and there was none cheaper. It's priced as of the moment that I was dealt the journey, and of equally cheap routes it's a shortest.
7. A race has two to six players.
8. If I follow hints all the way, and nobody else builds a road meanwhile, I arrive in just the steps, and having spent just the coins, that the first hint said. No way was cheaper.
9. My hint or pass changes no road, and nobody else's coins, prices, place or journey.
10. My log has each journey that I've finished or passed in this race, once and in order, with the steps, coins and hints that it really took.
11. Asking for a log costs nothing and changes nothing, and nobody else hears of it.
12. If I keep reading, nothing that another player does gets me disconnected or makes me miss a message. There are two exceptions to playing on undisturbed:
    - A client that takes none of its waiting mail for a minute is dropped, and a very slow reader may look like one. Its system reports reading in steps of up to 360 KB, so that can happen to someone who is far behind and reads under 6 KB a second.
    - While memory is short, which is from about 70% used, a room's commands wait for its slowest reader. Only then can a client that has stopped reading hold up its room, for the minute until it's dropped.
13. A table of scores shows me, unless I've left, at the word that I last stepped to or was last told that I'm at.
14. A word is read the same way whether it's in the list or I type it, with its marks composed or apart. The exception is a line of over 256 bytes, which is too long even if it's a listed word with its marks apart. Every listed word fits when it's composed.

## Other rules that a player would notice
### Words
- Words may be of any alphabet, and accents matter. An accent, a vowel sign or a tone mark is part of the letter before it, so ọ́ and का are each one letter.
- Case doesn't matter. It follows Unicode's default rules, but for İ, which is i. So Turkish KIZ is read as kiz and not kız, and German FUSS isn't fuß.
- A line of the list is skipped if it has anything but letters, has just one, or is over 200 bytes, and is then like any other unlisted word. A list with no step left is refused at startup.

### Journeys
- All of a race's journeys begin and end in one random district of up to 24 connected words, so that players meet. Steps may go anywhere in the list.
- A journey can be made in one to five steps, and usually takes three or more.
- After an arrival or a pass, a fresh journey moves the player to a new starting word. If the district has room, it's one that nobody stands on, including that player. An arrival that ends the race is dealt none.
- A step on a road that's already paid for counts as a step, and adds nothing to what was spent. The step that arrives belongs to the journey that it finishes.
- Wherever steps are priced, the reader's paid roads have a line for each owner, just before the place of that owner's toll line.

### Races
- Each race begins with fresh coins and passes, empty logs and no roads. When it ends, everyone is shown the journeys that players were then on.
- A player who leaves or is disconnected is out of that race, and can't win it, unless its time had already run out. Their roads still collect tolls. The race ends if only one player is left.
- Someone who joins during a race watches it, even under the name of a player who left. They count toward the room's six.
- `/log NAME` finds whoever was dealt into the race under that name. Any other NAME, even one that nobody could have, gets "Nobody of that name is in this race."
- A watcher's bare `/log` is answered as their `/look` is. With no race on, or after the deadline, both forms are answered as `/scores` is.

### Connections
- A name or a room is up to 16 ASCII letters or digits, and is shown in lower case. Nobody can be named "you".
- After a burst of 20, a room lets in one person a second, and asks the rest to try again.
- At the name prompt, `/quit` gets "Goodbye." and closes the connection, and `/help` gets the help and then the prompt again. Any other command there is a bad name. A client that's silent there for a minute is disconnected.
- After a burst of 50, a player's commands are slowed to 10 a second, but their news isn't.
- A line of over 256 bytes, not counting its ending, gets "That line is too long." once, even at the name prompt, and none of it is acted on. Up to 8,192 bytes, nobody else hears of it, and it counts as one command toward a player's pace. Over that, its sender is disconnected.
- A last line with no line ending is ignored, since it may be half typed.
- A connection that begins as an HTTP request is closed with no reply, however long that line is, so that a web page can't make its visitor's browser join a room.
