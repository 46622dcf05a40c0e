# Notes

## Open questions about the spec
- **What does a step cost?** The spec gives no prices. A new road costs 1 coin, a toll is 3, and your own road is free, so a detour can beat a toll.
- **Cheapest as of when?** Roads change hands from nobody to somebody during a journey. The route shown is the cheapest at the moment of the deal. Waiting never lowers a price, and a road is only free again to someone who has already paid to cross it, so the finisher could not have paid less.
- **How does a race end, and who wins?** It ends when someone has finished a set number of journeys, or time runs out. The richest player wins.
- **When has a client stopped reading?** When it has taken none of what's waiting for it for a minute. Its system reports reading in steps of up to 360 KB, so one that's far behind and reads under 6 KB a second can look the same, and be dropped.
- **What gives way when someone reads, but more slowly than their room makes news?** They can't be dropped (rule 13), so either their mail piles up or the others wait. It piles up until the server has used about 70% of its memory. From then on, a room's commands wait while anyone in it has mail unsent. Only then can a client that has stopped reading hold up its room, for the minute until it's dropped.
- **Is a word that takes over 256 bytes with its marks apart a word, or a line that's too long?** Rule 15 says the first, and the rule for long lines, "whatever it holds", the second. It's too long. A listed word has at most 200 bytes when composed, so it can always be typed that way. It takes some 85 accented letters or 28 Korean syllables to meet this.
- **Does "whatever it holds" cover a first line that's an HTTP request?** No. A connection that begins as a browser's does is closed with no reply, whatever the line's length, so that a web page can't make its visitor's browser join a room.

### Settled by the owner
- **Debt is unlimited.** A player who can't afford a toll goes into debt, so the owner is paid in full and nobody is cut off.
- **A secret destination is one that nobody is told.** Guessing it is fair play.
- **Rooms are open to anyone,** with no passwords. The delay in starting a race on a huge list is acceptable.
- **Case follows Unicode's default rules,** but for İ, which is i. So Turkish KIZ is read as kiz and not kız, and German FUSS isn't fuß.
- **Lists of near-identical words load, with no limit,** since the host chooses the list. README.md gives the cost in memory.
- **Repeated hints get no limit of their own,** even on a huge list, since the host chooses the list.
- **`/log NAME` keeps a passed journey's destination and cheapest cost for the passer alone.** Others see `  1. ward to (secret): 1 step, spent 1, passed`.
- **A friend can still hand over tolls, and a stranger can still crowd a room,** since rooms are open. Players can move to a room whose name they keep to themselves.
- **A last line with no line ending is ignored,** since it may be half typed.

## Rules that must always hold
1. I can always get from my starting word to my destination.
2. Every step changes exactly one letter and lands on a listed word. Any such step is allowed, and any other costs me nothing.
3. If I'm the first to make a step, that road is mine, in both directions, for the whole race.
4. In one journey I pay for someone's road exactly once, however often I use it, and its owner gets that whole toll. Nobody else's move ever costs me a coin.
5. Nobody else is told my destination until I reach it or the race is over, and they're never told one that I gave up. My hint or pass tells nobody else anything of my destination, and tells me nothing of theirs.
6. The route that I'm shown when I finish or pass is one that I could have taken, and there was none cheaper.
7. A race has two to six players.
8. What I've paid never changes the price for anyone else, or for my next journey.
9. If I follow hints all the way, and nobody else builds a road meanwhile, I arrive in just the steps, and having spent just the coins, that the first hint said. No way was cheaper.
10. My hint or pass changes no road, and nobody else's coins, prices, place or journey.
11. My log has each journey that I've finished or passed in this race, once and in order, with the steps, coins and hints that it really took.
12. Asking for a log costs nothing and changes nothing, and nobody else hears of it.
13. If I keep reading, nothing that another player does gets me disconnected or makes me miss a message.
14. A table of scores shows me, unless I've left, at the word that I last stepped to or was last told that I'm at.
15. A word is read the same way whether it's in the list or I type it, with its marks composed or apart.

## Other rules that a player would notice
- Words may be of any alphabet, and have two letters or more. Case doesn't matter, and accents do. An accent, a vowel sign or a tone mark is part of the letter before it, so ọ́ and का are each one letter. A line of the list is skipped if it has anything but letters, has just one, or is over 200 bytes. A player who types a one-letter word is answered as for any other unlisted word. A list with no step left is refused at startup.
- All of a race's journeys begin and end in one random district of up to 24 connected words, so that players meet. Steps may go anywhere in the list.
- A journey can be made in one to five steps, and usually takes three or more. A fresh journey moves the player to a new starting word, which nobody stands on if the district has room. An arrival that ends the race is dealt none.
- A step on a road that's already paid for counts as a step, and adds nothing to what was spent. The step that arrives belongs to the journey that it finishes.
- A passer's fresh start avoids the word that they stood on, as a finisher's does. The destination that they gave up has no bearing on the deal.
- Wherever steps are priced, the reader's paid roads have a line for each owner, just before the place of that owner's toll line.
- Everyone in the room sees every step, and each finisher's cheapest route. Of equally cheap routes, a shortest is shown. When the race ends, the journeys that players were then on are shown too.
- Each race begins with fresh coins and passes, empty logs and no roads. Players who are equally rich share the win.
- A player who leaves or is disconnected is out of that race, and can't win it, unless its time had already run out. Their roads still collect tolls. The race ends if only one player is left.
- Someone who joins during a race watches it, even under the name of a player who left. They count toward the room's six.
- `/log NAME` finds whoever was dealt into the race under that name, even if they've left. A watcher who has that name now sees what anyone else would. Any other NAME, even one that nobody could have, gets "Nobody of that name is in this race."
- A watcher's bare `/log` is answered as their `/look` is. With no race on, or after the deadline, both forms are answered as `/scores` is.
- A name or a room is up to 16 ASCII letters or digits, and is shown in lower case. Nobody can be named "you". Anyone who knows a room's name can join it. After a burst of 20, a room lets in one person a second, and asks the rest to try again.
- At the name prompt, `/quit` gets "Goodbye." and closes the connection, and `/help` gets the help and then the prompt again. Any other command there is a bad name.
- A line of 257 to 8,192 bytes, not counting its ending, gets "That line is too long." once, even at the name prompt. None of it is acted on, and nobody else hears of it. It counts as one command toward a player's pace.
- A client is disconnected if it's silent for a minute before giving a name, sends a line of over 8,192 bytes, or stops reading. After a burst of 50, a player's commands are slowed to 10 a second, but their news isn't.
