# Notes

## Open questions about the spec
- **What does a step cost?** The spec gives no prices. A new road costs 1 coin, a toll is 3, and your own road is free, so a detour can beat a toll.
- **What if a player can't afford a toll?** They go into debt, so the owner is still paid in full and no destination is cut off. This lets a player throw the race to a friend, or to their own second connection, by pacing up and down the other's road. That moves 300 coins in ten seconds, where a journey wins 10. The alternatives are a limit on debt, or one toll per road in each journey.
- **Cheapest as of when?** Roads change hands from nobody to somebody during a journey. The route shown is the cheapest at the moment of the deal. Waiting never lowers a price, so the finisher could not have paid less.
- **How does a race end, and who wins?** It ends when someone has finished a set number of journeys, or time runs out. The richest player wins.
- **Should a destination be hard to guess?** Nobody is told it, but the deal favors the words that are least like the start. On a small list, or once the district is known, that can leave few to choose from. On words.txt, late in a long race, about one guess in three is right. The alternative is to deal any word that's three or more steps away, which would make journeys less even.
- **Should strangers be kept out?** Anyone may join a room, and a player may be silent forever, so six idle connections can hold "main". On a huge, dense list, a stranger who keeps starting races also delays every room by up to a second each time. The alternatives are passwords, an idle limit, and dealing in the background.
- **Whose rules of case?** Unicode's default ones are used, but for İ, which is i. So Turkish KIZ is read as kiz and not kız, and German FUSS isn't fuß. The alternative is a setting for the list's language.

## Rules that must always hold
1. I can always get from my starting word to my destination.
2. Every step changes exactly one letter and lands on a listed word. Any such step is allowed, and any other costs me nothing.
3. If I'm the first to make a step, that road is mine, in both directions, for the whole race.
4. When someone uses my road, I get the whole toll, once. Nobody else's move ever costs me a coin.
5. Nobody else is told my destination until I reach it or the race is over.
6. The route that I'm shown when I finish is one that I could have taken, and there was none cheaper.
7. A race has two to six players.

## Other rules that a player would notice
- Words may be of any length and alphabet. Case doesn't matter, and accents do. An accent, a vowel sign or a tone mark is part of the letter before it, so ọ́ and का are each one letter. A line of the list is skipped if it has anything but letters, or is over 200 bytes. A list with no step in it is refused at startup.
- All of a race's journeys begin and end in one random district of up to 24 connected words, so that players meet. Steps may go anywhere in the list.
- A journey can be made in one to five steps, and usually takes three or more. A fresh journey moves the player to a new starting word, which nobody stands on if the district has room.
- A toll is charged each time the road is used.
- Everyone in the room sees every step, and each finisher's cheapest route. Of equally cheap routes, a shortest is shown. When the race ends, the unfinished journeys are shown too.
- Each race begins with fresh coins and no roads. Players who are equally rich share the win.
- A player who leaves or is disconnected is out of that race, and can't win it, unless its time had already run out. Their roads still collect tolls. The race ends if only one player is left.
- Someone who joins during a race watches it, even under the name of a player who left. They count toward the room's six.
- A name or a room is up to 16 ASCII letters or digits, and is shown in lower case. Nobody can be named "you". Anyone who knows a room's name can join it. After a burst of 20, a room lets in one person a second, and asks the rest to try again.
- A client is disconnected if it's silent for a minute before giving a name, sends a line of over 256 bytes, or stops reading. After a burst of 50, a player's commands are slowed to 10 a second, but their news isn't.
