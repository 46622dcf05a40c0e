# Notes

## Open questions about the spec
- **What does a step cost?** The spec gives no prices. A new road costs 1 coin, a toll is 3, and your own road is free, so a detour can beat a toll.
- **What if a player can't afford a toll?** They go into debt, so the owner is still paid in full and no destination is cut off. This lets a player throw the race to a friend, by pacing up and down the friend's road.
- **Cheapest as of when?** Roads change hands from nobody to somebody during a journey. The route shown is the cheapest at the moment of the deal. Waiting never lowers a price, so the finisher could not have paid less.
- **How does a race end, and who wins?** It ends when someone has finished a set number of journeys, or time runs out. The richest player wins.

## Rules that must always hold
1. I can always get from my starting word to my destination.
2. Every step changes exactly one letter and lands on a listed word. Any such step is allowed, and any other costs me nothing.
3. If I'm the first to make a step, that road is mine, in both directions, for the whole race.
4. When someone uses my road, I get the whole toll, once. Nobody else's move ever costs me a coin.
5. Nobody else is told my destination until I reach it or the race is over.
6. The route that I'm shown when I finish is one that I could have taken, and there was none cheaper.
7. A race has two to six players.
