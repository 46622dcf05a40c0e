# Toll Roads Between Words

A word-ladder race where the first player to make a step owns it and charges everyone who follows. It's a TCP server, for players with a plain line-by-line client.
