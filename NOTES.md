# Notes

## Open questions
None.

## Rules that must always hold
1. Nobody believes the rumor without having heard it or seen evidence. The original teller's evidence is what they misread.
2. The closing family tree shows every time that somebody came to believe it, under its true source.
3. Shoppers decide how much to buy from their own beliefs and their own pantries, and from nobody else's.
4. Every bag of sugar is on a shelf, in a pantry or used. A carried bag counts where it's going: a basket is part of its owner's pantry, and the sack is part of the shelves.
5. A retraction starts only with the original teller, and passes only from friend to friend, as the rumor does.
6. Nobody lies to me about who told them. A trail that began with the shelves, the ledger or my question ends there. Every other trail reaches the original teller, and there's always one that does.
7. I win exactly when the shelves last until Friday, and they would if nobody believed the rumor. The grocer sends for the sack in time, so it never loses me the game.
8. Once I'm told that all is calm, waiting for Friday always wins, with exactly the bags that I had to spare.
9. Nobody quotes a story or a tale that didn't reach them.
10. Whenever the sidebar shows leads, each one is listed or counted, and whoever has owned up is listed.

## Other rules that a player would notice
- Days run from 8:00 to 18:00, Monday to Thursday. A step or a question takes 5 minutes, a step with the sack 10, and the ledger 15. She starts each day at the shop, with the sack put back.
- The shop starts with 76 bags. Each of the 16 households shops once a day and uses one bag a night. Someone who would otherwise miss closing time walks on to the shop, even in the middle of a conversation.
- A calm shopper buys one bag if their pantry is empty, a worried one always buys two, and a frantic one four.
- The game is lost the moment that the shop's last bag is sold. She can't fill the sack if that would take the last bags, and the grocer sends for it, wherever she is, when a sale would leave the shelves bare. While it's out, the shelves look six bags thinner.
- While nobody believes the rumor and there's sugar to spare, neither a basket nor thin shelves frighten anybody, whether the sack is out or not. Only her own question can start the rumor again. A basket that somebody has already looked into doesn't frighten them later that day.
- "To spare" is what would be left on Friday if everyone were calm from now on. Once there's none, the ledger frightens people, and the original teller won't retract.
- The week starts with six believers in one chain of friends, the last of whom is at the counter.
- A friend's word, a basket of two or more bags, or shelves with under eight bags for each day left may each make a calm person worried, or a worried one frantic. The nervous frighten most easily, and the chatty chat most.
- Someone who was told the rumor and shrugged it off still counts as unaware. They name no source, and aren't in the family tree.
- Someone whose first source is a basket, the shelves, the ledger or her question speaks of that in their own words, and never quotes the town's story. Whoever had it from them by telling, at any remove, repeats a tale with that same beginning, and a tale about a basket names its owner. It grows taller with each of three tellings, and then repeats. This goes for answers and overheard chats alike.
- People keep to the story or tale that first convinced them, whatever they hear later.
- Asking a nervous person who hasn't heard the rumor gives it to them, and the family tree says so.
- The ledger and the sack each take one step of fear away, once per person. The ledger doesn't calm the stubborn, and neither calms the original teller. Someone who was calmed can be frightened again.
- The stubborn name names once they've seen the sack go by, or are asked while she carries it, or there's too little sugar to fill it.
- The sack calms people within three steps, but only while she walks, and not on the paving outside the shop. She can't show the ledger while she carries it.
- She can talk within two steps and overhear within three. Everyone's mood shows on the map, but their sources don't.
- The sidebar has seven rows for leads. Whoever has owned up comes first, and the rest are in order of name. If there are more than seven, six are listed and the last row says how many more there are.
- The original teller and the chatty seek out friends to pass the retraction on. Others mention it when they meet one.
- Quitting a game that's under way with q asks first. Games aren't saved.
