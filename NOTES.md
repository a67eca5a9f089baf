# Notes

## Open questions
None.

## Rules that must always hold
1. Nobody believes the rumor without having heard it or seen evidence. The original teller's evidence is what they misread.
2. The closing family tree shows every time that somebody came to believe it that week, under its true source.
3. Shoppers decide how much to buy from their own beliefs and their own pantries, and from nobody else's.
4. Every bag of sugar is on a shelf, in a pantry or used, and they add up to 76, plus 68 for each delivery. A carried bag counts where it's going: a basket is part of its owner's pantry, and the sack is part of the shelves.
5. A retraction starts only with the original teller, and passes only from friend to friend, as the rumor does.
6. Nobody lies to me about who told them. A trail that began with the shelves, the ledger or my question ends there. Every other trail reaches the original teller, and there's always one that does.
7. I win a week exactly when the shelves last until Friday, and they would if nobody believed the rumor. The grocer sends for the sack in time, so it never loses me the game.
8. Once I'm told that all is calm, waiting for Friday always wins, with exactly the bags that I had to spare.
9. Nobody quotes a story or a tale that didn't reach them.
10. Whenever the sidebar shows leads, each one is listed or counted, and whoever has owned up is listed.
11. A week depends only on the town, its number and the bags left the Friday before. One that's begun by its options plays exactly as if I had carried on to it.
12. If nobody's mood changes, the forecast comes exactly true.
13. An errand never costs anybody their day's shopping.
14. When two friends begin a chat and one is set right, both then are.
15. Wherever a believer stands, the map shows a believer, or me.

## Other rules that a player would notice
- Days run from 8:00 to 18:00, Monday to Thursday. A step or a question takes 5 minutes, a step with the sack 10, and the ledger 15. She starts each day at the shop, with the sack put back.
- A month has four weeks. Only a win in one of the first three carries on to the next. Win or lose, a week can be replayed with the same opening bags, and a new town begins at week 1.
- The shop starts the month with 76 bags. Each later week opens with what Friday's shelves held, plus 68, so it may have fewer to spare than the sack holds. Every pantry is used up over the weekend. "Used" and the closing accounts count the whole month.
- Each of the 16 households shops once a day and uses one bag a night. Someone who would otherwise miss closing time walks on to the shop, even in the middle of a conversation.
- A calm shopper buys one bag if their pantry is empty, a worried one always buys two, and a frantic one four.
- A week is lost the moment that the shop's last bag is sold. She can't fill the sack if that would take the last bags, and the grocer sends for it, wherever she is, when a sale would leave the shelves bare. While it's out, the shelves look six bags thinner.
- While nobody believes the rumor and there's sugar to spare, neither a basket nor thin shelves frighten anybody, whether the sack is out or not. Only her own question can start the rumor again. A basket that somebody has already looked into doesn't frighten them later that day.
- "To spare" is what would be left on Friday if everyone were calm from now on. Once there's none, the ledger frightens people, and the original teller won't retract.
- The forecast is what would happen if everybody kept their present mood. It counts the sack's bags, and today's shopping only for those who haven't done it. It's shown with the week's number, in the line under the map, until the week ends.
- Weeks 1 to 4 start with 6, 8, 9 and 10 worried people in one chain of friends, the last of whom is at the counter. Everyone else is unaware, even if set right before. The family tree dates that chain "last week" in week 1, and "at the weekend" after it.
- The homes and friendships last all month. Each week has an original teller, a story and opening words from the grocer that no earlier week of the month had. The notebook's answers are cleared, and the ledger and the sack work afresh.
- A story has ten versions, so that a chain of ten never repeats one. Later tellings repeat the last.
- Winning week 4 wins the month. With 1 to 8 bags left of a possible 24 she's kept on, with 9 to 16 she gets a raise, and with more she's made a partner.
- A friend's word, a basket of two or more bags, or shelves with under eight bags for each day left may each make a calm person worried, or a worried one frantic. The nervous frighten most easily, and the chatty chat most.
- Someone who was told the rumor and shrugged it off still counts as unaware. They name no source, and aren't in the family tree.
- Someone whose first source is a basket, the shelves, the ledger or her question speaks of that in their own words, and never quotes the town's story. Whoever had it from them by telling, at any remove, repeats a tale with that same beginning, and a tale about a basket names its owner. It grows taller with each of three tellings, and then repeats. This goes for answers and overheard chats alike.
- People keep to the story or tale that first convinced them, whatever they hear later.
- Asking a nervous person who hasn't heard the rumor gives it to them, and the family tree says so.
- The ledger and the sack each take one step of fear away, once per person. The ledger doesn't calm the stubborn, and neither calms the original teller. Someone who was calmed can be frightened again.
- Someone calm who is shown the ledger, and isn't frightened by it, says "I wasn't worried" if they haven't believed it this week, and otherwise "I've stopped worrying".
- The stubborn name names once they've seen the sack go by, or are asked while she carries it, or there's too little sugar to fill it. Until then they all say "Come back with a full sack, and I'll tell you how I know."
- A holdout who has been shown their proof is "ready to name names" if they have a teller or a basket's owner to name, and otherwise "ready to talk".
- The sack calms people within three steps, but only while she walks, and not on the paving outside the shop. She can't show the ledger while she carries it.
- She can talk within two steps and overhear within three. The map shows people's moods, but not their sources.
- Among believers on one spot, or where there's none, the map shows the person that she's with, or else a lead, and ties go to the last by name.
- The sidebar lists four of the people within reach. If there are more, its heading counts them all, and Tab reaches the rest.
- `p` is offered in the sidebar, under the people within reach, since the line of keys is full.
- The sidebar has seven rows for leads. Whoever has owned up comes first, and the rest are in order of name. If there are more than seven, six are listed and the last row says how many more there are.
- The original teller and the chatty seek out friends to pass the retraction on. Others mention it when they meet one, whichever of the two would have spoken first, and it's shown as their telling. People rest between chats, even with that to tell.
- `p` sends someone who is set right to their nearest friend who believes the rumor. Distance is counted from where they stand, as her reach is, and ties go by name. It takes five minutes, even with the sack. Someone who isn't set right, or has nobody to tell, says so, which takes no time.
- Someone on her errand follows that friend at their usual pace, and may stop to chat on the way. They set the friend right as soon as they're within two steps, even if the friend has calmed down or either has just been chatting. If they're that close when she asks, it's done at once.
- They break off the errand when it's their usual time to shop, and go on with it straight from the counter, basket in hand. Afterward they go back to wherever they were going.
- The errand ends when the friend is set right, by anybody, or at nightfall. Asking again chooses afresh, so someone who then has nobody to tell gives up the old errand.
- Quitting a game that's under way with q asks first. No file is saved. Quitting with q leaves a line with the options that start the week she's on, or the next if she has just won it. There's none if that's week 1, or the month is won, or after Ctrl-C.
- On a closing page, `n` asks first if quitting would leave that line, and `r` if she could carry on. The question says what she'd lose, and only `y`, `n` or Escape answers it.
- `--week` is from 1 to 4. `--left` is refused in week 1. It's from 1 to 12, 16 or 20 in weeks 2, 3 or 4, and 8 by default.
