# Notes

## Open questions
None.

## Rules that must always hold
1. Nobody believes the rumor without having heard it or seen evidence. The original teller's evidence is what they misread.
2. The closing family tree shows every time that somebody came to believe it that week, under its true source.
3. Shoppers decide how much to buy from their own beliefs and their own pantries, and from nobody else's.
4. Every bag of sugar is on a shelf, in a pantry or used, and they add up to 76, plus 68 for each delivery. A carried bag counts where it's going: a basket is part of its owner's pantry, and the sack is part of the shelves.
5. A retraction starts only with the original teller, and passes only from friend to friend. When two friends begin a chat and one is set right, both then are, and it's shown as that one's telling, whoever would have spoken first.
6. Nobody lies to her about who told them. A trail that began with the shelves, the ledger or her question ends there. Every other trail reaches the original teller, and there's always one that does.
7. She wins a week exactly when the shelves last until Friday, and they would if nobody believed the rumor. The sack never loses her the week: she can't fill it with the last bags, and the grocer sends for it, wherever she is, when a sale would leave the shelves bare.
8. Once she's told that all is calm, waiting for Friday always wins, with exactly the bags that she had to spare.
9. Nobody quotes a story or a tale that didn't reach them. They keep to the one that first convinced them, whatever they hear later.
10. Whenever the sidebar shows leads, each one is listed or counted. Whoever has owned up comes first, and the rest are in order of name. If there are more than seven, six are listed and the last row says how many more there are.
11. A week depends only on the town, its number and the bags left the Friday before. One that's begun by its options plays exactly as if she had carried on to it.
12. If nobody's mood changes, the forecast comes exactly true. So it counts the sack's bags, and today's shopping only for those who haven't done it.
13. Being sent with `p` never costs anybody their day's shopping. They break off at their usual time to shop, and go on straight from the counter, basket in hand. Otherwise they follow the friend at their usual pace, and may stop to chat on the way. Afterward they go back to wherever they were going.
14. Wherever a believer stands, the map shows a believer, or her. Among the believers on a spot, or among everybody there if none believes, it shows the person that she's with, or else a lead, and ties go to the last by name.

## Other rules that a player would notice
**Time and reach**
- Days run from 8:00 to 18:00, Monday to Thursday. She starts each day at the shop, with the sack put back.
- A step or a question takes 5 minutes, a step with the sack 10, and the ledger 15. Sending somebody takes 5, even with the sack.
- She can talk within two steps, and overhear within three.

**The sugar**
- Someone who would otherwise miss closing time walks on to the shop, even in the middle of a conversation.
- A week is lost the moment that the shop's last bag is sold.
- While the sack is out, the shelves look six bags thinner. A later week may have fewer to spare than that.
- "Used" and the closing accounts count the whole month.

**Fear and calm**
- A friend's word, a basket of two or more bags, or shelves with under eight bags for each day left may each make a calm person worried, or a worried one frantic. A basket that somebody has already looked into doesn't frighten them later that day.
- The nervous frighten most easily, and the chatty chat most.
- Someone who was told the rumor and shrugged it off still counts as unaware. They name no source, and aren't in the family tree.
- The ledger and the sack each take one step of fear away. The ledger doesn't calm the stubborn, and neither calms the original teller. Someone who was calmed can be frightened again.
- The sack calms people within three steps, but only while she walks, and not on the paving outside the shop. She can't show the ledger while she carries it.
- The original teller and the chatty seek out friends to pass the retraction on, and others mention it when they meet one. People rest between chats, even with that to tell. Only someone who was sent with `p` doesn't wait for a rest to end, and tells the friend at once if they're already within two steps.

**What people say**
- A story has ten versions, so that a chain of ten never repeats one. Later tellings repeat the last.
- Someone whose first source is a basket, the shelves, the ledger or her question speaks of that in their own words, and never quotes the town's story. Whoever had it from them by telling, at any remove, repeats a tale with that same beginning, and a tale about a basket names its owner. It grows taller with each of three tellings, and then repeats. This goes for answers and overheard chats alike.
- Someone calm who is shown the ledger, and isn't frightened by it, says "I wasn't worried" if they haven't believed it this week, and otherwise "I've stopped worrying".
- Every stubborn holdout says "Come back with a full sack, and I'll tell you how I know." They have seen the sack once it has gone by, or they've been asked while she carries it.
- A holdout who has been shown their proof is "ready to name names" if they have a teller or a basket's owner to name, and otherwise "ready to talk".
- Someone who is asked to pass it on, and isn't set right or has nobody to tell, says so. With nobody to tell, they also give up on any friend that they were sent to before.

**The month**
- A week's first believers are worried, and the last of their chain is at the counter. Everyone else is unaware, even if set right before. The family tree dates that chain "last week" in week 1, and "at the weekend" after it.
- The homes and friendships last all month. Each week has an original teller, a story and opening words from the grocer that no earlier week of the month had. The notebook's answers are cleared, and the ledger and the sack work afresh.
- Win or lose, a week is replayed with the same opening bags, and a new town begins at week 1.

**The screen**
- The map shows people's moods, but not their sources. The line under it has the week's number and the forecast until the week ends.
- The sidebar lists four of the people within reach. If there are more, its heading counts them all, and Tab reaches the rest. `p` is offered under them, since the line of keys is full.
- `q` asks first if a week is under way. On a closing page, `n` asks if quitting would leave the options to carry on, and `r` if she could carry on, and those two say what she'd lose. Only `y`, `n` or Escape answers a question.
- Ctrl-C leaves no options to carry on.
