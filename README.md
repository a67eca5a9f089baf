# Plenty of Sugar
A conversation game for the terminal. Somebody has said that sugar is running out, and people are starting to buy double. You are the grocer's assistant. Trace the rumor from teller to teller, get whoever began it to take it back, and make the shelves last until Friday's delivery. Then do it three times more, to win the month.

    stet build
    tmp/main                              # a random town
    tmp/main --town 9                     # the same town every time
    tmp/main --town 9 --week 2 --left 12  # its second week, with 12 bags left from the first

It needs a UTF-8 terminal of at least 80 by 24. The town moves only when you do.

| Key | What it does |
|-|-|
| Arrows | Walk |
| a | Ask who told them |
| l | Show the stockroom ledger, which calms a person once. The discreet won't talk without it |
| s | Fetch or return a full sack at the shop. Walking the streets with it calms each onlooker once. The stubborn won't talk without it |
| p | Pass it on: send someone who is set right to their nearest friend who still believes the rumor. Their own shopping comes first, and they give up at nightfall |
| Tab | Turn to someone else within reach |
| Space, z | Wait five minutes, or an hour. If nobody believes the rumor, the sack is back and there's sugar to spare, z waits for Friday |
| n, ?, q | Notebook, help, quit |
| c, r, n | On a closing page: carry on after a win, replay the week, or begin a new town |

Believers are drawn in capitals. Those who quote the town's story are on a trail of tellings to the original teller, and a tale of a basket, the shelves, the ledger or your questions leads back to a witness. The original teller owns up once somebody has named them, and retracts when you then show the ledger. Win or lose, each week closes with its rumor's family tree.

Each of the four weeks has a new rumor, which 6, 8, 9 and then 10 people believe by Monday. A later week opens with what Friday's shelves held plus 68 bags, and empty pantries, so every hoarded bag is missed. The line under the map forecasts how the week would end if everybody kept their present mood. After week 4 the grocer judges you by the bags left, out of a possible 24: with 1 to 8 you're kept on, with 9 to 16 you get a raise, and with more you're made a partner.

No file is saved. Once you've reached week 2, quitting with q prints the options that start the week you're on, or the next if you've just won it. `--left` is 8 by default, and can be from 1 to 12, 16 or 20 for weeks 2, 3 or 4.

## What's proved
These hold in every town and week, however she plays. The proofs are about the game's state. What the screen makes of it is only tested.

**The sugar**
- Every bag is on a shelf, in a pantry or used, and they add up to 76, plus 68 for each delivery.
- Each household shops exactly once a day and uses one bag a night, however long it's kept talking, and whoever it's sent after. This rests on no walk being over 35 steps, which is checked at run time, and tested for every pair of cells.
- A pantry grows only at its owner's turn at the counter. A frantic shopper buys four, a worried one two, and a calm one buys one if their pantry is empty, or else what's left if that's less. That they're really standing at the shop for their turn is only tested.
- "To spare" never rises, stays the same while nobody believes the rumor, and on Friday is what's on the shelves. A week starts with four more to spare than were left the Friday before, which in week 1 is more than the sack holds.
- A week counts as won exactly when it's Friday and the shop still has sugar, and a finished week stays as it ended. She never loses while the shop has a bag left, even in the sack, or while there's any to spare.
- While nobody believes the rumor and there's sugar to spare, nobody comes to believe it, unless she asks a nervous person who is unaware. The wait for Friday ends in a win, with exactly the bags that she had to spare. When it's offered, and that baskets and shelves do frighten people at other times, are only tested.
- Nothing changes the forecast unless somebody's mood changes, and once the week has ended the forecast is what happened: the bags on Friday's shelves, or the day on which they sold out.

**The month**
- There's a next week exactly when she has won one of the first three. It opens with Friday's shelves plus 68 bags, and what was in the pantries counts as used.
- There's a verdict exactly when she has won week 4, and it goes by the bags left as above. There are never more than 24.
- The week to resume is the one that she's on, or the next if she has won it, and there's none if that's week 1 or the month is won. `--week` and `--left` are accepted exactly in the ranges above, and give that week. That the keys and the printed line use these, and that a week begun by its options plays as if she had carried on to it, are only tested.

**The rumor**
- Each time that somebody comes to believe it is recorded with its source, and no record is changed or lost. If the source is a townsperson, they had the rumor earlier, and if they told it, the two are friends.
- Once the week has begun, nobody grows more afraid, even from worried to frantic, without a cause: a chat with a believer within two steps, a basket of two or more bags within two steps, thin shelves at their turn at the counter, or her own question or ledger. The believers that a week starts with are set up by the program, as one chain of 6, 8, 9 or 10 tellers. That they're only worried, that the last is at the counter, and that chats and glances ever happen, are only tested.
- Her question frightens only the person that she asks, if they're nervous and unaware. The ledger frightens only the person that she shows it to, if there's none to spare. If that makes a new believer, the record names them and the cause.
- The retraction starts only when the original teller has owned up and sees a ledger with sugar to spare, and then it always does. It passes only between friends within two steps, and whoever has heard it never believes the rumor again.

**Passing it on**
- Nobody is sent off with the retraction unless she asks them, and they're within reach and set right. Then they always are, if a friend of theirs believes the rumor, and it takes five minutes. Otherwise no time passes and no mood changes.
- They're sent to the nearest such friend, and a tie goes to the first in the list of townspeople. That the list is in order of name, and what they say, are only tested.
- An errand lasts, even through their shopping, until the friend is set right, night falls or she asks again, and no longer. Once the two are within two steps, the friend is set right, whatever their mood. That they walk toward the friend, and that the telling is put down to them, are only tested.

**The trail and the trees**
- Anyone who has believed the rumor names their first source, and the sources in her notebook stay true. An answer stays there until she asks that person again. Only the discreet hold out for the ledger, and only the stubborn for the sack, until they've seen it or it can't be filled, and never while she's carrying it. Nobody forgets what they've been shown. The original teller names nobody, and owns up exactly when they've been named.
- Following first sources always ends at the original teller, or at someone who was frightened by the shelves, the ledger or her question. There's always somebody whose first source is the original teller. That she can catch them all in time is only tested.
- The leads that the sidebar lists and the number more that it gives add up to all of her leads, and one who has owned up comes first. Who counts as a lead, the order of the rest, and that the rows reach the screen, are only tested.
- The story or tale that somebody has to tell really reached them: the records have a chain of just that many tellings from its beginning to them. That it's the first one to reach them, and the words that it's put in, are only tested.
- The rumor's family tree has exactly one row for each time that somebody came to believe it, with that person and the caption made from that record. The retraction's has one for each person who heard it. A caption's words and time, the row that it hangs under, and that the closing page shows every row, are only tested.

## What's only tested
Besides what's named above: where errands lead, whom the ledger and the sack calm, that a month keeps its friendships and never repeats an original teller or a story, that each week's notebook starts empty, the words, the screens and the keys. A hundred weeks that were recorded before there was a `p` key check that they still play the same without it. The balance is only tested too: simple players show that doing nothing loses, that at a person's pace it usually takes both the retraction and some soothing to win week 1, that with the same bags each week is harder than the last, and that passing it on wins more of week 4. Indexes and ranges that aren't proved are checked at run time, so there's no proof that the program never panics.

## The code
| In src/ | What it has |
|-|-|
| sugar, rumor, friendships | The bags, the beliefs and their history, and the rules on them |
| people, streets, calendar, errands | Who lives here, and where they go |
| month | The four weeks, their limits and the verdict |
| town, gossip, forecast | One tick of the town: shopping, chats and glances, and where it's heading |
| game | What the assistant can do in a week, and what follows it |
| script, stories, family_tree | The words |
| proofs/ | Why a family tree lists each row once, and why the forecast comes true |
| app, view, map_view, sidebar, the pages, main | The screen and the keys |
