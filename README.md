# Plenty of Sugar
A conversation game for the terminal. Somebody has said that sugar is running out, and people are starting to buy double. You are the grocer's assistant. Trace the rumor from teller to teller, get whoever began it to take it back, and make the shelves last until Friday's delivery. Then do it three times more, to win the month.

    stet build
    tmp/main                              # a random town
    tmp/main --town 9                     # the same town every time
    tmp/main --town 9 --week 2 --left 12  # its second week, with 12 bags left from the first

It needs a UTF-8 terminal of at least 80 by 24. The town moves only when you do.

| Key | What it does |
|-|-|
| Arrows | Walk |
| a | Ask who told them |
| l | Show the stockroom ledger, which calms a person once. The discreet won't talk without it |
| s | Fetch or return a full sack at the shop. Walking the streets with it calms each onlooker once. The stubborn won't talk without it |
| p | Pass it on: send someone who is set right to their nearest friend who still believes the rumor. Their own shopping comes first, and they give up at nightfall |
| Tab | Turn to someone else within reach |
| Space, z | Wait five minutes, or an hour. If nobody believes the rumor, the sack is back and there's sugar to spare, z waits for Friday |
| n, ?, q | Notebook, help, quit |
| c, r, n | On a closing page: carry on after a win, replay the week, or begin a new town. If r or n would lose you a week that you've reached, it asks first |

Believers are drawn in capitals, and over anybody calm on the same spot. Two believers on one spot show as one, and you're drawn over everybody.

Those who quote the town's story are on a trail of tellings to the original teller, and a tale of a basket, the shelves, the ledger or your questions leads back to a witness. The original teller owns up once somebody has named them, and retracts when you then show the ledger. Win or lose, each week closes with its rumor's family tree.

Each of the four weeks has a new rumor, which 6, 8, 9 and then 10 people believe by Monday. A later week opens with what Friday's shelves held plus 68 bags, and empty pantries, so every hoarded bag is missed. The line under the map forecasts how the week would end if everybody kept their present mood. After week 4 the grocer judges you by the bags left, out of a possible 24: with 1 to 8 you're kept on, with 9 to 16 you get a raise, and with more you're made a partner.

No file is saved. Once you've reached week 2, quitting with q prints the options that start the week you're on, or the next if you've just won it. `--left` is 8 by default, and can be from 1 to 12, 16 or 20 for weeks 2, 3 or 4.

## What's proved
These hold in every town and week, however the assistant ("she") plays. The proofs are about the game's state. What each key does, what the screen shows and the words that people say are only tested, for every rule below.

**The sugar**
- Every bag is on a shelf, in a pantry or used, and they add up to 76, plus 68 for each delivery.
- Each household shops exactly once a day and uses one bag a night, even if she keeps them talking or sends them with a message. This rests on no walk being over 35 steps, which is tested for the whole map and checked at run time.
- A pantry grows only at its owner's turn at the counter. A frantic shopper buys four bags, a worried one two, and a calm one buys one if their pantry is empty. If the shop has fewer, they buy what's left. That they're really standing at the shop is only tested.
- The bags "to spare" start each week at four more than were left the Friday before. That figure never rises, doesn't fall while nobody believes the rumor, and on Friday is what's on the shelves.
- She wins a week exactly when the shop still has sugar on Friday. She never loses while it has a bag left, even in the sack, or while there's any to spare. A finished week stays as it ended.
- Once nobody believes the rumor and there's sugar to spare, it can start again only if she asks a nervous person who is unaware. The wait for Friday wins, with exactly the bags that she had to spare. When that wait is offered is only tested.
- The forecast changes only if somebody's mood does. When the week ends, it matches what happened: the bags left on Friday, or the day on which they sold out.

**The month**
- There's a next week exactly when she has won one of the first three. It opens with Friday's shelves plus 68 bags, and what was in the pantries counts as used.
- There's a verdict exactly when she has won week 4. It goes by the bags left, as above, and there are never more than 24.
- The week to resume after quitting is the one that she's on, or the next if she has won it. There's none if that's week 1, or the month is won.
- `--week` and `--left` are accepted exactly in the ranges above, and give that week. That it then plays as if she had carried on to it is only tested.

**The rumor**
- A week starts with one chain of 6, 8, 9 or 10 believers. That they're no worse than worried, and that the last is at the counter, are only tested.
- Each time that somebody comes to believe it, their source is recorded, and no record is changed or lost. If the source is a townsperson, they had the rumor earlier, and if they told it, the two are friends.
- After that start, nobody grows more afraid without a cause: a chat with a believer or the sight of two or more bags in a basket, both within two steps, thin shelves at their turn at the counter, or her question or ledger. That chats, baskets and shelves ever do frighten anybody is only tested.
- Her question frightens only the person that she asks, and only if they're nervous and unaware. The ledger frightens only the person that she shows it to, and only if there's no sugar to spare. If either makes a new believer, it's recorded as their source.
- The retraction starts exactly when the original teller, having owned up, is shown a ledger with sugar to spare. It passes only between friends within two steps, and whoever has heard it never believes that week's rumor again.
- When two friends begin a chat and one is set right, both then are. That friends ever do chat without her sending anybody, and that they rest between chats, are only tested.

**Passing it on**
- Somebody is sent off with the retraction exactly when she asks, they're within reach and set right, and a friend of theirs believes the rumor. That takes five minutes. If nobody is sent, no time passes and no mood changes.
- They're sent to the nearest such friend, counting steps as if no building were in the way. A tie goes to the first in the list of townspeople, which is tested to be in order of name.
- They carry the message, even through their shopping, until the friend is set right, night falls or she asks them again. Once the two are within two steps, the friend is set right, whatever their mood. That they walk toward the friend, and that the family tree credits them, are only tested.

**The trail and the trees**
- Anyone who has believed the rumor names their first source when asked, with three exceptions:
  - The discreet hold out until they've seen the ledger.
  - The stubborn hold out until they've seen the sack, unless she's carrying it or it can't be filled. When they count as having seen it is only tested.
  - The original teller names nobody, and owns up exactly when somebody has named them.
- Nobody who has believed it this week denies that over the ledger.
- The sources in her notebook are true, and an answer stays there until she asks that person again. Nobody forgets having seen the ledger or the sack.
- Following first sources always ends at the original teller, or at someone who was frightened by the shelves, the ledger or her question. At least one trail reaches the original teller. That she can follow it in time is only tested.
- Each of her leads is either listed or counted under "and N more", and one who has owned up comes first. Who counts as a lead, and the order of the rest, are only tested.
- The story or tale that somebody has to tell really reached them, by a recorded chain of tellings. That it's the first one to reach them is only tested.
- The rumor's family tree has exactly one row for each time that somebody came to believe it, and the retraction's has one for each person who heard it. That a row gives the right source and time, and hangs under the right row, is only tested.

## What's only tested
Besides what's named above: where errands lead, whom the ledger and the sack calm, that a month keeps its friendships and never repeats an original teller or a story, and that each week's notebook starts empty. A hundred recorded weeks check that the town doesn't change by accident, with separate figures for the time before the retraction. The balance is only tested too: simple players show that doing nothing loses, that at a person's pace it usually takes both the retraction and some soothing to win week 1, that with the same bags each week is harder than the last, and that passing it on wins more of week 4. Indexes and ranges that aren't proved are checked at run time, so there's no proof that the program never panics.

## The code
| In src/ | What it has |
|-|-|
| sugar, rumor, friendships | The bags, the beliefs and their history, and the rules on them |
| people, streets, calendar, errands | Who lives here, and where they go |
| month | The four weeks, their limits and the verdict |
| town, gossip, forecast | One tick of the town: shopping, chats and glances, and where it's heading |
| game | What the assistant can do in a week, and what follows it |
| script, stories, family_tree | The words |
| proofs/ | Why a family tree lists each row once, and why the forecast comes true |
| app, view, map_view, sidebar, the pages, main | The screen and the keys |
