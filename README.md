# Plenty of Sugar
A conversation game for the terminal. Somebody has said that sugar is running out, and people are starting to buy double. You are the grocer's assistant. Trace the rumor from teller to teller, get whoever began it to take it back, and make the shelves last until Friday's delivery.

    stet build
    tmp/main            # a random town
    tmp/main --town 9   # the same town every time

It needs a UTF-8 terminal of at least 80 by 24. The town moves only when you do.

| Key | What it does |
|-|-|
| Arrows | Walk |
| a | Ask who told them |
| l | Show the stockroom ledger, which calms a person once. The discreet won't talk without it |
| s | Fetch or return a full sack at the shop. Walking the streets with it calms each onlooker once. The stubborn won't talk without it |
| Tab | Turn to someone else within reach |
| Space, z | Wait five minutes, or an hour. If nobody believes the rumor, the sack is back and there's sugar to spare, z waits for Friday |
| n, ?, q | Notebook, help, quit |

Believers are drawn in capitals. The original teller owns up once somebody has named them, and retracts when you then show the ledger. Win or lose, the game closes with the rumor's family tree.

## What's proved
- Every bag is on a shelf, in a pantry or used.
- Every believer has a recorded source. If that's a townsperson, they had the rumor earlier, and if they told it, the two are friends. That they really met, or that the evidence was really in sight, is only tested.
- The retraction starts with the original teller and passes only between friends, and whoever has heard it never believes the rumor again.
- What a shopper is sold at the counter depends only on their own belief, their own pantry and what's left to sell. Only believers take more than one bag.
- A source that someone names is one that was recorded for them, and only the original teller confesses. That it's their first source, and that the trail leads to the original teller, is only tested.
- A game counts as won exactly when it's Friday and there's still sugar for sale.

## What's only tested
Errands, chats and glances, the effects of the ledger and the sack, the family trees as they're drawn, the screens and the keys. So is the balance: a calm town never runs out, and simple players show that doing nothing loses, and that at a person's pace it usually takes both the retraction and some soothing to win. Indexes and ranges that aren't proved are checked at run time.

## The code
| In src/ | What it has |
|-|-|
| sugar, rumor, friendships | The bags, the beliefs and their history, and the rules on them |
| people, streets, calendar, errands | Who lives here, and where they go |
| town, gossip | One tick of the town: shopping, chats and glances |
| game | What the assistant can do |
| script, stories, family_tree | The words |
| app, view, map_view, sidebar, the pages, main | The screen and the keys |
