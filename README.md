# Plenty of Sugar
Plenty of Sugar is a conversation game for the terminal. Somebody has said that sugar is running out, and people are starting to buy double. You are the grocer's assistant. You trace the rumor from teller to teller, get whoever began it to take it back, and make the shelves last until Friday's delivery. Do that four weeks running, and you win the month.

The game needs a UTF-8 terminal of at least 80 by 24.

    stet build
    tmp/main           # a random town
    tmp/main --town 9  # the same town every time

## How to play a week
A week runs from Monday to Thursday, and the town moves only when you do. You are the `@` on the map. People who believe the rumor are drawn in capitals, and they buy more than they need.

1. **Follow the trail.** Walk up to a believer and ask who told them. The person that they name becomes a lead in the sidebar, so ask that person next. Those who quote the town's story lead back to the original teller. A tale of a basket, the shelves, the ledger or your questions leads back to a witness instead.
2. **Get it taken back.** The original teller owns up once somebody has named them. Show them the ledger then, and they retract. The retraction goes from friend to friend, and whoever hears it is *set right* for the rest of the week.
3. **Calm the others meanwhile.** The ledger and a full sack can each calm a person once, though that person may take fright again.
4. **Last until Friday.** You win if the shop still has sugar then. Win or lose, the week closes with the rumor's family tree.

| Key | What it does |
|-|-|
| Arrows | You walk a step. |
| a | You ask who told them. Asking a nervous person who hasn't heard the rumor gives it to them. |
| l | You show the stockroom ledger. The discreet won't talk until they've seen it. |
| s | You fetch or return a full sack at the shop. Walking the streets with it calms onlookers, and the stubborn won't talk without it. |
| p | You ask someone who is set right to pass it on. They carry the message to their nearest friend who still believes the rumor. Their own shopping comes first, and they give up at nightfall. |
| Tab | You turn to someone else within reach. |
| Space, z | You wait five minutes, or an hour. If nobody believes the rumor, the sack is back and there's sugar to spare, z waits for Friday. |
| n, ?, q | These open your notebook, open the help, and quit. |
| c, r, n | On a closing page, these carry on after a win, replay the week, and begin a new town. If r or n would lose you a week that you've reached, it asks first. |

The top line shows the bags *to spare*, which is what would be left on Friday if everyone were calm from now on. Once there are none, the ledger frightens people, and the original teller won't retract. The line under the map forecasts how the week would end if everybody kept their present mood.

The map has room for only one person on a spot. A believer is drawn over anybody calm, but two believers on one spot show as one, and you're drawn over everybody.

## An example
Run `tmp/main --town 9`, and press Enter to leave the opening page. It's Monday 8:00, six of the sixteen townspeople believe the rumor, and Kit is at the counter beside you.

1. Press `a`. Kit says, "Not a word of a lie! They say the navy is out looking for the sugar fleet. I had it from Flo." The sidebar now has the lead `? Flo, says Kit`.
2. Press Down three times. It's 8:20, Kit has bought two bags, and you are with Hetty.
3. Press `a`. Hetty says, "My lodgers will give notice! They say the sugar cart is in a ditch. I had it from Mabel." Her version is less wild than Kit's, so `? Mabel, says Hetty` is the better lead.
4. Press `l`. Hetty says, "Well, it does add up. I'll buy what I need and no more." It's 8:40, and the sidebar says `5 of 16 believe it`.

## The month
Each of the four weeks has a new rumor, which 6, 8, 9 and then 10 people believe by Monday. The shop starts with 76 bags. A later week opens with what Friday's shelves held plus 68 bags, and with empty pantries, so every hoarded bag is missed. After week 4 the grocer judges you by the bags left, out of a possible 24. With 1 to 8 you're kept on, with 9 to 16 you get a raise, and with more you're made a partner.

No file is saved. Once you've reached week 2, quitting with q prints the options that start the week you're on, or the next if you've just won it:

    tmp/main --town 9 --week 2 --left 12

`--week` is from 1 to 4. `--left` is the bags left from the week before, so week 1 refuses it. It's 8 by default, and can be from 1 to 12 in week 2, to 16 in week 3, and to 20 in week 4.

## What is proved
`stet prove` shows that these rules hold in every town and week, however the assistant ("she") plays. They are rules of the game's state, and say nothing of the keys, the screen or the words.

**The sugar**
- Every bag is on a shelf, in a pantry or used, and they add up to 76, plus 68 for each delivery.
- Given that no walk is over 35 steps, each household shops exactly once a day and uses one bag a night, even if she keeps them talking or sends them with a message.
- A pantry grows only when its owner is served. A frantic shopper buys four bags, a worried one buys two, and a calm one buys one if their pantry is empty. If the shop has fewer, they buy what's left.
- The bags to spare start each week at four more than were left the Friday before. That figure never rises, doesn't fall while nobody believes the rumor, and on Friday is what's on the shelves.
- She wins a week exactly when the shop still has sugar on Friday. She never loses while it has a bag left, even in the sack, or while there's any to spare. A finished week stays as it ended.
- Once nobody believes the rumor and there's sugar to spare, it can start again only if she asks a nervous person who is unaware. The wait for Friday wins, with exactly the bags that she had to spare.
- The forecast changes only if somebody's mood does. When the week ends, it matches what happened: the bags left on Friday, or the day on which they sold out.

**The month**
- There's a next week exactly when she has won one of the first three. It opens with Friday's shelves plus 68 bags, and what was in the pantries counts as used.
- There's a verdict exactly when she has won week 4. It goes by the bags left, as above, and there are never more than 24.
- The week to resume after quitting is the one that she's on, or the next if she has won it. There's none if that's week 1, or the month is won.
- `--week` and `--left` are accepted exactly in the ranges above, and give that week.

**The rumor**
- A week starts with one chain of 6, 8, 9 or 10 people who have had the rumor.
- Each time that somebody comes to believe it, their source is recorded, and no record is changed or lost. If the source is a townsperson, they had the rumor earlier, and if they told it, the two are friends.
- After that start, nobody grows more afraid without a cause. The causes are a chat with a believer within two steps, a basket of two or more bags within two steps, thin shelves at their turn at the counter, her question and her ledger.
- Her question frightens only the person that she asks, and only if they're nervous and unaware. The ledger frightens only the person that she shows it to, and only if there's no sugar to spare. If either makes a new believer, it's recorded as their source.
- The retraction starts exactly when the original teller, having owned up, is shown a ledger with sugar to spare. It passes only between friends within two steps, and whoever has heard it never believes that week's rumor again.
- When two friends begin a chat and one is set right, both then are.

**Passing it on**
- Somebody is sent with a message exactly when she asks, they're within reach and set right, and a friend of theirs believes the rumor. That takes five minutes. If nobody is sent, no time passes and no mood changes.
- They're sent to the nearest such friend, counting steps as if no building were in the way. A tie goes to the first in the list of townspeople.
- They keep the message, even through their shopping, until the friend is set right, night falls or she asks them again. Once the two are within two steps, the friend is set right, whatever their mood.

**The trail and the trees**
- Anyone who has believed the rumor names their first source when asked, with three exceptions. The discreet hold out until they've seen the ledger. The stubborn hold out until they've seen the sack, unless she's carrying it or it can't be filled. The original teller names nobody, and owns up exactly when somebody has named them.
- Nobody who has believed it this week denies that over the ledger.
- The sources in her notebook are true, and an answer stays there until she asks that person again. Nobody forgets having seen the ledger or the sack.
- Following first sources always ends at the original teller, or at someone who was frightened by the shelves, the ledger or her question. At least one trail reaches the original teller.
- When her leads are fitted to the sidebar's rows, each is either listed or counted, and one who has owned up comes first.
- The story or tale that somebody has to tell really reached them, by a recorded chain of tellings.
- The rumor's family tree has exactly one row for each time that somebody came to believe it, and the retraction's has one for each person who heard it.

## What is only tested
None of the following is proved. `stet test --scripts` checks it on examples and on generated games.

- **The keys, the screen and the words.** This covers what each key does, all that's drawn and all that people say, even where the rule behind it is proved. It includes when the wait for Friday is offered, who counts as a lead, and the order of the other leads.
- **Walking.** Errands lead where they should, a shopper is really standing at the shop when served, and a messenger walks toward their friend. No walk is over 35 steps, which is tested for the whole map and checked again at run time.
- **The start of a week.** The first believers are no worse than worried, the last of them is at the counter, and the notebook is empty. A week that's begun by its options plays as if she had carried on to it. A month keeps its friendships, and never repeats an original teller or a story.
- **Fear and calm.** Chats, baskets and shelves do sometimes frighten people. Friends do chat without being sent, and rest between chats. The ledger and the sack calm the people that they should, and the stubborn count as having seen the sack when they should.
- **The trail and the trees.** She can follow a trail in time, and people tell the first story or tale that reached them. Each row of a tree gives the right source and time, hangs under the right row, and credits a messenger with their telling. The list of townspeople, which settles ties, is in order of name.
- **The balance.** Simple players show that doing nothing loses, and that at a person's pace it usually takes both the retraction and some soothing to win week 1. With the same bags each week is harder than the last, and passing it on wins more of week 4.
- **Accidental changes.** A hundred recorded weeks have to play as they did, with separate figures for the time before the retraction.
- **Crashes.** Indexes and ranges that aren't proved are checked at run time, so there's no proof that the program never panics.

## The code
| In src/ | What it has |
|-|-|
| sugar, rumor, friendships | The bags, the beliefs and their history, and the rules on them |
| people, streets, calendar, errands | Who lives here, and where they go each day |
| month | The four weeks, their limits and the verdict |
| town, gossip, messengers, forecast | One tick of the town: shopping, chats and glances, the messages that `p` sends, and where it's heading |
| game, game/ | One week, and what the assistant can do in it: walking, waiting, conversation, holdouts, her notebook and her progress through the month |
| script, stories, family_tree | The words |
| proofs/ | Why a family tree lists each row once, and why the forecast comes true |
| app, view, map_view, sidebar, the pages, styles, main | The screen and the keys |

Each file's tests are beside it, and those in play/ follow a game across the whole screen. They share screens.tests, which types keys and reads the screen, scenes.tests, which has situations to start from, and the simple players in players.tests. NOTES.md has the rules that must always hold, and the finer ones that this page leaves out.
