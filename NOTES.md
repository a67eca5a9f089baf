# Notes

## Open questions
- SPEC.md gives a bag three places to be, but also has baskets and a sack. Here a bag that's being carried counts where it's going: a basket is part of its owner's pantry, and the sack is part of the shelves, though nobody can buy from it.
- SPEC.md doesn't say why the original teller believes. Here they saw something and misread it, so they too have a source.

## Rules that must always hold
1. Nobody believes the rumor without having heard it or seen evidence.
2. The closing family tree shows every time that somebody came to believe it, under its true source.
3. Shoppers decide how much to buy from their own beliefs and their own pantries, and from nobody else's.
4. Every bag of sugar is on a shelf, in a pantry or used.
5. A retraction starts only with the original teller, and passes only from friend to friend, as the rumor does.
6. Nobody lies to me about who told them, so the trail can always be followed to the original teller.
7. I win exactly when the shelves last until Friday, and they would if nobody believed the rumor.
