// Puts what happens into words.
import ./calendar
import ./game { Answer, Event, Game, Reaction, Refusal }
import ./month { WeekNumber }
import ./people { Person }
import ./rumor { Belief, Source }
import ./sugar
import ./town { Chat }

pub fn words(game: Game, event: Event) -> Text {
  match event {
    :week_began => opening_words(game.week().number)
    :day_began(day) => mornings[day - 1]
    :week_ended(:delivered) =>
      "Friday. Hooves on the cobbles! The delivery has come, and the " + "shelves have lasted."
    :week_ended(:sold_out) =>
      "The last bag goes over the counter. The shelves are bare, and the " + "rumor is true."
    :asked(person, belief, answer) => says(person, reply(game, person, belief, answer))
    :showed_ledger(person, belief, reaction) =>
      "You open the ledger. " + says(person, remark_on_ledger(belief, reaction))
    :will_talk(person) => "{person.title} is ready to {offer(game, person)}, if you ask again."
    :sent_message(messenger, friend) =>
      says(messenger, "I'll go and have a word with {friend.title}.")
    :nothing_to_pass_on(person) => says(person, "I've nothing to pass on.")
    :nobody_to_tell(person) => says(person, "I've nobody to tell. None of my friends believes it.")
    :overheard(chat) => "{chat.speaker.title}, to {chat.listener.title}: \"{gossip(game, chat)}\""
    :took_sack => "You heave {sugar.sack_size} bags off the shelves and onto your shoulder, in a "
      + "sack marked SUGAR. Now to be seen with it, away from the shop."
    :returned_sack => "You put the sack's sugar back on the shelves."
    :sack_sent_for => "The grocer has reached the back of the shelf, and sends a boy running for "
      + "your sack. Its sugar is for sale again."
    :saw_sack(person, belief) => "{person.title} stares at the sack"
      + if belief.is_afraid {
        ", and looks a little less wild."
      } else {
        ". \"Why, there's plenty!\""
      }
    :refused(refusal) => excuse(refusal)
    :question_frightened(person) => "{person.title} turns pale. \"But why do you ask? Is it "
      + "running out?\" Now you've done it."
  }
}

fn opening_words(week_number: WeekNumber) -> Text {
  match week_number {
    1 => "Monday. \"Double again,\" mutters the grocer, eyeing his first customer. \"Somebody has "
      + "said that we're out of sugar. Find out who, before it's true.\""
    2 => "Monday. \"They've eaten the lot,\" says the grocer, \"and now there's a new story going "
      + "round. It had all weekend to travel. Find out who began this one.\""
    3 => "Monday. \"Three weeks running,\" groans the grocer. \"I heard them at it all through the "
      + "sermon. More than half the town has it already. Off you go.\""
    4 => "Monday. \"The last week of the month,\" says the grocer, \"and the worst talk yet. See "
      + "us through to Friday, and we'll have a word about your future.\""
  }
}

const mornings: List<Text> = [
  "Tuesday. Every household has used a bag. You take down the shutters.",
  "Wednesday. The grocer has counted the sugar twice before breakfast.",
  "Thursday. One more day. The grocer has stopped taking it in his tea.",
]

expect mornings.size == calendar.shopping_days - 1

table excuse(refusal: Refusal) -> Str {
  :hands_full       => "You can't open the ledger with a sack in your arms. Take it back first."
  :not_at_shop      => "The sack is fetched and returned on the dotted paving outside the grocer's."
  :too_little_sugar => "Filling the sack would leave the shelves bare."
}

fn says(person: Person, speech: Str) -> Text { "{person.title}: \"{speech}\"" }

// Someone who had it from the shop itself has nobody to name.
fn offer(game: Game, person: Person) -> Str {
  if game.town.rumor.first_hearing(person)?.source is some(:sign(_)) {
    "talk"
  } else {
    "name names"
  }
}

fn reply(game: Game, person: Person, belief: Belief, answer: Answer) -> Text {
  story = game.story()
  match answer {
    :knows_nothing if belief == :set_right =>
      "I never thought so, and I hear it was all a mistake. " + small_talk(person)
    :knows_nothing => "Short of sugar? I never thought so. {small_talk(person)}"
    :names(source) => "{account(game, person, belief, source)} {attribution(source)}"
    :wants_sack => "Come back with a full sack, and I'll tell you how I know."
    :wants_ledger => "I don't name names on your say-so. Let me see your ledger first."
    :evades => "Who told me? Oh, one hears things. Why, has somebody given you my name?"
    :confesses if belief == :set_right =>
      "Don't rub it in. I'm telling my friends as fast as I can."
    :confesses => "Oh dear. Nobody told me. {story.excuse} Show me the ledger, and if I'm wrong "
      + "I'll say so."
  }
}

// Someone who was told repeats what they heard. A witness has nothing to quote.
fn account(game: Game, person: Person, belief: Belief, source: Source) -> Text {
  match (source, belief.is_afraid) {
    (:told_by(_), true) => "{fear(person)} They say {version(game, person)}."
    (:told_by(_), false) => "I did think that {version(game, person)}."
    (_, true) => "{witness_fear(person)} I'm sure that the sugar is running out."
    (_, false) => "I did think that the sugar was running out."
  }
}

table remark_on_ledger(belief: Belief, reaction: Reaction) -> Str {
  _        | :retracts   => "So there was plenty all along! I take it back, and I'll tell my friends so."
  :worried | :calmed     => "That's not as bad as I feared. But I'll get a little extra in."
  _        | :calmed     => "Well, it does add up. I'll buy what I need and no more."
  _        | :frightened => "But this won't last till Friday! So it's true!"
  _        | :untroubled => "Very neat. I wasn't worried, you know."
  _        | :over_it    => "Very neat. I've stopped worrying, you know."
  _        | :unmoved    => "Anyone can write numbers. I go by my own eyes."
  _        | :not_again  => "You've shown me that once, and I'm still not easy."
}

fn gossip(game: Game, chat: Chat) -> Text {
  match chat.topic {
    :rumor => "Don't spread it about, but {version(game, chat.speaker)}."
    :retraction if chat.speaker == game.town.rumor.original_teller => "I was wrong about the sugar."
    :retraction => "{game.town.rumor.original_teller.title} has taken it all back!"
    :small_talk => "Nice day for it."
  }
}

fn version(game: Game, person: Person) -> Text {
  tale = game.town.rumor.tale_of(person) else panic("only those who have believed it tell it")
  game.story().tell(tale)
}

fn attribution(source: Source) -> Text {
  match source {
    :told_by(teller) => "I had it from {teller.title}."
    :basket_of(owner) => "Nobody had to tell me. I saw {owner.title}'s basket."
    :sign(:thin_shelves) => "I saw your shelves with my own eyes."
    :sign(:short_ledger) => "It was in your own ledger."
    :sign(:your_question) => "Why, it was you who put it in my head!"
    :misreading => "I saw it for myself."
  }
}

table small_talk(person: Person) -> Str {
  :ada   => "And stand up straight."
  :bert  => "And I read all the postcards."
  :cora  => "I've been up all night with the damsons."
  :dot   => "Is it good? Do tell."
  :edgar => "Good day to you."
  :flo   => "Good drying weather, isn't it?"
  :gus   => "Mind the hammer."
  :hetty => "I've enough to fret about with my lodgers."
  :ivy   => "I've been out since four with twins."
  :jonah => "Wind's backing westerly."
  :kit   => "And I'd know. You could do with a trim."
  :lil   => "Your hem is coming down, dear."
  :mabel => "I take honey, as a rule."
  :ned   => "I've been practicing, so I hear very little."
  :olive => "And do keep your voice down."
  :percy => "Shall we see you on Sunday?"
}

table fear(person: Person) -> Str {
  :ada   => "It's simple arithmetic."
  :bert  => "It's all up and down my round!"
  :cora  => "Forty pounds of damsons, and no sugar!"
  :dot   => "Haven't you heard? Everybody has!"
  :edgar => "One merely keeps a prudent reserve."
  :flo   => "I've five children to think of."
  :gus   => "Four spoons a cup, and I'll not take fewer."
  :hetty => "My lodgers will give notice!"
  :ivy   => "Sweet tea is half my medicine."
  :jonah => "I've been on short rations before."
  :kit   => "Not a word of a lie!"
  :lil   => "A stitch in time, dear."
  :mabel => "My bees need their winter syrup."
  :ned   => "I couldn't get through the hymn for worry."
  :olive => "I have it on good authority."
  :percy => "One thinks of Joseph and the lean years."
}

// These three would otherwise sound as if somebody had told them.
table witness_fear(person: Person) -> Str {
  :bert  => "Not much gets past a postman!"
  :dot   => "Wait till I tell the tea room!"
  :olive => "I prefer a primary source."
  else   => fear(person)
}
