// The townspeople. They're the same in every game, so a player can get to know them.

pub type Nature =
  | steady
  | chatty    // passes news on more readily
  | nervous   // takes fright easily, even at a question
  | discreet  // names no names before seeing the ledger
  | stubborn  // isn't calmed by the ledger, and names no names before seeing the sack

pub const population = 16

// Each name begins with a letter of its own, which helps to tell them apart on the map.
pub table Person | title: Str | trade: Str       | nature: Nature {
  ada            | "Ada"      | "schoolmistress" | :steady
  bert           | "Bert"     | "postman"        | :chatty
  cora           | "Cora"     | "jam maker"      | :nervous
  dot            | "Dot"      | "waitress"       | :chatty
  edgar          | "Edgar"    | "bank clerk"     | :discreet
  flo            | "Flo"      | "laundress"      | :steady
  gus            | "Gus"      | "blacksmith"     | :stubborn
  hetty          | "Hetty"    | "landlady"       | :nervous
  ivy            | "Ivy"      | "midwife"        | :discreet
  jonah          | "Jonah"    | "old sailor"     | :stubborn
  kit            | "Kit"      | "barber"         | :chatty
  lil            | "Lil"      | "dressmaker"     | :steady
  mabel          | "Mabel"    | "beekeeper"      | :stubborn
  ned            | "Ned"      | "organist"       | :nervous
  olive          | "Olive"    | "librarian"      | :discreet
  percy          | "Percy"    | "vicar"          | :discreet
}

expect Person.all.size == population
expect Person.all.map(person => person.title).is_sorted()
expect Set.of(Person.all.map(person => person.title[0])).size == population
