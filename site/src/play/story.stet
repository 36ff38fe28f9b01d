// The play's words. Every performance has the same four scenes, and draws one version of each
// line. A word in capitals, such as TREASURE, is filled in the same way throughout.
import ../rules/hearing { Delivery }
import ./cast { Actor }

pub table Setting | title: Str          | cast: List<Actor> {
  palace          | "The Palace"        | [:narrator, :queen, :knight]
  forest          | "The Gloomy Forest" | [:tree, :knight, :wizard]
  cave            | "The Dragon’s Cave" | [:wizard, :knight, :dragon]
  feast           | "The Royal Feast"   | [:narrator, :queen, :knight, :dragon]
}

pub data Saying { delivery: Delivery, text: Text }

// One turn in the dialogue, with the versions that it may take.
pub data Beat { actor: Actor, versions: List<Saying> }

pub const adjectives: List<Text> = ["Golden", "Enchanted", "Invisible", "Enormous", "Singing"]
pub const treasures: List<Text> = ["turnip", "teapot", "trombone", "slipper", "sausage", "hamster"]
pub const kingdoms: List<Text> = ["Wobbleton", "Much Piddling", "Upper Crumpet", "Snoring"]
pub const snacks: List<Text> = ["custard", "pickles", "porridge", "jelly", "cabbage"]

fn says(text: Str) -> Saying { Saying { delivery: :speech, text } }
fn whispers(text: Str) -> Saying { Saying { delivery: :whisper, text } }
fn shouts(text: Str) -> Saying { Saying { delivery: :shout, text } }
fn beat(actor: Actor, take versions: List<Saying>) -> Beat { Beat { actor, versions } }

pub fn Setting.beats(self) -> List<Beat> {
  match self {
    :palace => palace_beats()
    :forest => forest_beats()
    :cave => cave_beats()
    :feast => feast_beats()
  }
}

fn palace_beats() -> List<Beat> {
  [
    beat(:narrator, [
      says("Long ago, in KINGDOM, it was a Tuesday."),
      says("Once upon a time, all was well in KINGDOM."),
      says("Our tale begins in KINGDOM. Phones off, please."),
    ]),
    beat(:queen, [
      shouts("Somebody has stolen my royal TREASURE!"),
      shouts("Guards! My TREASURE has gone!"),
      says("I do not wish to fuss, but where is my TREASURE?"),
    ]),
    beat(:knight, [
      says("Fear not, for I am quite brave."),
      says("I shall find it, if I am back by eight."),
      says("Have you looked behind the throne?"),
    ]),
    beat(:queen, [
      whispers("They say the thief has wings."),
      whispers("Trust nobody, least of all the trees."),
      whispers("There were scorch marks on the carpet."),
    ]),
    beat(:knight, [
      shouts("To the forest, my trusty broom!"),
      says("Then I shall need a packed lunch."),
      says("Oh. Is it too late to be the Tree?"),
    ]),
    beat(:narrator, [
      says("And off he went, mostly the right way."),
      says("So he rode forth. Pause for effect."),
      whispers("Little did he know. Very little."),
    ]),
  ]
}

fn forest_beats() -> List<Beat> {
  [
    beat(:knight, [
      says("What a dark and cardboard forest."),
      whispers("I do not like the look of that tree."),
      says("I am not lost. I am exploring."),
    ]),
    beat(:tree, [
      shouts("I am a tree!"),
      says("Rustle, rustle. Hello, Grandma."),
      whispers("Rustle. That was my big line."),
    ]),
    beat(:wizard, [
      shouts("Halt! Who dares to tread on my robe?"),
      says("Behold, it is I, from behind this beard."),
      says("Answer my riddle, or go the long way."),
    ]),
    beat(:knight, [
      says("Wise one, I seek the royal TREASURE."),
      says("Please, have you seen a TREASURE go by?"),
      shouts("Stand aside! I have a foil sword!"),
    ]),
    beat(:wizard, [
      whispers("The dragon has it. Take some SNACK."),
      whispers("Dragons have one weakness, and it is SNACK."),
      says("Try the cave, and bring plenty of SNACK."),
    ]),
    beat(:tree, [
      says("I could have told you that."),
      shouts("I am still a tree!"),
      whispers("My branches are getting tired."),
    ]),
  ]
}

fn cave_beats() -> List<Beat> {
  [
    beat(:wizard, [
      whispers("Hush. The beast is fast asleep."),
      whispers("You go first. I have a note."),
      says("This cave smells just like the gym."),
    ]),
    beat(:dragon, [
      shouts("Roar! Roar, I say!"),
      shouts("Who dares to wake me on a school night?"),
      shouts("Wipe your feet, puny mortals!"),
    ]),
    beat(:knight, [
      says("Hand over the TREASURE, if you don’t mind."),
      says("Foul beast, I have forgotten my line."),
      whispers("I think I left my courage in the van."),
    ]),
    beat(:dragon, [
      whispers("I only took it because I was lonely."),
      whispers("Nobody ever asks me to parties."),
      says("But the TREASURE is my only friend."),
    ]),
    beat(:wizard, [
      shouts("Abracadabra! Let there be SNACK!"),
      says("Would you swap it for this SNACK?"),
      says("Quick, now is the time for the SNACK."),
    ]),
    beat(:dragon, [
      says("For me? Then you may have it back."),
      shouts("My favorite! It’s a deal!"),
      says("Nobody has ever been so kind, or so sticky."),
    ]),
  ]
}

fn feast_beats() -> List<Beat> {
  [
    beat(:narrator, [
      says("And so they all came home to KINGDOM."),
      says("That night there was a splendid feast."),
      says("Many days passed. Turn over the page."),
    ]),
    beat(:queen, [
      shouts("My TREASURE! And hardly even chewed!"),
      says("Arise, Sir Oscar. I mean, Sir Knight."),
      says("Why is there a dragon in my chair?"),
    ]),
    beat(:dragon, [
      whispers("I am very sorry about the curtains."),
      whispers("Please may I stay? I can make toast."),
      says("I have come to say sorry, and to eat."),
    ]),
    beat(:knight, [
      says("The real treasure was friendship."),
      says("We have all learned a lesson about sharing."),
      whispers("Just say yes. It’s nearly bedtime."),
    ]),
    beat(:queen, [
      shouts("Then let there be SNACK for all!"),
      says("I hereby make you Royal Toaster."),
      says("You are pardoned. Mind your tail."),
    ]),
    beat(:narrator, [
      says("They lived happily ever after. Please clap."),
      shouts("The end! Raffle tickets are at the door!"),
      says("The end. Please help to stack the chairs."),
    ]),
  ]
}

// What's said in the wings.
pub const gossip: List<Text> = [
  "Mr. Platt’s hair comes off. I saw it.",
  "My dad is asleep in row three.",
  "I was sick in the prop basket.",
  "The raffle is fixed, you know.",
  "Miss Pym cried in the supply closet.",
  "Who ate the real birthday cake?",
  "I haven’t learned the last scene.",
  "This costume had nits last year.",
  "The class gerbil is a new gerbil.",
  "Oscar only got it because of his aunt.",
  "Is this thing still on?",
  "Mom says this play is far too long.",
  "I need the toilet and I’m sewn in.",
  "The principal can’t do fractions.",
  "Miss Pym loves the bus driver.",
  "That’s not apple juice in his flask.",
  "I let the stick insects out.",
  "The sound person looks so scared.",
]
