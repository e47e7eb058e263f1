// Names, and other words that several parts of the page use.
import ./mountain { MountainId }
import ./trail { Camp, base_camp }

const scout_names: List<Text> = [
  "Ada", "Bo", "Cleo", "Dawa", "Edie", "Finn", "Greta", "Hugo", "Ines", "Junko", "Kami", "Lars",
  "Mina", "Nico", "Olga", "Pemba", "Quinn", "Rosa", "Sven", "Tashi", "Uma", "Vito", "Wanda", "Xavi",
  "Yuki",
]

pub fn scout_name(index: Size) -> Text { scout_names[index] }

const first_names: List<Text> = [
  "Shy", "Grey", "Sleeping", "Crooked", "Whistling", "Lonely", "Old", "Sulking", "Silver", "Hooded",
  "Wandering", "Patient", "Thundering",
]

const last_names: List<Text> = [
  "Shepherd", "Widow", "Bishop", "Kettle", "Heron", "Anvil", "Sister", "Ram", "Lantern", "Miller",
  "Tooth", "Fiddler", "Crow", "Hermit", "Bear", "Spindle", "Duchess",
]

pub fn mountain_name(id: MountainId) -> Text {
  index = id.number - 1 + 55 * Int(id.grade)
  "The {first_names[index % first_names.size]} {last_names[index % last_names.size]}"
}

// A camp as it's named in the middle of a sentence.
pub fn place(camp: Camp, summit: Camp) -> Text {
  if camp == summit {
    "the summit"
  } else if camp == base_camp {
    "base camp"
  } else {
    "camp {camp}"
  }
}

const gossip: List<Text> = [
  "Can't see my own boots.",
  "Wish you were here. Wherever it is.",
  "The tea froze. Spirits high.",
  "Met a goat. It knew the way.",
  "The view is said to be superb.",
  "Socks damp. Send biscuits.",
  "Weather: cloud, then cloud.",
  "Slept well. Remember nothing.",
  "Yodeled. Something yodeled back.",
  "Lost a mitten, found a marmot.",
  "Everything here is white.",
]

// What a scout writes. It gives away nothing but the final camp.
pub fn message(id: MountainId, scout: Size, camp: Camp) -> Text {
  if camp == id.grade.summit() { return "Sunshine at last!" }
  gossip[(id.number - 1 + scout) % gossip.size]
}
