// The disputes that come before the court, and the people and things that fill a pattern's blanks.
import random { Rng }

pub data Affair {
  title: Text,
  summary: Text,
  prize: Text,
  event: Text,
  animal: Text,
  roles: List<Text>,
  places: List<Text>,
  things: List<Text>,
}

pub const affairs: List<Affair> = [
  Affair {
    title: "The Regatta Cup",
    summary: "The silver cup has vanished from Saltby Rowing Club, a week before the regatta.",
    prize: "silver cup",
    event: "regatta",
    animal: "harbour cat",
    roles: [
      "harbour pilot", "club treasurer", "boatbuilder", "lighthouse keeper", "ship's chandler",
    ],
    places: ["boathouse", "net loft", "fish market", "customs shed", "chapel"],
    things: ["sea chest", "mangle", "capstan", "tea trolley", "bicycle"],
  },
  Affair {
    title: "The Paste Tiara",
    summary: "The one real tiara among the props of the Alhambra Theatre has been swapped for paste.",
    prize: "tiara",
    event: "gala",
    animal: "poodle",
    roles: ["prompter", "understudy", "stage manager", "wig maker", "ventriloquist"],
    places: ["green room", "box office", "paint shop", "wardrobe", "scenery dock"],
    things: ["piano", "wind machine", "throne", "costume trunk", "stepladder"],
  },
  Affair {
    title: "The Golden Trowel",
    summary: "The golden trowel of Nether Wopping has gone, and the flower fair has nothing to award.",
    prize: "golden trowel",
    event: "flower fair",
    animal: "goat",
    roles: ["beekeeper", "organist", "head gardener", "postal clerk", "retired magistrate"],
    places: ["glasshouse", "vestry", "potting shed", "village hall", "dairy"],
    things: ["wheelbarrow", "harmonium", "lawn roller", "cider press", "garden gate"],
  },
  Affair {
    title: "The Comet Medal",
    summary: "The founder's medal left its case at Crag Observatory while all eyes were on the sky.",
    prize: "medal",
    event: "eclipse supper",
    animal: "owl",
    roles: ["lens grinder", "librarian", "night porter", "star cataloguer", "clock winder"],
    places: ["dome", "chart room", "darkroom", "lodge", "coal cellar"],
    things: ["orrery", "swivel chair", "letter press", "camp bed", "tea urn"],
  },
]

const men: List<Text> = ["Mr. Pike", "Mr. Gudgeon", "Mr. Tibbs", "Mr. Crake", "Mr. Bunce"]

const ladies: List<Text> = [
  "Miss Dray", "Lady Ottoline", "Nurse Budd", "Miss Finch", "Widow Sprague",
]

const days: List<Text> = ["Monday", "Tuesday", "Wednesday", "Thursday", "Friday", "Saturday"]

pub fn pick(choices: [Text], edit rng: Rng) -> Text {
  require not choices.is_empty()

  choices[rng.below(choices.size)]
}

// Joins the patterns into a paragraph, and fills in their blanks.
pub fn Affair.paragraph(self, patterns: [Str], edit rng: Rng) -> Text {
  var sentences = List<Text>()
  for pattern in patterns {
    sentences.push(
      pattern
        .replace("<prize>", @prize)
        .replace("<event>", @event)
        .replace("<animal>", @animal)
        .replace("<place>", pick(@places, edit rng))
        .replace("<thing>", pick(@things, edit rng))
        .replace("<man>", pick(men, edit rng))
        .replace("<lady>", pick(ladies, edit rng))
        .replace("<day>", pick(days, edit rng))
    )
  }

  sentences.join(" ")
}
