// Generates questions. Each topic is a story whose numbers and units are drawn at random.
import random { Rng }
import ./factor { Factor, Side }
import ./knowledge { Knowledge }
import ./parse
import ./powers { Powers }
import ./units { Vocabulary }

pub table Topic | title: Str {
  gold_leaf     | "Gold leaf"
  heart         | "A hard-working heart"
  road_trip     | "Road trip"
  rain          | "Rain on the roof"
  light         | "Old light"
  hair          | "Watching hair grow"
  tap           | "The dripping tap"
  chocolate     | "Chocolate stairs"
  coin          | "Atoms in your pocket"
  oil_slick     | "Franklin's oil slick"
  air           | "The weight of air"
  lamp          | "Who left the light on?"
  paper         | "A tower of paper"
  sprint        | "Full gallop"
  breath        | "Deep breaths"
}

pub data Fact { label: Text, factor: Factor }

// As in "Density of gold: 19.3 g per cm³". It's made from the factor, so the two can't disagree.
pub fn Fact.text(self, vocabulary: Vocabulary) -> Text {
  Factor { top, bottom, .. } = @factor
  if bottom == Side {} { return "{@label}: {top.text(vocabulary)}" }
  per = if bottom.number.is_one() {
    powers.terms_text(bottom.terms, vocabulary)
  } else {
    bottom.text(vocabulary)
  }

  "{@label}: {top.text(vocabulary)} per {per}"
}

pub type Question {
  pub readonly title: Text,
  pub readonly story: Text,
  pub readonly vocabulary: Vocabulary,
  // The amount that the chain starts with. It isn't a fact, so it can't be used as a factor.
  pub readonly start: Factor,
  pub readonly target: Powers,
  pub readonly facts: List<Fact>,
  pub readonly known: Knowledge,
}
  // A factor is checked against the very facts that the student is shown.
  claim @known.facts == @facts.map(fact => fact.factor)

// Returns none unless the facts are independent.
pub fn Question.of(
  title: Str,
  story: Str,
  vocabulary: Vocabulary,
  start: Factor,
  target: Powers,
  facts: [Fact],
) -> Question? {
  known = try Knowledge.of(facts.map(fact => fact.factor))
  Question { title, story, vocabulary, start, target, facts, known }
}

// Each fact is a label and a factor's text.
pub fn Question.new(
  topic: Topic,
  story: Str,
  start: Str,
  target: Str,
  facts: [(Str, Str)],
) -> Question {
  Question.of(
    topic.title,
    story,
    units.no_own_units,
    parse.known_factor(start),
    parse.known_factor(target).units(),
    facts.map(((label, text)) => Fact { label, factor: parse.known_factor(text) }),
  ) else panic("the facts are independent")
}

// `choices` are separated by " | ".
fn pick(edit rng: Rng, choices: Str) -> Text {
  listed = choices.split_text(" | ")
  listed[rng.below(listed.size)]
}

// Some topics give a fact that isn't needed, as real problems do.
pub fn generate(topic: Topic, edit rng: Rng) -> Question {
  match topic {
    :gold_leaf => {
      mass = pick(edit rng, "1 g | 1 g | 2 g | 5 g")
      story = "How much wall will {mass} of gold cover, once it is beaten into leaf?"
      Question(topic, story, mass, "m²", [
        ("Density of gold", "19.3 g / cm³"),
        ("Thickness of the leaf", pick(edit rng, "100 nm | 120 nm | 125 nm | 200 nm")),
      ])
    }
    :heart => {
      time = pick(edit rng, "1 day | 3 days | 8 h | 1 week")
      story = "Your heart never takes a break. How much blood does it pump in {time}?"
      Question(topic, story, time, "L", [
        ("Resting pulse", "{rng.between(58, 80)} beats / min"),
        ("Blood pumped", pick(edit rng, "65 | 70 | 75 | 80") + " mL / beat"),
      ])
    }
    :road_trip => {
      distance = "{rng.between(12, 90) * 10} km"
      story = "You're driving {distance} to the coast. What will the fuel cost?"
      Question(topic, story, distance, "dollars", [
        ("Average speed", pick(edit rng, "80 | 90 | 100") + " km / h"),
        ("Fuel used", pick(edit rng, "4.8 | 5.5 | 6.4 | 7.2") + " L / 100 km"),
        ("Price of fuel", "$1.{rng.between(35, 95)} / L"),
      ])
    }
    :rain => {
      area = "{rng.between(6, 24) * 10} m²"
      story = "A storm passes over a flat roof of {area}. How much water runs into the tank?"
      Question(topic, story, area, "L", [
        ("Depth of the rain", pick(edit rng, "1.5 cm | 2.4 cm | 12 mm | 35 mm | 2 in")),
      ])
    }
    :light => {
      (place, distance, target) = rng.choice([
        ("the Moon", "384,000 km", "s"),
        ("the Sun", "1.50×10⁸ km", "min"),
        ("Jupiter", "7.80×10⁸ km", "min"),
        ("Neptune", "4.50×10⁹ km", "h"),
      ]) else panic("there are choices")
      story = "Light from {place} travels {distance} to reach you. How old is it when it arrives?"
      Question(topic, story, distance, target, [("Speed of light", "3.00×10⁸ m / s")])
    }
    :hair => {
      time = "{rng.between(8, 18) * 5} min"
      story = "How much longer does each of your hairs get during a lecture of {time}?"
      Question(topic, story, time, pick(edit rng, "µm | nm"), [
        ("Growth of hair", pick(edit rng, "0.35 mm / day | 0.40 mm / day | 2.8 mm / week")),
      ])
    }
    :tap => {
      time = pick(edit rng, "3 days | 10 days | 30 days | 2 weeks")
      story = "You leave a tap dripping and go away for {time}. How much water is wasted?"
      Question(topic, story, time, "L", [
        ("Dripping", "{rng.between(12, 60)} drops / min"),
        ("Size of the drops", pick(edit rng, "15 | 16 | 20") + " drops / mL"),
      ])
    }
    :chocolate => {
      mass = pick(edit rng, "25 g | 45 g | 100 g")
      story = "You eat {mass} of chocolate. How high must you climb to burn it off?"
      Question(topic, story, mass, "m", [
        ("Energy in chocolate", "{rng.between(52, 58) * 10} kcal / 100 g"),
        ("Energy to climb", pick(edit rng, "550 | 600 | 700") + " J / stair"),
        ("Height of the stairs", "{rng.between(16, 19)} cm / stair"),
      ])
    }
    :coin => {
      (metal, molar_mass, density) = rng.choice([
        ("copper", "63.5", "8.96"),
        ("silver", "107.9", "10.5"),
        ("nickel", "58.7", "8.91"),
      ]) else panic("there are choices")
      volume = "{rng.between(35, 90) * 10} mm³"
      story = "A coin is made of {volume} of pure {metal}. How many atoms is that?"
      Question(topic, story, volume, "atoms", [
        ("Density of {metal}", "{density} g / cm³"),
        ("Molar mass of {metal}", "{molar_mass} g / mol"),
        ("Avogadro's number", "6.022×10²³ atoms / mol"),
      ])
    }
    :oil_slick => {
      volume = pick(edit rng, "2 mL | 4 mL | 5 mL | 15 mL")
      story = "Benjamin Franklin tips {volume} of oil onto a pond, and it spreads until it is "
        + "one molecule deep. How much of the pond does it cover?"
      Question(topic, story, volume, pick(edit rng, "m² | ha"), [
        ("Density of the oil", "0.91 g / mL"),
        ("Depth of the film", pick(edit rng, "1.6 nm | 2.0 nm | 2.5 nm")),
      ])
    }
    :air => {
      area = "{rng.between(45, 120)} m²"
      story = "A classroom has {area} of floor. Could you lift the air in it? Find its mass."
      Question(topic, story, area, pick(edit rng, "kg | lb"), [
        ("Height of the room", pick(edit rng, "2.7 m | 3.0 m | 3.4 m")),
        ("Density of air", "1.2 mg / cm³"),
      ])
    }
    :lamp => {
      time = "{rng.between(2, 30)} days"
      story = "A lamp in the attic is left on for {time}. What does that add to the bill?"
      Question(topic, story, time, "dollars", [
        ("Power of the lamp", pick(edit rng, "9 | 40 | 60 | 100") + " J / s"),
        ("Price of electricity", "$0.{rng.between(12, 38)} / kWh"),
      ])
    }
    :paper => {
      (landmark, height) = rng.choice([
        ("the Eiffel Tower", "330 m"),
        ("Big Ben's tower", "96 m"),
        ("Mount Everest", "8.85 km"),
      ]) else panic("there are choices")
      story = "You stack printer paper as high as {landmark}, {height}. What is the stack's mass?"
      Question(topic, story, height, "t", [
        ("Thickness of the paper", pick(edit rng, "0.10 mm | 0.11 mm | 105 µm") + " / sheet"),
        ("Mass of the paper", pick(edit rng, "4.5 | 5.0") + " g / sheet"),
        ("Price of the paper", "$6 / 500 sheets"),
      ])
    }
    :sprint => {
      (animal, pace, stride) = rng.choice([
        ("cheetah", "3.{rng.between(0, 6)}", "7 m"),
        ("racehorse", "2.{rng.between(2, 5)}", "730 cm"),
        ("greyhound", "3.{rng.between(2, 6)}", "5 m"),
      ]) else panic("there are choices")
      story = "A {animal} at full speed takes {pace} strides a second. How fast is it going?"
      Question(topic, story, "{pace} strides / s", "km / h", [
        ("Length of its strides", "{stride} / stride"),
      ])
    }
    :breath => {
      time = pick(edit rng, "8 h | 12 h | 1 day")
      story = "Air is light, but you use a lot of it. What mass of it do you breathe in {time}?"
      Question(topic, story, time, "kg", [
        ("Breathing", "{rng.between(12, 18)} breaths / min"),
        ("Size of a breath", pick(edit rng, "0.45 | 0.50 | 0.55") + " L / breath"),
        ("Density of air", "1.2 g / L"),
      ])
    }
  }
}

// Deals every topic once before it repeats any.
pub type Deck { rng: Rng, waiting: List<Topic> }

// The first question is always the one about gold leaf.
pub fn Deck.new(seed: Int) -> Deck {
  var deck = Deck { rng: random.new(seed), waiting: Topic.all.filter(topic => topic != :gold_leaf) }
  deck.rng.shuffle(edit deck.waiting)
  deck.waiting.push(:gold_leaf)
  deck
}

pub fn Deck.deal(edit self) -> Question {
  topic = @waiting.pop() else panic("the deck is refilled as its last topic is dealt")
  if @waiting.is_empty() {
    @waiting = Topic.all.filter(other => other != topic)
    @rng.shuffle(edit @waiting)
    @waiting.insert(0, topic)
  }

  generate(topic, edit @rng)
}
