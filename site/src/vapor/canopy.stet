// All of a sky's decks, together with the patterns that they're painted from.
import ../layers { Layer }
import ../scud { Scud }
import ./creases { Creases }
import ./decks { Deck, Passage, Patterns, Sight }
import ./lighting { Lighting }

// The decks come lowest first, so only the first can be scud.
pub type Canopy { patterns: Patterns, decks: List<Deck> = [] }
  claim every i in 1..@decks.size { @decks[i].scud() is none }

pub fn Canopy.new(creases: Creases) -> Canopy { Canopy { patterns: Patterns(creases) } }

pub fn Canopy.layers(self) -> List<Layer> { @decks.filter_map(deck => deck.layer()) }
pub fn Canopy.scud(self) -> Scud? { @decks.first()?.scud() }

// Puts another sky's decks in place of the last's.
pub fn Canopy.hang(edit self, layers: [Layer], scud: Scud?) {
  claim @layers() == layers and @scud() == scud

  @decks.clear()
  if scud is some(it) { @decks.push(:scraps(it)) }
  for layer in layers { @decks.push(Deck.of(layer, @patterns)) }
}

pub fn Canopy.passages(self, lighting: Lighting, sight: Sight) -> List<Passage> {
  @decks.map(deck => deck.passage(@patterns, lighting, sight))
}
