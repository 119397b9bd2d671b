// The clues about a guest, and what each says about their shoes.
import ./shoes { Mud, ShoeSize, Shoes, Style, Wear }

pub table Luggage | words: Str      | style: Style {
  rucksack        | "rucksack"      | :hiking
  tent            | "tent and pegs" | :hiking
  ice_axe         | "ice axe"       | :hiking
  compass         | "map, compass"  | :hiking
  records         | "tango records" | :dancing
  castanets       | "castanets"     | :dancing
  mask            | "ballroom mask" | :dancing
  trophy          | "waltz trophy"  | :dancing
  racket          | "tennis racket" | :sports
  dumbbells       | "dumbbells"     | :sports
  bat             | "cricket bat"   | :sports
  javelin         | "javelin"       | :sports
  briefcase       | "briefcase"     | :office
  typewriter      | "typewriter"    | :office
  ledgers         | "ledgers"       | :office
  files           | "box of files"  | :office
  gown            | "dressing gown" | :slippers
  cocoa           | "tin of cocoa"  | :slippers
  nightcaps       | "six nightcaps" | :slippers
  pillow          | "own pillow"    | :slippers
}

pub table Trade | words: Str    | wear: Wear {
  pedlar        | "pedlar"      | :walking
  guide         | "tour guide"  | :walking
  constable     | "constable"   | :walking
  waiter        | "waiter"      | :walking
  organist      | "organist"    | :pedals
  chauffeur     | "chauffeur"   | :pedals
  cyclist       | "cyclist"     | :pedals
  driver        | "bus driver"  | :pedals
  vicar         | "vicar"       | :kneeling
  bishop        | "bishop"      | :kneeling
  tiler         | "floor tiler" | :kneeling
  plumber       | "plumber"     | :kneeling
  welder        | "welder"      | :sparks
  blacksmith    | "blacksmith"  | :sparks
  fire_eater    | "fire-eater"  | :sparks
  glassblower   | "glassblower" | :sparks
  jockey        | "jockey"      | :stirrups
  showjumper    | "showjumper"  | :stirrups
  polo_player   | "polo player" | :stirrups
  rodeo_rider   | "rodeo rider" | :stirrups
  vet           | "vet"         | :teeth
  breeder       | "dog breeder" | :teeth
  lion_tamer    | "lion tamer"  | :teeth
  zookeeper     | "zookeeper"   | :teeth
}

// What a guest has to say about yesterday.
pub table Remark | words: Str                 | mud: Mud {
  dunes          | "Lost my hat in the dunes" | :sand
  shells         | "Found a lovely seashell"  | :sand
  tide           | "The tide took my castle"  | :sand
  deckchair      | "Fought with a deckchair"  | :sand
  ducks          | "Fed the ducks. Fell in"   | :slime
  punting        | "Punting is overrated"     | :slime
  trout          | "No luck with the trout"   | :slime
  stones         | "Missed a stepping stone"  | :slime
  pig            | "Admired a prize pig"      | :muck
  milking        | "Helped with the milking"  | :muck
  bull           | "That was not a cow"       | :muck
  eggs           | "Collected my own eggs"    | :muck
  woods          | "Got lost in the woods"    | :leaves
  cones          | "Gathered fir cones"       | :leaves
  woodpecker     | "Heard a woodpecker"       | :leaves
  oaks           | "What splendid old oaks"   | :leaves
  bog            | "Sank in a bog, twice"     | :peat
  heather        | "Nothing but heather"      | :peat
  grouse         | "Startled by a grouse"     | :peat
  heath          | "Fog all over the heath"   | :peat
  mine           | "Was shown down the mine"  | :coal
  engine         | "Stoked a steam engine"    | :coal
  boiler         | "Saw your boiler room"     | :coal
  colliery       | "Toured the colliery"      | :coal
}

// What's true of a guest, whether or not it's in the book: `Guest.has_remark` says whether their
// remark was written. The size is that of the shoe trees in their luggage.
pub data Clues { size: ShoeSize, luggage: Luggage, trade: Trade, remark: Remark }

// The shoes that these clues describe.
pub fn Clues.shoes(self) -> Shoes {
  Shoes { size: @size, style: @luggage.style, mud: @remark.mud, wear: @trade.wear }
}
