// Everything that a fragment can be. A dream is made of images, and the listener's guesses are made
// of notions. They're separate types, so nothing of hers can be mistaken for something dreamt.

pub type Kind = place | character | thing

// What's left of a fragment once it has faded. A guess fits a gap if it has the same outline.
pub table Outline | kind: Kind | label: Str  | description: Str {
  high            | :place     | "high up"   | "somewhere high up"
  wet             | :place     | "water"     | "somewhere with water"
  indoors         | :place     | "indoors"   | "somewhere indoors"
  winged          | :character | "wings"     | "someone with wings"
  animal          | :character | "four legs" | "someone on four legs"
  hatted          | :character | "a hat"     | "someone in a hat"
  round           | :thing     | "round"     | "something round"
  loud            | :thing     | "loud"      | "something loud"
  glowing         | :thing     | "glowing"   | "something glowing"
}

// A place's phrase follows "I was", and any other follows "There was".
pub table Image | outline: Outline | label: Str     | phrase: Str {
  lighthouse    | :high            | "lighthouse"   | "at the top of a lighthouse"
  staircase     | :high            | "staircase"    | "halfway up a staircase"
  balloon       | :high            | "balloon"      | "up in a balloon"
  mountain      | :high            | "mountain"     | "on a mountain"
  boat          | :wet             | "boat"         | "adrift in a boat"
  island        | :wet             | "island"       | "on a very small island"
  bathtub       | :wet             | "bathtub"      | "in a bathtub"
  bridge        | :wet             | "bridge"       | "on a bridge"
  library       | :indoors         | "library"      | "in a library"
  train         | :indoors         | "night train"  | "on a night train"
  theater       | :indoors         | "theater"      | "on stage in a theater"
  greenhouse    | :indoors         | "greenhouse"   | "in a greenhouse"
  moth          | :winged          | "moth"         | "an enormous moth"
  owl           | :winged          | "owl"          | "an owl"
  swan          | :winged          | "swan"         | "a swan"
  bat           | :winged          | "bat"          | "a bat"
  fox           | :animal          | "fox"          | "a fox"
  stag          | :animal          | "stag"         | "a white stag"
  tortoise      | :animal          | "tortoise"     | "a tortoise"
  elephant      | :animal          | "elephant"     | "a small elephant"
  king          | :hatted          | "king"         | "an old king"
  sailor        | :hatted          | "sailor"       | "a sailor"
  magician      | :hatted          | "magician"     | "a magician"
  snowman       | :hatted          | "snowman"      | "a snowman"
  moon          | :round           | "moon"         | "the moon"
  watch         | :round           | "pocket watch" | "a pocket watch"
  orange        | :round           | "orange"       | "an orange"
  wool          | :round           | "ball of wool" | "a ball of wool"
  piano         | :loud            | "piano"        | "a piano"
  bell          | :loud            | "bell"         | "a bell"
  telephone     | :loud            | "telephone"    | "a telephone"
  gramophone    | :loud            | "gramophone"   | "a gramophone"
  candle        | :glowing         | "candle"       | "a candle"
  lantern       | :glowing         | "lantern"      | "a paper lantern"
  comet         | :glowing         | "comet"        | "a comet"
  door          | :glowing         | "bright door"  | "a bright door"
}

pub table Worry | title: Str {
  wedding       | "her sister’s wedding"
  roof          | "the leak in the roof"
  driving       | "her driving test"
}

pub table Notion | worry: Worry | outline: Outline | label: Str       | phrase: Str {
  steeple        | :wedding     | :high            | "steeple"        | "up the church steeple"
  fountain       | :wedding     | :wet             | "fountain"       | "in the hotel fountain"
  tent           | :wedding     | :indoors         | "party tent"     | "in a party tent"
  dove           | :wedding     | :winged          | "dove"           | "a hired dove"
  horse          | :wedding     | :animal          | "horse"          | "a carriage horse"
  aunt           | :wedding     | :hatted          | "aunt"           | "the groom’s aunt"
  ring           | :wedding     | :round           | "ring"           | "a wedding ring"
  drum           | :wedding     | :loud            | "drum"           | "the band’s drum"
  lights         | :wedding     | :glowing         | "fairy lights"   | "a string of fairy lights"
  rooftop        | :roof        | :high            | "roof"           | "up on our roof"
  attic          | :roof        | :wet             | "wet attic"      | "in our wet attic"
  shop           | :roof        | :indoors         | "tool shop"      | "in the tool shop"
  pigeon         | :roof        | :winged          | "pigeon"         | "that pigeon from the gutter"
  mouse          | :roof        | :animal          | "mouse"          | "the mouse from upstairs"
  roofer         | :roof        | :hatted          | "roofer"         | "the roofer"
  stain          | :roof        | :round           | "damp stain"     | "a damp stain"
  hammer         | :roof        | :loud            | "hammer"         | "a hammer"
  bulb           | :roof        | :glowing         | "light bulb"     | "a bare light bulb"
  hill           | :driving     | :high            | "steep hill"     | "parked on a steep hill"
  car_wash       | :driving     | :wet             | "car wash"       | "in a car wash"
  waiting_room   | :driving     | :indoors         | "waiting room"   | "in a waiting room"
  duck           | :driving     | :winged          | "duck"           | "a jaywalking duck"
  sheep          | :driving     | :animal          | "sheep"          | "a sheep in the road"
  examiner       | :driving     | :hatted          | "examiner"       | "a driving examiner"
  wheel          | :driving     | :round           | "steering wheel" | "a steering wheel"
  horn           | :driving     | :loud            | "car horn"       | "a car horn"
  signal         | :driving     | :glowing         | "traffic light"  | "a traffic light"
}

// Whatever is on her mind, it has something to offer for any gap.
claim every worry: Worry {
  every outline: Outline {
    any notion: Notion { notion.worry == worry and notion.outline == outline }
  }
}

pub type Motif = dreamt(Image) | hers(Notion)

pub fn Motif.outline(self) -> Outline {
  match self {
    :dreamt(image) => image.outline
    :hers(notion) => notion.outline
  }
}

pub fn Motif.label(self) -> Str {
  match self {
    :dreamt(image) => image.label
    :hers(notion) => notion.label
  }
}

pub fn Motif.phrase(self) -> Str {
  match self {
    :dreamt(image) => image.phrase
    :hers(notion) => notion.phrase
  }
}

test "no two motifs have the same label, so nothing of hers can pass for a lost fragment" {
  labels = Image.all.map(image => image.label) + Notion.all.map(notion => notion.label)
  expect Set.of(labels).size == labels.size
}
