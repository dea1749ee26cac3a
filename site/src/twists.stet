// The odd thing about each motif, worded to follow its phrase and a comma.
import ./motifs { Image, Notion }

// An image has two twists, so that it isn't the same in every dream.
pub table twists_of_image(image: Image) -> (Str, Str) {
  :lighthouse => ("whose beam was made of bees", "and it was shining inward")
  :staircase  => ("and each step was a different Tuesday", "which went down in both directions")
  :balloon    => ("with the sea above me", "throwing out spoons to stay aloft")
  :mountain   => ("which was breathing", "and it was also my old school")
  :boat       => ("rowing through long grass", "which was folded from my homework")
  :island     => ("that kept following the tide out", "where it had always been four o’clock")
  :bathtub    => ("far out at sea", "and it had no bottom")
  :bridge     => ("with the same town at both ends", "over a river of warm milk")
  :library    => ("where it was snowing", "and every book was about me")
  :train      => ("that stopped at all my birthdays", "running along the seabed")
  :theater    => ("and the audience was all coats", "playing the part of the weather")
  :greenhouse => ("where they grew doorknobs", "full of sleeping thunder")
  :moth       => ("with a map of home on its wings", "who wanted to borrow my coat")
  :owl        => ("who had my grandfather’s voice", "who was counting backward")
  :swan       => ("made of folded letters", "who owed me an apology")
  :bat        => ("who insisted that I was upside down", "selling tickets for the dark")
  :fox        => ("who had my handwriting", "wearing my other shoe")
  :stag       => ("with teacups in his antlers", "who had been waiting for years")
  :tortoise   => ("with a whole town on her back", "whom I couldn’t catch up with")
  :elephant   => ("who had forgotten me", "walking on tiptoe")
  :king       => ("who ruled over one chair", "crying lemonade")
  :sailor     => ("with the tide in his pockets", "who was somehow also my mother")
  :magician   => ("who pulled my house from his hat", "who kept guessing my name wrong")
  :snowman    => ("who was warm to the touch", "hurrying to catch the summer")
  :moon       => ("small enough to swallow", "still wet with paint")
  :watch      => ("that told the time in colors", "with a tiny rain inside it")
  :orange     => ("with an evening under the peel", "as heavy as a horse")
  :wool       => ("unraveling from the horizon", "that purred")
  :piano      => ("that played the smell of rain", "with minnows for keys")
  :bell       => ("that rang before it was struck", "ringing underwater")
  :telephone  => ("and the ocean was on the line", "ringing from next year")
  :gramophone => ("playing what I was about to say", "with swallows pouring out")
  :candle     => ("that grew taller as it burned", "with a cold blue flame")
  :lantern    => ("with last August inside", "that followed me like a dog")
  :comet      => ("tied up like a pony", "moving at a walking pace")
  :door       => ("no bigger than a stamp", "with morning on both sides")
}

pub table twist_of_notion(notion: Notion) -> Str {
  :steeple      => "counting the guests"
  :fountain     => "ruining the photographs"
  :tent         => "and we were nine chairs short"
  :dove         => "who charged by the hour"
  :horse        => "eating the bouquet"
  :aunt         => "changing the seating plan again"
  :ring         => "which I was supposed to be minding"
  :drum         => "drowning out my speech"
  :lights       => "in a hopeless knot"
  :rooftop      => "and it was about to rain"
  :attic        => "running out of buckets"
  :shop         => "and it was just closing"
  :pigeon       => "looking pleased with itself"
  :mouse        => "packing to leave"
  :roofer       => "who could maybe come on Thursday"
  :stain        => "a little bigger than yesterday"
  :hammer       => "going since six in the morning"
  :bulb         => "slowly filling with water"
  :hill         => "rolling gently backward"
  :car_wash     => "with the windows down"
  :waiting_room => "and they’d just called my name"
  :duck         => "who had the right of way"
  :sheep        => "refusing to signal"
  :examiner     => "writing something down"
  :wheel        => "that came off in my hands"
  :horn         => "right behind me"
  :signal       => "that had been green for some time"
}
