import ./conversation { Conversation }
import ./dream { weave }
import ./motifs { Image, Motif }
import ./samples { bulb_guess, play, small_dream, small_dream_with, telling_with_a_gap }
import ./spots { Link, associates, spot_count }

// This agrees with her three times in four, and tells what it can of hers before anything else.
fn told_with_her(dream: Dream, choices: [u8]) -> Telling {
  var conversation = Conversation(dream)
  for choice in choices {
    traces = conversation.telling.traces
    hers = conversation.choices().first_where(spot => traces[spot] is :fading(:hers(_), _))
    if choice % 4 > 0 and conversation.guess is not none {
      conversation.accept()
    } else if choice % 4 > 0 and hers is some(spot) {
      expect conversation.tell(spot)
    } else {
      play(edit conversation, :pick(choice / 4))
    }
  }

  conversation.telling
}

// README.md's rules for a night, followed slowly: it looks outward from the opening, a link at a
// time.
fn slow_night(woven: Dream, telling: Telling, day: Day) -> List<Fragment?> {
  var fragments = copy woven.fragments
  for sentence in telling.sentences {
    :hers(notion) = sentence.motif else continue
    var since = day
    for fragment in telling.dream.fragments {
      if fragment?.content is some(:echo(echo)) and echo.notion == notion { since = echo.since }
    }

    var reached: List<Spot> = [woven.opening]
    for _ in 0..spot_count {
      reached = all_spots.filter(spot => {
        reached.has(spot) or associates(woven.links, spot).any(other => reached.has(other))
      })

      var found = List<(Text, Spot, Int)>()
      for spot in reached {
        some(Fragment { content: :image(image), vividness }) = fragments[spot] else continue
        if image.outline == notion.outline and spot != woven.opening and spot != woven.heart {
          found.push((image.label, spot, vividness))
        }
      }

      (_, spot, vividness) = found.min() else continue
      fragments[spot] = Fragment { content: :echo(Echo { notion, since }), vividness }
      break
    }
  }

  if telling.sentences.any(it => it.spot == telling.dream.heart and it.motif is :dreamt(_)) {
    for edit fragment in fragments {
      if edit fragment is some(it) { it.vividness += 1 }
    }
  }

  fragments
}

test "four nights in a row go as a slow model does" (number: i32, mornings: [[u8; 12]; 4]) {
  var dream = weave(number)
  for i, choices in mornings {
    (telling, woven) = (told_with_her(dream, choices), weave(Int(number) + i + 1))
    dream = after_night(woven, telling, Day.all[i])
    expect dream == Dream { ..woven, fragments: slow_night(woven, telling, Day.all[i]) }
  }
}

// A chain of images from the opening at 0, except that 1 and 2 are both next to it.
fn dream_of(images: [Image], heart: Spot) -> Dream {
  fragments = all_spots.map(spot => {
    images.get(spot).map(image => Fragment { content: :image(image), vividness: 3 })
  })

  links = all_spots[1..images.size].map(to => Link { from: if to == 2 { 0 } else { to - 1 }, to })
  Dream { number: 2, fragments, links, opening: 0, heart }
}

fn labels_after(woven: Dream, telling: Telling) -> List<Text> {
  dream = after_night(woven, telling, :monday)
  all_spots.filter_map(spot => dream.motif_at(spot)).map(motif => Text(motif.label()))
}

fn with_her_bulb() -> Telling {
  var telling = telling_with_a_gap()
  expect telling.accept(bulb_guess())
  telling
}

test "a tie goes by the name that's shown, and her second fragment only comes back if it was told" {
  woven = dream_of([:moon, :candle, :door, :king, :owl], heart: 4)
  var telling = with_her_bulb()
  expect labels_after(woven, telling) == ["moon", "candle", "light bulb", "king", "owl"]
  expect telling.tell(4)
  expect labels_after(woven, telling) == ["moon", "candle", "light bulb", "roofer", "owl"]
}

test "it never takes the opening or the heart, and with no place left it doesn't come back" {
  expect labels_after(dream_of([:candle, :door, :moon, :comet], heart: 1), with_her_bulb())
    == ["candle", "bright door", "moon", "light bulb"]
  woven = dream_of([:candle, :door, :moon], heart: 1)
  expect after_night(woven, with_her_bulb(), :monday) == woven
}

test "the first that was told gets the only place, and keeps the day that it came in" {
  var telling = Telling(small_dream_with(:signal, 1))
  expect telling.tell(1) and telling.tell(3) and telling.accept(bulb_guess())
  dream = after_night(dream_of([:moon, :owl, :candle], heart: 1), telling, :wednesday)
  expect dream.echoed() == [:signal] and dream.echo_at(2)?.since == :monday
}

test "the heart itself earns a dash, and a guess in its place doesn't" {
  woven = dream_of([:moon, :owl, :fox], heart: 1)
  var saved = Telling(small_dream()), replaced = Telling(Dream { ..small_dream(), heart: 7 })
  expect saved.tell(1) and saved.tell(2) and saved.tell(5)
  expect replaced.tell(1) and replaced.tell(3) and replaced.accept(bulb_guess())
  expect after_night(woven, saved, :monday).fragments.filter_map(it => it?.vividness) == [4, 4, 4]
  expect after_night(woven, replaced, :monday) == woven
}
