// The newsroom's vocabulary. Any subject goes with any deed, object and sequel.

pub const outcries = phrases("""
  shock as, fury as, panic as, joy as, uproar as, chaos as, relief as, gasps as, dismay as,
  cheers as, alarm as, outcry as
  """)

pub const adjectives = phrases("""
  local, rogue, smug, damp, tiny, elderly, giant, bored, furious, nervous, retired, masked, polite,
  haunted, wealthy, unpaid, sleepy, jealous, brave, soggy, famous, humble, shy, wobbly, grumpy,
  dapper, baffled, lonely, royal, fake, plucky, moody, dizzy, exiled, frozen, jolly, tipsy, vain
  """)

pub data Subject { noun: Text, picture: Text }

pub const subjects = phrases("""
  goat/🐐, walrus/🦭, vicar/⛪, owl/🦉, turnip/🧅, mayor/🎩, goose/🦆, badger/🦡, wizard/🧙,
  squid/🦑, ferret/🐾, duke/🤴, llama/🦙, moth/🦋, pigeon/🐦, yak/🐂, dentist/🦷, lobster/🦞,
  poet/📜, hamster/🐹, waffle/🧇, bishop/⛪, newt/🦎, mime/🎭, toad/🐸, emu/🦤, wombat/🐻,
  butler/🤵, crab/🦀, ghost/👻, judge/🧐, otter/🦦, teapot/🫖, weasel/🦦, snail/🐌, puffin/🐧,
  admiral/⚓, gnome/🍄, plumber/🔧, swan/🦢
  """)
  .map(pair)
  .map(((noun, picture)) => Subject { noun, picture })

pub data Deed { present: Text, past: Text }

pub const deeds = phrases("""
  sues/sued, eats/ate, weds/married, buys/bought, bans/banned, steals/stole, elects/elected,
  bites/bit, adopts/adopted, blames/blamed, outwits/outwitted, knits/knitted, mislays/mislaid,
  invents/invented, pickles/pickled, arrests/arrested, insults/insulted, sells/sold, tames/tamed,
  defeats/defeated, bribes/bribed, paints/painted, evicts/evicted, juggles/juggled, hugs/hugged,
  rescues/rescued, pawns/pawned, snubs/snubbed, forgives/forgave, inflates/inflated, hides/hid
  """)
  .map(pair)
  .map(((present, past)) => Deed { present, past })

pub const objects = phrases("""
  the moon, town hall, a bus, six nuns, the navy, a cloud, Tuesday, a piano, the sea, a top hat,
  ten eels, a volcano, gravity, the Alps, a trifle, two kings, a tuba, the mint, all soup, a wasp,
  the opera, a sofa, nine hens, a glacier, the zoo, a crumpet, winter, the jury, a canal, a wig,
  the bank, a comet, five mops, a kipper, the fog, a yacht, jazz, a big egg, the tide, algebra
  """)

pub const sequels = phrases("""
  again, twice, by post, at dawn, in error, for love, on a dare, at last, in secret, on skis,
  for a bet, at lunch, in a huff, by phone, on stilts, for fun, in tears, at a gala, mid nap, sadly,
  in a kilt, on ice, loudly, somehow, in verse, by proxy
  """)

fn phrases(list: Str) -> List<Text> { list.split(',').list().map(phrase => Text(phrase.trim())) }

fn pair(entry: Str) -> (Text, Text) {
  (first, second) = entry.cut('/')
  (first, second else panic("this entry needs two parts"))
}
