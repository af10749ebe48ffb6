// What the speakers read, and the mishaps that give students something to find.
import ./phones { Consonant, Speaker, Vowel }
import ./word { Delivery, Syllable }

// Six rounds, each of which has every vowel once. The first is the classic "h_d" list.
pub const rounds: List<List<Syllable>> = round_texts.map(text => round(text))

const round_texts: List<Text> = [
  "heed h d, hid h d, head h d, had h d, hod h d, hawed h d, hood h d, who'd h d, hud h d, heard h d",
  "seat s t, sit s t, set s t, sat s t, sock s k, sought s t, soot s t, suit s t, sun s n, surf s f",
  "beak b k, big b g, bed b d, bag b g, bob b b, bought b t, book b k, boot b t, bud b d, bird b d",
  "sheep sh p, ship sh p, shed sh d, shack sh k, shop sh p, sawed s d, should sh d, shoot sh t, shut sh t, shirt sh t",
  "feed f d, fish f sh, peck p k, cash k sh, pot p t, talk t k, push p sh, food f d, cup k p, curb k b",
  "team t m, kid k d, net n t, map m p, knob n b, dawn d n, good g d, moose m s, duck d k, turn t n",
]

// Each entry is a spelling and its two consonants, and the vowels come in the order of `Vowel`.
fn round(list: Str) -> List<Syllable> {
  entries = list.split(',').list()
  List.filled_by(entries.size, i => {
    [spelling, onset, coda] = entries[i].words().list() else panic("an entry has three parts")
    Syllable { spelling, onset: consonant(onset), vowel: Vowel.all[i], coda: consonant(coda) }
  })
}

fn consonant(name: Str) -> Consonant {
  Consonant.from_name(name) else panic("the word list has an unknown consonant")
}

pub table delivery(speaker: Speaker, spelling: Str) -> Delivery {
  :tom  | "head" or "fish"  => :squeak
  :tom  | "hod" or "bird"   => :creaky
  :tom  | "sit" or "cup"    => :clipped
  :tom  | "shoot"           => :whispered
  :tom  | "bed"             => :misread(:fleece)
  :ines | "hid" or "net"    => :squeak
  :ines | "hawed" or "knob" => :creaky
  :ines | "ship" or "book"  => :clipped
  :ines | "cash"            => :whispered
  :ines | "soot"            => :misread(:lot)
  :pip  | "kid" or "set"    => :squeak
  :pip  | "bob"             => :creaky
  :pip  | "peck" or "shut"  => :clipped
  :pip  | "seat"            => :whispered
  :pip  | "food"            => :misread(:thought)
  _     | _                 => :plain
}
