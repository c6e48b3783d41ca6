import ../saved_text { saved_horseshoe, saved_logbook, saved_rhythm, saved_tadpole }
import ./ratio { Ratio }
import ./sky { Sky }

const galop_leads = Relationship { home: :bolero, partner: :galop, bond: :tadpole(:ahead) }
const bolero_trails = Relationship { home: :galop, partner: :bolero, bond: :tadpole(:behind) }

test "a pair is logged once, whichever moon it's seen from" {
  record = Sky().record
  var book = Logbook()
  first = each(galop_leads, bolero_trails)
  expect book.propose(first, record, 150) is :credited
  expect book.propose(each(galop_leads, bolero_trails), record, 160) is :already_logged
  expect book.entries == [Entry { relationship: first, day: 150 }]
  expect book.missing([galop_leads]).is_empty()
}

fn is_credited(record: Record, home: Moon, partner: Moon, name: bond.Bond) -> Bool {
  var book = Logbook()
  book.propose(Relationship { home, partner, bond: name }, record, 150) is :credited
}

test "a name turns round when it's given from the other moon" {
  record = Sky().record
  (a, b, from_a, from_b): (Moon, Moon, bond.Bond, bond.Bond) = each(
    (:jig, :reel, :horseshoe, :horseshoe),
    (:bolero, :conga, :tadpole(:behind), :tadpole(:ahead)),
    (:bolero, :polka, :rhythm(Ratio(3, 2)), :rhythm(Ratio(2, 3))),
  )
  expect is_credited(record, a, b, from_a) and is_credited(record, b, a, from_b)
  expect is_credited(record, b, a, from_a) == (from_a is :horseshoe)
}

test "a wrong name isn't logged, and doesn't use up the pair" {
  record = Sky().record
  var book = Logbook()
  wrong = Relationship { ..galop_leads, bond: :horseshoe }
  expect book.propose(wrong, record, 150) is :doubted(:small_swing)
  expect book.missing([galop_leads]) == [galop_leads]
  expect book.propose(galop_leads, record, 150) is :credited
}

test "no moon is related to itself" {
  var book = Logbook()
  bond: bond.Bond = each(:horseshoe, :tadpole(:ahead), :rhythm(Ratio(1, 1)), :rhythm(Ratio(2, 1)))
  expect book.propose(Relationship { home: :jig, partner: :jig, bond }, Sky().record, 150)
    is :doubted(_)
}

fn can_read(entries: [Text]) -> Bool {
  json.try_decode<Logbook>(saved_logbook(entries)) is not none
}

test "a saved logbook can't bring in a repeated pair, or a ratio that isn't in lowest terms" {
  expect can_read([saved_rhythm("polka", 3, "bolero", 2)])
  expect not can_read([saved_rhythm("polka", 6, "bolero", 4)])
  expect not can_read([
    saved_rhythm("polka", 3, "bolero", 2), saved_rhythm("bolero", 2, "polka", 3),
  ])
}

test "a saved logbook can't pair a moon with itself, or have a rhythm of 1:1" {
  sound = saved_rhythm("polka", 3, "bolero", 2)
  impossible = each(saved_rhythm("jig", 2, "jig", 1), saved_rhythm("reel", 1, "jig", 1))
  expect can_read([sound, saved_rhythm("samba", 2, "pavane", 1)])
  expect not can_read([impossible]) and not can_read([sound, impossible])
}

test "all that's logged late in one visit is still there at the start of the next" {
  var late = Sky(), book = Logbook()
  late.run(1000.0)
  for found in survey.relationships_in(late.record) { _ = book.propose(found, late.record, 1144) }
  expect book.entries.size == 17
  expect from_saved(json.encode(book), Sky().record) == Salvage { book, left_out: 0 }
}

test "a saved entry of each kind is kept, and the false one among them is left out" {
  saved = saved_logbook([
    saved_horseshoe("reel", "jig", day: 144),
    saved_tadpole("conga", "ahead", "bolero", day: 145),
    saved_tadpole("galop", "ahead", "bolero", day: 146),
    saved_rhythm("bolero", 2, "polka", 3, day: 150),
  ])
  expect from_saved(saved, Sky().record) is some(salvage)
    and salvage.book.entries.map(entry => entry.day) == [144, 146, 150]
    and salvage.left_out == 1
}

// `pair` tells apart the pairs of the sound entries, and is none for the rest.
table Specimen | pair: Int? | text: Text {
  polka        | 1          | saved_rhythm("polka", 3, "bolero", 2)
  from_polka   | 1          | saved_rhythm("bolero", 2, "polka", 3)
  tango        | 2          | saved_rhythm("tango", 1, "bolero", 2)
  samba        | 3          | saved_rhythm("samba", 2, "pavane", 1)
  untrue       | none       | saved_rhythm("polka", 2, "bolero", 3)
  unreduced    | none       | saved_rhythm("polka", 6, "bolero", 4)
  too_large    | none       | saved_rhythm("bolero", 11, "pavane", 3)
  no_laps      | none       | saved_rhythm("samba", 0, "pavane", 1)
  lap_for_lap  | none       | saved_rhythm("reel", 1, "jig", 1)
  unknown      | none       | saved_rhythm("foxtrot", 5, "waltz", 4)
  itself       | none       | saved_rhythm("jig", 2, "jig", 1)
  undated      | none       | saved_rhythm("samba", 2, "pavane", 1).replace("day", "when")
  number       | none       | "1e999"
  null         | none       | "null"
  deep         | none       | "[".repeat(200) + "]".repeat(200)
}

test "any mix of entries keeps each pair's first sound one, and counts the rest" (
  mix: List<Specimen>,
) {
  set_time_limit(120s)
  var written = List<Text>(), kept = List<Text>(), pairs = Set<Int>()
  for at, specimen in mix {
    text = specimen.text.replace("150", "{1000 - at}")
    written.push(text)
    if specimen.pair is some(pair) and not pairs.has(pair) {
      pairs.add(pair)
      kept.push(text)
    }
  }

  expect from_saved(saved_logbook(written), Sky().record) is some(salvage)
    and json.encode(salvage.book) == saved_logbook(kept)
    and salvage.left_out == written.size - kept.size
}

test "text with no readable list of entries is refused whole" {
  text = each("", "[]", `{}`, `{"entries":null}`, `{"entries":{}}`, `{"entries":[7`)
  expect from_saved(text, Sky().record) is none
}

test "a sound saved entry is kept just if its day is 144 or later" (days_after_first: Int) {
  set_time_limit(120s)
  day = days_after_first.checked_add(144) else Int.max_value()
  saved = saved_logbook([saved_rhythm("polka", 3, "bolero", 2, day: day)])
  salvage = from_saved(saved, Sky().record) else panic("the list can't be read")
  expect (salvage.book.entries.map(entry => entry.day), salvage.left_out)
    == if days_after_first >= 0 { ([day], 0) } else { ([], 1) }
}

test "a damaged number of the last erasing costs no entry, and doesn't stop the next erasing" {
  damage = each(`"x"`, "-1", "1e999", "9223372036854775807", "null")
  sound = saved_rhythm("polka", 3, "bolero", 2)
  saved = saved_logbook([sound]).replace("]}", `],"last_erased":` + damage + "}")
  salvage = from_saved(saved, Sky().record) else panic("the list can't be read")
  expect json.encode(salvage.book) == saved_logbook([sound]) and salvage.left_out == 0
  var book = salvage.book
  expect book.erase(1000).entries.map(entry => entry.first_erasing_number) == [1000]
}

// Gives each item a day of its own, with the later ones on earlier days.
fn logbook_from(mix: [Specimen], first_day: Int, record: Record) -> Logbook {
  var written = List<Text>()
  for at, specimen in mix {
    written.push(specimen.text.replace("150", "{first_day - at}"))
  }

  from_saved(saved_logbook(written), record)?.book else panic("the list can't be read")
}

test "erased entries come back in order, under the newer ones, unless their pair is logged again" {
  record = Sky().record
  erased = logbook_from([:samba, :polka, :tango], 500, record)
  (since, days): (List<Specimen>, List<Int>) = each(
    ([], [500, 499, 498]),
    ([:polka], [500, 498, 200]),
    ([:from_polka], [500, 498, 200]),
    ([:tango, :samba], [499, 200, 199]),
    ([:tango, :from_polka, :samba], [200, 199, 198]),
  )
  newer = logbook_from(since, 200, record)
  var book = copy newer
  book.restore(erased)
  expect book.entries.map(entry => entry.day) == days
  expect book.entries.all(entry => erased.entries.has(entry) or newer.entries.has(entry))
}

test "restoring an empty logbook changes nothing" {
  newer = logbook_from([:samba, :polka], 200, Sky().record)
  var book = copy newer
  book.restore(Logbook())
  expect book == newer
}

// Two of these are the same pair.
const names: List<Relationship> = [
  galop_leads,
  bolero_trails,
  Relationship { home: :jig, partner: :reel, bond: :horseshoe },
  Relationship { home: :pavane, partner: :samba, bond: :rhythm(Ratio(2, 1)) },
]

type Name = Int where 0 <= it < 4
type Tab = a | b | c
type Step = log(Name) | erase(Tab) | undo(Tab) | mishap

// The order has to outlast either of these, though it can't outlast both.
type Mishap = clock_set_back | storage_cleared

// The model numbers each entry as she logs it.
data Numbered { number: Int, relationship: Relationship, day: Int }

fn latest_of_each_pair(entries: [Numbered]) -> List<Numbered> {
  entries.sorted_by(entry => entry.number).filter(entry => not entries.any(other => {
    other.number > entry.number
      and other.relationship.joins(entry.relationship.home, entry.relationship.partner)
  }))
}

test "however tabs log, erase and undo, each pair's latest entry stays, in the order of logging" (
  steps: [Step; 40],
  mishap: Mishap,
) {
  set_time_limit(120s)
  record = Sky().record
  var saved = json.encode(Logbook()), erased: List<Logbook?> = [none, none, none]
  var model = List<Numbered>(), model_erased: List<List<Numbered>> = [[], [], []]
  var now_ms = 1_800_000_000_000
  for number, step in steps {
    var book = from_saved(saved, record)?.book else panic("the logbook can't be read")
    if mishap == :storage_cleared { now_ms += 1 }
    match step {
      :log(name) => {
        (relationship, day) = (names[name], 144 + number * 37 % 101)
        if book.propose(relationship, record, day) is :credited {
          model.push(Numbered { number, relationship, day })
        }
      }
      :erase(tab) => {
        erased[Int(tab)] = book.erase(now_ms)
        model_erased[Int(tab)] = replace(edit model, [])
      }
      :undo(tab) => {
        book.restore(erased[Int(tab)].take() else continue)
        model = latest_of_each_pair(model + model_erased[Int(tab)])
      }
      :mishap if mishap == :clock_set_back => now_ms -= 3_600_000
      :mishap => (book, model) = (Logbook(), [])
    }

    expect book.entries.map(entry => (entry.relationship, entry.day))
      == model.map(entry => (entry.relationship, entry.day))
    saved = json.encode(book)
  }
}
