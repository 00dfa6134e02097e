// An invented excavation for the first visit. Cuttings 1 to 7 cross a trackway, and cutting 8 is in
// a pool beside it. No observation joins two cuttings, so only groups and dates tie them together.
import ./grouping { Grouping }
import ./phasing { Phasing, judge }
import ./record { Deposit, Material, Record }
import ./years { Year }

// Deposits that lie side by side in each of some cuttings, and the structure that they start in.
data Bed { structure: Text?, material: Material, cuttings: List<Int>, pieces: List<Text> }

fn bed(structure: Text?, material: Material, cuttings: [Int], pieces: [Text]) -> Bed {
  Bed { structure, material, cuttings, pieces }
}

const everywhere = [1, 2, 3, 4, 5, 6, 7, 8]
const track = [1, 2, 3, 4, 5, 6, 7]
const open_bog = [1, 2, 3, 4, 5, 6]

// From the surface down.
const beds: List<Bed> = [
  bed("Drained surface", :peat, everywhere, ["Milled peat and roots"]),
  bed("Sphagnum peat", :peat, everywhere, ["Fresh moss peat"]),
  bed("Sphagnum peat", :timber, [5], ["Pine stump"]),
  bed("Sphagnum peat", :peat, everywhere, ["Dark moss peat"]),
  bed(none, :find, [3], ["Leather shoe"]),
  bed(none, :timber, [2, 3], ["Oak plank, askew", "Oak plank, broken"]),
  bed(none, :brushwood, [2, 3, 6], ["Bundle of birch twigs"]),
  bed("Pool mud", :silt, everywhere, ["Green pool mud"]),
  bed("Flood silts", :silt, everywhere, ["Grey silt"]),
  bed("Flood silts", :timber, [4], ["Drifted alder trunk"]),
  bed("Flood silts", :sand, everywhere, ["Washed sand"]),
  bed(none, :find, [5], ["Part of a block wheel"]),
  bed("Oak walkway", :timber, open_bog, [
    "Oak plank, north", "Oak plank, middle", "Oak plank, south",
  ]),
  bed("Oak walkway", :timber, open_bog, ["Birch runner, north", "Birch runner, south"]),
  bed("Stone landing", :stone, [7], ["Flagstones", "Kerb"]),
  bed("Stone landing", :sand, [7], ["Gravel bedding"]),
  bed("Brushwood bed", :stake, track, ["Hazel peg, north", "Hazel peg, south"]),
  bed("Brushwood bed", :brushwood, track, ["Alder brushwood"]),
  bed("Bronze hoard", :find, [8], ["Bent rapier", "Spearhead", "Amber beads"]),
  bed("Pool platform", :timber, [8], ["Alder log, east", "Alder log, west"]),
  bed("Pool platform", :stake, [8], ["Ash pile, east", "Ash pile, west"]),
  bed(none, :peat, track, ["Sedge peat"]),
  bed("Hurdle path", :brushwood, [1, 2, 3, 4, 5], ["Hazel hurdle, east", "Hazel hurdle, west"]),
  bed("Cattle trail", :peat, [1, 2, 3, 4, 5], ["Hoof-marked peat"]),
  bed("Fen wood", :peat, everywhere, ["Wood peat"]),
  bed("Fen wood", :timber, [2], ["Fallen bog oak"]),
  bed("Fen wood", :peat, everywhere, ["Reed peat"]),
  bed("Lake bed", :silt, everywhere, ["Lake mud"]),
  bed("Lake bed", :silt, everywhere, ["Shell marl"]),
  bed("Lake bed", :silt, everywhere, ["Blue clay"]),
  bed("Lake bed", :stone, everywhere, ["Glacial gravel"]),
]

const phases: List<(Text, List<Text>)> = [
  ("Lake and fen", ["Lake bed", "Fen wood"]),
  ("First crossing", ["Cattle trail", "Hurdle path"]),
  ("Plank road", ["Brushwood bed", "Oak walkway", "Stone landing"]),
  ("Pool offerings", ["Pool platform", "Bronze hoard"]),
  ("Great flood", ["Flood silts", "Pool mud"]),
  ("Raised bog", ["Sphagnum peat", "Drained surface"]),
]

pub fn excavation() -> Phasing {
  (record, grouping) = dig_everywhere() catch _ { panic("the sample has no mistakes") }
  :accepted(phasing) = judge(record, grouping) else panic("the sample has no circle")
  phasing
}

fn dig_everywhere() -> (Record, Grouping) {
  var record = Record(), grouping = empty_groups()
  record.title = "Derrymoyle Bog (an invented site)"
  for cutting in everywhere { dig(cutting, edit record, edit grouping) }
  add_dates(edit record)
  (record, grouping)
}

fn empty_groups() -> Grouping {
  var grouping = Grouping()
  for (name, structures) in phases {
    grouping = grouping.changed(:gather([], :phase, name, none))
    phase = copy grouping.newest
    for structure in structures {
      grouping = grouping.changed(:gather([], :structure, structure, phase))
    }
  }

  grouping
}

// Deposits are numbered as they're met, so 301 is at the top of cutting 3.
fn dig(cutting: Int, edit record: Record, edit grouping: Grouping) {
  var above = List<Int>(), next = cutting * 100 + 1
  for layer in beds.filter(it => it.cuttings.has(cutting)) {
    numbers = List.filled_by(layer.pieces.size, i => next + i)
    for i, number in numbers {
      record.describe(Deposit { number, material: layer.material, description: layer.pieces[i] })
    }

    if layer.structure is some(name) {
      grouping =
        grouping.changed(:move(numbers.map(number => :deposit(number)), grouping.named(name)))
    }

    lay_over(above, numbers, "Section {cutting}", edit record)
    next += numbers.size
    above = numbers
  }
}

// Each bed's pieces share the cutting's width equally, and a piece lies over those that it
// overlaps.
fn lay_over(uppers: [Int], lowers: [Int], source: Str, edit record: Record) {
  for i, upper in uppers {
    for j, lower in lowers {
      if i * lowers.size < (j + 1) * uppers.size and j * uppers.size < (i + 1) * lowers.size {
        record.observe(upper, lower, source)
      }
    }
  }
}

fn bc(year: Int) -> Year { 1 - year }

fn add_dates(edit record: Record) {
  record.date(223, bc(2310), bc(2290), source: "Tree rings, no sapwood")
  record.date(417, bc(1690), bc(1520), source: "Radiocarbon")
  record.date(810, bc(1410), bc(1190), source: "Radiocarbon")
  record.date(108, bc(1259), bc(1259), source: "Tree rings, to the bark")
  record.date(609, bc(1480), bc(1460), is_reused: true, source: "Tree rings, old mortise")
  record.date(406, bc(1130), bc(1010), source: "Radiocarbon")
  record.date(204, bc(961), bc(961), source: "Tree rings, to the bark")
  record.date(503, bc(790), bc(540), source: "Radiocarbon")
}
