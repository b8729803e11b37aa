// Draws a cross-section of each odd bay that holds anything, as seen from astern.
import ./cells { Bay, Cell, Row, Tier, lowest_deck_tier }
import ./containers { Container }
import ./occupancy

const cell_width = 5
const margin = "    "

const legend = """
  Bays are seen from astern, with port on the left. Cells show tonnes.
  [12] 20 ft   <12> 30 ft or more, in both its bays   ?12? length in doubt   XXXX clash
  """

// The rows from port to starboard, and the tiers from the top down. All of a plan's bays share one
// grid, so that they line up.
data Grid { rows: List<Row>, deck_tiers: List<Tier>, hold_tiers: List<Tier> }

// Returns the legend and then the bays from bow to stern, or nothing if nothing is stowed.
pub fn draw(containers: [Container]) -> List<Text> {
  var marks = Map<Cell, Text>()
  for space, claimants in occupancy.by_space(containers) {
    marks[space] = match occupancy.holder(containers, claimants) {
      some(index) => mark(containers[index], claimants.filter_map(at => containers[at].kilograms))
      none => "XXXX"
    }
  }

  if marks.is_empty() { return [] }

  spaces = marks.keys()
  grid = Grid.around(spaces)
  var drawings: List<Text> = [legend]
  for bay in Set.of(spaces.map(space => space.bay)).keys().sorted() {
    drawings.push(grid.draw_bay(bay, marks))
  }

  drawings
}

// `weights` has the known weights of all that's in the container's space, in kilograms.
fn mark(container: Container, weights: [Int]) -> Text {
  rounded = (weights.sum(kilograms => i128(kilograms)) + 500) / 1000
  tonnes = if weights.is_empty() {
    "--"
  } else if rounded > 99 {
    "++"
  } else {
    "{rounded}".pad_start(2)
  }

  length = container.length()
  is_misplaced = container.cell is some(cell) and length.is_wrong_for(cell.bay)
  if length == :unknown or is_misplaced { return "?{tonnes}?" }
  if length.is_long { "<{tonnes}>" } else { "[{tonnes}]" }
}

// Even rows count out to port, and odd ones to starboard. Not every ship has a center row, 00.
fn Grid.around(spaces: [Cell]) -> Grid {
  used_rows = spaces.map(space => space.row)
  outermost = used_rows.max() else panic("there's a space to draw")
  var rows: List<Row> = if used_rows.has(0) { [0] } else { [] }
  for starboard in 1..=outermost by 2 {
    rows.push(starboard)
    if Row.of(starboard + 1) is some(port_side) { rows.insert(0, port_side) }
  }

  tiers = Set.of(spaces.map(space => space.tier)).keys()
  Grid {
    rows,
    deck_tiers: with_gaps_filled(tiers.filter(tier => tier >= lowest_deck_tier)),
    hold_tiers: with_gaps_filled(tiers.filter(tier => tier < lowest_deck_tier)),
  }
}

// Tiers go up in twos. An odd one is for a half-height container, and is drawn only if it's used.
fn with_gaps_filled(used: [Tier]) -> List<Tier> {
  (some(lowest), some(highest)) = (used.min(), used.max()) else return []
  var tiers = List<Tier>()
  for tier in reverse lowest..highest + 1 {
    if tier % 2 == 0 or used.has(tier) { tiers.push(tier) }
  }

  tiers
}

fn Grid.draw_bay(self, bay: Bay, marks: Map<Cell, Text>) -> Text {
  row_numbers = @rows.map(row => "  {row.zero_pad(2)} ").join("")
  var lines: List<Text> = ["Bay {bay.zero_pad(3)}", margin + row_numbers]
  for tier in @deck_tiers { lines.push(@draw_tier(bay, tier, marks)) }
  lines.push("deck " + "=".repeat(@rows.size * cell_width - 1))
  for tier in @hold_tiers { lines.push(@draw_tier(bay, tier, marks)) }
  lines.map(line => line.trim_end()).join("\n")
}

fn Grid.draw_tier(self, bay: Bay, tier: Tier, marks: Map<Cell, Text>) -> Text {
  var line = tier.zero_pad(2).pad_start(margin.size)
  for row in @rows {
    line.add(" {marks.get(Cell { bay, row, tier }) else "  . "}")
  }

  line
}
