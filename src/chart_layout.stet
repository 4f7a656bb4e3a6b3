// Where the parts of chart.svg go. From the top down, they're the title, a guide to reading the
// chart, the panels of turns and of twist side by side, the threading, the key and the notes on
// setting up. Each is placed from the one above it.
//
// A cell is placed by its top left corner, and a line of text by the start of its baseline.
import ./cards { hole_names }

pub const cell = 22
pub const left = 48
const panel_gap = 48
const line_height = 18
const paragraph_step = 28
const caption_gap = 8
const label_gap = 4

// How far below the top of a cell its text sits.
pub const baseline = 15

pub const title_y = 34
pub const guide_lines = 3

pub fn guide_y(line: Int) -> Int { title_y + paragraph_step + line * line_height }

pub const panel_names_y = guide_y(guide_lines - 1) + paragraph_step

// The cards are numbered above the rows too, since a printed chart may take several pages.
pub const upper_numbers_y = panel_names_y + caption_gap
const top_row_y = upper_numbers_y + cell

pub const key_text_x = left + cell + caption_gap

// The column of labels on the left of a panel.
pub fn labels_x(panel_x: Int) -> Int { panel_x - cell - label_gap }

// The other places depend on how many of each thing the chart has.
pub data Layout { cards: Int, rows: Int, yarns: Int, notes: Int }

pub fn Layout.turns_x(self, card: Int) -> Int { left + card * cell }
pub fn Layout.twist_x(self, card: Int) -> Int { @turns_x(@cards) + panel_gap + card * cell }
pub fn Layout.width_for_panels(self) -> Int { @twist_x(@cards) + cell }

pub fn Layout.row_y(self, row: Int) -> Int { top_row_y + (@rows - 1 - row) * cell }
pub fn Layout.lower_numbers_y(self) -> Int { top_row_y + @rows * cell }
pub fn Layout.hole_y(self, hole: Int) -> Int { @lower_numbers_y() + (1 + hole) * cell }
pub fn Layout.threading_y(self) -> Int { @hole_y(hole_names.size) }

// The key and the notes each have half a cell of space above them.
pub fn Layout.key_y(self, entry: Int) -> Int { @threading_y() + cell / 2 + (1 + entry) * cell }

pub fn Layout.note_y(self, line: Int) -> Int {
  @key_y(@yarns) + cell / 2 + (1 + line) * line_height
}

pub fn Layout.height(self) -> Int { @note_y(@notes - 1) + cell }
