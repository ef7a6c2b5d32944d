// Keeps rows of both kinds, for a whole table or for one batch of a build.
//
// Most rows are packed as in runs.stet, and are on a shelf. That of a link's start is packed as in
// link_rows.stet, and is a list of its own. A run takes 32 bits either way, so code that only
// counts, copies or saves rows needn't know which kind it has.

import ./link_rows { LinkRun }
import ./shelf { Shelf }

pub data Store { shelf: Shelf, link_start_rows: List<List<LinkRun>> = [] }

// Where a row is in a store: its handle on the shelf, or its position in `link_start_rows`.
pub type Slot = shelved(u32) | link_start(u32)

pub fn Store.add_link_start(edit self, take row: List<LinkRun>) -> Slot {
  @link_start_rows.push(row)
  :link_start(u32(@link_start_rows.size - 1))
}

pub fn Store.run_count(self) -> Size { @shelf.run_count() + @link_start_rows.sum(row => row.size) }

// Returns the number of runs in a row.
pub inline fn Store.size_of(self, slot: Slot) -> Size {
  match slot {
    :shelved(handle) => @shelf.size_of(handle)
    :link_start(number) => @link_start_rows[number].size
  }
}

// Copies out a row's runs, in its own packing.
pub inline fn Store.read(self, slot: Slot, edit out: [u32]) {
  match slot {
    :shelved(handle) => @shelf.read(handle, edit out)
    :link_start(number) => out.copy_from(@link_start_rows[number])
  }
}
