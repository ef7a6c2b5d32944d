import ./runs
import ./shelf { Shape }

test "a store counts and gives back rows of both kinds" {
  walking: List<u32> = [runs.pack(0, :east), runs.pack(2, :south), runs.pack(3, :east)]
  linked: List<u32> = [link_rows.pack(0, 3), link_rows.pack(2, link_rows.by_link)]
  shape = Shape { run_count: 3, rank_count: 4 }
  (shelf, handles) =
    Shelf.of([shape], (_, edit out) => out.copy_from(walking)) else panic("the row suits its shape")
  var store = Store { shelf }
  added = store.add_link_start(linked)

  expect store.run_count() == 5
  for (slot, row) in [(Slot.shelved(handles[0]), walking), (added, linked)] {
    var copied = List.filled(store.size_of(slot), u32(0))
    store.read(slot, edit copied)
    expect copied == row
  }
}
