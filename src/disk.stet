// How much of its disk the store's journal takes.
import file_details
import io
import settings

// In bytes. `size` is what the journal could have, which leaves out other programs' files.
pub data Usage { journal: Int, free: Int, size: Int }

pub fn Usage.percent(self, part: Int) -> Int { @size / 100 * part }

// What's left then is only for ending access. It takes something else's files to get here, or those
// of an earlier release.
pub fn Usage.is_exhausted(self) -> Bool { @free < max(@percent(5), 128 << 10) }

// Returns none if the file system doesn't say, as ramfs doesn't, or can't be asked just now. The
// store's own limit then applies.
pub fn measure() -> Usage? {
  folder: Path = (settings.path("DATA") catch _ { return none }) else "data"

  // One of these is the journal. The other is empty, unless the journal is being rewritten into it.
  file = io.open("{folder}/state.0") catch _ { return none }
  first = file_details.metadata_of(file) catch _ { return none }
  second = try (file_details.metadata("{folder}/state.1", follow: true) catch _ { return none })
  :ok(free) = Disk.free_space(file.into_handle()) else return none

  Usage {
    journal: max(first.blocks, second.blocks) * 512,
    free,
    size: free + (first.blocks + second.blocks) * 512,
  }
}
