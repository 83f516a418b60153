// .next-frame, where a frame's new link is made before it's renamed into place. That way a player
// never finds a frame missing while it's replaced. It's outside the playback folder, where a kill
// would leave it as an extra.
import io
import ./lookups
import ./pictures { Stock }
import ./report
import ./strays

pub const file_name = ".next-frame"

// How a new link gets its frame's name.
pub type Route =
  | staged  // it's made at .next-frame, and renamed over the old file
  | direct  // the old file is removed, and it's made in its place

// The file has just been found to be a link to a sound picture.
pub spec fn is_spare(stock: Stock, path: Str) -> Bool {
  last io.Folder.stat(_, at) returned some(file)
    and at == path
    and stock.picture_at(file) is not none
}

// Deals with whatever is at .next-frame, and returns the route that links can take once `batch` has
// been set aside. What a killed update left there may be a picture's last copy, so only a spare
// link is deleted.
pub fn clear(folder: io.Folder, stock: Stock, edit batch: List<Text>) -> Route {
  match lookups.look_up(folder, file_name, :bad_file) {
    :missing => {}
    :found(file) if stock.picture_at(file) is not none => folder.remove(file_name, durable: false)
    :found(_) => strays.add_to_batch(folder, file_name, edit batch)
    :failed(e) => {
      report.warn("{e.unquoted()}, so it's left as it is")
      return :direct
    }
  }

  :staged
}
