// Follows the links in a path that the user gave, to learn what writing there would do.

import file_details
import io
import system

// Linux follows no more than this for one path.
const max_links = 40

// The folders of the links that a path goes through, and the one that it ends in.
data Route { link_folders: List<Path>, last_folder: Path }

// The path needn't exist. The links in /proc are the system's own, and are taken as they stand.
fn route_of(path: Path) -> Route {
  var ahead = path.display(), link_folders = List<Path>()
  var behind = if ahead.starts_with("/") { "/" } else { "" }
  loop {
    (name, rest) = ahead.trim_chars("/").cut('/')
    (folder, next) = (system.any_path("{behind}."), system.any_path("{behind}{name}"))
    if not is_within(folder, "/proc") and io.stat_no_follow(next)?.kind is :link {
      if link_folders.size == max_links { fail io.error(path, :invalid) }
      link_folders.push(folder)
      target = system.decode_file_name(file_details.link_target(next))
      if target.starts_with("/") { behind = "/" }
      ahead = "{target}/{rest else ""}"
    } else if rest is some(names) {
      behind.add("{name}/")
      ahead = copy names
    } else {
      return Route { link_folders, last_folder: folder }
    }
  }
}

// Whether the path leads to something that's already open, as /dev/stdout and /dev/fd/3 do.
pub fn is_descriptor(path: Path) -> Bool { is_within(route_of(path).last_folder, "/dev/fd") }

// The program may edit all of /tmp and $TMPDIR, so the runtime denies a write through a link that
// leads out of them, but in words that are meant for a programmer. This foresees that.
pub fn leads_out_of_temp(path: Path) -> Bool {
  route = route_of(path)
  places: List<Path> = ["/tmp", io.temp_folder()]
  route.link_folders.any(folder => {
    holders = places.filter(place => is_within(folder, place))
    not holders.is_empty() and not holders.any(place => is_within(route.last_folder, place))
  })
}

// A folder that can't be reached, as $TMPDIR may be, holds nothing that can.
fn is_within(path: Path, folder: Path) -> Bool {
  io.is_within(path, folder) catch io.Error { reason: :denied | :invalid | :not_folder, .. } {
    false
  }
}
