// Reads a district from its three files.
import io
import ./columns { Names }
import ./problem { Day, Problem }
import ./quick_links { LargeFile }

pub fn read(folder: Path, day: Day) -> Problem {
  villages = io.read_text("{folder}/villages.csv")
  trucks = io.read_text("{folder}/trucks.csv")
  link_path: Path = "{folder}/links.csv"

  // If anything is amiss, `parse` finds it again, and reports the first mistake.
  scanned = read_if_large(villages, trucks, link_path, day) catch _ { none }
  scanned else parse(villages, trucks, io.read_text(link_path), day)
}

fn read_if_large(villages: Str, trucks: Str, link_path: Path, day: Day) -> Problem? {
  links = try LargeFile.open(link_path)
  places = columns.parse_places(villages)
  (fleet, class_names) = columns.parse_trucks(trucks)
  classes = try links.scan(Names(places), class_names)
  Problem { places, classes, trucks: fleet, day }
}

pub fn parse(villages: Str, trucks: Str, links: Str, day: Day) -> Problem {
  places = columns.parse_places(villages)
  (fleet, class_names) = columns.parse_trucks(trucks)
  names = Names(places)
  classes = quick_links.scan_text(links, names, class_names)
    else columns.parse_links(links, names, class_names)
  Problem { places, classes, trucks: fleet, day }
}
