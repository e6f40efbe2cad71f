// Lists what may hide a plan, in all the FOLDERs.
import ./holdings { printable }
import ./scans { Place }
import ./status { Reason, Unchecked }

// Two paths to one thing have the same place.
pub data Suspect { path: Text, reason: Reason, place: Place }

// Each comes once, by the first of its paths, and they're in byte order.
pub fn list(suspects: [Suspect]) -> List<Unchecked> {
  claim result.is_empty() == suspects.is_empty()

  var listed = List<Unchecked>(), places = Set<Place>()
  for suspect in suspects.sorted_by(suspect => printable(suspect.path)) {
    if places.has(suspect.place) { continue }
    places.add(suspect.place)
    listed.push(Unchecked { path: printable(suspect.path), reason: suspect.reason })
  }

  listed
}
