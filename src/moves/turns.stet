// Puts a day's pairs in order. The two halves of one may be far apart in the file, under different
// accounts, so the only evidence is the order of each place's own records.
import ../entries { Entry }
import ../ledger { Place }
import ./pairs { Pairing }

pub data Turns {
  of_pairs: List<Int>,  // each pair's turn, from 1 up
  marks: List<Int?>,  // for each entry, the position of any pair that happens where it's written
  misplaced: List<Entry>,  // the records whose pairs couldn't keep their places
}

// A move in parts happens at its last. Shares that pass through all come with their first ShrsIn,
// unless a split is between.
fn marks_of(day: [Entry], found: Pairing, passing: Set<Place>) -> List<Int?> {
  var marks = List<Int?>(), made = Set<Int>()
  for entry in reverse day {
    marks.push(match found.role_of(entry) {
      :single => none
      :paired(position) => position
      :part(position) => if made.add(position) { position } else { none }
    })
  }

  marks.reverse()
  var reached = Set<Place>()
  for at, entry in day {
    if not passing.has(entry.place) { continue }
    if entry.action is :split(_) { _ = reached.swap_remove(entry.place) }
    if entry.action is :arrive(_) and not reached.add(entry.place) { marks[at] = none }
  }

  marks
}

// One pair has to come before another, because `entry`, a record of the later one, is written after
// one of the earlier one's in the same place. That happens when shares are merged and then
// transferred. A pair with a split between its own records would have to come before itself.
data Link { earlier: Int, later: Int, entry: Entry }

fn links_of(day: [Entry], marks: [Int?]) -> List<Link> {
  var links = List<Link>(), latest = Map<Place, Int>(), just_split = Set<Place>()
  for at, entry in day {
    if entry.action is :split(_) { _ = just_split.add(entry.place) }
    later = marks[at] else continue
    follows_split = just_split.swap_remove(entry.place)
    if latest.get(entry.place) is some(earlier) and (earlier != later or follows_split) {
      links.push(Link { earlier, later, entry })
    }

    latest[entry.place] = later
  }

  links
}

// Puts pairs off until every link is kept, unless some of them go round in a circle.
fn keep_links(edit turns: List<Int>, links: [Link]) {
  for _ in links {
    if links.all(link => turns[link.earlier] < turns[link.later]) { return }
    for link in links {
      turns[link.later] = max(turns[link.later], turns[link.earlier] + 1)
    }
  }
}

pub fn Turns.new(day: [Entry], found: Pairing, passing: Set<Place>) -> Turns {
  marks = marks_of(day, found, passing)
  links = links_of(day, marks)
  var turns = List.filled(found.pairs.size, 1)
  keep_links(edit turns, links)

  // Whatever else is out of turn, shares that pass through arrive before they leave.
  passages = links.filter(link => {
    link.earlier != link.later and link.entry.action is :leave(_) and passing.has(link.entry.place)
  })

  keep_links(edit turns, passages)
  broken = links.filter(link => turns[link.earlier] >= turns[link.later])
  Turns { of_pairs: turns, marks, misplaced: broken.map(link => link.entry) }
}
