// Renamings that the file doesn't record, where its records just begin to use another name.
import unicode { name_key }
import ./entries { Entry }
import ./flags { Flag }
import ./ledger { Ledger }

pub data BadRename { why: Text }

// The latest name of each renamed security, by the key of an earlier one.
pub type Renames { latest: Map<Text, Text> }

// Reads the user's OLD=NEW options. `names` are the file's securities, so that a misspelled one is
// refused and not ignored.
pub fn Renames.read(options: [Text], names: [Text]) -> Renames {
  var next = Map<Text, Text>(), known = Set.of(names.map(name => name_key(name)))
  var old_names = List<Text>()
  for option in options {
    (before, after) = option.cut('=')
    old_name = before.trim()
    new_name = (after else "").trim()
    if old_name.is_empty() or new_name.is_empty() {
      fail BadRename { why: "expected OLD=NEW, not \"{option}\"" }
    }

    if next.has(name_key(old_name)) { fail BadRename { why: "\"{old_name}\" is renamed twice" } }
    next[name_key(old_name)] = new_name
    old_names.push(old_name)
    _ = known.add(name_key(new_name))
  }

  var latest = Map<Text, Text>()
  for old_name in old_names {
    key = name_key(old_name)
    if not known.has(key) {
      fail BadRename { why: "the file has no shares of \"{old_name}\"" }
    }

    latest[key] = last_name(old_name, next)
      else fail BadRename { why: "the renamings of \"{old_name}\" go round in a circle" }
  }

  Renames { latest }
}

fn last_name(first: Str, next: Map<Text, Text>) -> Text? {
  var name: Text = first
  for _ in 0..=next.size { name = next.get(name_key(name)) else return name }
  none
}

pub fn Renames.apply(self, name: Str) -> Text { @latest.get(name_key(name)) else name }

// A security in the file's list of them.
pub data Listing { line: Int, name: Text, symbol: Text }

// Two names with one ticker symbol may be one security, but symbols are also reused, so this only
// asks. It matters if shares are left under a name that the records have stopped using.
pub fn suggest(listings: [Listing], all: [Entry], ledger: Ledger) -> List<Flag> {
  var last_use = Map<Text, Int>(), held = Set<Text>(), found = List<Flag>()
  for index, entry in all { last_use[entry.place.security] = index }
  for place, holding in ledger.holdings {
    if holding.shares > 0 { _ = held.add(place.security) }
  }

  used = listings.filter(listing => last_use.has(listing.name))
  for _, alike in used.group_by(listing => listing.symbol.upper_ascii()) {
    newest = alike.max_by(listing => last_use[listing.name]) else panic("no group is empty")
    for listing in alike {
      // A name that's listed twice is only asked about once.
      if listing.name == newest.name or not held.swap_remove(listing.name) { continue }
      message = "{listing.name} and {newest.name} both have the symbol {listing.symbol}, but were kept apart. "
        + "If one became the other, add --rename \"{listing.name}={newest.name}\"."
      found.push(Flag { line: listing.line, message })
    }
  }

  found
}
