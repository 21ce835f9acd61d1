// Gives each account and each security one name, however its records write it.
import unicode
import ./entries { Entry, joined }
import ./ledger { Place }
import ./qif { Section }
import ./renames { Listing, Renames }

// Names that differ only in case are one name, which is spelled as it was first.
type Spellings { by_key: Map<Text, Text> = Map() }

fn Spellings.of(edit self, name: Str) -> Text {
  @by_key.get_or_insert(unicode.name_key(name), name)
}

pub type Names { renames: Renames, accounts: Spellings, securities: Spellings }

// Takes the user's OLD=NEW options, and each section's entries to check them against.
pub fn Names.new(options: [Text], sections: [List<Entry>]) -> Names {
  known = sections.flat_map(entries => entries.map(entry => entry.place.security))
  Names { renames: Renames.read(options, known), accounts: Spellings {}, securities: Spellings {} }
}

fn Names.security(edit self, written: Str) -> Text { @securities.of(@renames.apply(written)) }

spec fn differ_only_in_places(now: [Entry], was: [Entry]) -> Bool {
  now.size == was.size and every i, entry in now { entry == Entry { ..was[i], place: entry.place } }
}

pub fn Names.unify(edit self, edit sections: List<List<Entry>>) {
  claim differ_only_in_places(joined(sections), joined(old sections))

  for at in 0..sections.size {
    invariant sections.size == old sections.size and sections[at..] == (old sections)[at..]
    invariant differ_only_in_places(joined(sections[..at]), joined((old sections)[..at]))

    @unify_section(edit sections[at])
  }
}

fn Names.unify_section(edit self, edit entries: List<Entry>) {
  claim differ_only_in_places(entries, old entries)

  for edit entry in entries {
    entry.place = Place {
      account: @accounts.of(entry.place.account),
      security: @security(entry.place.security),
    }
  }
}

// The securities that the file lists with a symbol. Call it after `unify`, since the spelling of
// the entries comes first.
pub fn Names.listings_in(edit self, sections: [Section]) -> List<Listing> {
  var listings = List<Listing>()
  for section in sections {
    if section.kind is not :securities { continue }
    for record in section.records {
      if record.get('N') is some(name) and record.get('S') is some(symbol) {
        listings.push(Listing { line: record.line, name: @security(name), symbol })
      }
    }
  }

  listings
}
