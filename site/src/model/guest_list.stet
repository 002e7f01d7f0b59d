// Reads the names and ages that were typed into the party's form.
import unicode
import ./notes { Guest }
import ./party { Age, adult_age, max_party_size }

pub const longest_name = 20

// `noted_name` is the name that the row began with, if it came from the notes.
pub data Entry { key id: Int, name: Text = "", age: Text = "", noted_name: Text? = none }
pub data Problem { message: Text }

// Rows that were left blank are ignored.
pub fn read_guests(entries: [Entry]) -> List<Guest> {
  // Whatever the form accepts is a party that the notes can hold, and has an adult.
  claim if succeeds {
    result.size <= 10
      and (any guest in result { guest.age >= 18 })
      and every later in 0..result.size {
        every earlier in 0..later { result[earlier].name != result[later].name }
      }
  }

  // Nobody is left out, and a name keeps the age that was typed beside it.
  claim if succeeds {
    every entry in entries {
      unicode.trim(entry.name).is_empty()
        or any guest in result { guest.name == unicode.trim(entry.name) }
    }
  }

  claim if succeeds {
    every guest in result {
      any entry in entries {
        guest.name == unicode.trim(entry.name) and entry.age.trim().to_int() == Int(guest.age)
      }
    }
  }

  // Nobody passes for someone in the notes by typing that name into another row.
  claim if succeeds {
    every guest in result {
      any entry in entries {
        guest.name == unicode.trim(entry.name)
          and guest.is_known == (entry.noted_name == guest.name)
      }
    }
  }

  var guests = List<Guest>()
  for entry in entries {
    guest = read_guest(entry) else continue
    if guests.any(other => as_read(other.name) == as_read(guest.name)) {
      refuse("Two of you are called {guest.name}. Add an initial so I can tell you apart.")
    }

    guests.push(guest)
  }

  if guests.is_empty() { refuse("I need at least one name to begin.") }
  if guests.size > max_party_size { refuse("I can plan for up to {max_party_size} people.") }
  if guests.all(guest => guest.age < adult_age) {
    refuse("Children can't go ashore without someone who is {adult_age} or over.")
  }

  guests
}

fn read_guest(entry: Entry) -> Guest? {
  name = unicode.trim(entry.name)
  if name.is_empty() and entry.age.is_blank() { return none }
  if as_read(name).is_empty() { refuse("One of you has an age but no name.") }
  if name.char_count() > longest_name { refuse("Please keep names to {longest_name} letters.") }
  age = read_age(entry.age) else refuse("How old is {name}? Give whole years, from 0 to 120.")
  Guest { name, age, is_known: entry.noted_name == name }
}

// What tells names apart on a schedule, which isn't case, extra spaces or invisible characters.
fn as_read(name: Str) -> Text {
  var visible = ""
  for char in name.chars {
    if not unicode.is_default_ignorable(char) { visible.push_char(char) }
  }

  unicode.name_key(unicode.words(visible).join(" "))
}

fn read_age(text: Str) -> Age? { Age.of(try text.trim().to_int()) }

fn refuse(message: Str) -> never { fail Problem { message } }
