// How a request for no contact is kept, and the rules about it that more than one job follows.
//
// A book has each request in one of two shapes.
// - It's `Person.wants_no_contact` while its maker is listed. The list goes by this alone.
// - It's a `Request` in `Book.remembered` while they aren't, in case a copy brings them back.
//
// Neither can tell a request that was taken back on another device from one that it never saw. So
// the book's history also has an `Asking` for each time that someone asked, in `askings` until it
// moves to `taken_back`. `history.noted` keeps those in step with the book, and `history.completed`
// supplies one for a request that's older than the history.
//
// A ledger goes the other way. Its askings alone say who has asked, and its `remembered` adds only
// their names. `Ledger.to_book` works out the book's two shapes from those.
//
// A remembered request has its maker's name only so that it can go to a namesake. It gets the name
// in `replacing.name_to_keep`, and loses it by `ends_search` or by a `Removal`.
import ./book { Identity }
import ./names

// Whether someone who has an absent asker's name gets their request. They don't if the book that
// had the request `lists_namesake`, since it knew them as someone else. Nor does a request in the
// sample ever go to a real person.
pub fn can_inherit(maker: Identity, namesake: Identity, lists_namesake: Bool) -> Bool {
  not lists_namesake and (maker is not :in_sample(_) or namesake is :in_sample(_))
}

// Whether a request stops looking for a namesake once `heir` has it, whose own it then is to take
// back. Passing through the sample doesn't use it up.
pub fn ends_search(heir: Identity) -> Bool { heir is not :in_sample(_) }

// People who are being removed, known by their identities, their names or both.
pub type Removal { identities: Set<Identity>, name_keys: Set<Text> }

pub fn Removal.new(identities: Set<Identity> = Set(), called: [Text] = []) -> Removal {
  Removal { identities, name_keys: Set.of(called.map(it => names.key(it))) }
}

// A book holds no name of anyone who was removed, even as the name on a namesake's request.
pub fn Removal.erases(self, maker: Identity, name: Text?) -> Bool {
  @identities.has(maker) or (name is some(known) and @name_keys.has(names.key(known)))
}
