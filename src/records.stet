// The rows that the server saves. They refer to an institution by its id, so it can be renamed.
import ../share/book { Prose, Title }
import ../share/directory { Institution }
import ../share/trail { PositiveCount, Trail, Year }

pub data SavedInstitution { details: Institution }

pub data Collection { title: Title, count: PositiveCount, first: Int, year: Year?, source: Prose }

pub fn Collection.trail(self) -> Trail { trail.trace(@count, @first, []).trail }
