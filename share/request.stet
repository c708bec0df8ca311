// A request for held items, as the book keeps it and as a form sends it.
import time
import ./book { LetterText }
import ./trail { PositiveCount }

pub data Asking { institution: Int, count: PositiveCount, dated: time.Date, text: LetterText }
