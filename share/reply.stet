// An institution's reply, as the book keeps it.
import time
import ./trail { Figures, Statement }

pub type Gist = Text
  where not it.is_blank() and it.char_count() <= 5_000,
    "Say what the reply says, in up to 5,000 characters."

// A reply has no figures if it only says something like "We're looking into it".
pub data Entry { institution: Int, dated: time.Date, gist: Gist, figures: Figures? }

// A reply that's set aside or struck out stays in the book, but changes no figure.
pub type Standing = stands | set_aside | struck

pub fn Entry.statement(self, number: Int) -> Statement? {
  Statement { reply: number, institution: @institution, dated: @dated, figures: try @figures }
}
