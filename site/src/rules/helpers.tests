import time { Date }
import ./records { Agreement, Combination, DecoyId, Mailing, Piece, Pieces, Rental }

pub fn day(text: Str) -> Date { Date.parse(text) else panic("that isn't a date") }

pub fn agreement(starts: Str, ends: Str, mail_dates: [Str] = []) -> Agreement {
  Agreement { renter: 0, starts: day(starts), ends: day(ends), mail_dates: mail_dates.map(day) }
}

pub fn rental(decoys: Combination, starts: Str = "2026-01-01", ends: Str = "2026-06-30") -> Rental {
  Rental { list: 0, agreement: agreement(starts, ends), decoys }
}

pub fn piece(decoy: DecoyId, arrived: Str, postmark: Str = "") -> Piece {
  Piece { decoy, arrived: day(arrived), postmark: Date.parse(postmark) }
}

pub fn mailing(pieces: Pieces) -> Mailing { Mailing { sender: "Acme", title: "Catalog", pieces } }
