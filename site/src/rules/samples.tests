// Short ways to write tunes and tables in tests.
import ./tune { Tune, all_tunes }

// Reads a tune such as "21354".
pub fn tune(digits: Str) -> Tune {
  all_tunes.first_where(it => it.text().replace(" ", "") == digits) else panic("isn't a tune")
}

// Reads rows such as "12345 21354".
pub fn tunes(rows: Str) -> List<Tune> { rows.split(' ').list().map(digits => tune(digits)) }
