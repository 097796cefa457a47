// Invents the decoys' names.
import unicode
import ./records { Decoy }

const first_names: List<Text> = words_of("""
  Adele Alton Arlene Barton Bernice Blaine Calvin Carla Cecil Clara Colette Conrad Corinne Curtis
  Dale Darla Delia Dexter Doreen Dwight Edith Elliot Elsie Emmett Estelle Everett Faye Felix Flora
  Floyd Gail Gerard Gilda Glenn Greta Harlan Hazel Homer Ida Imelda Irwin Ivan Janine Jasper Joyce
  Keith Lamar Lenore Leland Lois Lowell Lucille Mabel Marlon Maxine Milo Miriam Myron Nadine Neil
  Nora Norris Odette Olin Opal Orson Pearl Perry Phoebe Quentin Ramona Reuben Rhoda Roland Rosalind
  Selma Sherman Sylvia Thaddeus Thelma Trudy Ursula Vance Vera Vernon Wallace Wanda Wendell Yvonne
  Zelda
  """)

const last_names: List<Text> = words_of("""
  Abernack Aldercott Ambrell Ashgrove Baskerly Bellwether Birchall Brandvold Brockway Calloway
  Carmody Chadbourne Colfax Corliss Cranmore Dalrymple Danforth Delacorte Dunleavy Eastlund Eberhart
  Ellsworth Fairbrook Fenwick Fleetham Frobisher Gadsby Garrity Goodloe Greenhalgh Hallam Haverly
  Hollander Huxtable Ingersoll Isherwood Jablonsky Jessup Kellerby Kilbride Kovaleski Lanphear
  Larkspur Lindqvist Loomis Maddern Marchetti Merriman Mossberg Nethercott Novacek Oakhurst Okafor
  Orlander Pemberly Pettibone Plimsoll Prewitt Quarrier Quimby Radcliffe Ravenel Redfern Rookwood
  Salvatore Sandoval Scanlon Sedgwick Stroud Tallis Tennant Thackery Tolliver Truesdale Underhill
  Upshaw Valdane Vantreese Varga Wadleigh Welbourne Westergard Whitlock Winslade Wojcik Yardley
  Yoshida Zabriskie Zelenka Zimmerly
  """)

const name_count = first_names.size * last_names.size

// This is a prime that does not divide name_count, so steps of this size visit every name. It is
// near the golden section of the count, which keeps a surname from coming up again soon.
const stride = 5003

fn words_of(text: Str) -> List<Text> { text.words().list().map(word => Text(word)) }

// The build works this out, for the proof that no name is blank.
const has_no_blank: Bool = first_names.all(name => not name.is_blank())

fn name_at(position: Size) -> Text {
  claim not result.is_blank()

  prove has_no_blank
  "{first_names[position % first_names.size]} {last_names[position / first_names.size % last_names.size]}"
}

// Returns a name that none of the decoys has, in any case, or none if they've all been used.
pub fn invent(decoys: [Decoy], seed: u32) -> Text? {
  claim if result is some(name) { not name.is_blank() }
  claim if result is some(name) {
    every decoy in decoys { unicode.name_key(decoy.name) != unicode.name_key(name) }
  }

  taken = Set.of(decoys.map(decoy => unicode.name_key(decoy.name)))
  for step in 0..name_count {
    name = name_at((Int(seed) + step * stride) % name_count)
    if not taken.has(unicode.name_key(name)) { return name }
  }

  none
}

test "the walk visits every name once" {
  expect name_count == 8100
  expect Set.of(List.filled_by(name_count, step => name_at(step * stride % name_count))).size
    == 8100
}

test "a name is taken even if a backup has it in another case" {
  expect invent([], 0) == "Adele Abernack"
  expect invent([Decoy { name: "ADELE abernack", list: 0, mailbox: 0 }], 0) == "Marlon Pettibone"
}

test "the last name is found, and then there are none" {
  all = List.filled_by(name_count, at => Decoy { name: name_at(at), list: 0, mailbox: 0 })
  expect invent(all[1..], 5003) == "Adele Abernack"
  expect invent(all, 5003) is none
}
