// The ways to rename a deck's suits. States that differ only by one of these share a row.
//
// Up to five suits can be put in any order. More have too many orders to list, so they can only be
// moved along, wrapping around.

pub const max_shuffled_suits = 5
pub const max_renamings = 120

// Renaming 0 changes nothing.
pub type Renaming = u8 where it < max_renamings

pub type Renamings {
  pub readonly suit_count: Int where 1 <= it <= 64,
  pub readonly count: Int where 1 <= it <= max_renamings,
  // For each renaming, what each suit becomes.
  images: List<u8>,
  products: List<Renaming> = [],
  inverses: List<Renaming> = [],
  // Finds a renaming by its `code_of`.
  by_code: List<Renaming> = [],
}

pub fn Renamings.new(suit_count: Int) -> Renamings {
  orders = if suit_count <= max_shuffled_suits { shuffles(suit_count) } else { turns(suit_count) }
  var all = Renamings { suit_count, count: orders.size, images: orders.flatten() }
  for number, order in orders {
    code = code_of(suit_count, suit => order[suit])
    all.by_code.grow_to(code + 1, 0)
    all.by_code[code] = u8(number)
  }

  for second in orders {
    for number, first in orders {
      product = all.find(suit => second[first[suit]])
      all.products.push(product)
      if product == 0 { all.inverses.push(u8(number)) }
    }
  }

  all
}

fn shuffles(suit_count: Int) -> List<List<u8>> {
  suits = List.filled_by(suit_count, suit => u8(suit))
  var orders: List<List<u8>> = [[]]
  for _ in suits {
    orders = orders.flat_map(order => {
      suits.filter(suit => not order.has(suit)).map(suit => order + [suit])
    })
  }

  orders
}

fn turns(suit_count: Int) -> List<List<u8>> {
  List.filled_by(suit_count, turn => {
    List.filled_by(suit_count, suit => u8((suit + turn) % suit_count))
  })
}

// A shuffle is known by its images as the digits of a number, and a turn by its first image.
inline fn code_of(suit_count: Int, image_of: fn(Int) -> Int) -> Int {
  if suit_count > max_shuffled_suits { return image_of(0) }

  var code = 0
  for suit in 0..max_shuffled_suits {
    if suit < suit_count { code = code * max_shuffled_suits + image_of(suit) }
  }

  code
}

pub inline fn Renamings.has_every_order(self) -> Bool { @suit_count <= max_shuffled_suits }

// Returns the renaming that gives the suits these images. There has to be one.
pub inline fn Renamings.find(self, image_of: fn(Int) -> Int) -> Renaming {
  @by_code[code_of(@suit_count, image_of)]
}

// Returns the renaming that moves each suit this many along.
pub fn Renamings.turn(self, steps: Int) -> Renaming { @find(suit => (suit + steps) % @suit_count) }

pub inline fn Renamings.image(self, renaming: Renaming, suit: Int) -> u8 {
  @images[Int(renaming) * @suit_count + suit]
}

// Returns the renaming that does `first`, and then `second`.
pub inline fn Renamings.then(self, first: Renaming, second: Renaming) -> Renaming {
  @products[Int(second) * @count + first]
}

pub inline fn Renamings.inverse(self, renaming: Renaming) -> Renaming { @inverses[renaming] }
