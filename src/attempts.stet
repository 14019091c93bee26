// Which methods are tried on a group, in what order, and for how many steps.
//
// Both methods are exact, but they can find different plans when several tie, and the tax follows
// the plan. So changing anything here can change the tax on a sale that has already had returns.
import ./budget { max_steps }
import ./groups { Group }

// The search in search.stet, or solving the linear program in bulk.stet.
pub type Method = search | solve

const percent = max_steps / 100

// The two full attempts and a short search make up the limit. The search has the larger part, for
// the groups of many products that only it can finish.
pub table Attempt | method: Method | most_steps: Int {
  brief_search    | :search        | percent / 10
  short_search    | :search        | percent
  longer_search   | :search        | 3 * percent
  full_search     | :search        | 67 * percent
  brief_solve     | :solve         | percent / 20
  short_solve     | :solve         | percent
  full_solve      | :solve         | 32 * percent
}

// The search tries every count of every line, so its work grows with the units. The linear
// program's hardly does.
type Volume = small | medium | bulk

// A short search finishes most groups with this many units in all, or with this many on each line.
const max_small_units = 40
const max_small_quantity = 10

// A brief search still finishes most groups of this size.
const max_medium_units = 100

// The linear program is nearly always quick for a group with up to this many sources.
const max_few_sources = 200

// With up to this many products, more searching would seldom do more than delay the linear program.
const max_few_products = 10

type Number = few | many

pub fn attempts(group: Group) -> List<Attempt> {
  volume = volume_of(group)
  sources: Number = if group.source_count() <= max_few_sources { :few } else { :many }
  products: Number = if group.basket.size <= max_few_products { :few } else { :many }
  first_attempts(volume, sources)
    + second_attempts(volume, sources, products)
    + full_attempts(sources)
}

fn volume_of(group: Group) -> Volume {
  units = group.basket.sum(line => Int(line.quantity))
  if units <= max_small_units or group.basket.all(line => line.quantity <= max_small_quantity) {
    return :small
  }

  if units <= max_medium_units { :medium } else { :bulk }
}

// A small group begins with the search. If it has many sources, so do its full attempts, and it
// needs nothing before them.
//
// In a larger group, either method can get stuck where the other is quick. So it begins with the
// briefest attempts that are likely to work, and a receipt with hundreds of such groups still fits
// in the limit.
table first_attempts(volume: Volume, sources: Number) -> List<Attempt> {
  :small  | :few  => [:short_search]
  :small  | :many => []
  :medium | :few  => [:brief_search, :brief_solve, :short_search]
  :medium | :many => [:brief_search, :short_search]
  :bulk   | :few  => [:brief_solve, :short_search]
  :bulk   | :many => [:short_search]
}

// A larger group of many products may suit either method, so each gets another chance before the
// other's full attempt. With many sources, the search's is its own full attempt.
table second_attempts(volume: Volume, sources: Number, products: Number) -> List<Attempt> {
  :small           | _     | _     => []
  :medium or :bulk | _     | :few  => []
  :medium or :bulk | :few  | :many => [:short_solve, :longer_search]
  :medium or :bulk | :many | :many => [:short_solve]
}

// Every group ends with both methods in full, and the one that's likelier to finish goes first.
table full_attempts(sources: Number) -> List<Attempt> {
  :few  => [:full_solve, :full_search]
  :many => [:full_search, :full_solve]
}
