// Orders that a search could get lost in, though their cheapest price is easy to see.
import tasks
import ./money { Money }
import ./order { Line, Sku }
import ./pricing { price }
import ./promotions { Promotion }
import ./samples { any_of, bundle, line }

// The test fails if pricing goes over these limits, which are far above what it should need.
fn price_promptly(basket: [Line], promotions: [Promotion]) -> Money {
  tasks.isolated(
    limits: tasks.Limits { cpu: :total(10s), memory: 128 << 20 },
    () => price(basket, promotions).total,
  )
}

fn skus_of(lines: [Line]) -> List<Sku> { lines.map(each => each.sku) }

// Products at 10.00, 11.00 and so on.
fn products(prefix: Str, count: Int, each_of: Int) -> List<Line> {
  List.filled_by(count, at => line("{prefix}{at}", Money(10 + at), each_of))
}

test "a three-course meal deal for a banquet is priced promptly" {
  courses = ["starter", "main", "dessert"].map(course => products(course, 4, each_of: 200))
  meal = bundle(25, courses.map(course => any_of(skus_of(course))))
  expect price_promptly(courses.flat_map(course => course), [meal]) == 800 * 25
}
