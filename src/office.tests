// A small office, and the histories that several files' tests start from. Their figures were worked
// out by hand.
import server/scenarios { TestClient, wait }
import ./counts { count, count_packs }
import ./cups { drink }
import ./people { keeper, member }
import ./purchases { buy, buy_packs }

// Kim is the keeper.
pub data Office { kim: TestClient, ann: TestClient, bo: TestClient }

// | Counted | Opening | Bought | Closing | Cost      | Cups        | Charges           |
// | March 2 | 0       | Ann 30 | 24      | 6         | Ann 3, Bo 5 | Ann 2.25, Bo 3.75 |
// | March 3 | 24      |        | 23      | 1         |             |                   |
// | March 4 | 23      | Bo 4   | 18      | 9 + 1     | Bo 6, Kim 1 | Bo 8.57, Kim 1.43 |
//
// That leaves Ann with 27.75, Bo with -8.32 and Kim with -1.43, which add up to the 18 in stock.
pub fn after_three_counts() -> Office {
  (kim, ann, bo) = (keeper("kim"), member("ann"), member("bo"))
  buy(ann, 30)
  drink(ann, 3)
  drink(bo, 5)
  wait(24h)
  count(kim, 24)

  wait(24h)
  count(kim, 23)

  buy(bo, 4, "Milk")
  drink(bo, 6)
  drink(kim)
  wait(24h)
  count(kim, 18)
  Office { kim, ann, bo }
}

pub fn with_five_packs() -> Office {
  (kim, ann, bo) = (keeper("kim"), member("ann"), member("bo"))
  buy_packs(ann, 2, "beans ", 20)
  buy_packs(bo, 3, "Beans", 36)
  drink(ann, 10)
  drink(bo, 30)
  Office { kim, ann, bo }
}

// Half of one of Ann's packs is left, and all three of Bo's, which makes $41.
pub fn after_counting_beans() -> Office {
  staff = with_five_packs()
  count_packs(staff.kim, [("beans", 3.5)])
  staff
}
